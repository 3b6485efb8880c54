#!/usr/bin/env -S python3 -B
"""A wait ends within 30 seconds of its machine's dying, and outlasts an outage of ten."""
from machines import BIG, Machine, run


def ann_and_bo_wait(server):
    ann, bo = Machine(server, "ann"), Machine(server, "bo")
    ann.post("TAKE complex")
    bo.post("TAKE complex")
    return ann, bo


def the_next_in_line_gets_the_request(server):
    ann, bo = ann_and_bo_wait(server)
    ann.drop_off()
    ann.wait_until_off_for(45)
    server.ask(BIG, "OK 1 ")
    bo.expect("OK 1 complex standard held")
    server.ask("HELD complex", "OK count=1 1:bo:")


def a_short_outage_costs_nothing(server):
    ann, bo = ann_and_bo_wait(server)
    ann.drop_off()
    ann.wait_until_off_for(10)
    ann.come_back()
    ann.wait_until_off_for(45)
    server.ask(BIG, "OK 1 ")
    ann.expect("OK 1 complex standard held")
    bo.expect_silence()


run([(the_next_in_line_gets_the_request,), (a_short_outage_costs_nothing,)])
