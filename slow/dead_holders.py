#!/usr/bin/env -S python3 -B
"""A dead machine keeps an unnamed caseworker's request for four minutes at most, and a holder
outlasts an outage of one. This takes five minutes:

    stet build && PROGRAM=tmp/main slow/dead_holders.py
"""
import sys
from pathlib import Path

sys.path.append(str(Path(__file__).resolve().parent.parent / "test"))
from machines import BIG, Machine, run


def ann_holds_and_bo_waits(server, name):
    ann, bo = Machine(server, name), Machine(server, "bo")
    server.ask(BIG, "OK 1 ")
    ann.ask("TAKE complex", "OK 1 complex standard held")
    bo.post("TAKE complex")
    return ann, bo


def the_request_goes_back(server):
    ann, bo = ann_holds_and_bo_waits(server, None)
    ann.drop_off_after_sending("SHOW 1")
    bo.expect("OK 1 complex standard held", within=240)


def a_short_outage_costs_nothing(server):
    ann, bo = ann_holds_and_bo_waits(server, None)
    ann.drop_off_after_sending("SHOW 1")
    ann.wait_until_off_for(60)
    ann.come_back()
    ann.expect("OK 1 complex standard held", within=120)
    ann.ask("FINISH 1", "OK 1 complex standard finished")


def a_named_holder_keeps_it(server):
    ann, bo = ann_holds_and_bo_waits(server, "ann")
    ann.drop_off_after_sending("SHOW 1")
    ann.wait_until_off_for(300)
    server.ask("HELD complex", "OK count=1 1:ann:")


run([(the_request_goes_back,), (a_short_outage_costs_nothing,), (a_named_holder_keeps_it,)])
