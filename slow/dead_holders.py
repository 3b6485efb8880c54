#!/usr/bin/env -S python3 -B
"""A dead machine keeps an unnamed caseworker's request for four minutes at most, and a holder
outlasts an outage of one. This takes five minutes:

    stet build && PROGRAM=tmp/main slow/dead_holders.py
"""
import sys
import time
from pathlib import Path

sys.path.append(str(Path(__file__).resolve().parent.parent / "test"))
from machines import BIG, MOMENT, Machine, run


def ann_holds_and_bo_waits(server, name):
    ann, bo = Machine(server, name), Machine(server, "bo")
    server.ask(BIG, "OK 1 ")
    ann.ask("TAKE complex", "OK 1 complex standard held")
    bo.post("TAKE complex")
    return ann, bo


def the_request_goes_back(server):
    ann, bo = ann_holds_and_bo_waits(server, None)
    ann.drop_off_after_sending("SHOW 1")
    bo.expect("OK 1 complex standard held", within=240)


def a_short_outage_costs_nothing(server):
    ann, bo = ann_holds_and_bo_waits(server, None)
    ann.drop_off_after_sending("SHOW 1")
    ann.wait_until_off_for(60)
    ann.come_back()
    ann.expect("OK 1 complex standard held", within=120)
    ann.ask("FINISH 1", "OK 1 complex standard finished")


def a_named_holder_keeps_it(server):
    ann, bo = ann_holds_and_bo_waits(server, "ann")
    ann.drop_off_after_sending("SHOW 1")
    ann.wait_until_off_for(300)
    server.ask("HELD complex", "OK count=1 1:ann:")


# Each way to be off the network with request 1. Each returns the holder, the waiter behind them,
# and how many replies the holder is owed.
def quietly(server, name, pause):
    ann, bo = ann_holds_and_bo_waits(server, name)
    time.sleep(pause)  # So that it drops off at different points between the server's probes.
    ann.drop_off()
    return ann, bo, 0


def after_sending(server, name, line, count):
    ann, bo = ann_holds_and_bo_waits(server, name)
    ann.drop_off_after_sending("\n".join([line] * count))
    return ann, bo, count


def before_the_request_came(server, name, seconds):
    ann, bo = Machine(server, name), Machine(server, "bo")
    ann.post("TAKE complex")
    bo.post("TAKE complex")
    ann.drop_off()
    ann.wait_until_off_for(seconds)
    server.ask(BIG, "OK 1 ")
    time.sleep(MOMENT)
    server.ask("HELD complex", f"OK count=1 1:{name or '-'}:")
    return ann, bo, 1


def a_dead_machine_gives_it_up(server, drop_off, *arguments):
    ann, bo, _ = drop_off(server, None, *arguments)
    bo.expect("OK 1 complex standard held", within=ann.dropped_at + 240 - time.monotonic())


def one_that_comes_back_keeps_it(server, name, drop_off, *arguments):
    ann, bo, owed = drop_off(server, name, *arguments)
    ann.wait_until_off_for(60)
    ann.come_back()
    for _ in range(owed):
        assert ann.receive(120), "a reply was lost"
    ann.wait_until_off_for(200)
    ann.ask("FINISH 1", "OK 1 complex standard finished")


ways = [
    *[(quietly, pause) for pause in [0, 30, 55, 58, 62, 95]],
    *[(after_sending, "SHOW 1", count) for count in [1, 8_000]],
    *[(after_sending, line, 1) for line in ["TAKE simple 0", "a typo"]],
    *[(before_the_request_came, seconds) for seconds in [0, 10, 20]],
]
run(
    [(the_request_goes_back,), (a_short_outage_costs_nothing,), (a_named_holder_keeps_it,)]
    + [(a_dead_machine_gives_it_up, *way) for way in ways]
    + [(one_that_comes_back_keeps_it, name, *way) for name in ["ann", None] for way in ways]
)
