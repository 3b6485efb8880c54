#!/usr/bin/env -S python3 -B
"""A wait ends within 30 seconds of its machine's dying, and outlasts an outage of ten."""
import time

from machines import BIG, MAPS, Machine, run


def ann_and_bo_wait(server):
    ann, bo = Machine(server, "ann"), Machine(server, "bo")
    ann.post("TAKE complex")
    bo.post("TAKE complex")
    return ann, bo


def the_next_in_line_gets_the_request(server):
    ann, bo = ann_and_bo_wait(server)
    ann.drop_off()
    ann.wait_until_off_for(45)
    server.ask(BIG, "OK 1 ")
    bo.expect("OK 1 complex standard held")
    server.ask("HELD complex", "OK count=1 1:bo:")


def a_short_outage_costs_nothing(server):
    ann, bo = ann_and_bo_wait(server)
    ann.drop_off()
    ann.wait_until_off_for(10)
    ann.come_back()
    ann.wait_until_off_for(45)
    server.ask(BIG, "OK 1 ")
    ann.expect("OK 1 complex standard held")
    bo.expect_silence()


# Each way to be off the network with a `TAKE complex` unanswered. Each returns how many requests it
# has entered, and how many replies are owed ahead of that one.
def quietly(server, ann, pause):
    ann.post("TAKE complex")
    time.sleep(pause)  # So that it drops off at different points between the server's probes.
    ann.drop_off()
    return 0, 0


def with_a_reply_on_its_way(server, ann):
    ann.drop_off_after_sending("SHOW 9\nTAKE complex")
    return 0, 1


def with_lines_behind(server, ann, count):
    ann.post("TAKE complex" + "\nSHOW 9" * count)
    ann.drop_off()
    return 0, 0


def while_holding(server, ann):
    server.ask(MAPS, "OK 1 ")
    ann.ask("TAKE simple", "OK 1 ")
    quietly(server, ann, 0)
    return 1, 0


def behind_a_wait_that_times_out(server, ann, seconds):
    ann.post(f"TAKE simple {seconds}\nTAKE complex")
    ann.drop_off()
    return 0, 1


def behind_a_wait_that_is_served(server, ann, seconds):
    ann.post("TAKE simple\nTAKE complex")
    ann.drop_off()
    ann.wait_until_off_for(seconds)
    server.ask(MAPS, "OK 1 ")
    return 1, 1


def a_dead_machine_is_given_nothing(server, name, drop_off, *arguments):
    ann, bo = Machine(server, name), Machine(server, "bo")
    entered, _ = drop_off(server, ann, *arguments)
    ann.wait_until_off_for(29)
    bo.post("TAKE complex")
    ann.wait_until_off_for(30)
    server.ask(BIG, f"OK {entered + 1} ")
    bo.expect(f"OK {entered + 1} complex standard held", within=1)


def one_that_comes_back_is_served(server, name, drop_off, *arguments):
    ann = Machine(server, name)
    entered, owed = drop_off(server, ann, *arguments)
    ann.wait_until_off_for(10)
    ann.come_back()
    ann.wait_until_off_for(35)
    server.ask(BIG, f"OK {entered + 1} ")
    for _ in range(owed):
        assert ann.receive(5), "an earlier reply was lost"
    ann.expect(f"OK {entered + 1} complex standard held")


def ways(delays):
    for name in ["ann", None]:
        yield from [(name, quietly, pause) for pause in range(6)]
        yield (name, with_a_reply_on_its_way)
        yield from [(name, with_lines_behind, count) for count in [1, 20_000]]
        yield from [(name, behind_a_wait_that_times_out, seconds) for seconds in delays]
    yield ("ann", while_holding)
    yield from [("ann", behind_a_wait_that_is_served, seconds) for seconds in delays]


run(
    [(the_next_in_line_gets_the_request,), (a_short_outage_costs_nothing,)]
    + [(a_dead_machine_is_given_nothing, *way) for way in ways([1, 2, 3, 9, 15, 20])]
    + [(one_that_comes_back_is_served, *way) for way in ways([1, 2, 3, 9])]
)
