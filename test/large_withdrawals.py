#!/usr/bin/env python3
"""Withdraws mistyped reports from long missions, and checks that each leaves no trace.

Its arguments are a scene and how many products of 1,000,000 packets that has. With none, it runs
each scene at a small size. slow/large_withdrawals.sh has the sizes that take minutes.
"""
import sys

from service import MILLION, add_crew, add_pass, call, record, request_products, run, server, singles, timed


def add_products(count):
    """Returns the first packet of each. They follow those of any earlier scene."""
    ids = [id for at in range(0, count, 200) for id in request_products(scientist, min(200, count - at))]
    return {id: (id - 1) * MILLION for id in ids}


def record_all(firsts):
    for id, first in firsts.items():
        record(planner, id, first, first + MILLION - 1)


def report(good, damaged=()):
    return call(operator, "POST", reports, {"good": good, "damaged": list(damaged)})


def state_of(ids):
    return [call(planner, "GET", f"/products/{id}") for id in ids], call(planner, "GET", "/resend-list")


def slip_and_withdraw(what, ids, good):
    before = state_of(ids)
    wrong = report(good)
    assert wrong["new_packets"] > 0
    with timed(what):
        call(operator, "PUT", f"/reports/{wrong['id']}/withdrawal")
    assert state_of(ids) == before


def late(count):
    """Every 100th packet came damaged, and was resent for all but the last product."""
    firsts = add_products(count)
    start, end = min(firsts.values()), max(firsts.values()) + MILLION
    for first in firsts.values():
        lost = range(first + 99, first + MILLION, 100)
        report([run(number - 99, number - 1) for number in lost], singles(lost))
        if first + MILLION < end:
            report(singles(lost))
    record_all(firsts)
    slip_and_withdraw(f"a slip after {count} products", firsts, [run(start + (end - start) // 10 - 10, end - 2)])


def halves(count):
    """Each product has lost every other packet."""
    firsts = add_products(count)
    start, end = min(firsts.values()), max(firsts.values()) + MILLION
    for first in range(start, end, 20_000):
        report(singles(range(first, first + 20_000, 2)))
    record_all(firsts)
    slip_and_withdraw(f"a slip that completed {count} products", firsts, [run(start, end - 1)])


SCENES = {"late": (late, 10), "halves": (halves, 2)}

with server():
    scientist, operator, planner = add_crew()
    reports = f"/passes/{add_pass(planner, 20_000)}/reports"
    if len(sys.argv) > 1:
        SCENES[sys.argv[1]][0](int(sys.argv[2]))
    else:
        for scene, count in SCENES.values():
            scene(count)
