#!/usr/bin/env python3
"""Withdraws mistyped reports from long missions, and checks that each leaves no trace.

Its arguments are a scene and how many products of 1,000,000 packets that has. With none, it runs
each scene at a small size. slow/large_withdrawals.sh has the sizes that take minutes.
"""
import random
import sys
import time

from service import MILLION, add_crew, add_pass, call, record, refusal, request_products, run, server, singles, timed


def add_products(count):
    """Returns the first packet of each. They follow those of any earlier scene."""
    ids = [id for at in range(0, count, 200) for id in request_products(scientist, min(200, count - at))]
    return {id: (id - 1) * MILLION for id in ids}


def record_all(firsts):
    for id, first in firsts.items():
        record(planner, id, first, first + MILLION - 1)


def report(good, damaged=()):
    return call(operator, "POST", reports, {"good": good, "damaged": list(damaged)})


def in_reports(numbers):
    return [numbers[at : at + 10_000] for at in range(0, len(numbers), 10_000)]


def state_of(ids):
    return [call(planner, "GET", f"/products/{id}") for id in ids], call(planner, "GET", "/resend-list")


def slip_and_withdraw(what, ids, good):
    before = state_of(ids)
    wrong = report(good)
    assert wrong["new_packets"] > 0
    with timed(what):
        call(operator, "PUT", f"/reports/{wrong['id']}/withdrawal")
    assert state_of(ids) == before


def late(count):
    """Every 100th packet came damaged, and was resent for all but the last product."""
    firsts = add_products(count)
    start, end = min(firsts.values()), max(firsts.values()) + MILLION
    for first in firsts.values():
        lost = range(first + 99, first + MILLION, 100)
        report([run(number - 99, number - 1) for number in lost], singles(lost))
        if first + MILLION < end:
            report(singles(lost))
    record_all(firsts)
    slip_and_withdraw(f"a slip after {count} products", firsts, [run(start + (end - start) // 10 - 10, end - 2)])


def halves(count):
    """Each product has lost every other packet."""
    firsts = add_products(count)
    start, end = min(firsts.values()), max(firsts.values()) + MILLION
    for some in in_reports(range(start, end, 2)):
        report(singles(some))
    record_all(firsts)
    slip_and_withdraw(f"a slip that completed {count} products", firsts, [run(start, end - 1)])


def drawn(count):
    """The products are out of order, and each has its own losses. A report may range over them all."""
    rng = random.Random(count)
    firsts = add_products(count)
    firsts = dict(zip(firsts, rng.sample(list(firsts.values()), count)))
    resent = []
    for first in sorted(firsts.values()):
        gap = rng.choice([2, 3, 10, 100, 10_000])
        lost = range(first + gap - 1, first + MILLION, gap)
        for some in in_reports(lost):
            report([run(number - gap + 1, number - 1) for number in some], singles(some if gap > 2 else []))
        resent += lost[: rng.choice([0, 0, len(lost) // 2, len(lost) - 1])]
    rng.shuffle(resent)
    for some in in_reports(resent):
        report(singles(some))
    record_all(firsts)

    start, end = min(firsts.values()), max(firsts.values()) + MILLION
    slip_and_withdraw(f"a slip over {count} drawn products", firsts, [run(start + rng.randrange(MILLION), end - 1)])
    ends = sorted(rng.sample(range(start, end), 20_000))
    slip_and_withdraw("one of 10,000 runs", firsts, [run(*pair) for pair in zip(ends[::2], ends[1::2])])


def oversized(count):
    """Like `halves`, but it may run out of time, and then nothing has changed."""
    firsts = add_products(count)
    start, end = min(firsts.values()), max(firsts.values()) + MILLION
    record_all(firsts)
    wrong = report([run(start, end - 1)])
    for some in in_reports(range(start, end, 2)):
        report(singles(some))

    began = time.monotonic()
    with timed(f"a slip that hid the losses of {count} products"):
        refused = refusal(operator, "PUT", f"/reports/{wrong['id']}/withdrawal")
    assert not refused or (": 503 " in refused and time.monotonic() - began >= 120), refused
    missing = {call(planner, "GET", f"/products/{id}")["progress"]["missing"] for id in firsts}
    assert missing == {0 if refused else 500_000}


SCENES = {"late": (late, 10), "halves": (halves, 2), "drawn": (drawn, 3), "oversized": (oversized, 1)}

with server():
    scientist, operator, planner = add_crew()
    reports = f"/passes/{add_pass(planner, 20_000)}/reports"
    if len(sys.argv) > 1:
        SCENES[sys.argv[1]][0](int(sys.argv[2]))
    else:
        for scene, count in SCENES.values():
            scene(count)
