#!/usr/bin/env python3
"""Uplinks pass after pass and closes none, and then makes each kind of call that reads them.

Its arguments are how many products of 1,000,000 packets there are, the gap from one lost packet to
the next, and the passes' capacity and number. slow/many_uplinks.sh has the sizes that take minutes.
"""
import sys

from service import ADMIN, MILLION, add_crew, add_pass, call, record, request_products, run, server, singles, timed

PRODUCTS, GAP, CAPACITY, PASSES = map(int, sys.argv[1:] or [3, 20, 10_000, 20])
LOST = range(GAP - 1, PRODUCTS * MILLION, GAP)


def runs_in(items):
    return [(each["first"], each["last"]) for item in items for each in item["packets"]]


def check_list(reply, earlier_passes, damaged=frozenset()):
    asked = LOST[: earlier_passes * CAPACITY]
    fresh = [*sorted(damaged), *LOST[len(asked) :][:CAPACITY]][:CAPACITY]
    awaited = [number for number in asked[: 2 * CAPACITY] if number not in damaged]
    assert runs_in(reply["items"]) == [(number, number) for number in fresh]
    assert runs_in(reply["repeats"]) == [(number, number) for number in awaited[: CAPACITY - len(fresh)]]


with server():
    scientist, operator, planner = add_crew()
    passes = [add_pass(planner, CAPACITY) for _ in range(PASSES + 1)]
    for at in range(0, len(LOST), 10_000):
        good = [run(number - GAP + 1, number - 1) for number in LOST[at : at + 10_000]]
        call(operator, "POST", "/passes/1/reports", {"good": good})
    for at, id in enumerate(request_products(scientist, PRODUCTS)):
        record(planner, id, at * MILLION, (at + 1) * MILLION - 1)

    lowest = {}  # Each pass's packets that are the first that their product lost.
    for earlier, id in enumerate(passes[:-1]):
        with timed(f"uplink {id}"):
            uplink = call(operator, "PUT", f"/passes/{id}/uplink")
        check_list(uplink, earlier)
        starts = [item["packets"][0]["first"] for item in uplink["items"] + uplink["repeats"]]
        lowest[id] = [number for number in starts if number % MILLION == GAP - 1]

    # Those come damaged, so that every product has something to ask for among all that it awaits.
    for id, numbers in lowest.items():
        call(operator, "POST", f"/passes/{id}/reports", {"damaged": singles(numbers)})
    damaged = {number for numbers in lowest.values() for number in numbers}
    awaited = len(LOST[: PASSES * CAPACITY]) - len(damaged)

    with timed("the resend list"):
        check_list(call(operator, "GET", "/resend-list"), PASSES, damaged)
    with timed("what's owed"):
        assert call(planner, "GET", "/owed")["items"][0]["packets_awaited"] == awaited
    with timed("correcting and waiving the first product"):
        assert record(planner, 1, 0, MILLION - 1)["progress"]["awaited"] == MILLION // GAP - 1
        assert call(scientist, "PUT", "/products/1/waiver")["progress"]["awaited"] == MILLION // GAP - 1
    with timed("handing them all over"):
        heir = call(ADMIN, "POST", "/teams", {"name": "Dust"})["id"]
        products = call(planner, "PUT", "/requests/1/team", {"team_id": heir})["products"]
        assert sum(product["progress"]["awaited"] for product in products) == awaited
