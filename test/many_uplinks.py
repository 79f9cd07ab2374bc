#!/usr/bin/env python3
"""Uplinks pass after pass and closes none, over products that have lost every other packet.

Its arguments are how many products of 1,000,000 packets there are, and how many passes.
slow/many_uplinks.sh has the sizes that take minutes.
"""
import sys

from service import MILLION, add_crew, add_pass, call, record, request_products, server, singles, timed

PRODUCTS, PASSES = map(int, sys.argv[1:] or [1, 2])

with server():
    scientist, operator, planner = add_crew()
    passes = [add_pass(planner, MILLION) for _ in range(PASSES)]
    for first in range(0, PRODUCTS * MILLION, 20_000):
        call(operator, "POST", "/passes/1/reports", {"good": singles(range(first, first + 20_000, 2))})
    for at, id in enumerate(request_products(scientist, PRODUCTS)):
        record(planner, id, at * MILLION, (at + 1) * MILLION - 1)

    for id in passes:
        with timed(f"uplink {id}"):
            uplink = call(operator, "PUT", f"/passes/{id}/uplink")
        assert uplink["packet_count"] == min(MILLION, PRODUCTS * 500_000)
