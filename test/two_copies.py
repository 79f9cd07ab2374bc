#!/usr/bin/env python3
"""Races overlapping reports and recordings through two copies of the server on one database."""
import random
from concurrent.futures import ThreadPoolExecutor

from service import PORT, add_crew, add_pass, call, record, request_products, run, server

with server(PORT), server(PORT + 1):
    scientist, operator, planner = add_crew()
    ids = request_products(scientist, 40)
    reports = f"/passes/{add_pass(planner, 4000)}/reports"

    rng = random.Random(1)
    starts = [rng.randrange(3970) for _ in range(160)]
    jobs = [("record", at) for at in range(len(ids))] + [("report", start) for start in starts]
    rng.shuffle(jobs)

    def do(numbered_job):
        number, (kind, value) = numbered_job
        port = PORT + number % 2
        if kind == "record":
            record(planner, ids[value], value * 100, value * 100 + 99, port)
        else:
            call(operator, "POST", reports, {"good": [run(value, value + 29)]}, port)

    with ThreadPoolExecutor(12) as pool:
        list(pool.map(do, enumerate(jobs)))

    good = {packet for start in starts for packet in range(start, start + 30)}
    products = call(planner, "GET", "/products")["items"]
    assert sum(product["progress"]["received"] for product in products) == len(good)

    items = call(planner, "GET", "/resend-list")["items"]
    asked = [n for item in items for r in item["packets"] for n in range(r["first"], r["last"] + 1)]
    assert asked == sorted(set(range(4000)) - good)
