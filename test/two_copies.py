#!/usr/bin/env python3
"""Races reports, recordings, withdrawals, clearances, uplinks and handovers through two copies of the server on one database."""
import random
from concurrent.futures import ThreadPoolExecutor

from service import ADMIN, PASS_TIME, PORT, add_crew, add_pass, call, record, refusal, request_products, run, server


def numbers_in(items):
    return [n for item in items for r in item["packets"] for n in range(r["first"], r["last"] + 1)]


def race(calls):
    """Makes them all at once, and returns the text of each one's refusal, or "" if it's accepted."""
    with ThreadPoolExecutor(len(calls)) as pool:
        return list(pool.map(lambda arguments: refusal(*arguments), calls))


def reports_race_recordings():
    """Both copies take recordings, reports and withdrawn mistakes, and just the good packets count."""
    ids = request_products(scientist, 40)
    starts = [rng.randrange(3970) for _ in range(160)]
    jobs = [("record", at) for at in range(len(ids))] + [("report", start) for start in starts]
    jobs += [("mistake", rng.randrange(3700)) for _ in range(40)]
    rng.shuffle(jobs)

    def do(numbered_job):
        number, (kind, value) = numbered_job
        port = PORT + number % 2
        if kind == "record":
            record(planner, ids[value], value * 100, value * 100 + 99, port)
        elif kind == "report":
            call(operator, "POST", reports, {"good": [run(value, value + 29)]}, port)
        else:
            wrong = call(operator, "POST", reports, {"good": [run(value, value + 299)]}, port)
            call(operator, "PUT", f"/reports/{wrong['id']}/withdrawal", None, port)

    with ThreadPoolExecutor(12) as pool:
        list(pool.map(do, enumerate(jobs)))

    good = {packet for start in starts for packet in range(start, start + 30)}
    products = call(planner, "GET", "/products")["items"]
    assert sum(product["progress"]["received"] for product in products) == len(good)

    items = call(planner, "GET", "/resend-list")["items"]
    assert numbers_in(items) == sorted(set(range(4000)) - good)


def withdrawal_races_clearance():
    """One copy withdraws a product's only report, while the other clears the product."""
    for id in request_products(scientist, 40):
        first = id * 1000
        record(planner, id, first, first + 99)
        report_id = call(operator, "POST", reports, {"good": [run(first, first + 99)]})["id"]
        calls = [
            (operator, "PUT", f"/reports/{report_id}/withdrawal", None, PORT),
            (planner, "PUT", f"/products/{id}/clearance", None, PORT + 1),
        ]
        withdrawal, clearance = race(calls)

        product = call(planner, "GET", f"/products/{id}")
        outcome = (product["erasure"], product["progress"]["received"])
        if clearance:
            assert '"still_owed"' in clearance and not withdrawal and outcome == ("blocked", 0)
        else:
            assert '"cleared"' in withdrawal and outcome == ("cleared", 100)


def uplinks_race_capacity_cut():
    """Both copies uplink a pass while its capacity is cut.

    There's more to fetch than all of these passes have room for, so no packet may be asked for twice.
    """
    call(operator, "PUT", "/passes/1/uplink")
    call(operator, "PUT", "/passes/1/closure")
    record(planner, request_products(scientist, 1)[0], 1_000_000, 1_000_999)
    asked = []
    for _ in range(30):
        path = f"/passes/{add_pass(planner, 25)}"
        calls = [
            (operator, "PUT", f"{path}/uplink", None, PORT),
            (planner, "PUT", path, {"starts_at": PASS_TIME, "capacity": 10}, PORT + 1),
            (operator, "PUT", f"{path}/uplink", None, PORT + 1),
        ]
        rng.shuffle(calls)
        refusals = [text for text in race(calls) if text]

        assert len(refusals) <= 1 and all('"below_uplink"' in text for text in refusals)
        uplink = call(planner, "GET", f"{path}/uplink")
        assert uplink["packet_count"] == uplink["pass"]["capacity"] == (25 if refusals else 10)
        assert len(numbers_in(uplink["items"])) == uplink["packet_count"]
        asked += numbers_in(uplink["items"])

    assert len(set(asked)) == len(asked) == call(planner, "GET", "/owed")["items"][0]["packets_awaited"]


def handovers_race_clearance():
    """Both copies hand a request over, while its first team's waiver is cleared and a report comes in."""
    heirs = [call(ADMIN, "POST", "/teams", {"name": name})["id"] for name in ["Dust", "Fields"]]
    for first in range(2_000_000, 2_003_000, 100):
        id = request_products(scientist, 5)[0]
        path = f"/requests/{record(planner, id, first, first + 99)['request_id']}"
        call(scientist, "PUT", f"/products/{id}/waiver")
        calls = [
            (planner, "PUT", f"{path}/team", {"team_id": heirs[0]}, PORT),
            (planner, "PUT", f"{path}/team", {"team_id": heirs[1]}, PORT + 1),
            (planner, "PUT", f"/products/{id}/clearance", None, PORT + 1),
            (operator, "POST", reports, {"good": [run(first, first + 49)]}, PORT),
        ]
        rng.shuffle(calls)
        refusals = [text for text in race(calls) if text]

        assert len(refusals) <= 1 and all('"still_owed"' in text for text in refusals)
        request = call(planner, "GET", path)
        assert request["team_id"] in heirs
        assert [product["team_id"] for product in request["products"]] == [request["team_id"]] * 5
        product = request["products"][0]
        assert (product["erasure"], product["progress"]["received"]) == ("blocked" if refusals else "cleared", 50)


with server(PORT), server(PORT + 1):
    scientist, operator, planner = add_crew()
    reports = f"/passes/{add_pass(planner, 4000)}/reports"
    rng = random.Random(1)

    # They share the database, and the first needs it to have no other products.
    reports_race_recordings()
    withdrawal_races_clearance()
    uplinks_race_capacity_cut()
    handovers_race_clearance()
