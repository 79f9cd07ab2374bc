#!/usr/bin/env python3
"""Sends the largest inputs that the limits allow, and prints how long each takes.

Its argument is how many of the largest products there are. It takes three to fill a resend list,
and that's over a minute's work, so it's left to slow/largest.sh.
"""
import sys

from service import (
    ADMIN, MILLION, PASS_TIME, add_crew, add_pass, call, record, refusal, request_products, run, server, singles, timed
)

BASE = 2**48 - 4 * MILLION  # These numbers have the most digits.
LARGE = int(sys.argv[1]) if len(sys.argv) > 1 else 1

with server():
    scientist, operator, planner = add_crew()
    reports = f"/passes/{add_pass(planner, MILLION)}/reports"

    with timed("100 requests of 200 observations, with the longest names"):
        ids = [id for _ in range(100) for id in request_products(scientist, 200, "🛰" * 200)]
    with timed("a page of all of them"):
        assert len(call(planner, "GET", "/requests")["items"]) == 100

    # The largest products lose every other packet, which makes the most runs. Each packet
    # that did come also came damaged, so the gaps are all unheard, and both sets are at their largest.
    with timed(f"{50 * LARGE} reports of 10,000 good and 10,000 damaged runs"):
        for start in range(BASE, BASE + LARGE * MILLION, 20_000):
            runs = singles(range(start, start + 20_000, 2))
            call(operator, "POST", reports, {"good": runs, "damaged": runs})
    with timed(f"recording {LARGE} with 500,000 gaps"):
        for id, first in zip(ids, range(BASE, BASE + LARGE * MILLION, MILLION)):
            assert record(planner, id, first, first + MILLION - 1)["progress"]["missing"] == 500_000
    with timed("a report that touches one"):
        assert call(operator, "POST", reports, {"good": singles([BASE + 1])})["new_packets"] == 1
    with timed("a mistyped report that completes them"):
        wrong = call(operator, "POST", reports, {"good": [run(BASE, BASE + LARGE * MILLION - 1)]})
        assert wrong["new_packets"] == LARGE * 500_000 - 1
    with timed("withdrawing it"):
        call(operator, "PUT", f"/reports/{wrong['id']}/withdrawal")
    with timed("a resend list of up to 1,000,000 runs"):
        items = call(operator, "GET", "/resend-list")["items"]
        assert [len(item["packets"]) for item in items] == [499_999, 500_000, 1][:LARGE]
    with timed("uplinking it, and reading that back"):
        uplink = call(operator, "PUT", "/passes/1/uplink")
        assert uplink["items"] == items and call(planner, "GET", "/passes/1/uplink") == uplink
    with timed("what they await"):
        assert call(scientist, "GET", f"/products/{ids[0]}")["progress"]["awaited"] == 499_999
        assert call(scientist, "GET", "/owed")["items"][0]["packets_awaited"] == uplink["packet_count"]
    with timed("handing their request to another team, and back"):
        before = call(planner, "GET", "/requests/1")
        heir = call(ADMIN, "POST", "/teams", {"name": "Dust"})["id"]
        handed = call(planner, "PUT", "/requests/1/team", {"team_id": heir})
        assert handed["products"] == [{**each, "team_id": heir} for each in before["products"]]
        assert call(planner, "PUT", "/requests/1/team", {"team_id": before["team_id"]}) == before
    with timed("a resend list that repeats them"):
        add_pass(planner, MILLION)
        later = call(operator, "GET", "/resend-list")
        assert [item["packet_count"] for item in later["items"]] == ([499_999] if LARGE > 2 else [])
        assert later["repeats"][0] == items[0] and later["packet_count"] == uplink["packet_count"]
    with timed("moving its pass, and closing it"):
        call(planner, "PUT", "/passes/1", {"starts_at": PASS_TIME, "capacity": uplink["packet_count"]})
        assert call(operator, "PUT", "/passes/1/closure")["uplink"] == "closed"
    with timed("waiving and clearing them"):
        for id in ids[:LARGE]:
            call(scientist, "PUT", f"/products/{id}/waiver")
            assert call(planner, "PUT", f"/products/{id}/clearance")["erasure"] == "cleared"

    many = 1000
    with timed(f"recording {many} small products"):
        for at, id in enumerate(ids[LARGE : LARGE + many]):
            record(planner, id, at * 100, at * 100 + 99)
    with timed("a report that touches them all"):
        body = {"good": [run(at * 100, at * 100 + 49) for at in range(many)]}
        assert call(operator, "POST", reports, body)["new_packets"] == many * 50
    with timed("a report of 10,000 good and 10,000 damaged runs in them, and its withdrawal"):
        body = {"good": singles(range(0, many * 100, 10)), "damaged": singles(range(5, many * 100, 10))}
        wrong = call(operator, "POST", reports, body)
        assert wrong["new_packets"] == many * 5
        call(operator, "PUT", f"/reports/{wrong['id']}/withdrawal")
    with timed("a resend list that has them all"):
        assert len(call(operator, "GET", "/resend-list")["items"]) == many
    with timed("uplinking it, and a report of 10,000 damaged runs in that pass"):
        assert len(call(operator, "PUT", "/passes/2/uplink")["items"]) == many
        call(operator, "POST", "/passes/2/reports", {"damaged": singles(range(5, many * 100, 10))})
    with timed("a page of all the requests, with what they await"):
        products = [each for item in call(planner, "GET", "/requests")["items"] for each in item["products"]]
        assert [each["progress"]["awaited"] for each in products[LARGE : LARGE + many]] == [45] * many
    with timed("what's owed"):
        owed = call(planner, "GET", "/owed")["items"][0]
        assert owed["packets_aboard"] == many * 50 and owed["packets_awaited"] == many * 45
    with timed("a report of every packet that there can be"):
        body = {"good": [run(0, 2**48 - 1)]}
        assert "too_many_unmatched" in refusal(operator, "POST", reports, body)
    with timed("a report of every product's packets, and 1,000,000 more"):
        body = {"good": [run(0, many * 100 + MILLION - 1), run(BASE, BASE + LARGE * MILLION - 1)]}
        receipt = call(operator, "POST", reports, body)
        assert receipt["unmatched_packets"] == MILLION
        assert receipt["new_packets"] == many * 50 + LARGE * 500_000 - 1
