#!/usr/bin/env python3
"""Times the calls that match packets to products, as more and more of 40,000 products are recorded.

Postgres plans each statement by its statistics, which may be missing, fresh or out of date. No
call may be slow under any of them.
"""
from service import OVERWRITE_TIME, add_crew, add_pass, call, psql, request_products, server, singles, timed

LIMIT = 15  # Each takes under a second on an idle machine.


def record_up_to(count):
    """Gives each of those products 1,000 packets, far sooner than a call for each would."""
    psql(f"""
        update product set first_packet = id * 1000 - 1000, last_packet = id * 1000 - 1,
          missing = array[id * 1000 - 1000, id * 1000 - 1], missing_count = 1000,
          unheard = array[id * 1000 - 1000, id * 1000 - 1], unheard_count = 1000,
          overwrite_at = '{OVERWRITE_TIME}'
        where id <= {count} and span is null""")


def play_a_pass(what):
    pass_id = add_pass(planner, 40_000)
    with timed(f"{what}: an uplink", LIMIT):
        assert call(operator, "PUT", f"/passes/{pass_id}/uplink")["packet_count"] == 40_000
    with timed(f"{what}: a report", LIMIT):
        body = {"good": singles(range(0, 40_000, 4)), "damaged": singles(range(2, 40_000, 4))}
        receipt = call(operator, "POST", f"/passes/{pass_id}/reports", body)
        assert receipt["new_packets"] == receipt["damaged_packets"] == 10_000
    with timed(f"{what}: what's owed", LIMIT):
        assert call(planner, "GET", "/owed")["items"][0]["packets_awaited"] == 20_000
    with timed(f"{what}: a withdrawal", LIMIT):
        call(operator, "PUT", f"/reports/{receipt['id']}/withdrawal")
        assert call(planner, "GET", "/products/40")["progress"]["missing"] == 1000
    call(operator, "PUT", f"/passes/{pass_id}/closure")


with server():
    scientist, operator, planner = add_crew()
    psql("alter table product set (autovacuum_enabled = false)")
    for _ in range(200):
        request_products(scientist, 200)

    for count in [40, 8000, 40_000]:
        record_up_to(count)
        play_a_pass(f"{count} recorded")
        psql("analyze product")
        play_a_pass(f"{count} recorded and analyzed")
