#!/usr/bin/env python3
"""Times a report with the most runs, and its withdrawal, while most products aren't recorded."""
from service import OVERWRITE_TIME, add_crew, add_pass, call, psql, request_products, server, singles, timed

LIMIT = 15  # Each takes about a second on an idle machine.


def record_up_to(count):
    """Gives each of those products 1,000 packets, far sooner than a call for each would."""
    psql(f"""
        update product set first_packet = id * 1000 - 1000, last_packet = id * 1000 - 1,
          missing = array[id * 1000 - 1000, id * 1000 - 1], missing_count = 1000,
          unheard = array[id * 1000 - 1000, id * 1000 - 1], unheard_count = 1000,
          overwrite_at = '{OVERWRITE_TIME}'
        where id <= {count} and span is null""")


with server():
    scientist, operator, planner = add_crew()
    reports = f"/passes/{add_pass(planner, 500)}/reports"
    for _ in range(200):
        request_products(scientist, 200)

    record_up_to(8000)
    psql("analyze product")  # Postgres would do this itself, within about a minute.
    with timed("a report", LIMIT):
        body = {"good": singles(range(0, 40_000, 4)), "damaged": singles(range(2, 40_000, 4))}
        receipt = call(operator, "POST", reports, body)
        assert receipt["new_packets"] == receipt["damaged_packets"] == 10_000
    with timed("its withdrawal", LIMIT):
        call(operator, "PUT", f"/reports/{receipt['id']}/withdrawal")
        assert call(planner, "GET", "/products/40")["progress"]["missing"] == 1000
