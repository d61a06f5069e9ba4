#!/usr/bin/env python3
"""Checks that a request reads only the travel times that it needs, out of a million."""
import rows
from rows import hour
from service import at, enroll, in_time, must, rows_read, run_sql, running

with running():
    ann, token = enroll("Ann")

# Volunteers 2 to 1001 each work at a site of their own, and then all together on shift 1. Each also
# waits for a shift at the same hour as that one, at yet another site.
rows.load(
    rows.sites(1000),
    rows.every_trip(),
    rows.volunteers(3, 1001, cap=40),
    rows.shifts("Together", hour(10), hour(11), id=1, capacity=1000),
    rows.shifts("Alone", hour(9), hour(10), for_each="volunteer", id="id", site="id - 1"),
    rows.shifts("Rival", hour(10), hour(11), for_each="volunteer", id="1000 + id", site="1 + id % 1000"),
    rows.shifts("Later", hour(14), hour(15), id=3000, site=500),
    rows.signups("select id, id from volunteer union all select 1, id from volunteer"),
    rows.waiting("select 1000 + id, id from volunteer"),
    analyze=["shift", "signup", "waitlist_entry", "travel_time"],
    check_rules=True)

# Each has the number of places that it judges. A place has two trips, and is judged a few times.
REQUESTS = {
    "a claim": (1, "POST", "/shifts/3000/signups", None, token),
    "a travel time": (2, "PUT", "/travel-times/1/3", {"minutes": 0}),
    "the conflict report": (2001, "GET", "/conflicts"),
    "a move": (2000, "POST", "/shifts/1/move", {"site_id": 2, "starts_at": at(11), "ends_at": at(12)}),
}

for what, (places, *request) in REQUESTS.items():
    assert rows_read(what, in_time, what, must, *request, tables=["travel_time"]) <= 10 * places, what
assert int(run_sql("select count(*) from signup where shift_id between 1002 and 2001")) == 1000
