#!/usr/bin/env python3
"""Checks that a request reads only the travel times that it needs, out of a million."""
from service import EVERY_TRIP, at, enroll, in_time, must, rows_read, run_sql, running

with running():
    ann, token = enroll("Ann")

# Volunteers 2 to 1001 each work at a site of their own, and then all together on shift 1. Each also
# waits for a shift at the same hour as that one, at yet another site.
run_sql(f"""
    insert into site select n, 'Site ' || n from generate_series(1, 1000) n;
    {EVERY_TRIP};
    insert into account select n, 'Someone', 'volunteer' from generate_series(3, 1001) n;
    insert into volunteer select generate_series(3, 1001), 40;
    insert into shift values (1, 'Together', 1, '{at(10)}', '{at(11)}', 1000, '{{}}', '{{}}');
    insert into shift
      select id, 'Alone', id - 1, '{at(9)}', '{at(10)}', 1, '{{}}', '{{}}' from volunteer;
    insert into shift
      select 1000 + id, 'Rival', 1 + id % 1000, '{at(10)}', '{at(11)}', 1, '{{}}', '{{}}' from volunteer;
    insert into shift values (3000, 'Later', 500, '{at(14)}', '{at(15)}', 1, '{{}}', '{{}}');
    insert into signup select id, id from volunteer union all select 1, id from volunteer;
    insert into waitlist_entry (shift_id, volunteer_id) select 1000 + id, id from volunteer;
    analyze shift, signup, waitlist_entry, travel_time
    """)

# Each has the number of places that it judges. A place has two trips, and is judged a few times.
REQUESTS = {
    "a claim": (1, "POST", "/shifts/3000/signups", None, token),
    "a travel time": (2, "PUT", "/travel-times/1/3", {"minutes": 0}),
    "the conflict report": (2001, "GET", "/conflicts"),
    "a move": (2000, "POST", "/shifts/1/move", {"site_id": 2, "starts_at": at(11), "ends_at": at(12)}),
}

for what, (places, *request) in REQUESTS.items():
    assert rows_read(what, in_time, what, must, *request, tables=["travel_time"]) <= 10 * places, what
assert int(run_sql("select count(*) from signup where shift_id between 1002 and 2001")) == 1000
