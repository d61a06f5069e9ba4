#!/usr/bin/env python3
"""Times large changes after five years of use, and checks that no change reads that history."""
import rows
from service import (
    at, bystander, every_item, in_time, must, publish, rows_read, run_sql, running, volunteers_in)


def add_history(shifts):
    """Spreads these over the five years up to yesterday, with 20 of the 2,000 people on each."""
    ends = f"now() - interval '1 day' - interval '1825 days' * (1 - n / {shifts}.0)"
    past = rows.shifts(
        "Past", f"{ends} - interval '3 hours'", ends, for_each=f"generate_series(1, {shifts}) n",
        capacity=20)
    places = rows.signups("select id, 2 + id % 100 * 20 + n from added, generate_series(0, 19) n")
    rows.load(
        rows.in_bulk("signup", f"with added as ({past} returning id) {places}"),
        analyze=["shift", "signup"])


def staffed_shift(day, capacity, clearances):
    """Publishes a shift from 09:00 to 12:00. It's full, and 1002 to 2001 are waiting for it."""
    shift = publish(1, 24 * day + 9, 24 * day + 12, capacity, clearances=clearances)
    rows.load(
        rows.signups(f"select {shift}, 1 + n from generate_series(1, {capacity}) n"),
        rows.waiting(f"select {shift}, generate_series(1002, 2001)"))
    return shift


def move_and_replace_everyone(day):
    rows.load("delete from clearance", rows.clearances(f"""
        select id, 'dbs', case when id <= 1001 then {rows.hour(24 * day + 12)} else '2300-01-01' end
        from volunteer"""))
    shift = staffed_shift(day, 1000, ["dbs"])
    move = {"site_id": 1, "starts_at": at(24 * day + 10), "ends_at": at(24 * day + 13), "release": True}
    with bystander(every=0.2):
        released = in_time("the move", must, "POST", f"/shifts/{shift}/move", move)["released"]
    assert [each["volunteer_id"] for each in released] == list(range(2, 1002))
    assert {why["reason"] for each in released for why in each["obstacles"]} == {"clearance_lapses"}
    assert volunteers_in("/signups", shift_id=shift) == list(range(1002, 2002))


def raise_a_capacity(day):
    shift = staffed_shift(day, 1, [])
    in_time("the new capacity", must, "PUT", f"/shifts/{shift}/capacity", {"capacity": 1000})
    assert volunteers_in("/signups", shift_id=shift) == [2, *range(1002, 2001)]
    waiting = every_item("/waitlist", shift_id=shift)
    assert [(each["volunteer_id"], each["position"]) for each in waiting] == [(2001, 1)]


def use_every_route_that_gives_places(day):
    """Has two people with long histories gain and lose places, in each way that there is."""
    ann, bob = 500, 600
    tokens = {id: must("POST", f"/accounts/{id}/token")["token"] for id in (ann, bob)}
    hour = 24 * day
    first, second, third = (publish(1, hour + n, hour + n + 1, capacity=1) for n in range(3))
    strict = publish(1, hour + 4, hour + 5, 1, skills=[f"skill-{day}"])
    must("POST", f"/shifts/{first}/signups", token=tokens[ann])
    must("POST", f"/shifts/{second}/assign", {"volunteer_id": ann})
    for shift in first, second, third, strict:
        must("POST", f"/shifts/{shift}/waitlist", token=tokens[bob])
    must("DELETE", f"/shifts/{first}/signups/{ann}", token=tokens[ann])
    must("PUT", f"/shifts/{second}/capacity", {"capacity": 2})
    must("PUT", f"/volunteers/{bob}/skills/skill-{day}")
    must("POST", f"/shifts/{third}/assign", {"volunteer_id": ann, "in_place_of": bob})
    move = {"site_id": 1, "starts_at": at(hour + 2), "ends_at": at(hour + 3), "release": True}
    assert len(must("POST", f"/shifts/{second}/move", move)["released"]) == 1
    for shift in first, second, third, strict:
        must("DELETE", f"/shifts/{shift}")


with running():
    rows.load(rows.sites(1), rows.volunteers(2, 2001, cap=40))
add_history(50_000)
read_at_first = rows_read("everyday changes", use_every_route_that_gives_places, 100)
with running():
    move_and_replace_everyone(day=0)
    raise_a_capacity(day=1)

# Everyone gains 300 past places, so reading through anyone's even once would show.
add_history(30_000)
assert rows_read("everyday changes", use_every_route_that_gives_places, 200) < read_at_first + 300
with running():
    move_and_replace_everyone(day=2)
past = run_sql("select count(*) from signup join shift on id = shift_id where ends_at < now()")
assert int(past) == 1_600_000
