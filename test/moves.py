#!/usr/bin/env python3
"""Times the move of a shift with 1,000 people on it and 1,000 waiting, in several layouts."""
import collections

import rows
from rows import hour
from service import at, bystander, call, every_item, in_time, must, rows_read, run_sql, running


def lay_out(requirements=0, other_places=0, other_waitlists=0, then=()):
    """Replaces the rows. Volunteers 2 to 1001 are on shift 1, and 1002 to 2001 are waiting for it.

    Everyone's other places are in the same week. So are their other waitlists, each of which has a
    free place that they lack a skill for. The statements in `then` run last."""
    required = rows.names(requirements)
    begins = f"{hour(24)} + interval '20 minutes' * n"
    rows.load(
        rows.CLEAR,
        rows.sites(1),
        rows.volunteers(2, 2001, cap=168),
        rows.qualify_everyone(required),
        rows.shifts(
            "Marathon", hour(9), hour(12), id=1, capacity=1000, skills=required, clearances=required),
        rows.shifts(
            "Other", begins, f"{begins} + interval '10 minutes'",
            for_each=f"generate_series(1, {other_places + other_waitlists}) n", id="1 + n", capacity=2000,
            skills=f"case when n > {other_places} then '{{juggling}}' else '{{}}' end"),
        rows.signups(f"""
            select shift.id, volunteer.id from shift, volunteer
            where case shift.id when 1 then volunteer.id <= 1001 else shift.id <= {1 + other_places} end"""),
        rows.waiting("""
            select shift.id, volunteer.id from shift, volunteer
            except select shift_id, volunteer_id from signup"""),
        *then,
        analyze=["shift", "signup", "waitlist_entry"])


def each_awaits_rivals(count):
    """Adds shifts 2 to 1001, which the move frees its staff for. Volunteer n waits for this many of
    them from n on, wrapping round. Everyone joined their first before anyone joined a second."""
    return [
        rows.shifts("Rival", hour(9), hour(10), for_each="generate_series(2, 1001) n", id="n"),
        rows.waiting(f"""
            select 2 + (n + later) % 1000, 2 + n
            from generate_series(0, {count - 1}) later, generate_series(0, 999) n order by later, n"""),
    ]


AN_HOUR_LATER = {"site_id": 1, "starts_at": at(10), "ends_at": at(13)}
NO_HOURS = "update volunteer set weekly_cap_hours = 0 where id <= 1001"
BUSY_DAY = rows.shifts("Other", hour(13), hour(14), for_each="generate_series(2, 50000) n", id="n")
ALL_KEPT = {"moved": 2000}
ALL_REPLACED = {"released": 1000, "moved": 1000, "promoted": 1000}

# Each has the notices that its move should leave.
LAYOUTS = {
    "keeping everyone": (dict(), ALL_KEPT),
    "replacing everyone": (dict(requirements=50, then=[NO_HOURS]), ALL_REPLACED),
    "100 obstacles each": (
        dict(requirements=50, then=["delete from skill", "delete from clearance"]),
        {"released": 1000, "moved": 1000}),
    "100 places each": (dict(other_places=99, then=[NO_HOURS]), ALL_REPLACED),
    "100 waitlists each": (dict(other_waitlists=99, then=[NO_HOURS]), ALL_REPLACED),
    "50,000 shifts that day": (dict(then=[NO_HOURS, BUSY_DAY]), ALL_REPLACED),
    "freeing each for a rival": (dict(then=each_awaits_rivals(1)), ALL_KEPT | {"promoted": 1000}),
}

# Each of these frees all of shift 1's staff for their rivals. For the last, those are at a farm.
AT_THE_FARM = [
    "insert into site (id, name) values (2, 'Farm')",
    f"update shift set site_id = 2, starts_at = {hour(8)}, ends_at = {hour(9)} where id > 1",
]
FREEINGS = {
    "a move": ([], "POST", "/shifts/1/move", AN_HOUR_LATER | {"release": True}),
    "a call-off": ([], "DELETE", "/shifts/1", None),
    "a travel time": (AT_THE_FARM, "PUT", "/travel-times/2/1", {"minutes": 0}),
}


def timed_move(what, release):
    return in_time(what, call, "POST", "/shifts/1/move", AN_HOUR_LATER | {"release": release})


def check_each_has_their_rival():
    """Volunteer n has to be on shifts 1 and n."""
    places = [(each["shift_id"], each["volunteer_id"]) for each in every_item("/signups")]
    staff = range(2, 1002)
    assert [one for one in places if one[1] <= 2001] == [(1, n) for n in staff] + [(n, n) for n in staff]
    assert notice_counts() == ALL_KEPT | {"promoted": 1000}


def notice_counts():
    return collections.Counter(each["kind"] for each in every_item("/notices"))


def time_a_move_in_each_layout():
    for name, (layout, notices) in LAYOUTS.items():
        lay_out(**layout)
        unfit = list(range(2, 2 + notices.get("released", 0)))
        if unfit:
            status, reply = timed_move(f"{name}, refused", release=False)
            assert status == 409 and [each["volunteer_id"] for each in reply["volunteers"]] == unfit

        status, reply = timed_move(name, release=True)
        assert status == 200 and [each["volunteer_id"] for each in reply["released"]] == unfit
        assert notice_counts() == notices


def time_a_move_beside_other_requests():
    for seconds, waitlists in (2, 1), (0.2, 1), (0, 10):
        lay_out(then=each_awaits_rivals(waitlists))
        with bystander(every=seconds):
            reply = timed_move(f"beside a request every {seconds} s", release=True)
        assert reply == (200, {"released": []})
        check_each_has_their_rival()


def count_the_rows_that_freeing_everyone_reads():
    """A quick machine may be in time however much it reads, so that's checked too."""
    for name, (more, *request) in FREEINGS.items():
        read_with = {}
        for count in 1, 10:
            what = f"{name}, with each on {count} of the waitlists"
            lay_out(then=each_awaits_rivals(count) + more)
            read_with[count] = rows_read(what, in_time, what, must, *request)
            assert run_sql("""
                select count(*), count(*) filter (where shift_id = volunteer_id)
                  from signup where shift_id > 1;
                select count(*) from waitlist_entry where shift_id > 1
                """).split() == ["1000|1000", str(1000 * (count - 1))]
        assert read_with[10] < 2 * read_with[1], name


with running():
    time_a_move_in_each_layout()
    time_a_move_beside_other_requests()
count_the_rows_that_freeing_everyone_reads()
