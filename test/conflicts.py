#!/usr/bin/env python3
"""Times the conflict report on 20,000 sound places, laid out in several ways."""
import rows
from service import in_time, must, running

PLACES = 20_000


def lay_out(people, per_shift, minutes, sites=1, requirements=0, side_by_side=None):
    """Replaces the rows. Shifts go round the teams, and a few start every so many minutes. That's
    one for each team, unless `side_by_side` says how many."""
    teams = people // per_shift
    required = rows.names(requirements)
    begins = f"{rows.hour(0)} + interval '1 minute' * {minutes} * (n / {side_by_side or teams})"
    rows.load(
        rows.CLEAR,
        rows.sites(sites),
        rows.every_trip(),
        rows.volunteers(2, 1 + people, cap=168),
        rows.qualify_everyone(required),
        rows.shifts(
            "Soup kitchen", begins, f"{begins} + interval '30 s' * {minutes}",
            for_each=f"generate_series(0, {PLACES // per_shift - 1}) n", id="n", site=f"1 + n % {sites}",
            capacity=per_shift, skills=required, clearances=required),
        rows.signups(f"""
            select shift.id, volunteer.id from shift join volunteer
              on shift.id % {teams} = volunteer.id % {teams}"""))


def timed_report(what):
    return in_time(what, must, "GET", "/conflicts")


LAYOUTS = {
    "full shifts": dict(people=1000, per_shift=1000, minutes=360, requirements=2),
    "a shift each": dict(people=20_000, per_shift=1, minutes=360, requirements=2),
    "many sites": dict(people=500, per_shift=1, minutes=1440, sites=300),
    "1,000 sites": dict(people=2000, per_shift=1, minutes=20, sites=1000, side_by_side=1),
    "1,400 sites": dict(people=2000, per_shift=1, minutes=20, sites=1400, side_by_side=1),
    "one busy person": dict(people=1, per_shift=1, minutes=30),
    "every requirement": dict(people=1000, per_shift=1000, minutes=360, requirements=50),
}

with running():
    for name, layout in LAYOUTS.items():
        lay_out(**layout)
        assert timed_report(name) == {"items": []}

        must("PUT", "/volunteers/2/weekly-cap", {"weekly_cap_hours": 0})
        items = timed_report(f"{name}, with one person over their cap")["items"]
        assert [item["volunteer_id"] for item in items] == [2] * min(200, PLACES // layout["people"])
        assert {why["reason"] for item in items for why in item["obstacles"]} == {"over_weekly_cap"}
