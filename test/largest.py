#!/usr/bin/env python3
"""Runs the largest shift and waitlist that the limits allow through the routes that recheck them."""
import concurrent.futures

from service import at, call, enroll, every_item, in_time, must, publish, running


def count(path, **filters):
    return len(every_item(path, **filters))


with running():
    site = must("POST", "/sites", {"name": "Hall"})["id"]
    people = [enroll(f"person {i}", cap=0) for i in range(1001)]
    (last, last_token), (spare, spare_token) = people[999], people[1000]

    # Both shifts last a week, and the second has every requirement that it can.
    names = [f"{i:02}" + "x" * 62 for i in range(50)]
    plain = publish(site, 12, 180, capacity=1)
    strict = publish(site, 400, 568, capacity=1, skills=names, clearances=names)

    def fill_waitlist(shift):
        path = f"/shifts/{shift}/waitlist"
        for id, token in people[:999]:
            must("POST", path, token=token)
        assert in_time("the last join", must, "POST", path, None, last_token)["position"] == 1000
        assert call("POST", path, token=spare_token)[1]["code"] == "waitlist_full"

    with concurrent.futures.ThreadPoolExecutor(2) as pool:
        list(pool.map(fill_waitlist, [plain, strict]))

    # 999 people are passed over, each for 102 reasons.
    for name in names:
        must("PUT", f"/volunteers/{last}/skills/{name}")
        must("PUT", f"/volunteers/{last}/clearances/{name}", {"expires_at": at(568)})
    in_time("a promotion", must, "PUT", f"/volunteers/{last}/weekly-cap", {"weekly_cap_hours": 168})
    pass_overs = every_item("/pass-overs", shift_id=strict)
    assert [len(each["obstacles"]) for each in pass_overs] == [102] * 999
    in_time("999 repeated pass-overs", must, "PUT", f"/shifts/{strict}/capacity", {"capacity": 2})
    assert [each["times"] for each in every_item("/pass-overs", shift_id=strict)] == [2] * 999

    # A stand-in passes over all 999, and so does the person who then takes the place back.
    for name in names:
        must("PUT", f"/volunteers/{spare}/skills/{name}")
        must("PUT", f"/volunteers/{spare}/clearances/{name}", {"expires_at": at(568)})
    must("PUT", f"/volunteers/{spare}/weekly-cap", {"weekly_cap_hours": 168})
    for new, old in [(spare, last), (last, spare)]:
        body = {"volunteer_id": new, "in_place_of": old}
        in_time("a stand-in behind 999", must, "POST", f"/shifts/{strict}/assign", body)
    assert [each["times"] for each in every_item("/pass-overs", shift_id=strict)] == [4] * 999

    # 999 people are promoted at once.
    for id, _ in people[:999]:
        must("PUT", f"/volunteers/{id}/weekly-cap", {"weekly_cap_hours": 168})
    in_time("999 promotions", must, "PUT", f"/shifts/{plain}/capacity", {"capacity": 1000})
    assert count("/signups", shift_id=plain) == 1000
    assert count("/waitlist", shift_id=strict) == 999

    body = {"volunteer_id": spare, "in_place_of": last}
    in_time("a stand-in among 1,000", must, "POST", f"/shifts/{plain}/assign", body)
    assert count("/signups", shift_id=plain) == 1000

    must("DELETE", f"/volunteers/{last}/clearances/{names[0]}")
    assert count("/lapses") == 1
    in_time("calling off a full shift", must, "DELETE", f"/shifts/{plain}")

    # One person is on as many waitlists as they may be, all in one week. Each promotion to a later
    # shift has the earlier ones, which they can't take, rechecked.
    busy, busy_token = enroll("busy", cap=0)
    for hour in range(100):
        shift = publish(site, 840 + hour, 841 + hour, 1, skills=["juggling"] if hour < 50 else [])
        must("POST", f"/shifts/{shift}/waitlist", token=busy_token)
    refusal = call("POST", f"/shifts/{strict}/waitlist", token=busy_token)[1]
    assert refusal["code"] == "too_many_waitlists"
    in_time("100 waitlists", must, "PUT", f"/volunteers/{busy}/weekly-cap", {"weekly_cap_hours": 168})
    assert count("/signups", volunteer_id=busy) == 50
