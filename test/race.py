#!/usr/bin/env python3
"""Sends bursts of requests to two copies of the server that share a database."""
import collections
import concurrent.futures
import time

from service import ADMIN, PORT, at, call, enroll, every_item, must, publish, running, volunteers_in


def together(requests):
    """Sends each (method, path, token, any body) at once, half to each copy. Returns the replies."""
    def send(index):
        method, path, token, *body = requests[index]
        return call(method, path, *body, token=token, port=PORT + index % 2)

    began = time.monotonic()
    with concurrent.futures.ThreadPoolExecutor(len(requests)) as pool:
        replies = list(pool.map(send, range(len(requests))))
    print(f"{len(requests)} requests took {time.monotonic() - began:.1f} s")
    return replies


def check_statuses(replies, expected):
    statuses = collections.Counter(status for status, _ in replies)
    assert statuses == expected, (statuses, [reply for reply in replies if reply[0] >= 500][:1])


with running(), running(PORT + 1):
    site = must("POST", "/sites", {"name": "Hall"})["id"]
    tokens = dict(enroll(f"person {i}") for i in range(200))
    shift = publish(site, 9, 12, capacity=20)
    signups, waitlist = f"/shifts/{shift}/signups", f"/shifts/{shift}/waitlist"

    # Everyone claims a place, and exactly as many get one as there are.
    replies = together([("POST", signups, token) for token in tokens.values()])
    check_statuses(replies, {201: 20, 409: 180})
    placed = [reply["volunteer_id"] for status, reply in replies if status == 201]
    assert volunteers_in("/signups", shift_id=shift) == placed

    # The rest join the waitlist, and each is told where they really stand.
    others = [id for id in tokens if id not in placed]
    replies = together([("POST", waitlist, tokens[id]) for id in others])
    check_statuses(replies, {201: 180})
    queue = volunteers_in("/waitlist", shift_id=shift)
    assert [queue[reply["position"] - 1] for _, reply in replies] == others

    # Every place is given up, while the back of the queue tries to claim them.
    replies = together(
        [("DELETE", f"{signups}/{id}", tokens[id]) for id in placed]
        + [("POST", signups, tokens[id]) for id in queue[-40:]])
    check_statuses(replies, {204: 20, 409: 40})
    assert volunteers_in("/signups", shift_id=shift) == sorted(queue[:20])
    assert volunteers_in("/waitlist", shift_id=shift) == queue[20:]

    # One person claims many shifts at the same hour, and gets one.
    rivals = [publish(site, 33, 36, capacity=5) for _ in range(30)]
    replies = together([("POST", f"/shifts/{id}/signups", tokens[queue[0]]) for id in rivals])
    check_statuses(replies, {201: 1, 409: 29})
    assert sorted(volunteers_in("/notices")) == sorted(queue[:20])

    # Ten shifts that share a person are all moved to the same hour. They keep one of them.
    for release, id in [(False, queue[-1]), (True, queue[-2])]:
        theirs = [publish(site, 200 + i, 201 + i, capacity=1) for i in range(10)]
        for each in theirs:
            must("POST", f"/shifts/{each}/signups", token=tokens[id])
        move = {"site_id": site, "starts_at": at(250), "ends_at": at(251), "release": release}
        replies = together([("POST", f"/shifts/{each}/move", ADMIN, move) for each in theirs])
        check_statuses(replies, {200: 10} if release else {200: 1, 409: 9})
        kinds = sorted(notice["kind"] for notice in every_item("/notices", volunteer_id=id))
        assert kinds == ["moved"] + ["released"] * (9 if release else 0)
        assert len(volunteers_in("/signups", volunteer_id=id)) == (1 if release else 10)
        assert volunteers_in("/conflicts") == []

    # Each of five people has eight stand-ins sent for them, and is replaced by just one.
    swapped = publish(site, 400, 403, capacity=5)
    assign, holders = f"/shifts/{swapped}/assign", placed[:5]
    for id in holders:
        must("POST", assign, {"volunteer_id": id})
    bodies = [{"volunteer_id": id, "in_place_of": holders[i % 5]} for i, id in enumerate(queue[:40])]
    replies = together([("POST", assign, ADMIN, body) for body in bodies])
    check_statuses(replies, {201: 5, 409: 35})
    granted = [body for body, (status, _) in zip(bodies, replies) if status == 201]
    stand_ins = sorted(body["volunteer_id"] for body in granted)
    assert sorted(body["in_place_of"] for body in granted) == holders
    assert volunteers_in("/signups", shift_id=swapped) == stand_ins
    told = [(one["kind"], one["volunteer_id"]) for one in every_item("/notices", shift_id=swapped)]
    assert sorted(told) == sorted(
        [("assigned", id) for id in holders + stand_ins] + [("removed", id) for id in holders])
