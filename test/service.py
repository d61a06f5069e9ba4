"""Starts the built program, and calls it. The scripts beside this file share it."""
import concurrent.futures
import contextlib
import datetime
import http.client
import itertools
import json
import os
import subprocess
import threading
import time
import urllib.parse

ADMIN = "the-admin-token-for-scripts"
PORT = int(os.environ["PORT"])


def call(method, path, body=None, token=ADMIN, port=PORT):
    """Returns the reply's status and its JSON."""
    headers = {"authorization": f"Bearer {token}", "content-type": "application/json"}
    with contextlib.closing(http.client.HTTPConnection("127.0.0.1", port, timeout=60)) as server:
        server.request(method, path, None if body is None else json.dumps(body), headers)
        reply = server.getresponse()
        return reply.status, json.loads(reply.read() or "null")


def must(method, path, body=None, token=ADMIN):
    status, reply = call(method, path, body, token)
    assert 200 <= status < 300, (method, path, status, reply)
    return reply


def every_item(path, **filters):
    """Reads all pages of a list."""
    items, after = [], ""
    while after is not None:
        page = must("GET", f"{path}?{urllib.parse.urlencode(filters | {'after': after})}")
        items += page["items"]
        after = page.get("next")
    return items


def volunteers_in(path, **filters):
    return [item["volunteer_id"] for item in every_item(path, **filters)]


def run_sql(statements):
    """Runs these in one transaction, behind the server's back, and returns what they print."""
    return subprocess.check_output(
        ["psql", "-qAtX1", "-v", "ON_ERROR_STOP=1", os.environ["DATABASE_URL"],
         "-c", f"set client_min_messages = warning; {statements}"], text=True)


@contextlib.contextmanager
def running(port=PORT):
    settings = dict(os.environ, PORT=str(port), ADMIN_TOKEN=ADMIN)
    with open(f"server-{port}.log", "w") as log:
        server = subprocess.Popen([os.environ["PROGRAM"]], env=settings, stdout=log, stderr=log)
    try:
        for _ in range(600):
            assert server.poll() is None, open(f"server-{port}.log").read()
            with contextlib.suppress(OSError):
                if call("GET", "/sites", port=port)[0] == 200:
                    break
            time.sleep(0.1)
        yield
    finally:
        server.terminate()
        server.wait()


def at(hours):
    """Returns the time that's this many hours after the start of a Monday far in the future."""
    return (datetime.datetime(2100, 1, 4) + datetime.timedelta(hours=hours)).isoformat() + "Z"


def enroll(name, cap=40):
    """Returns a new volunteer's id and token."""
    id = must("POST", "/volunteers", {"name": name, "weekly_cap_hours": cap})["id"]
    return id, must("POST", f"/accounts/{id}/token")["token"]


def publish(site, start, end, capacity, skills=(), clearances=()):
    return must("POST", "/shifts", {
        "title": "Soup kitchen",
        "site_id": site,
        "starts_at": at(start),
        "ends_at": at(end),
        "capacity": capacity,
        "required_skills": skills,
        "required_clearances": clearances,
    })["id"]


def in_time(what, action, *arguments):
    """Returns what the action does, which has to take under 10 seconds."""
    began = time.monotonic()
    result = action(*arguments)
    seconds = time.monotonic() - began
    print(f"{what} took {seconds:.2f} s")
    assert seconds < 10, what
    return result


@contextlib.contextmanager
def bystander(every):
    """Has a new volunteer claim a far-off place and give it up, in turn, every so many seconds.

    Each of their requests has to get its usual answer within 10 seconds."""
    id, token = enroll("bystander")
    signups = f"/shifts/{publish(1, 3000, 3003, capacity=1)}/signups"
    requests = itertools.cycle([("POST", signups, 201), ("DELETE", f"{signups}/{id}", 204)])
    is_over = threading.Event()

    def carry_on():
        while not is_over.wait(every):
            method, path, usual = next(requests)
            began = time.monotonic()
            status, reply = call(method, path, token=token)
            assert status == usual, (method, path, status, reply)
            assert time.monotonic() - began < 10, f"the bystander's {method} was held up"

    with concurrent.futures.ThreadPoolExecutor(1) as pool:
        carrying_on = pool.submit(carry_on)
        try:
            yield
        finally:
            is_over.set()
        carrying_on.result()


def rows_read(what, action, *arguments, tables=("shift", "signup")):
    """Runs a server for the action, and returns how many of these tables' rows were read.

    No other may be running, since a connection only reports all of its reads as it closes."""
    def so_far():
        while int(run_sql("""
                select count(*) from pg_stat_activity
                where datname = current_database() and backend_type = 'client backend'""")) > 1:
            time.sleep(0.1)
        return int(run_sql(f"""
            select sum(seq_tup_read + (
              select sum(idx_tup_read) from pg_stat_user_indexes where relid = counted.relid))
            from pg_stat_user_tables counted where relname = any('{{{",".join(tables)}}}')"""))

    before = so_far()
    with running():
        action(*arguments)
    count = so_far() - before
    print(f"{what} read {count:,} rows of {' and '.join(tables)}")
    return count
