#!/usr/bin/env python3
"""Runs two copies of the built server on one database, for a very large plant.

It has 2,000 stations, and 3,000 workers who have up to 100 qualifications and a month of history
each. The only chain for station 1 moves 2,000 people.
"""
import http.client
import json
import os
import subprocess
import time
from collections import Counter
from concurrent.futures import ThreadPoolExecutor
from datetime import datetime, timedelta, timezone

STATIONS, WORKERS, SKILLS = 2000, 3000, 100
ADMIN = "the-admin-token-for-this-test"
PORTS = [int(os.environ["PORT"]), int(os.environ["PORT"]) + 1]
FIRST_WORKER = 10  # Worker n has the id FIRST_WORKER + n.


def call(token, method, path, body=None, copy=0):
    connection = http.client.HTTPConnection("127.0.0.1", PORTS[copy % 2], timeout=60)
    headers = {"authorization": f"Bearer {token}", "content-type": "application/json"}
    connection.request(method, path, None if body is None else json.dumps(body), headers)
    reply = connection.getresponse()
    text = reply.read()
    connection.close()
    return reply.status, json.loads(text) if text.startswith(b"{") else None


def ok(token, method, path, body=None, copy=0):
    status, reply = call(token, method, path, body, copy)
    assert 200 <= status < 300, (method, path, status, reply)
    return reply


def code_or_status(status, reply):
    return reply["code"] if status == 409 else status


def timed(label, action):
    began = time.monotonic()
    result = action()
    print(f"{label}: {time.monotonic() - began:.2f} s", flush=True)
    return result


def at_once(action, items):
    with ThreadPoolExecutor(32) as pool:
        return list(pool.map(action, items))


def sql(statements):
    command = ["psql", "-qAt", "-v", "ON_ERROR_STOP=1", os.environ["DATABASE_URL"]]
    return subprocess.run(command, input=statements, text=True, check=True, stdout=subprocess.PIPE).stdout


def wait_until_up(copy):
    for _ in range(300):
        try:
            if call(ADMIN, "GET", "/healthz", copy=copy)[0] == 200:
                return
        except OSError:
            pass
        time.sleep(0.1)
    raise AssertionError("the server didn't start")


def fill_plant(shift):
    """Worker n is at station n + 1, and can also take 98 after it, but just one before it.

    So a vacancy can only be passed on one station at a time. Worker 2,000 and the rest are spares
    who can take the last station. Every other station is heavy.
    """
    sql(f"""
        insert into station (name, heavy_day_limit)
          select 'Station ' || n, case when n % 2 = 0 then 31 end from generate_series(1, {STATIONS}) n;
        insert into account (id, name, role)
          select {FIRST_WORKER} + n, 'Worker ' || n, 'worker' from generate_series(1, {WORKERS}) n;
        insert into qualification
          select {FIRST_WORKER} + n, s, '9999-01-01', 1, now()
          from generate_series(1, {WORKERS}) n,
            generate_series(least(n, {STATIONS}), least(n + {SKILLS} - 1, {STATIONS})) s;
        insert into shift (starts_at, ends_at, day, last_day)
          select starts_at - n * interval '24 hours', ends_at - n * interval '24 hours', day - n, last_day - n
          from shift, generate_series(1, 30) n;
        analyze account, station, qualification, shift;
        -- It's far quicker to check each worker's heavy days once than for each of their rows.
        alter table attendance disable trigger placed_within_limits;
        insert into attendance
          select shift.id, {FIRST_WORKER} + n, case when shift.id = {shift} then 'expected' else 'present' end, n + 1, 1
          from shift, generate_series(1, {STATIONS} - 1) n;
        alter table attendance enable trigger placed_within_limits;
        analyze attendance;
        select check_heavy_days(id, '-infinity', 'infinity') from account
        """)


def run():
    account = ok(ADMIN, "POST", "/accounts", {"name": "Sara", "role": "supervisor"})
    sara = ok(ADMIN, "POST", f"/accounts/{account['id']}/token")["token"]

    def add_shift(delay):
        start = datetime.now(timezone.utc) + delay
        times = {"starts_at": start.isoformat(), "ends_at": (start + timedelta(hours=8)).isoformat()}
        return ok(sara, "POST", "/shifts", times)["id"]

    shift = add_shift(timedelta(minutes=30))
    timed("filling the plant", lambda: fill_plant(shift))

    def worker(n):
        return f"/shifts/{shift}/workers/{FIRST_WORKER + n}"

    def propose(station, copy=0):
        return call(sara, "POST", f"/shifts/{shift}/chains", {"station_id": station}, copy)

    def empty_stations():
        return ok(sara, "GET", f"/shifts/{shift}")["empty_station_ids"]

    # Before anyone has checked in, the longest chain ends with someone on standby.
    ok(sara, "PUT", f"{worker(STATIONS)}/standby")
    assert code_or_status(*propose(1)) == "no_chain"
    risks = timed("the risks ahead", lambda: ok(sara, "GET", f"/shifts/{shift}/risks?ahead=true"))
    assert [key["station_ids"] for key in risks["key_workers"]] == [[1]] * STATIONS
    body = {"station_id": 1, "ahead": True}
    early = timed("the longest chain ahead", lambda: ok(sara, "POST", f"/shifts/{shift}/chains", body))
    assert [move["checked_in"] for move in early["moves"]] == [False] * STATIONS

    def set_start(starts_at):
        """No route can do this, and it saves having to guess how long the plant takes to set up."""
        sql(f"""
            alter table shift disable trigger user;
            update shift set starts_at = '{starts_at}' where id = {shift};
            alter table shift enable trigger user
            """)

    # The shift starts while that chain is being applied.
    planned = ok(sara, "GET", f"/shifts/{shift}")
    soon = datetime.now(timezone.utc) + timedelta(seconds=1)
    set_start(soon.isoformat())
    time.sleep(max(soon.timestamp() - 0.1 - time.time(), 0))
    refused = timed("applying it at the start", lambda: call(sara, "POST", f"/chains/{early['id']}/apply"))
    assert code_or_status(*refused) == "not_checked_in", refused[0]
    set_start(planned["shift"]["starts_at"])
    assert ok(sara, "GET", f"/shifts/{shift}") == planned

    def check_in(n):
        ok(sara, "POST", f"{worker(n)}/check-in", copy=n)

    timed("everyone checks in", lambda: at_once(check_in, range(1, WORKERS + 1)))
    assert timed("the board", empty_stations) == [1]

    # Station 1 depends on everyone in its chain but the spare, for whom there are others.
    risks = timed("the risks", lambda: ok(sara, "GET", f"/shifts/{shift}/risks"))
    assert [key["station_ids"] for key in risks["key_workers"]] == [[1]] * (STATIONS - 1)

    status, chain = timed("the longest chain", lambda: propose(1))
    assert status == 201 and len(chain["moves"]) == STATIONS, (status, chain)
    timed("applying it", lambda: ok(sara, "POST", f"/chains/{chain['id']}/apply"))
    assert empty_stations() == []

    # The whole plan is copied. Then it's copied twice at once, while its people check in again.
    def copy_plan(onto, copy=0):
        return ok(sara, "POST", f"/shifts/{onto}/copy", {"from_shift_id": shift}, copy)["skipped"]

    def plan_of(planned):
        workers = ok(sara, "GET", f"/shifts/{planned}")["workers"]
        return {member["id"]: member["station_id"] for member in workers if member["station_id"]}

    next_day, next_week = add_shift(timedelta(days=1)), add_shift(timedelta(days=7))
    assert timed("copying 2,000 stations", lambda: copy_plan(next_week)) == []
    assert plan_of(next_week) == plan_of(shift) and len(plan_of(shift)) == STATIONS
    with ThreadPoolExecutor(1) as background:
        rush = background.submit(at_once, check_in, range(1, 1000))
        assert timed("two copies in a rush", lambda: at_once(lambda n: copy_plan(next_day, n), range(2))) == [[], []]
        rush.result()
    assert plan_of(next_day) == plan_of(shift)
    for planned in [next_day, next_week]:
        ok(sara, "DELETE", f"/shifts/{planned}")

    # Eight people near the end of the line call in sick, and all of their chains want the same
    # spare. They're proposed and applied at once, on both copies, while others check in again.
    vacancies = list(range(STATIONS - 7, STATIONS + 1))
    sql(f"""
        insert into qualification
          select {FIRST_WORKER + WORKERS}, s, '9999-01-01', 1, now()
          from generate_series({vacancies[0]}, {STATIONS} - 1) s
        """)
    for n in vacancies:
        ok(sara, "POST", f"{worker(n)}/absence")
    with ThreadPoolExecutor(1) as background:
        rush = background.submit(at_once, check_in, range(1, 1000))
        proposals = timed("seven proposals at once", lambda: at_once(lambda s: propose(s, s), vacancies[:-1]))
        assert all(status == 201 for status, _ in proposals), proposals
        replies = at_once(lambda p: call(sara, "POST", f"/chains/{p[1]['id']}/apply", copy=p[1]["id"]), proposals)
        rush.result()
    assert Counter(reply.get("code") for _, reply in replies) == {None: 1, "moved": 6}, replies
    assert len(empty_stations()) == 7

    # Many supervisors ask for cover at once. Few chains are stored, so Postgres reads them by scans,
    # and every proposal's save conflicts with the others'.
    sql("analyze chain, chain_move")
    asked = timed("64 proposals, 32 at once", lambda: at_once(lambda n: propose(STATIONS, n), range(64)))
    assert Counter(status for status, _ in asked) == {201: 64}, [status for status, _ in asked]

    # A later shift is planned by many calls at once, with two people sent to each station.
    later = add_shift(timedelta(days=3))

    def place(n):
        path = f"/shifts/{later}/workers/{FIRST_WORKER + n}/station"
        status, reply = call(sara, "PUT", path, {"station_id": n + n % 2}, copy=n)
        return status, reply.get("code")

    outcomes = timed("400 placements", lambda: Counter(at_once(place, range(1, 401))))
    assert outcomes == {(200, None): 200, (409, "station_filled"): 200}, outcomes

    # The largest report: each of 1,000 empty stations depends on the same 1,001 people.
    half = STATIONS // 2
    sql(f"""
        delete from attendance where shift_id = {later};
        insert into qualification
          select {FIRST_WORKER + half}, s, '9999-01-01', 1, now() from generate_series(1, {half} - 1) s;
        insert into attendance
          select {later}, {FIRST_WORKER} + n, 'present', nullif(n + 1, {STATIONS} + 1), 1
          from generate_series({half}, {STATIONS}) n
        """)
    risks = timed("the largest report", lambda: ok(sara, "GET", f"/shifts/{later}/risks"))
    assert [len(key["station_ids"]) for key in risks["key_workers"]] == [half] * (half + 1)

    # The first shift is cut to a minute, and its 3,000 people stay as they were.
    board = ok(sara, "GET", f"/shifts/{shift}")
    ends_at = datetime.fromisoformat(board["shift"]["starts_at"]) + timedelta(minutes=1)
    timed("correcting an end", lambda: ok(sara, "PATCH", f"/shifts/{shift}", {"ends_at": ends_at.isoformat()}))
    assert ok(sara, "GET", f"/shifts/{shift}")["workers"] == board["workers"]

    def end_shift(ended, ends_at, copy=0):
        return code_or_status(*call(sara, "PATCH", f"/shifts/{ended}", {"ends_at": ends_at.isoformat()}, copy))

    # It's put back, and then run on into the next date, while they check in again.
    for length in [timedelta(minutes=2), timedelta(hours=24)]:
        late = datetime.fromisoformat(board["shift"]["starts_at"]) + length
        with ThreadPoolExecutor(1) as background:
            rush = background.submit(at_once, check_in, range(1, STATIONS - 10))
            time.sleep(0.2)
            assert timed(f"a shift of {length} in a rush", lambda: end_shift(shift, late)) == 200
            rush.result()
    assert ok(sara, "GET", f"/shifts/{shift}")["workers"] == board["workers"]

    def add_between(starts_at, ends_at, copy=0):
        return call(sara, "POST", "/shifts", {"starts_at": starts_at.isoformat(), "ends_at": ends_at.isoformat()}, copy)

    # One qualification among a whole plan's keeps an evening from running past midnight.
    hour = timedelta(hours=1)
    midnight = datetime.now(timezone.utc).replace(hour=0, minute=0, second=0, microsecond=0) + timedelta(days=10)
    evening = add_between(midnight - 8 * hour, midnight - hour)[1]["id"]
    assert copy_plan(evening) == []
    last = max(plan_of(evening))
    sql(f"update qualification set valid_through = '{(midnight - hour).date()}' where worker_id = {last}")
    assert timed("running late", lambda: end_shift(evening, midnight)) == 200
    assert timed("refusing to run past midnight", lambda: end_shift(evening, midnight + hour)) == "not_qualified"
    sql(f"update qualification set valid_through = '9999-01-01' where worker_id = {last}")
    assert timed("running past midnight", lambda: end_shift(evening, midnight + hour)) == 200
    ok(sara, "DELETE", f"/shifts/{evening}")

    # One copy is asked to run a shift late, while the other is asked to add one in that time.
    def run_late_and_add(n):
        start = midnight + timedelta(days=n)
        first = add_between(start, start + 8 * hour)[1]["id"]
        sends = [
            lambda: end_shift(first, start + 10 * hour, copy=n),
            lambda: code_or_status(*add_between(start + 9 * hour, start + 16 * hour, copy=n + 1)),
        ]
        return tuple(at_once(lambda send: send(), sends))

    races = timed("50 races to run late and add a shift", lambda: Counter(map(run_late_and_add, range(50))))
    print(races)
    assert set(races) <= {(200, "shift_overlaps"), ("shift_overlaps", 201)}, races

    def retire(station, copy=0):
        return code_or_status(*call(ADMIN, "PATCH", f"/stations/{station}", {"retired": True}, copy))

    assert timed("retiring a station that's in use", lambda: retire(1)) == "station_in_use"
    ok(sara, "DELETE", f"/shifts/{shift}")
    assert timed("retiring one with a month of history", lambda: retire(2)) == 200
    risks = timed("the largest report without it", lambda: ok(sara, "GET", f"/shifts/{later}/risks"))
    assert [key["station_ids"] for key in risks["key_workers"]] == [[1, *range(3, half + 1)]] * (half + 1)

    # One copy is asked to retire an empty station, while the other is asked to fill it.
    def retire_and_fill(n):
        def retire_soon():
            time.sleep(n % 30 / 4000)  # It's the quicker request, and would otherwise always win.
            return retire(n, copy=n)

        def fill():
            path = f"/shifts/{later}/workers/{FIRST_WORKER + n}/station"
            return code_or_status(*call(sara, "PUT", path, {"station_id": n}, copy=n + 1))

        return tuple(at_once(lambda send: send(), [retire_soon, fill]))

    races = timed("300 races to retire and fill", lambda: Counter(map(retire_and_fill, range(3, 303))))
    print(races)
    assert set(races) <= {(200, "station_retired"), ("station_in_use", 200)}, races

    # A real clock has microseconds, and the next shift still has to fit at the end that's reported.
    start = datetime.now(timezone.utc) - timedelta(hours=1)
    times = {"starts_at": start.isoformat(), "ends_at": (start + timedelta(hours=2)).isoformat()}
    running = ok(sara, "POST", "/shifts", times)["id"]
    ended = ok(sara, "PATCH", f"/shifts/{running}", {"ends_at": (start + timedelta(minutes=59)).isoformat()})
    ok(sara, "POST", "/shifts", {**times, "starts_at": ended["ends_at"]})


servers = []
try:
    for port in PORTS:
        settings = {**os.environ, "PORT": str(port), "ADMIN_TOKEN": ADMIN, "PLANT_ZONE": "UTC"}
        with open(f"server-{port}.log", "w") as log:
            servers.append(subprocess.Popen([os.environ["PROGRAM"]], env=settings, stderr=log))
    for copy in range(2):
        wait_until_up(copy)
    run()
finally:
    for server in servers:
        server.terminate()
        server.wait()
