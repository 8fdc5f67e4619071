#!/usr/bin/env python3
"""Runs two of the built servers on one database, for a very large plant.

It has 2,000 stations, and 3,000 workers who have up to 100 qualifications and a month of history
each. The only chain for station 1 moves 2,000 people.

Filling it is slow, so the scenes share one plant. Each says what it needs of earlier ones, and what it
leaves for later ones. `run` has their order.
"""
import http.client
import json
import os
import subprocess
import time
from collections import Counter
from concurrent.futures import ThreadPoolExecutor
from contextlib import contextmanager
from datetime import datetime, timedelta, timezone

STATIONS, WORKERS, SKILLS = 2000, 3000, 100
ADMIN = "the-admin-token-for-this-test"
PORTS = [int(os.environ["PORT"]), int(os.environ["PORT"]) + 1]
FIRST_WORKER = 10  # Worker n has the id FIRST_WORKER + n.
HALF = STATIONS // 2
MINUTE, HOUR, DAY = timedelta(minutes=1), timedelta(hours=1), timedelta(days=1)


def call(token, method, path, body=None, server=0):
    connection = http.client.HTTPConnection("127.0.0.1", PORTS[server % 2], timeout=60)
    headers = {"authorization": f"Bearer {token}", "content-type": "application/json"}
    connection.request(method, path, None if body is None else json.dumps(body), headers)
    reply = connection.getresponse()
    text = reply.read()
    connection.close()
    return reply.status, json.loads(text) if text.startswith(b"{") else None


def ok(token, method, path, body=None, server=0):
    status, reply = call(token, method, path, body, server)
    assert 200 <= status < 300, (method, path, status, reply)
    return reply


def code_or_status(status, reply):
    return reply["code"] if status == 409 else status


def timed(label, action):
    began = time.monotonic()
    result = action()
    print(f"{label}: {time.monotonic() - began:.2f} s", flush=True)
    return result


def at_once(action, items):
    with ThreadPoolExecutor(32) as pool:
        return list(pool.map(action, items))


def sql(statements):
    command = ["psql", "-qAt", "-v", "ON_ERROR_STOP=1", os.environ["DATABASE_URL"]]
    return subprocess.run(command, input=statements, text=True, check=True, stdout=subprocess.PIPE).stdout


def wait_until_up(server):
    for _ in range(300):
        try:
            if call(ADMIN, "GET", "/healthz", server=server)[0] == 200:
                return
        except OSError:
            pass
        time.sleep(0.1)
    raise AssertionError("the server didn't start")


def fill_plant(shift):
    """Worker n is at station n + 1, and can also take 98 after it, but just one before it.

    So a vacancy can only be passed on one station at a time. Worker 2,000 and the rest are spares
    who can take the last station. Every other station is heavy.
    """
    sql(f"""
        insert into station (name, heavy_day_limit)
          select 'Station ' || n, case when n % 2 = 0 then 31 end from generate_series(1, {STATIONS}) n;
        insert into account (id, name, role)
          select {FIRST_WORKER} + n, 'Worker ' || n, 'worker' from generate_series(1, {WORKERS}) n;
        insert into qualification
          select {FIRST_WORKER} + n, s, '9999-01-01', 1, now()
          from generate_series(1, {WORKERS}) n,
            generate_series(least(n, {STATIONS}), least(n + {SKILLS} - 1, {STATIONS})) s;
        insert into shift (starts_at, ends_at, day, last_day)
          select starts_at - n * interval '24 hours', ends_at - n * interval '24 hours', day - n, last_day - n
          from shift, generate_series(1, 30) n;
        analyze account, station, qualification, shift;
        -- It's far quicker to check each worker's heavy days once than for each of their rows.
        alter table attendance disable trigger placed_within_limits;
        insert into attendance
          select shift.id, {FIRST_WORKER} + n, case when shift.id = {shift} then 'expected' else 'present' end, n + 1, 1
          from shift, generate_series(1, {STATIONS} - 1) n;
        alter table attendance enable trigger placed_within_limits;
        analyze attendance;
        select check_heavy_days(id, '-infinity', 'infinity') from account
        """)


def now():
    return datetime.now(timezone.utc)


def midnight_in(days):
    return now().replace(hour=0, minute=0, second=0, microsecond=0) + days * DAY


def race(first, second):
    return tuple(at_once(lambda send: send(), [first, second]))


def attendance(shift, n):
    return f"/shifts/{shift}/workers/{FIRST_WORKER + n}"


def retire(station, server=0):
    return code_or_status(*call(ADMIN, "PATCH", f"/stations/{station}", {"retired": True}, server))


class Supervisor:
    def __init__(self):
        account = ok(ADMIN, "POST", "/accounts", {"name": "Sara", "role": "supervisor"})
        self.token = ok(ADMIN, "POST", f"/accounts/{account['id']}/token")["token"]

    def call(self, method, path, body=None, server=0):
        return call(self.token, method, path, body, server)

    def ok(self, method, path, body=None, server=0):
        return ok(self.token, method, path, body, server)

    def schedule(self, starts_at, ends_at, server=0):
        times = {"starts_at": starts_at.isoformat(), "ends_at": ends_at.isoformat()}
        return self.call("POST", "/shifts", times, server)

    def add_shift(self, starts_at, length=8 * HOUR):
        status, shift = self.schedule(starts_at, starts_at + length)
        assert status == 201, (status, shift)
        return shift["id"]

    def end_shift(self, shift, ends_at, server=0):
        return code_or_status(*self.call("PATCH", f"/shifts/{shift}", {"ends_at": ends_at.isoformat()}, server))

    def cancel(self, shift):
        self.ok("DELETE", f"/shifts/{shift}")

    def board(self, shift):
        return self.ok("GET", f"/shifts/{shift}")

    def empty_stations(self, shift):
        return self.board(shift)["empty_station_ids"]

    def plan_of(self, shift):
        workers = self.board(shift)["workers"]
        return {member["id"]: member["station_id"] for member in workers if member["station_id"]}

    def stations_at_stake(self, shift, query=""):
        """Returns a list for each key worker."""
        return [key["station_ids"] for key in self.ok("GET", f"/shifts/{shift}/risks{query}")["key_workers"]]

    def place(self, shift, n, station, server=0):
        return code_or_status(*self.call("PUT", f"{attendance(shift, n)}/station", {"station_id": station}, server))

    def propose(self, shift, station, server=0):
        return self.call("POST", f"/shifts/{shift}/chains", {"station_id": station}, server)

    def apply(self, chain, server=0):
        return code_or_status(*self.call("POST", f"/chains/{chain}/apply", server=server))

    def copy_plan(self, source, onto, server=0):
        """Returns those who were skipped."""
        return self.ok("POST", f"/shifts/{onto}/copy", {"from_shift_id": source}, server)["skipped"]

    def check_in(self, shift, workers):
        at_once(lambda n: self.ok("POST", f"{attendance(shift, n)}/check-in", server=n), workers)

    @contextmanager
    def rush(self, shift, workers):
        """These workers check in again while the block runs."""
        with ThreadPoolExecutor(1) as background:
            check_ins = background.submit(self.check_in, shift, workers)
            yield
            check_ins.result()


# ## Scenes on today's shift


def look_ahead(sara, today):
    """Before anyone has checked in, the longest chain ends with someone on standby.

    It needs the plant as it was filled, and returns that chain, which it doesn't apply.
    """
    sara.ok("PUT", f"{attendance(today, STATIONS)}/standby")
    assert code_or_status(*sara.propose(today, 1)) == "no_chain"
    assert timed("the risks ahead", lambda: sara.stations_at_stake(today, "?ahead=true")) == [[1]] * STATIONS
    body = {"station_id": 1, "ahead": True}
    chain = timed("the longest chain ahead", lambda: sara.ok("POST", f"/shifts/{today}/chains", body))
    assert [move["checked_in"] for move in chain["moves"]] == [False] * STATIONS
    return chain["id"]


def apply_as_the_shift_starts(sara, today, chain):
    """It needs a chain whose people haven't checked in, and leaves the shift as it was."""

    def set_start(starts_at):
        """No route can do this, and it saves having to guess how long the plant takes to set up."""
        sql(f"""
            alter table shift disable trigger user;
            update shift set starts_at = '{starts_at}' where id = {today};
            alter table shift enable trigger user
            """)

    before = sara.board(today)
    soon = now() + timedelta(seconds=1)
    set_start(soon.isoformat())
    time.sleep(max(soon.timestamp() - 0.1 - time.time(), 0))
    outcome = timed("applying it at the start", lambda: sara.apply(chain))
    assert outcome == "not_checked_in", outcome
    set_start(before["shift"]["starts_at"])
    assert sara.board(today) == before


def cover_by_the_longest_chain(sara, today):
    """It needs everyone at the station that they were first given.

    It leaves a full line: everyone has checked in, and worker n is at station n.
    """
    timed("everyone checks in", lambda: sara.check_in(today, range(1, WORKERS + 1)))
    assert timed("the board", lambda: sara.empty_stations(today)) == [1]

    # Station 1 depends on everyone in its chain but the spare, for whom there are others.
    assert timed("the risks", lambda: sara.stations_at_stake(today)) == [[1]] * (STATIONS - 1)

    status, chain = timed("the longest chain", lambda: sara.propose(today, 1))
    assert status == 201 and len(chain["moves"]) == STATIONS, (status, chain)
    assert timed("applying it", lambda: sara.apply(chain["id"])) == 200
    assert sara.empty_stations(today) == []


def copy_the_whole_plan(sara, today):
    """It's copied once in a quiet plant, and then twice at once in a rush.

    It needs a full line, and cancels the shifts that it adds.
    """
    plan = sara.plan_of(today)
    assert len(plan) == STATIONS
    next_day, next_week = sara.add_shift(now() + DAY), sara.add_shift(now() + 7 * DAY)
    assert timed("copying 2,000 stations", lambda: sara.copy_plan(today, next_week)) == []
    assert sara.plan_of(next_week) == sara.plan_of(today) == plan

    with sara.rush(today, range(1, 1000)):
        skipped = timed("two copies in a rush", lambda: at_once(lambda n: sara.copy_plan(today, next_day, n), range(2)))
    assert skipped == [[], []]
    assert sara.plan_of(next_day) == sara.plan_of(today) == plan
    for shift in [next_day, next_week]:
        sara.cancel(shift)


def compete_for_one_spare(sara, today):
    """The last eight people call in sick, and seven of their chains want the same spare.

    It needs a full line, and leaves seven stations empty. It returns the one that has other spares.
    """
    *contested, last = range(STATIONS - 7, STATIONS + 1)
    sql(f"""
        insert into qualification
          select {FIRST_WORKER + WORKERS}, s, '9999-01-01', 1, now()
          from generate_series({contested[0]}, {contested[-1]}) s
        """)
    for n in [*contested, last]:
        sara.ok("POST", f"{attendance(today, n)}/absence")

    # They're proposed and applied at once, on both servers.
    with sara.rush(today, range(1, 1000)):
        proposals = timed("seven proposals at once", lambda: at_once(lambda s: sara.propose(today, s, s), contested))
        assert all(status == 201 for status, _ in proposals), proposals
        outcomes = at_once(lambda id: sara.apply(id, server=id), [chain["id"] for _, chain in proposals])
    assert Counter(outcomes) == {200: 1, "moved": 6}, outcomes
    assert len(sara.empty_stations(today)) == 7
    return last


def ask_for_cover_at_once(sara, today, station):
    """It needs an empty station that has a chain, and moves nobody."""
    # Few chains are stored, so Postgres reads them by scans, and each proposal's save conflicts with
    # the others'.
    sql("analyze chain, chain_move")
    asked = timed("64 proposals, 32 at once", lambda: at_once(lambda n: sara.propose(today, station, n), range(64)))
    assert Counter(status for status, _ in asked) == {201: 64}, [status for status, _ in asked]


def correct_an_end(sara, today):
    """The shift is cut to a minute and then run late, and its 3,000 people stay as they were.

    It needs the first 1,990 of them to have checked in, and leaves the shift 24 hours long.
    """
    before = sara.board(today)
    starts_at = datetime.fromisoformat(before["shift"]["starts_at"])
    assert timed("correcting an end", lambda: sara.end_shift(today, starts_at + MINUTE)) == 200
    assert sara.board(today)["workers"] == before["workers"]

    for length in [2 * MINUTE, 24 * HOUR]:
        with sara.rush(today, range(1, STATIONS - 10)):
            time.sleep(0.2)
            assert timed(f"a shift of {length} in a rush", lambda: sara.end_shift(today, starts_at + length)) == 200
    assert sara.board(today)["workers"] == before["workers"]


# ## Scenes on other shifts


def place_two_at_each_station(sara):
    """It plans a shift by many calls at once, and then cancels it."""
    shift = sara.add_shift(now() + 3 * DAY)
    outcomes = timed("400 placements", lambda: at_once(lambda n: sara.place(shift, n, n + n % 2, n), range(1, 401)))
    assert Counter(outcomes) == {200: 200, "station_filled": 200}, Counter(outcomes)
    sara.cancel(shift)


def make_the_largest_report(sara):
    """Each of 1,000 empty stations depends on the same 1,001 people.

    It returns their half-empty shift. It leaves worker 1,000 qualified for all of those stations, which
    would shorten the longest chain.
    """
    shift = sara.add_shift(now() + 3 * DAY)
    sql(f"""
        insert into qualification
          select {FIRST_WORKER + HALF}, s, '9999-01-01', 1, now() from generate_series(1, {HALF} - 1) s;
        insert into attendance
          select {shift}, {FIRST_WORKER} + n, 'present', nullif(n + 1, {STATIONS} + 1), 1
          from generate_series({HALF}, {STATIONS}) n
        """)
    at_stake = timed("the largest report", lambda: sara.stations_at_stake(shift))
    assert [len(stations) for stations in at_stake] == [HALF] * (HALF + 1)
    return shift


def run_past_midnight(sara, source):
    """One qualification among a whole plan's keeps an evening from running past midnight.

    It needs a plan to copy. It puts that qualification back, and cancels the evening.
    """
    midnight = midnight_in(10)
    evening = sara.add_shift(midnight - 8 * HOUR, 7 * HOUR)
    assert sara.copy_plan(source, evening) == []
    last = max(sara.plan_of(evening))
    sql(f"update qualification set valid_through = '{(midnight - HOUR).date()}' where worker_id = {last}")
    assert timed("running late", lambda: sara.end_shift(evening, midnight)) == 200
    assert timed("refusing to run past midnight", lambda: sara.end_shift(evening, midnight + HOUR)) == "not_qualified"
    sql(f"update qualification set valid_through = '9999-01-01' where worker_id = {last}")
    assert timed("running past midnight", lambda: sara.end_shift(evening, midnight + HOUR)) == 200
    sara.cancel(evening)


def race_to_run_late_and_add(sara):
    """One server is asked to run a shift late, while the other is asked to add one in that time.

    It leaves unplanned shifts on 50 dates, from ten days on.
    """
    midnight = midnight_in(10)

    def run_late_and_add(n):
        start = midnight + n * DAY
        first = sara.add_shift(start)
        return race(
            lambda: sara.end_shift(first, start + 10 * HOUR, server=n),
            lambda: code_or_status(*sara.schedule(start + 9 * HOUR, start + 16 * HOUR, server=n + 1)),
        )

    races = timed("50 races to run late and add a shift", lambda: Counter(map(run_late_and_add, range(50))))
    print(races)
    assert set(races) <= {(200, "shift_overlaps"), ("shift_overlaps", 201)}, races


def retire_a_station(sara, today, half_empty):
    """It needs stations 1 and 2 to be in use only today. It cancels that shift, and retires station 2."""
    assert timed("retiring a station that's in use", lambda: retire(1)) == "station_in_use"
    sara.cancel(today)
    assert timed("retiring one with a month of history", lambda: retire(2)) == 200
    at_stake = timed("the largest report without it", lambda: sara.stations_at_stake(half_empty))
    assert at_stake == [[1, *range(3, HALF + 1)]] * (HALF + 1)


def race_to_retire_and_fill(sara, half_empty):
    """One server is asked to retire an empty station, while the other is asked to fill it.

    It needs stations 3 to 302 to be free, so today's shift has to be canceled. It leaves each of them
    retired or filled.
    """

    def retire_and_fill(n):
        def retire_soon():
            time.sleep(n % 30 / 4000)  # It's the quicker request, and would otherwise always win.
            return retire(n, server=n)

        return race(retire_soon, lambda: sara.place(half_empty, n, n, server=n + 1))

    races = timed("300 races to retire and fill", lambda: Counter(map(retire_and_fill, range(3, 303))))
    print(races)
    assert set(races) <= {(200, "station_retired"), ("station_in_use", 200)}, races


def hand_over_now(sara):
    """A real clock has microseconds, and the next shift still has to fit at the end that's reported.

    It needs the next hour to be free, so today's shift has to be canceled.
    """
    start = now() - HOUR
    running = sara.add_shift(start, 2 * HOUR)
    ended = sara.ok("PATCH", f"/shifts/{running}", {"ends_at": (start + 59 * MINUTE).isoformat()})
    assert sara.schedule(datetime.fromisoformat(ended["ends_at"]), start + 2 * HOUR)[0] == 201


def run():
    sara = Supervisor()
    today = sara.add_shift(now() + 30 * MINUTE)
    timed("filling the plant", lambda: fill_plant(today))

    chain = look_ahead(sara, today)
    apply_as_the_shift_starts(sara, today, chain)
    cover_by_the_longest_chain(sara, today)
    copy_the_whole_plan(sara, today)
    empty_station = compete_for_one_spare(sara, today)
    ask_for_cover_at_once(sara, today, empty_station)
    correct_an_end(sara, today)

    place_two_at_each_station(sara)
    half_empty = make_the_largest_report(sara)
    run_past_midnight(sara, source=today)
    race_to_run_late_and_add(sara)
    retire_a_station(sara, today, half_empty)
    race_to_retire_and_fill(sara, half_empty)
    hand_over_now(sara)


processes = []
try:
    for port in PORTS:
        settings = {**os.environ, "PORT": str(port), "ADMIN_TOKEN": ADMIN, "PLANT_ZONE": "UTC"}
        with open(f"server-{port}.log", "w") as log:
            processes.append(subprocess.Popen([os.environ["PROGRAM"]], env=settings, stderr=log))
    for server in range(2):
        wait_until_up(server)
    run()
finally:
    for process in processes:
        process.terminate()
        process.wait()
