#!/usr/bin/env python3
"""Overlaps two transactions on the server's database, to see which can commit.

They're sent by psql, as another program's might be, at each isolation level.
"""
import itertools
import os
import subprocess
import time

PSQL = ["psql", "-qAt", os.environ["DATABASE_URL"]]
LEVELS = ["read committed", "repeatable read", "serializable"]
ids = itertools.count(100)

# Each is a write for the worker {0}. Shifts 1 and 2 are on consecutive days, and aren't over.
CHECK_IN = "update attendance set status = 'present' where worker_id = {0} and shift_id = 1"
STANDBY = "update attendance set standby = true where worker_id = {0} and shift_id = 1"
MOVE = "update attendance set station_id = {0}, moves = 1 where worker_id = {0} and shift_id = 1"
PLAN = "insert into attendance values (2, {0}, 'expected', {0}, 1)"
STINT = "insert into stint values (1, {0}, {0})"
NEXT_STINT = "insert into stint values (2, {0}, {0})"
REVOKE = "delete from qualification where worker_id = {0}"
SHORTEN = "update qualification set valid_through = '2000-01-01' where worker_id = {0}"
RETIRE = "update station set retired = true where id = {0}"

# These are for a shift that has the worker's id, and is on a date of its own.
JOIN = "insert into attendance values ({0}, {0}, 'expected', {0}, 1)"
EXPIRE = "update qualification set valid_through = (select day from shift where id = {0}) where worker_id = {0}"
RUN_LATE = "update shift set ends_at = ends_at + interval '1 hour', last_day = day + 1 where id = {0}"
ADD_NEXT = """
    insert into shift select -id, starts_at + interval '8 hours', starts_at + interval '9 hours', day, day
    from shift where id = {0}"""
APPLY = """
    update attendance set station_id = {0}, moves = 1 where shift_id = {0};
    update chain set applied_at = now() where id = {0}"""

# Either write of a pair keeps the rules, but the two together don't.
CLASHES = [
    *itertools.product([MOVE, PLAN], [REVOKE, SHORTEN]),  # no qualification
    *itertools.product([MOVE, STINT], [PLAN, NEXT_STINT]),  # two heavy days in a row
    *itertools.product([MOVE, PLAN], [RETIRE]),  # someone at a retired station
]


class Session:
    def __init__(self, *options, errors=None):
        pipe = subprocess.PIPE
        self.psql = subprocess.Popen([*PSQL, *options], stdin=pipe, stdout=pipe, stderr=errors, text=True, bufsize=1)
        self.pid = self.ask("select pg_backend_pid()")

    def ask(self, statements):
        """Returns the one line that they print."""
        self.psql.stdin.write(f"{statements};\n")
        line = self.psql.stdout.readline()
        assert line, statements
        return line.strip()


class Transaction:
    def __init__(self, session, level):
        self.session = session
        self.id = session.ask(f"begin isolation level {level}; select pg_current_xact_id()")
        self.has_waited = False

    def send(self, statement):
        """Returns once it has ended, or begun to wait for a lock."""
        marker, pid = f"set test.sent = {next(ids)};", self.session.pid
        self.session.psql.stdin.write(f"{statement};\n{marker}\n")
        while observer.ask(f"select query = '{marker}' from pg_stat_activity where pid = {pid}") == "f":
            if observer.ask(f"select pg_blocking_pids({pid})") != "{}":
                self.has_waited = True
                return

    def has_committed(self):
        return self.session.ask(f"select pg_xact_status('{self.id}')") == "committed"


def add_worker():
    """They can take the station that has their id, which has a limit of one heavy day."""
    who = next(ids)
    observer.ask(f"""
        insert into account (id, name, role) values ({who}, 'Worker', 'worker');
        insert into station values ({who}, 'Station {who}', 1);
        insert into qualification values ({who}, {who}, '9999-01-01', 1, now());
        insert into attendance values (1, {who}, 'expected', null, 0) returning 1
        """)
    return who


def overlap(levels, writes, is_first_done_early):
    """Both take their snapshots first, so the second may miss even a write that has committed."""
    first, second = map(Transaction, writers, levels)
    first.send(writes[0])
    if is_first_done_early:
        first.send("commit")
    second.send(writes[1])
    if not is_first_done_early:
        first.send("commit")
    second.send("commit")
    return [first.has_committed(), second.has_committed()], first.has_waited or second.has_waited


def different_workers_never_hold_each_other_up():
    # Serializable is left out, since there Postgres also sees conflicts within a small table.
    kinds = [CHECK_IN, STANDBY, MOVE, PLAN, STINT, NEXT_STINT, REVOKE, SHORTEN, RETIRE]
    for pair, level in itertools.product(itertools.product(kinds, kinds), LEVELS[:2]):
        writes = [write.format(add_worker()) for write in pair]
        outcome = overlap([level, level], writes, is_first_done_early=False)
        assert outcome == ([True, True], False), (writes, level, outcome)


def only_one_of_a_clash_commits():
    pairs = CLASHES + [pair[::-1] for pair in CLASHES]
    for pair, levels, is_early in itertools.product(pairs, itertools.product(LEVELS, LEVELS), [False, True]):
        who = add_worker()
        committed, _ = overlap(levels, [write.format(who) for write in pair], is_early)
        assert committed.count(True) == 1, (pair, levels, is_early, committed)


def add_own_shift(who, starts_at, length):
    observer.ask(f"""
        insert into shift
          select {who}, starts_at, starts_at + interval '{length}', starts_at::date, starts_at::date
          from (select {starts_at} as starts_at) times
        returning 1
        """)


def only_one_of_a_later_end_and_its_clash_commits():
    # Each has a write that comes before the race, and one that's in it.
    clashes = [(EXPIRE, JOIN), (JOIN, EXPIRE), (JOIN, ADD_NEXT)]
    for (before, rival), order, levels, is_early in itertools.product(
        clashes, [1, -1], itertools.product(LEVELS, LEVELS), [False, True]
    ):
        who = add_worker()
        add_own_shift(who, f"now() + {who} * interval '2 days'", "8 hours")
        observer.ask(f"{before.format(who)} returning 1")
        writes = [write.format(who) for write in [RUN_LATE, rival][::order]]
        committed, _ = overlap(levels, writes, is_early)
        assert committed.count(True) == 1, (writes, levels, is_early, committed)


def a_later_end_at_the_last_moment():
    """The shift's old end passes between the update and the commit."""
    # Setting the constraints runs the commit's checks early, as if the commit itself were slow.
    for level, rival in itertools.product(LEVELS, [None, REVOKE, RETIRE]):
        who = add_worker()
        add_own_shift(who, "now()", "1 hour")
        observer.ask(f"{JOIN.format(who)} returning 1")
        observer.ask(f"update shift set ends_at = now() + interval '2 seconds' where id = {who} returning 1")
        late = Transaction(writers[0], level)
        late.send(RUN_LATE.format(who))
        if rival:
            late.send("set constraints all immediate")
        while observer.ask(f"select ends_at <= now() from shift where id = {who}") == "f":
            time.sleep(0.05)

        if rival:
            other = Transaction(writers[1], level)
            other.send(rival.format(who))
            other.send("commit")
            late.send("commit")
            assert [late.has_committed(), other.has_committed()] == [True, False], (level, rival)
        else:
            late.send("commit")
            assert not late.has_committed(), level
        observer.ask(f"delete from shift where id = {who} returning 1")


def a_chain_at_the_last_moment():
    """The shift starts between the chain's writes and their commit."""
    for level, has_checked_in in itertools.product(LEVELS, [False, True]):
        who = add_worker()
        add_own_shift(who, "now() + interval '2 seconds'", "1 hour")
        observer.ask(f"""
            insert into attendance values ({who}, {who}, '{"present" if has_checked_in else "expected"}', null, 0);
            insert into chain values ({who}, {who}, {who}, 1, now());
            insert into chain_move values ({who}, 0, {who}, null, {who}, 0) returning 1
            """)
        chain = Transaction(writers[0], level)
        chain.send(APPLY.format(who))
        while observer.ask(f"select starts_at <= now() from shift where id = {who}") == "f":
            time.sleep(0.05)

        chain.send("commit")
        assert chain.has_committed() == has_checked_in, (level, has_checked_in)
        observer.ask(f"delete from shift where id = {who} returning 1")


def migrate():
    settings = {**os.environ, "ADMIN_TOKEN": "the-admin-token-for-this-test"}
    with subprocess.Popen([os.environ["PROGRAM"]], env=settings, stdout=subprocess.PIPE, text=True) as server:
        first_line = server.stdout.readline()
        server.terminate()
    assert first_line.startswith("ready"), first_line


migrate()
observer = Session("-v", "ON_ERROR_STOP=1")
writers = [Session(errors=subprocess.DEVNULL) for _ in range(2)]
observer.ask("""
    insert into shift
      select n, starts_at, starts_at + interval '8 hours', current_date + n, current_date + n + 1
      from generate_series(1, 2) n, lateral (select now() + n * interval '1 day' as starts_at) times;
    select 1
    """)
a_later_end_at_the_last_moment()
a_chain_at_the_last_moment()
only_one_of_a_later_end_and_its_clash_commits()
only_one_of_a_clash_commits()
different_workers_never_hold_each_other_up()
