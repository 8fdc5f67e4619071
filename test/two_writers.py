#!/usr/bin/env python3
"""Overlaps two transactions on the server's database, to see which can both commit.

They're sent by psql, which can hold one open at any isolation level.
"""
import itertools
import os
import subprocess

PSQL = ["psql", "-qAt", "-v", "ON_ERROR_STOP=1", os.environ["DATABASE_URL"]]
TODAY, TOMORROW = 1, 2  # The ids of two shifts that aren't over.
ids = itertools.count(100)


def sql(statements):
    return subprocess.run(PSQL, input=statements, text=True, check=True, stdout=subprocess.PIPE).stdout


class Transaction:
    """It has taken its snapshot by the time that it's made."""

    def __init__(self, level):
        pipe = subprocess.PIPE
        self.psql = subprocess.Popen(PSQL, stdin=pipe, stdout=pipe, stderr=pipe, text=True, bufsize=1)
        self.run(f"begin isolation level {level}")

    def send(self, statement):
        self.psql.stdin.write(f"{statement};\n")

    def run(self, statement):
        """Sends it, waits for it to end, and returns what it printed."""
        self.send(f"{statement};\nselect 'done'")
        return "".join(itertools.takewhile(lambda line: line != "done\n", self.psql.stdout)).strip()

    def commit(self):
        """Returns the error that ended the transaction, or "" if it's saved."""
        return self.psql.communicate("commit;\n", timeout=60)[1]


def add_worker():
    """They can take the station that has their id, which has a limit of one heavy day."""
    who = next(ids)
    sql(f"""
        insert into account (id, name, role) values ({who}, 'Worker', 'worker');
        insert into station values ({who}, 'Station {who}', 1);
        insert into qualification values ({who}, {who}, '9999-01-01', 1, now());
        insert into attendance values ({TODAY}, {who}, 'expected', null, 0)
        """)
    return who


# Each is a write for the worker {0}.
CHECK_IN = "update attendance set status = 'present' where worker_id = {0}"
MOVE = f"update attendance set station_id = {{0}}, moves = 1 where worker_id = {{0}} and shift_id = {TODAY}"


def check_in_leaves_a_move_alone():
    ana, beto = add_worker(), add_worker()
    move = Transaction("repeatable read")
    move.run(MOVE.format(ana))
    sql(CHECK_IN.format(beto))
    error = move.commit()
    assert error == "", error


def migrate():
    settings = {**os.environ, "ADMIN_TOKEN": "the-admin-token-for-this-test"}
    with subprocess.Popen([os.environ["PROGRAM"]], env=settings, stdout=subprocess.PIPE, text=True) as server:
        first_line = server.stdout.readline()
        server.terminate()
    assert first_line.startswith("ready"), first_line


migrate()
sql(f"""
    insert into shift
      select n, now() + n * interval '1 day', now() + n * interval '1 day' + interval '8 hours',
        current_date + n, current_date + n + 1
      from generate_series({TODAY}, {TOMORROW}) n
    """)
check_in_leaves_a_move_alone()
