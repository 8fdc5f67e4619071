// The migrations, and the tables with their constraints. Every statement in the program is checked
// against them. The other rules that the database enforces today are all in database_rules.stet.
import server/db
import server/db_rules
import server/idempotency_sql
import ./database_rules
import ./replaced_rules

pub type Migrations {}

// At startup the server runs any of these that it hasn't run before. To change a table, add a step
// at the end, and never edit one that has run. When you drop a rule, move it to
// replaced_rules.stet.
pub Migrations is db.Schema {
  steps = [
    // Another app has another id, so neither starts on the other's database.
    db.app_id("49ab61822a358319"),
    idempotency_sql.create_table,
    create_account,
    create_station,
    create_shift,
    create_qualification,
    create_attendance,
    index_shift_day,
    create_stint,
    replaced_rules.placed_with_qualification,
    replaced_rules.moved_with_qualification,
    database_rules.every_move_is_counted,
    create_chain,
    replaced_rules.revoked_after_vacating,
    replaced_rules.shortened_after_vacating,
    replaced_rules.shift_times_are_final,
    database_rules.limit_is_final,
    database_rules.heavy_days_within_limits,
    database_rules.check_saved_heavy_days,
    database_rules.first_admin_has_no_stored_token,
    database_rules.create_worker_turn,
    database_rules.placements_are_qualified,
    database_rules.qualifications_outlast_placements,
    db_rules.drop("placed_with_qualification"),
    db_rules.drop("moved_with_qualification"),
    db_rules.drop("revoked_after_vacating"),
    db_rules.drop("shortened_after_vacating"),
    database_rules.heavy_days_take_turns,
    replaced_rules.shift_only_ends_earlier,
    db_rules.drop("shift_times_are_final"),
    add_station_retired,
    database_rules.retired_stations_are_empty,
    add_attendance_standby,
    database_rules.leaving_standby_is_counted,
    add_chain_ahead,
    database_rules.later_ends_are_checked,
    database_rules.shift_end_moves_until_over,
    db_rules.drop("shift_only_ends_earlier"),
    database_rules.chains_need_check_ins,
  ]
}

// ## Tables

const create_account = db.step(
  "create_account",
  """
    create table account (
      id bigserial primary key,
      name text not null,
      role text not null check (role in ('worker', 'trainer', 'supervisor', 'admin')),
      token_hash bytea unique);
    insert into account (name, role) values ('admin', 'admin')
    """,
)

// Its 31 is `heavy_days.max_limit`, as database_rules.stet claims.
const create_station = db.step(
  "create_station",
  """
    create table station (
      id bigserial primary key,
      name text not null unique,
      heavy_day_limit integer check (heavy_day_limit between 1 and 31))
    """,
)

const add_station_retired = db.step(
  "add_station_retired",
  "alter table station add column retired boolean not null default false",
)

const create_shift = db.step(
  "create_shift",
  """
    create table shift (
      id bigserial primary key,
      starts_at timestamptz not null,
      ends_at timestamptz not null,
      day date not null,
      last_day date not null,
      check (starts_at < ends_at),
      constraint shifts_never_overlap exclude using gist (tstzrange(starts_at, ends_at) with &&));
    create index shift_by_end on shift (ends_at, id)
    """,
)

const index_shift_day = db.step("index_shift_day", "create index shift_by_day on shift (day)")

const create_qualification = db.step(
  "create_qualification",
  """
    create table qualification (
      worker_id bigint not null references account,
      station_id bigint not null references station,
      valid_through date not null,
      recorded_by bigint not null references account,
      recorded_at timestamptz not null,
      primary key (worker_id, station_id))
    """,
)

const create_attendance = db.step(
  "create_attendance",
  """
    create table attendance (
      shift_id bigint not null references shift on delete cascade,
      worker_id bigint not null references account,
      status text not null check (status in ('expected', 'present', 'absent')),
      station_id bigint references station,
      moves bigint not null,
      constraint one_station_each primary key (worker_id, shift_id),
      constraint one_worker_each unique (shift_id, station_id),
      constraint absent_has_no_station check (status <> 'absent' or station_id is null))
    """,
)

const add_attendance_standby = db.step(
  "add_attendance_standby",
  """
    alter table attendance add column standby boolean not null default false,
      add constraint standby_is_free
        check (not standby or (station_id is null and status <> 'absent'))
    """,
)

// A station that someone worked at for part of a shift, and then left.
const create_stint = db.step(
  "create_stint",
  """
    create table stint (
      shift_id bigint not null references shift on delete cascade,
      worker_id bigint not null references account,
      station_id bigint not null references station,
      primary key (worker_id, shift_id, station_id))
    """,
)

const create_chain = db.step(
  "create_chain",
  """
    create table chain (
      id bigserial primary key,
      shift_id bigint not null references shift on delete cascade,
      station_id bigint not null references station,
      proposed_by bigint not null references account,
      proposed_at timestamptz not null,
      applied_by bigint references account,
      applied_at timestamptz);
    create index chain_by_shift on chain (shift_id);
    create table chain_move (
      chain_id bigint not null references chain on delete cascade,
      position integer not null,
      worker_id bigint not null references account,
      from_station_id bigint references station,
      to_station_id bigint not null references station,
      moves_seen bigint not null,
      primary key (chain_id, position))
    """,
)

const add_chain_ahead =
  db.step("add_chain_ahead", "alter table chain add column ahead boolean not null default false")
