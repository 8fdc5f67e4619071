// The tables. Every statement in the program is checked against them.
import server/db
import server/db_rules
import server/idempotency_sql
import ./replaced_rules

pub type Migrations {}

// At startup the server runs any of these that it hasn't run before. To change a table, add a step
// at the end, and never edit one that has run.
pub Migrations is db.Schema {
  steps = [
    // Another app has another id, so neither starts on the other's database.
    db.app_id("49ab61822a358319"),
    idempotency_sql.create_table,
    db.step(
      "create_account",
      """
        create table account (
          id bigserial primary key,
          name text not null,
          role text not null check (role in ('worker', 'trainer', 'supervisor', 'admin')),
          token_hash bytea unique);
        insert into account (name, role) values ('admin', 'admin')
        """,
    ),
    db.step(
      "create_station",
      """
        create table station (
          id bigserial primary key,
          name text not null unique,
          heavy_day_limit integer check (heavy_day_limit between 1 and 31))
        """,
    ),
    db.step(
      "create_shift",
      """
        create table shift (
          id bigserial primary key,
          starts_at timestamptz not null,
          ends_at timestamptz not null,
          day date not null,
          last_day date not null,
          check (starts_at < ends_at),
          constraint shifts_never_overlap exclude using gist (tstzrange(starts_at, ends_at) with &&));
        create index shift_by_end on shift (ends_at, id)
        """,
    ),
    db.step(
      "create_qualification",
      """
        create table qualification (
          worker_id bigint not null references account,
          station_id bigint not null references station,
          valid_through date not null,
          recorded_by bigint not null references account,
          recorded_at timestamptz not null,
          primary key (worker_id, station_id))
        """,
    ),
    db.step(
      "create_attendance",
      """
        create table attendance (
          shift_id bigint not null references shift on delete cascade,
          worker_id bigint not null references account,
          status text not null check (status in ('expected', 'present', 'absent')),
          station_id bigint references station,
          moves bigint not null,
          constraint one_station_each primary key (worker_id, shift_id),
          constraint one_worker_each unique (shift_id, station_id),
          constraint absent_has_no_station check (status <> 'absent' or station_id is null))
        """,
    ),
    db.step("index_shift_day", "create index shift_by_day on shift (day)"),
    // A station that someone worked at for part of a shift, and then left.
    db.step(
      "create_stint",
      """
        create table stint (
          shift_id bigint not null references shift on delete cascade,
          worker_id bigint not null references account,
          station_id bigint not null references station,
          primary key (worker_id, shift_id, station_id))
        """,
    ),
    replaced_rules.placed_with_qualification,
    replaced_rules.moved_with_qualification,
    db_rules.on_update(
      "every_move_is_counted",
      "attendance",
      """
        new.moves > old.moves
          or (new.moves = old.moves and new.station_id is not distinct from old.station_id)
        """,
    ),
    db.step(
      "create_chain",
      """
        create table chain (
          id bigserial primary key,
          shift_id bigint not null references shift on delete cascade,
          station_id bigint not null references station,
          proposed_by bigint not null references account,
          proposed_at timestamptz not null,
          applied_by bigint references account,
          applied_at timestamptz);
        create index chain_by_shift on chain (shift_id);
        create table chain_move (
          chain_id bigint not null references chain on delete cascade,
          position integer not null,
          worker_id bigint not null references account,
          from_station_id bigint references station,
          to_station_id bigint not null references station,
          moves_seen bigint not null,
          primary key (chain_id, position))
        """,
    ),
    replaced_rules.revoked_after_vacating,
    replaced_rules.shortened_after_vacating,
    replaced_rules.shift_times_are_final,
    db_rules.on_update(
      "limit_is_final",
      "station",
      "new.heavy_day_limit is not distinct from old.heavy_day_limit",
    ),
    // No heavy day may have only heavy days before it, for as far back as its limit. This is a
    // plain trigger, because db_rules would slow every check-in. A later step has it take turns.
    db.step(
      "heavy_days_within_limits",
      """
        create function check_heavy_days(worker bigint, earliest date, latest date) returns void
        language plpgsql as $$
        declare
          too_many date;
        begin
          select min(day) into too_many from (
            select day, daterange(day - heavy_day_limit, day, '[]') as run,
              range_agg(daterange(day, day, '[]')) over () as heavy_days
            from (
                select shift_id, station_id from attendance where worker_id = worker
                union all select shift_id, station_id from stint where worker_id = worker
              ) work
              join shift on shift.id = work.shift_id
              join station on station.id = work.station_id
            where heavy_day_limit is not null and day between earliest and latest) heavy
          where heavy_days @> run;
          if too_many is not null then
            raise check_violation using
              message = format('worker %s has too many heavy days in a row on %s', worker, too_many);
          end if;
        end $$;

        -- No limit is over 31, so a day can't be part of too long a run with any further off.
        create function check_new_heavy_day() returns trigger language plpgsql as $$
        begin
          perform check_heavy_days(new.worker_id, day - 31, day + 31) from shift, station
          where shift.id = new.shift_id and station.id = new.station_id
            and heavy_day_limit is not null;
          return null;
        end $$;

        create trigger placed_within_limits after insert on attendance for each row
          when (new.station_id is not null) execute function check_new_heavy_day();
        create trigger moved_within_limits after update on attendance for each row
          when ((new.worker_id, new.shift_id, new.station_id)
            is distinct from (old.worker_id, old.shift_id, old.station_id))
          execute function check_new_heavy_day();
        create trigger stint_within_limits after insert or update on stint for each row
          execute function check_new_heavy_day()
        """,
    ),
    // The triggers only see new writes. The server won't start if a row from before breaks a limit.
    db.step(
      "check_saved_heavy_days",
      "select check_heavy_days(id, '-infinity', 'infinity') from account",
    ),
    // A stored token would still sign the first admin in after ADMIN_TOKEN had been changed.
    db.step(
      "first_admin_has_no_stored_token",
      """
        update account set token_hash = null where id = 1;
        alter table account add constraint first_admin_has_no_stored_token
          check (id <> 1 or token_hash is null)
        """,
    ),
    // Call this before checking a rule about a worker. Of two overlapping transactions that do, at
    // any isolation level, the second either waits and sees the first one's writes, or conflicts.
    db.step(
      "create_worker_turn",
      """
        create table worker_turn (
          worker_id bigint primary key references account,
          turns bigint not null);
        create function take_turn(worker bigint) returns void language plpgsql as $$
        begin
          insert into worker_turn values (worker, 1)
          on conflict (worker_id) do update set turns = worker_turn.turns + 1;
        end $$
        """,
    ),
    // This and the next step replace the db_rules about qualifications, under which every write to
    // an attendance took turns with every other.
    db.step(
      "placements_are_qualified",
      """
        create function check_placement() returns trigger language plpgsql as $$
        begin
          perform take_turn(new.worker_id);
          if not exists (
            select 1 from qualification, shift
            where qualification.worker_id = new.worker_id and qualification.station_id = new.station_id
              and shift.id = new.shift_id and qualification.valid_through >= shift.last_day)
          then
            raise check_violation using
              message = format('worker %s is not qualified for station %s', new.worker_id, new.station_id);
          end if;
          return null;
        end $$;

        create trigger placed_if_qualified after insert on attendance for each row
          when (new.station_id is not null) execute function check_placement();
        create trigger moved_if_qualified after update on attendance for each row
          when (new.station_id is not null and (new.worker_id, new.shift_id, new.station_id)
            is distinct from (old.worker_id, old.shift_id, old.station_id))
          execute function check_placement()
        """,
    ),
    // This is checked at the commit, since a route revokes first and then vacates.
    db.step(
      "qualifications_outlast_placements",
      """
        create function check_lost_qualification() returns trigger language plpgsql as $$
        begin
          if tg_op = 'TRUNCATE' then
            raise check_violation using message = 'delete qualifications, so that each is checked';
          end if;

          perform take_turn(old.worker_id);
          if exists (
            select 1 from attendance join shift on shift.id = attendance.shift_id
            where attendance.worker_id = old.worker_id and attendance.station_id = old.station_id
              and shift.ends_at > now()
              and not exists (
                select 1 from qualification
                where qualification.worker_id = old.worker_id
                  and qualification.station_id = old.station_id
                  and qualification.valid_through >= shift.last_day))
          then
            raise check_violation using
              message = format('worker %s is still placed at station %s', old.worker_id, old.station_id);
          end if;
          return null;
        end $$;

        create constraint trigger lost_after_vacating after update or delete on qualification
          initially deferred for each row execute function check_lost_qualification();
        create trigger never_truncated before truncate on qualification
          execute function check_lost_qualification()
        """,
    ),
    db_rules.drop("placed_with_qualification"),
    db_rules.drop("moved_with_qualification"),
    db_rules.drop("revoked_after_vacating"),
    db_rules.drop("shortened_after_vacating"),
    db.step(
      "heavy_days_take_turns",
      """
        create or replace function check_new_heavy_day() returns trigger language plpgsql as $$
        begin
          perform take_turn(new.worker_id);
          perform check_heavy_days(new.worker_id, day - 31, day + 31) from shift, station
          where shift.id = new.shift_id and station.id = new.station_id
            and heavy_day_limit is not null;
          return null;
        end $$
        """,
    ),
    replaced_rules.shift_only_ends_earlier,
    db_rules.drop("shift_times_are_final"),
    db.step(
      "add_station_retired",
      "alter table station add column retired boolean not null default false",
    ),
    // Retiring a station and placing someone there take turns, as a worker's writes do.
    db.step(
      "retired_stations_are_empty",
      """
        create table station_turn (
          station_id bigint primary key references station,
          turns bigint not null);
        create function check_retired_is_empty(checked bigint) returns void language plpgsql as $$
        begin
          insert into station_turn values (checked, 1)
          on conflict (station_id) do update set turns = station_turn.turns + 1;
          if (select retired from station where id = checked) then
            if exists (
              select 1 from attendance join shift on shift.id = attendance.shift_id
              where attendance.station_id = checked and shift.ends_at > now())
            then
              raise check_violation using
                message = format('station %s can not be both retired and in use', checked);
            end if;
          end if;
        end $$;

        create function check_retirement() returns trigger language plpgsql as $$
        begin
          perform check_retired_is_empty(new.id);
          return null;
        end $$;

        create function check_in_service() returns trigger language plpgsql as $$
        begin
          perform check_retired_is_empty(new.station_id);
          return null;
        end $$;

        create trigger retired_if_empty after update on station for each row
          when (new.retired and not old.retired) execute function check_retirement();
        create trigger placed_in_service after insert on attendance for each row
          when (new.station_id is not null) execute function check_in_service();
        create trigger moved_in_service after update on attendance for each row
          when (new.station_id is not null
            and (new.shift_id, new.station_id) is distinct from (old.shift_id, old.station_id))
          execute function check_in_service()
        """,
    ),
    db.step(
      "add_attendance_standby",
      """
        alter table attendance add column standby boolean not null default false,
          add constraint standby_is_free
            check (not standby or (station_id is null and status <> 'absent'))
        """,
    ),
    db_rules.on_update(
      "leaving_standby_is_counted",
      "attendance",
      "new.standby or not old.standby or new.moves > old.moves",
    ),
    db.step("add_chain_ahead", "alter table chain add column ahead boolean not null default false"),
    // A later end takes every worker's and every station's turn. It can't see who is being placed
    // on the shift meanwhile, or what's being revoked or retired because the shift looks over.
    //
    // `now()` is when the transaction began, so the clock is read again at the commit. If the shift
    // has ended by then, that's a conflict, and the next attempt finds it over.
    db.step(
      "later_ends_are_checked",
      """
        create function check_later_end() returns trigger language plpgsql as $$
        begin
          perform take_turn(id) from account order by id;
          insert into station_turn select id, 1 from station order by id
          on conflict (station_id) do update set turns = station_turn.turns + 1;

          if new.last_day > old.last_day then
            if exists (
              select 1 from attendance
              where attendance.shift_id = new.id and attendance.station_id is not null
                and not exists (
                  select 1 from qualification
                  where qualification.worker_id = attendance.worker_id
                    and qualification.station_id = attendance.station_id
                    and qualification.valid_through >= new.last_day))
            then
              raise check_violation using
                message = format('shift %s would outlast a qualification', new.id);
            end if;
          end if;

          if now() < old.ends_at and old.ends_at <= clock_timestamp() then
            raise serialization_failure using message = format('shift %s has just ended', new.id);
          end if;
          return null;
        end $$;

        create constraint trigger later_if_safe after update on shift initially deferred for each row
          when (new.ends_at > old.ends_at) execute function check_later_end()
        """,
    ),
    db_rules.on_update(
      "shift_end_moves_until_over",
      "shift",
      """
        new.starts_at = old.starts_at and new.day = old.day
          and ((new.ends_at = old.ends_at and new.last_day = old.last_day)
            or (new.ends_at < old.ends_at and new.ends_at >= now()
              and new.last_day between old.day and old.last_day)
            or (new.ends_at > old.ends_at and old.ends_at > now()
              and new.ends_at <= old.starts_at + interval '24 hours'
              and new.last_day >= old.last_day))
        """,
    ),
    db_rules.drop("shift_only_ends_earlier"),
    // The clock is read again at a chain's commit too. If the shift has started meanwhile without
    // one of its people, that's a conflict, and the next attempt finds it started. This takes no
    // turns, since the transaction has written the attendances that it reads.
    db.step(
      "chains_need_check_ins",
      """
        create function check_applied_chain() returns trigger language plpgsql as $$
        declare
          shift_start timestamptz := (select starts_at from shift where id = new.shift_id);
        begin
          if shift_start <= clock_timestamp() then
            if exists (
              select 1 from chain_move
              where chain_id = new.id and 'present' is distinct from (
                select status from attendance
                where attendance.worker_id = chain_move.worker_id and shift_id = new.shift_id))
            then
              if now() < shift_start then
                raise serialization_failure using
                  message = format('shift %s has just started', new.shift_id);
              end if;
              raise check_violation using
                message = format('someone in chain %s has not checked in', new.id);
            end if;
          end if;
          return null;
        end $$;

        create constraint trigger applied_if_checked_in after update on chain
          initially deferred for each row when (old.applied_at is null and new.applied_at is not null)
          execute function check_applied_chain()
        """,
    ),
  ]
}
