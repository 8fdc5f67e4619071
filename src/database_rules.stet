// The rules that the database enforces today, beyond the constraints in database.stet's tables. The
// routes keep these rules themselves. If one had a bug, its write would be refused.
//
// Each is a migration that has run, so it can't be edited. database.stet has their order.
import server/db
import server/db_rules
import ./heavy_days

// ## Taking turns

// A trigger calls `take_turn` before it checks a rule about a worker. Of two overlapping
// transactions that do, at any isolation level, the second either waits and sees the first one's
// writes, or conflicts. A db_rules step that joins `shift` would make all writes to attendances
// wait for each other, so these rules use plain triggers.
pub const create_worker_turn = db.step(
  "create_worker_turn",
  """
    create table worker_turn (
      worker_id bigint primary key references account,
      turns bigint not null);
    create function take_turn(worker bigint) returns void language plpgsql as $$
    begin
      insert into worker_turn values (worker, 1)
      on conflict (worker_id) do update set turns = worker_turn.turns + 1;
    end $$
    """,
)

// ## Qualifications

// Nobody is given a station without a qualification that lasts the shift.
pub const placements_are_qualified = db.step(
  "placements_are_qualified",
  """
    create function check_placement() returns trigger language plpgsql as $$
    begin
      perform take_turn(new.worker_id);
      if not exists (
        select 1 from qualification, shift
        where qualification.worker_id = new.worker_id and qualification.station_id = new.station_id
          and shift.id = new.shift_id and qualification.valid_through >= shift.last_day)
      then
        raise check_violation using
          message = format('worker %s is not qualified for station %s', new.worker_id, new.station_id);
      end if;
      return null;
    end $$;

    create trigger placed_if_qualified after insert on attendance for each row
      when (new.station_id is not null) execute function check_placement();
    create trigger moved_if_qualified after update on attendance for each row
      when (new.station_id is not null and (new.worker_id, new.shift_id, new.station_id)
        is distinct from (old.worker_id, old.shift_id, old.station_id))
      execute function check_placement()
    """,
)

// A qualification can't be taken from under someone whose shift isn't over. This is checked at the
// commit, since a route revokes first and then vacates.
pub const qualifications_outlast_placements = db.step(
  "qualifications_outlast_placements",
  """
    create function check_lost_qualification() returns trigger language plpgsql as $$
    begin
      if tg_op = 'TRUNCATE' then
        raise check_violation using message = 'delete qualifications, so that each is checked';
      end if;

      perform take_turn(old.worker_id);
      if exists (
        select 1 from attendance join shift on shift.id = attendance.shift_id
        where attendance.worker_id = old.worker_id and attendance.station_id = old.station_id
          and shift.ends_at > now()
          and not exists (
            select 1 from qualification
            where qualification.worker_id = old.worker_id
              and qualification.station_id = old.station_id
              and qualification.valid_through >= shift.last_day))
      then
        raise check_violation using
          message = format('worker %s is still placed at station %s', old.worker_id, old.station_id);
      end if;
      return null;
    end $$;

    create constraint trigger lost_after_vacating after update or delete on qualification
      initially deferred for each row execute function check_lost_qualification();
    create trigger never_truncated before truncate on qualification
      execute function check_lost_qualification()
    """,
)

// ## Heavy days

// The 31s in `create_station` and `heavy_days_take_turns` are this limit. To change it, add steps
// that replace that table's check and `check_new_heavy_day`, and then change this line.
claim heavy_days.max_limit == 31

// No heavy day may have only heavy days before it, for as far back as its limit. This step's
// `check_heavy_days` and its triggers are live. Its `check_new_heavy_day` is replaced by the one
// below.
pub const heavy_days_within_limits = db.step(
  "heavy_days_within_limits",
  """
    create function check_heavy_days(worker bigint, earliest date, latest date) returns void
    language plpgsql as $$
    declare
      too_many date;
    begin
      select min(day) into too_many from (
        select day, daterange(day - heavy_day_limit, day, '[]') as run,
          range_agg(daterange(day, day, '[]')) over () as heavy_days
        from (
            select shift_id, station_id from attendance where worker_id = worker
            union all select shift_id, station_id from stint where worker_id = worker
          ) work
          join shift on shift.id = work.shift_id
          join station on station.id = work.station_id
        where heavy_day_limit is not null and day between earliest and latest) heavy
      where heavy_days @> run;
      if too_many is not null then
        raise check_violation using
          message = format('worker %s has too many heavy days in a row on %s', worker, too_many);
      end if;
    end $$;

    -- No limit is over 31, so a day can't be part of too long a run with any further off.
    create function check_new_heavy_day() returns trigger language plpgsql as $$
    begin
      perform check_heavy_days(new.worker_id, day - 31, day + 31) from shift, station
      where shift.id = new.shift_id and station.id = new.station_id
        and heavy_day_limit is not null;
      return null;
    end $$;

    create trigger placed_within_limits after insert on attendance for each row
      when (new.station_id is not null) execute function check_new_heavy_day();
    create trigger moved_within_limits after update on attendance for each row
      when ((new.worker_id, new.shift_id, new.station_id)
        is distinct from (old.worker_id, old.shift_id, old.station_id))
      execute function check_new_heavy_day();
    create trigger stint_within_limits after insert or update on stint for each row
      execute function check_new_heavy_day()
    """,
)

// This is the `check_new_heavy_day` that those triggers run today.
pub const heavy_days_take_turns = db.step(
  "heavy_days_take_turns",
  """
    create or replace function check_new_heavy_day() returns trigger language plpgsql as $$
    begin
      perform take_turn(new.worker_id);
      perform check_heavy_days(new.worker_id, day - 31, day + 31) from shift, station
      where shift.id = new.shift_id and station.id = new.station_id
        and heavy_day_limit is not null;
      return null;
    end $$
    """,
)

// The triggers only see new writes. The server won't start if a row from before breaks a limit.
pub const check_saved_heavy_days = db.step(
  "check_saved_heavy_days",
  "select check_heavy_days(id, '-infinity', 'infinity') from account",
)

// Placements have been judged by a station's limit, so it never changes.
pub const limit_is_final = db_rules.on_update(
  "limit_is_final",
  "station",
  "new.heavy_day_limit is not distinct from old.heavy_day_limit",
)

// ## Moves and chains

// A count of moves never goes down, and each change of station adds to it.
pub const every_move_is_counted = db_rules.on_update(
  "every_move_is_counted",
  "attendance",
  """
    new.moves > old.moves
      or (new.moves = old.moves and new.station_id is not distinct from old.station_id)
    """,
)

// The end of a standby adds to that count too.
pub const leaving_standby_is_counted = db_rules.on_update(
  "leaving_standby_is_counted",
  "attendance",
  "new.standby or not old.standby or new.moves > old.moves",
)

// Once a shift has started, a chain is only applied if all of its people have checked in.
//
// `now()` is when the transaction began, so the clock is read again at the commit. If the shift has
// started meanwhile without one of those people, that's a conflict, and the next attempt finds it
// started. This takes no turns, since the transaction has written the attendances that it reads.
pub const chains_need_check_ins = db.step(
  "chains_need_check_ins",
  """
    create function check_applied_chain() returns trigger language plpgsql as $$
    declare
      shift_start timestamptz := (select starts_at from shift where id = new.shift_id);
    begin
      if shift_start <= clock_timestamp() then
        if exists (
          select 1 from chain_move
          where chain_id = new.id and 'present' is distinct from (
            select status from attendance
            where attendance.worker_id = chain_move.worker_id and shift_id = new.shift_id))
        then
          if now() < shift_start then
            raise serialization_failure using
              message = format('shift %s has just started', new.shift_id);
          end if;
          raise check_violation using
            message = format('someone in chain %s has not checked in', new.id);
        end if;
      end if;
      return null;
    end $$;

    create constraint trigger applied_if_checked_in after update on chain
      initially deferred for each row when (old.applied_at is null and new.applied_at is not null)
      execute function check_applied_chain()
    """,
)

// ## Shifts

// A shift's start never changes. Until it's over, its end can come forward as far as now, or go
// later up to 24 hours from the start. A shorter shift gains no date, and a longer one loses none.
pub const shift_end_moves_until_over = db_rules.on_update(
  "shift_end_moves_until_over",
  "shift",
  """
    new.starts_at = old.starts_at and new.day = old.day
      and ((new.ends_at = old.ends_at and new.last_day = old.last_day)
        or (new.ends_at < old.ends_at and new.ends_at >= now()
          and new.last_day between old.day and old.last_day)
        or (new.ends_at > old.ends_at and old.ends_at > now()
          and new.ends_at <= old.starts_at + interval '24 hours'
          and new.last_day >= old.last_day))
    """,
)

// A later end can't outlast the qualification of someone who has a station, or reopen a shift.
//
// It takes every worker's and every station's turn, because it can't see who is being placed on the
// shift meanwhile, or what's being revoked or retired because the shift looks over. It also reads
// the clock again at the commit. If the shift has ended by then, that's a conflict, and the next
// attempt finds it over.
pub const later_ends_are_checked = db.step(
  "later_ends_are_checked",
  """
    create function check_later_end() returns trigger language plpgsql as $$
    begin
      perform take_turn(id) from account order by id;
      insert into station_turn select id, 1 from station order by id
      on conflict (station_id) do update set turns = station_turn.turns + 1;

      if new.last_day > old.last_day then
        if exists (
          select 1 from attendance
          where attendance.shift_id = new.id and attendance.station_id is not null
            and not exists (
              select 1 from qualification
              where qualification.worker_id = attendance.worker_id
                and qualification.station_id = attendance.station_id
                and qualification.valid_through >= new.last_day))
        then
          raise check_violation using
            message = format('shift %s would outlast a qualification', new.id);
        end if;
      end if;

      if now() < old.ends_at and old.ends_at <= clock_timestamp() then
        raise serialization_failure using message = format('shift %s has just ended', new.id);
      end if;
      return null;
    end $$;

    create constraint trigger later_if_safe after update on shift initially deferred for each row
      when (new.ends_at > old.ends_at) execute function check_later_end()
    """,
)

// ## Stations and accounts

// Nobody has a retired station on a shift that isn't over. Retiring a station and placing someone
// there take turns, as a worker's writes do.
pub const retired_stations_are_empty = db.step(
  "retired_stations_are_empty",
  """
    create table station_turn (
      station_id bigint primary key references station,
      turns bigint not null);
    create function check_retired_is_empty(checked bigint) returns void language plpgsql as $$
    begin
      insert into station_turn values (checked, 1)
      on conflict (station_id) do update set turns = station_turn.turns + 1;
      if (select retired from station where id = checked) then
        if exists (
          select 1 from attendance join shift on shift.id = attendance.shift_id
          where attendance.station_id = checked and shift.ends_at > now())
        then
          raise check_violation using
            message = format('station %s can not be both retired and in use', checked);
        end if;
      end if;
    end $$;

    create function check_retirement() returns trigger language plpgsql as $$
    begin
      perform check_retired_is_empty(new.id);
      return null;
    end $$;

    create function check_in_service() returns trigger language plpgsql as $$
    begin
      perform check_retired_is_empty(new.station_id);
      return null;
    end $$;

    create trigger retired_if_empty after update on station for each row
      when (new.retired and not old.retired) execute function check_retirement();
    create trigger placed_in_service after insert on attendance for each row
      when (new.station_id is not null) execute function check_in_service();
    create trigger moved_in_service after update on attendance for each row
      when (new.station_id is not null
        and (new.shift_id, new.station_id) is distinct from (old.shift_id, old.station_id))
      execute function check_in_service()
    """,
)

// A stored token would still sign the first admin in after ADMIN_TOKEN had been changed.
pub const first_admin_has_no_stored_token = db.step(
  "first_admin_has_no_stored_token",
  """
    update account set token_hash = null where id = 1;
    alter table account add constraint first_admin_has_no_stored_token
      check (id <> 1 or token_hash is null)
    """,
)
