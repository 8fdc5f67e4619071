// Rules that the database no longer has. They're only here because a migration that has run can't
// be edited or removed, so a new database adds each of them and later drops it.
import server/db_rules

// ## Replaced by `placements_are_qualified`
// Under these and the next two, every write to an attendance took turns with every other.

pub const placed_with_qualification = db_rules.on_insert(
  "placed_with_qualification",
  "attendance",
  """
    new.station_id is null or exists (
      select 1 from qualification, shift
      where qualification.worker_id = new.worker_id and qualification.station_id = new.station_id
        and shift.id = new.shift_id and qualification.valid_through >= shift.last_day)
    """,
)

pub const moved_with_qualification = db_rules.on_update(
  "moved_with_qualification",
  "attendance",
  """
    new.station_id is null or exists (
      select 1 from qualification, shift
      where qualification.worker_id = new.worker_id and qualification.station_id = new.station_id
        and shift.id = new.shift_id and qualification.valid_through >= shift.last_day)
    """,
)

// ## Replaced by `qualifications_outlast_placements`

pub const revoked_after_vacating = db_rules.on_delete(
  "revoked_after_vacating",
  "qualification",
  """
    not exists (
      select 1 from attendance join shift on shift.id = attendance.shift_id
      where attendance.worker_id = old.worker_id and attendance.station_id = old.station_id
        and shift.ends_at > now()
        and not exists (
          select 1 from qualification
          where qualification.worker_id = old.worker_id
            and qualification.station_id = old.station_id
            and qualification.valid_through >= shift.last_day))
    """,
)

pub const shortened_after_vacating = db_rules.on_update(
  "shortened_after_vacating",
  "qualification",
  """
    not exists (
      select 1 from attendance join shift on shift.id = attendance.shift_id
      where attendance.worker_id = old.worker_id and attendance.station_id = old.station_id
        and shift.ends_at > now()
        and not exists (
          select 1 from qualification
          where qualification.worker_id = old.worker_id
            and qualification.station_id = old.station_id
            and qualification.valid_through >= shift.last_day))
    """,
)

// ## Replaced by `shift_end_moves_until_over`

pub const shift_times_are_final = db_rules.on_update(
  "shift_times_are_final",
  "shift",
  """
    new.starts_at = old.starts_at and new.ends_at = old.ends_at
      and new.day = old.day and new.last_day = old.last_day
    """,
)

pub const shift_only_ends_earlier = db_rules.on_update(
  "shift_only_ends_earlier",
  "shift",
  """
    new.starts_at = old.starts_at and new.day = old.day
      and ((new.ends_at = old.ends_at and new.last_day = old.last_day)
        or (new.ends_at < old.ends_at and new.ends_at >= now()
          and new.last_day between old.day and old.last_day))
    """,
)
