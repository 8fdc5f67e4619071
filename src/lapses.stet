// A lapse is someone who has a station, but no qualification for it that lasts their shift. A
// change to a qualification or to a shift's end can cause one, and has to deal with it before it
// commits.
import error
import sql { Row }
import server/db { Tx }
import ./access { AccountId, ShiftId, StationId, Trainer }
import ./attendance { Attendance }
import ./roster
import ./shifts

// The times are those of the attendance's shift.
data Lapse is Row { attendance: Attendance, starts_at: Moment, ends_at: Moment }

fn all_lapses() -> sql.Rows<Lapse> {
  """
    select attendance.*, shift.starts_at, shift.ends_at
    from {access.attendances()} join {access.shifts()} on shift.id = attendance.shift_id
    where attendance.station_id is not null
      and not exists (
        select 1 from {access.qualifications()}
        where qualification.worker_id = attendance.worker_id
          and qualification.station_id = attendance.station_id
          and qualification.valid_through >= shift.last_day)
    """
}

data Unqualified is Row { worker_id: AccountId, station_id: StationId }

// Fails if the shift, as it's now saved, outlasts someone's qualification for their station.
pub fn check_none_on(edit tx: Tx, shift: ShiftId) {
  first = tx.one<Unqualified>("""
    select worker_id, station_id from {all_lapses()} where shift_id = {shift}
    order by worker_id limit 1
    """)
    else return
  fail error.conflict(
    "worker {first.worker_id}'s qualification for station {first.station_id} wouldn't last the shift",
    code: "not_qualified",
  )
}

// Moves a worker from a station to standby on each shift that isn't over, and that they're no
// longer qualified to finish there. Returns those shifts.
pub fn vacate(
  edit tx: Tx,
  trainer: Trainer,
  worker: AccountId,
  station: StationId,
) -> List<ShiftId> {
  lapsed = tx.all<Attendance>("""
    select * from {all_lapses()}
    where worker_id = {worker} and station_id = {station} and ends_at > now() order by starts_at
    """)
  permit = access.vacate_attendances(trainer)
  for before in lapsed {
    open = shifts.find_open(edit tx, before.shift_id)
    _ = roster.save(edit tx, permit, open, before, before.moved_to_standby())
  }

  lapsed.map(before => before.shift_id)
}
