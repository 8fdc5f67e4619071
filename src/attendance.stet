// Where one worker stands on one shift, and how that can change.
import json { Json }
import sql { Row }
import ./access { AccountId, ShiftId, StationId }

pub type Status = expected | present | absent
pub Status is Json, Row

pub data Attendance {
  shift_id: ShiftId,
  worker_id: AccountId,
  status: Status = :expected,
  station_id: StationId? = none,
  // Counts each change of station, each absence, each undone check-in and each time that they're
  // taken off standby. A chain compares this and not the station, so that it also notices someone
  // who left and came back.
  moves: Int = 0,
  // They're planned as a spare.
  standby: Bool = false,
}

pub Attendance is Json { writes_null = true }
pub Attendance is Row

// It's for the same worker and shift, and any change of station, new absence, undone check-in or
// end of a standby is counted. So once someone has moved, their count never again equals the one
// that a chain saw.
pub spec fn follows(before: Attendance, after: Attendance) -> Bool {
  after.worker_id == before.worker_id
    and after.shift_id == before.shift_id
    and after.moves >= before.moves
    and if after.station_id != before.station_id
        or (after.status is :absent and before.status is not :absent)
        or (before.status is :present and after.status is not :present)
        or (before.standby and not after.standby) {
          after.moves > before.moves
        }
}

// ## Changes

pub fn Attendance.checked_in(self) -> Attendance { Attendance { ..self, status: :present } }

pub fn Attendance.check_in_undone(self) -> Attendance {
  Attendance { ..self, status: :expected, moves: @moves + 1 }
}

pub fn Attendance.moved_to(self, station: StationId?) -> Attendance {
  claim result
    == Attendance { ..self, station_id: station, moves: result.moves, standby: result.standby }
  claim (result.moves > @moves) == (station != @station_id)
  claim result.standby == (@standby and station == @station_id)

  if station == @station_id { return self }
  Attendance { ..self, station_id: station, moves: @moves + 1, standby: false }
}

// They lose their station, but are still due at work.
pub fn Attendance.moved_to_standby(self) -> Attendance {
  Attendance { ..@moved_to(none), standby: true }
}

pub fn Attendance.reported_absent(self) -> Attendance {
  claim result.status is :absent
  claim if @status is not :absent {
    result.station_id is none and not result.standby and result.moves > @moves
  }

  if @status is :absent { return self }
  Attendance { ..self, status: :absent, station_id: none, moves: @moves + 1, standby: false }
}

// They don't get their station back, since it may have been filled.
pub fn Attendance.expected_again(self) -> Attendance {
  if @status is :absent { Attendance { ..self, status: :expected } } else { self }
}

pub fn Attendance.taken_off_standby(self) -> Attendance {
  claim result == Attendance { ..self, standby: false, moves: result.moves }
  claim (result.moves > @moves) == @standby

  if not @standby { return self }
  Attendance { ..self, standby: false, moves: @moves + 1 }
}

// ## What follows from a change

fn Attendance.is_at_work(self, has_started: Bool) -> Bool { has_started and @status is :present }

// Someone who goes home is no longer at the plant for the shifts that follow.
pub fn goes_home(before: Attendance, after: Attendance, has_started: Bool) -> Bool {
  before.is_at_work(has_started) and after.status is :absent
}

// Returns the station that they were working at, if they leave it. That's saved as a stint, so that
// it still counts as a heavy day.
pub fn stint_left(before: Attendance, after: Attendance, has_started: Bool) -> StationId? {
  is_leaving = before.is_at_work(has_started) and after.station_id != before.station_id
  if is_leaving { before.station_id } else { none }
}
