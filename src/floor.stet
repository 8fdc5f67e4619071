// The people on one shift, and the rules for moving them. Nothing here reads or saves.
import json { Json }
import ./access { AccountId, StationId }
import ./attendance { Attendance }
import ./fitness { Fitness }

pub data Worker { attendance: Attendance, fitness: Fitness }

// To decide on a move, it's enough to hold those who would move and whoever has the station.
pub data Floor {
  workers: Map<AccountId, Worker>,
  // Whoever has a station or is on standby counts as though they had checked in.
  ahead: Bool = false,
}

pub type Refusal =
  | absent
  | not_qualified
  | heavy_day_limit
  | station_filled
  | moved
  | has_station
  | not_checked_in
  | station_retired

// A copy's reply gives these as codes, so each is named as its 409 is.
pub Refusal is Json

pub fn Worker.station(self) -> StationId? { @attendance.station_id }

pub fn Worker.check_fit_for(self, station: StationId) {
  claim succeeds == @fitness.allowed.has(station)

  if @fitness.allowed.has(station) { return }
  fail if @fitness.qualified.has(station) { Refusal.heavy_day_limit } else { Refusal.not_qualified }
}

// Returns true if a chain may move this worker.
pub fn Floor.counts_on(self, worker: Worker) -> Bool {
  worker.attendance.status is :present
    or (@ahead and (worker.station() is not none or worker.attendance.standby))
}

pub fn Floor.is_filled(self, station: StationId) -> Bool {
  @workers.any((_, worker) => worker.station() == station)
}

// Puts someone at an empty station, and returns their new attendance. They needn't have checked in
// yet, so that a shift can be planned ahead.
pub fn Floor.place(self, id: AccountId, station: StationId) -> Attendance {
  require @workers.has(id)
  claim succeeds
    == (@workers[id].attendance.status is not :absent
      and @workers[id].fitness.allowed.has(station)
      and every _, other in @workers { other.attendance.station_id != station })
  claim if succeeds { result == @workers[id].attendance.moved_to(station) }

  worker = @workers[id]
  if worker.attendance.status is :absent { fail Refusal.absent }
  if @is_filled(station) { fail Refusal.station_filled }
  worker.check_fit_for(station)
  worker.attendance.moved_to(station)
}

// Plans someone as a spare, and returns their new attendance.
pub fn put_on_standby(before: Attendance) -> Attendance {
  claim succeeds == (before.status is not :absent and before.station_id is none)
  claim if succeeds { result == Attendance { ..before, standby: true } }

  if before.status is :absent { fail Refusal.absent }
  if before.station_id is not none { fail Refusal.has_station }
  Attendance { ..before, standby: true }
}
