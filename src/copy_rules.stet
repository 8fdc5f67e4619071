// How one shift's plan is carried over to another, a person at a time. Nothing here reads or saves.
import ./access { AccountId, StationId }
import ./attendance { Attendance, follows }
import ./chain { is_staffed }
import ./floor { Floor, Refusal, Worker }

// `skipped` says why they didn't get the station that they have on the source.
pub data Outcome { attendance: Attendance, skipped: Refusal? }

// The first reason that this worker can't be given a station, unless they have it already.
spec fn why_not(
  floor: Floor,
  worker: Worker,
  station: StationId,
  retired: Set<StationId>,
) -> Refusal? {
  if worker.attendance.station_id == station { return none }
  if worker.attendance.station_id is not none { return :has_station }
  if retired.has(station) { return :station_retired }
  if worker.attendance.status is :absent { return :absent }
  if is_staffed(floor, station) { return :station_filled }
  if worker.fitness.allowed.has(station) { return none }
  if worker.fitness.qualified.has(station) { :heavy_day_limit } else { :not_qualified }
}

// Returns what becomes of someone on this floor, whose attendance on the source is `planned`.
pub fn carry_over(floor: Floor, planned: Attendance, retired: Set<StationId>) -> Outcome {
  require floor.workers.has(planned.worker_id)
  spec worker = floor.workers[planned.worker_id]
  spec before = worker.attendance

  // They get their station unless there's a reason to skip them.
  claim result.skipped
    == if planned.station_id is some(station) {
      why_not(floor, worker, station, retired)
    } else {
      none
    }

  claim result.attendance.station_id
    == if planned.station_id is not none and result.skipped is none {
      planned.station_id
    } else {
      before.station_id
    }

  // Whoever is skipped or was on standby goes on standby, unless they're absent or have a station.
  claim if result.attendance.station_id is none and before.status is not :absent {
    result.attendance.standby == (before.standby or planned.standby or result.skipped is not none)
  }

  // Nobody is taken off a station, checked in or reported absent, and nobody who's absent is
  // planned.
  claim if before.station_id is not none or before.status is :absent { result.attendance == before }
  claim result.attendance.status == before.status, follows(before, result.attendance)

  // It makes no placement that would be refused by hand.
  claim if result.attendance.station_id is some(station) and before.station_id != station {
    worker.fitness.allowed.has(station)
      and not is_staffed(floor, station)
      and not retired.has(station)
  }

  current = floor.workers[planned.worker_id].attendance
  station = planned.station_id else return Outcome {
    attendance: if planned.standby { keep_in_crew(current) } else { current },
    skipped: none,
  }

  placed = place_if_free(floor, planned.worker_id, station, retired) catch Refusal(refusal) {
    return Outcome { attendance: keep_in_crew(current), skipped: refusal }
  }

  Outcome { attendance: placed, skipped: none }
}

fn place_if_free(
  floor: Floor,
  id: AccountId,
  station: StationId,
  retired: Set<StationId>,
) -> Attendance {
  current = floor.workers[id].attendance
  if current.station_id == station { return current }
  if current.station_id is not none { fail Refusal.has_station }
  if retired.has(station) { fail Refusal.station_retired }
  floor.place(id, station)
}

// Someone who's absent or has a station stays as they are.
fn keep_in_crew(current: Attendance) -> Attendance {
  floor.put_on_standby(current) catch Refusal(_) { current }
}
