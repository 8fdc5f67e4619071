// Small floors for tests of the core, and a slow search that's written from the brief alone.
import ./access { AccountId, ShiftId, StationId }
import ./attendance { Attendance, Status }
import ./fitness { Fitness }
import ./floor { Floor, Worker }

pub const station_count = 5
pub type Spot = Int where 0 <= it < station_count

pub data Sketch { at: Spot?, skills: List<Spot>, status: Status = :present, standby: Bool = false }

// Each worker's id is their position. One who can't be at their station is left without.
pub fn floor_of(sketches: [Sketch], ahead: Bool = false) -> Floor {
  var floor = Floor { workers: Map(), ahead }
  for i, sketch in sketches {
    var attendance = Attendance {
      shift_id: ShiftId(1),
      worker_id: AccountId(i),
      status: sketch.status,
    }

    if sketch.at is some(spot)
        and sketch.status is not :absent
        and not floor.is_filled(StationId(spot)) {
      attendance.station_id = StationId(spot)
    }

    attendance.standby =
      sketch.standby and sketch.status is not :absent and attendance.station_id is none
    skills = Set.of(sketch.skills.map(spot => StationId(spot)))
    floor.workers[AccountId(i)] = Worker {
      attendance,
      fitness: Fitness { qualified: skills, allowed: skills },
    }
  }

  floor
}

// Returns the floor as it would be if everyone in its plan had checked in.
pub fn once_checked_in(floor: Floor) -> Floor {
  var later = Floor { workers: Map() }
  for id, worker in floor.workers {
    later.workers[id] = worker
    if worker.attendance.station_id is not none or worker.attendance.standby {
      later.workers[id].attendance.status = :present
    }
  }

  later
}

// Tries every order of people apart from those in `used`, and returns the fewest moves that work.
pub fn fewest_moves(floor: Floor, station: StationId, used: List<AccountId> = []) -> Int? {
  var lengths = List<Int>()
  for id, worker in floor.workers {
    if used.has(id) or worker.attendance.status is not :present { continue }
    if not worker.fitness.allowed.has(station) { continue }
    left = worker.attendance.station_id else return 1
    if fewest_moves(floor, left, used + [id]) is some(rest) { lengths.push(rest + 1) }
  }

  lengths.min()
}
