// What a chain is, and how one is applied. Its first move fills the vacancy, each later one fills
// the station that the one before it leaves, and the last is by a spare.
import sql { Row }
import ./access { AccountId, StationId }
import ./attendance { follows }
import ./floor { Floor, Refusal, Worker }

// `moves_seen` is how often the worker had moved when this was proposed.
pub data Move { worker: AccountId, from: StationId?, to: StationId, moves_seen: Int }

pub Move is Row {
  worker as "worker_id"
  from as "from_station_id"
  to as "to_station_id"
}

pub spec fn is_linked(station: StationId, moves: [Move]) -> Bool {
  moves.size > 0
    and moves[0].to == station
    and moves[moves.size - 1].from is none
    and every i in 1..moves.size { moves[i - 1].from == moves[i].to }
}

pub spec fn moves_each_once(moves: [Move]) -> Bool {
  every j in 0..moves.size {
    every i in 0..j { moves[i].worker != moves[j].worker }
  }
}

// They've checked in, or the floor is looked at ahead and they're in its plan.
pub spec fn is_available(floor: Floor, worker: Worker) -> Bool {
  is_planned = worker.attendance.station_id is not none or worker.attendance.standby
  worker.attendance.status is :present or (floor.ahead and is_planned)
}

pub spec fn can_take(floor: Floor, worker: Worker, station: StationId) -> Bool {
  is_available(floor, worker) and worker.fitness.allowed.has(station)
}

pub spec fn is_possible(floor: Floor, move: Move) -> Bool {
  floor.workers.get(move.worker) is some(worker)
    and can_take(floor, worker, move.to)
    and worker.attendance.station_id == move.from
    and worker.attendance.moves == move.moves_seen
}

pub spec fn is_chain(floor: Floor, station: StationId, moves: [Move]) -> Bool {
  is_linked(station, moves) and every move in moves { is_possible(floor, move) }
}

pub spec fn have_checked_in(floor: Floor, moves: [Move]) -> Bool {
  every move in moves {
    floor.workers.get(move.worker) is some(worker) and worker.attendance.status is :present
  }
}

pub spec fn is_staffed(floor: Floor, station: StationId) -> Bool {
  any _, worker in floor.workers { worker.attendance.station_id == station }
}

spec fn has_one_at_each_station(floor: Floor) -> Bool {
  every a, one in floor.workers {
    every b, other in floor.workers {
      a == b
        or one.attendance.station_id is none
        or one.attendance.station_id != other.attendance.station_id
    }
  }
}

spec fn is_done(floor: Floor, move: Move) -> Bool {
  floor.workers.get(move.worker) is some(worker)
    and is_available(floor, worker)
    and worker.attendance.station_id == move.to
}

// A chain comes back from the database before it's applied, so its shape is checked again.
pub fn is_well_formed(station: StationId, moves: [Move]) -> Bool {
  claim result == (is_linked(station, moves) and moves_each_once(moves))

  [first, ..] = moves else return false
  first.to == station and moves[moves.size - 1].from is none and every j in 1..moves.size {
    moves[j - 1].from == moves[j].to and every i in 0..j { moves[i].worker != moves[j].worker }
  }
}

// Returns the floor as it is after the moves. They may have been proposed some time ago, so each is
// judged again.
pub fn apply(floor: Floor, station: StationId, moves: [Move], has_started: Bool) -> Floor {
  require is_well_formed(station, moves)
  claim succeeds
    == (is_chain(floor, station, moves)
      and not is_staffed(floor, station)
      and (not has_started or have_checked_in(floor, moves)))

  // It's refused if anyone in it has moved.
  claim every move in moves {
    if floor.workers.get(move.worker) is some(worker)
        and worker.attendance.moves != move.moves_seen {
      fails
    }
  }

  // It fills exactly one more station, empties none, and doubles up none.
  claim if succeeds {
    every other: StationId {
      is_staffed(result, other) == (is_staffed(floor, other) or other == station)
    }
  }

  claim if succeeds and has_one_at_each_station(floor) { has_one_at_each_station(result) }

  // Each mover ends at the station that the proposal named.
  claim if succeeds {
    every move in moves { is_done(result, move) }
  }

  // Everyone else is just as they were, and nobody is added or lost.
  claim if succeeds {
    every id: AccountId {
      if every move in moves { move.worker != id } {
        identical(result.workers.get(id), floor.workers.get(id))
      }
    }
  }

  // Each attendance can be saved in place of the one that it came from.
  claim if succeeds {
    every id, after in result.workers {
      floor.workers.get(id) is some(before) and follows(before.attendance, after.attendance)
    }
  }

  // Whoever ends up at another station is available and allowed there, and their move is counted.
  claim if succeeds {
    every id, after in result.workers {
      floor.workers.get(id) is some(before)
        and (after.attendance == before.attendance
          or (after.attendance.station_id is some(to)
            and can_take(floor, before, to)
            and after.attendance.moves > before.attendance.moves))
    }
  }

  // It checks nobody in. Once the shift has started, or without `ahead`, it changes nothing for
  // anyone who hasn't checked in.
  claim if succeeds {
    every id, after in result.workers {
      floor.workers.get(id) is some(before)
        and after.attendance.status == before.attendance.status
        and if before.attendance.status is not :present and (has_started or not floor.ahead) {
          after.attendance == before.attendance
        }
    }
  }

  check(floor, station, moves)
  if has_started
      and moves.any(move => floor.workers[move.worker].attendance.status is not :present) {
    fail Refusal.not_checked_in
  }

  var after = floor
  for at, move in moves {
    // The vacancy passes down the chain, and is gone once the spare has moved.
    invariant every other: StationId {
      (is_staffed(after, other) or (at < moves.size and other == moves[at].to))
        == (is_staffed(floor, other) or other == station)
    }

    invariant if has_one_at_each_station(floor) {
      has_one_at_each_station(after) and (at == moves.size or not is_staffed(after, moves[at].to))
    }

    invariant every i in 0..at { is_done(after, moves[i]) }
    invariant every i in at..moves.size {
      identical(after.workers.get(moves[i].worker), floor.workers.get(moves[i].worker))
    }

    make_move(edit after, move)
  }

  after
}

fn make_move(edit floor: Floor, move: Move) {
  proved require is_possible(floor, move)
  claim every id: AccountId {
    id == move.worker or identical(floor.workers.get(id), (old floor).workers.get(id))
  }

  claim floor.workers.get(move.worker) is some(worker)
    and worker.attendance == (old floor).workers[move.worker].attendance.moved_to(move.to)
  claim every other: StationId {
    (is_staffed(floor, other) or move.from == other)
      == (is_staffed(old floor, other) or move.to == other)
  }

  claim if has_one_at_each_station(old floor) and not is_staffed(old floor, move.to) {
    has_one_at_each_station(floor) and not (move.from is some(from) and is_staffed(floor, from))
  }

  edit worker = floor.workers[move.worker]
  worker.attendance = worker.attendance.moved_to(move.to)
}

fn check(floor: Floor, station: StationId, moves: [Move]) {
  claim succeeds
    == (not is_staffed(floor, station) and every move in moves { is_possible(floor, move) })

  if not moves.all(move => is_where_seen(floor, move)) { fail Refusal.moved }
  if floor.is_filled(station) { fail Refusal.station_filled }
  for move in moves { floor.workers[move.worker].check_fit_for(move.to) }
}

fn is_where_seen(floor: Floor, move: Move) -> Bool {
  worker = floor.workers.get(move.worker) else return false
  floor.counts_on(worker)
    and worker.station() == move.from
    and worker.attendance.moves == move.moves_seen
}
