// What a chain is. Its first move fills the vacancy, each later one fills the station that the one
// before it leaves, and the last is by a spare.
import ./access { AccountId, StationId }
import ./floor { Floor, Worker }

// `moves_seen` is how often the worker had moved when this was proposed.
pub data Move { worker: AccountId, from: StationId?, to: StationId, moves_seen: Int }

pub spec fn is_linked(station: StationId, moves: [Move]) -> Bool {
  moves.size > 0
    and moves[0].to == station
    and moves[moves.size - 1].from is none
    and every i in 1..moves.size { moves[i - 1].from == moves[i].to }
}

pub spec fn moves_each_once(moves: [Move]) -> Bool {
  every j in 0..moves.size {
    every i in 0..j { moves[i].worker != moves[j].worker }
  }
}

pub spec fn can_take(worker: Worker, station: StationId) -> Bool {
  worker.attendance.status is :present and worker.fitness.allowed.has(station)
}

pub spec fn is_possible(floor: Floor, move: Move) -> Bool {
  floor.workers.get(move.worker) is some(worker)
    and can_take(worker, move.to)
    and worker.attendance.station_id == move.from
    and worker.attendance.moves == move.moves_seen
}

pub spec fn is_chain(floor: Floor, station: StationId, moves: [Move]) -> Bool {
  is_linked(station, moves) and every move in moves { is_possible(floor, move) }
}
