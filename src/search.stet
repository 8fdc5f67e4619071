// Finds the shortest chain for every station at once, by a breadth-first search from the spares.
import ./access { AccountId, StationId }
import ./chain {
  Move, can_take, have_checked_in, is_available, is_chain, is_possible, moves_each_once,
}
import ./floor { Floor, Worker }

// The first mover of a station's shortest chain, and the number of moves in it.
data Cover { worker: AccountId, length: Int }
type Covers = Map<StationId, Cover>

// Returns how many moves it takes to free this worker, or none if no known chain does.
fn moves_to_free(covers: Covers, worker: Worker) -> Int? {
  station = worker.attendance.station_id else return 0
  covers.get(station)?.length
}

// Each cover's worker can take the station, and is freed by one move fewer.
spec fn is_sound(floor: Floor, covers: Covers) -> Bool {
  every station, cover in covers {
    cover.length >= 1
      and floor.workers.get(cover.worker) is some(worker)
      and can_take(floor, worker, station)
      and moves_to_free(covers, worker) is some(rest)
      and rest + 1 == cover.length
  }
}

// No station would do better by taking this worker.
spec fn is_no_shortcut(covers: Covers, worker: Worker, rest: Int) -> Bool {
  every station in worker.fitness.allowed {
    covers.get(station) is some(cover) and cover.length <= rest + 1
  }
}

spec fn is_complete(floor: Floor, covers: Covers) -> Bool {
  every _, worker in floor.workers {
    if is_available(floor, worker) and moves_to_free(covers, worker) is some(rest) {
      is_no_shortcut(covers, worker, rest)
    }
  }
}

fn find_covers(floor: Floor) -> Covers {
  claim is_sound(floor, result), is_complete(floor, result)

  var covers = Covers(), round = 0
  loop {
    invariant round >= 0, is_sound(floor, covers)
    invariant every _, cover in covers { cover.length <= round }
    invariant every _, worker in floor.workers {
      if is_available(floor, worker)
          and moves_to_free(covers, worker) is some(rest)
          and rest < round {
        is_no_shortcut(covers, worker, rest)
      }
    }

    found = newly_covered(floor, covers, round)
    if found.is_empty() { return covers }
    round += 1
    add_covers(edit covers, found, round)
  }
}

fn add_covers(edit covers: Covers, found: Map<StationId, AccountId>, length: Int) {
  claim every station: StationId {
    covers.get(station)
      == if found.get(station) is some(worker) {
        some(Cover { worker, length })
      } else {
        (old covers).get(station)
      }
  }

  for station, worker in found { covers[station] = Cover { worker, length } }
}

// Returns the stations without a cover that can be taken by someone who's freed in `round` moves,
// each with the first such worker.
fn newly_covered(floor: Floor, covers: Covers, round: Int) -> Map<StationId, AccountId> {
  claim every station, id in result {
    not covers.has(station)
      and floor.workers.get(id) is some(worker)
      and can_take(floor, worker, station)
      and moves_to_free(covers, worker) == round
  }

  claim every _, worker in floor.workers {
    if is_available(floor, worker) and moves_to_free(covers, worker) == round {
      every station in worker.fitness.allowed { covers.has(station) or result.has(station) }
    }
  }

  var found = Map<StationId, AccountId>()
  for id, worker in floor.workers {
    if not floor.counts_on(worker) or moves_to_free(covers, worker) != round { continue }

    for station in worker.fitness.allowed {
      if not covers.has(station) and not found.has(station) { found[station] = id }
    }
  }

  found
}

proof fn no_chain_is_shorter(floor: Floor, covers: Covers, station: StationId, moves: [Move]) {
  require is_complete(floor, covers)
  claim if is_chain(floor, station, moves) {
    covers.get(station) is some(cover) and cover.length <= moves.size
  }

  if moves.size > 1 { no_chain_is_shorter(floor, covers, moves[1].to, moves[1..]) }
}

// Returns none if no chain could fill the station.
pub fn shortest_chain(floor: Floor, station: StationId) -> List<Move>? {
  claim if result is some(moves) { is_chain(floor, station, moves) and moves_each_once(moves) }
  claim every other: [Move] {
    if is_chain(floor, station, other) { result is some(moves) and moves.size <= other.size }
  }

  // Unless it looks ahead, it moves nobody who hasn't checked in.
  claim if result is some(moves) and not floor.ahead { have_checked_in(floor, moves) }

  covers = find_covers(floor)
  prove every other: [Move] {
    if is_chain(floor, station, other) {
      covers.get(station) is some(cover) and cover.length <= other.size
    }
  } by {
    no_chain_is_shorter(floor, covers, station, other)
  }

  if not covers.has(station) { return none }
  follow(floor, covers, station)
}

fn follow(floor: Floor, covers: Covers, station: StationId) -> List<Move> {
  proved require is_sound(floor, covers), covers.has(station)
  claim is_chain(floor, station, result), moves_each_once(result)
  claim result.size == covers[station].length

  var moves = List<Move>(), to = station
  loop {
    invariant covers.has(to), moves.size + covers[to].length == covers[station].length
    invariant if moves.size == 0 {
      to == station
    } else {
      moves[0].to == station and moves[moves.size - 1].from == to
    }

    invariant every i in 1..moves.size { moves[i - 1].from == moves[i].to }
    invariant every move in moves { is_possible(floor, move) }
    invariant every i in 0..moves.size {
      moves[i].from is some(from)
        and covers.has(from)
        and covers[from].length + i + 1 == covers[station].length
    }

    worker = covers[to].worker
    attendance = floor.workers[worker].attendance
    moves.push(Move { worker, from: attendance.station_id, to, moves_seen: attendance.moves })
    to = attendance.station_id else return moves
  }
}

// ## Stations that no chain could fill

// Unlike a List, this has no limit on its size.
spec data Candidate { moves: List<Move> }

spec fn is_chain_without(
  floor: Floor,
  station: StationId,
  absent: AccountId,
  candidate: Candidate,
) -> Bool {
  is_chain(floor, station, candidate.moves)
    and every move in candidate.moves { move.worker != absent }
}

pub spec fn can_cover(floor: Floor, station: StationId) -> Bool {
  any candidate: Candidate { is_chain(floor, station, candidate.moves) }
}

pub spec fn can_cover_without(floor: Floor, station: StationId, absent: AccountId) -> Bool {
  any candidate: Candidate { is_chain_without(floor, station, absent, candidate) }
}

// The chain that a station's cover begins. Each mover leaves a station that's nearer to a spare.
spec fn chain_of(floor: Floor, covers: Covers, station: StationId, length: Int) -> [Move] {
  decreases max(length, 0)
  claim if is_sound(floor, covers) and covers.get(station)?.length == length {
    is_chain(floor, station, result) and every move in result {
      if move.from is some(from) { covers.get(from) is some(cover) and cover.length < length }
    }
  }

  if length <= 0 { return [] }
  cover = covers.get(station) else return []
  worker = floor.workers.get(cover.worker) else return []
  first = Move {
    worker: cover.worker,
    from: worker.attendance.station_id,
    to: station,
    moves_seen: worker.attendance.moves,
  }

  from = first.from else return [first]
  [first] + chain_of(floor, covers, from, length - 1)
}

proof fn has_cover_if_any_chain(floor: Floor, covers: Covers, station: StationId) {
  require is_sound(floor, covers), is_complete(floor, covers)
  claim covers.has(station) == can_cover(floor, station)

  if covers.get(station) is some(cover) {
    moves = chain_of(floor, covers, station, cover.length)
    prove is_chain(floor, station, Candidate { moves }.moves)
  } else {
    prove every candidate: Candidate { not is_chain(floor, station, candidate.moves) } by {
      no_chain_is_shorter(floor, covers, station, candidate.moves)
    }
  }
}

// A station's shortest chain never uses the person who's at it, so one search does for everyone.
proof fn holder_is_not_needed(floor: Floor, covers: Covers, id: AccountId) {
  require is_sound(floor, covers), is_complete(floor, covers)
  claim if floor.workers.get(id) is some(worker) and worker.attendance.station_id is some(station) {
    covers.has(station) == can_cover_without(floor, station, id)
  }

  if floor.workers.get(id) is some(worker) and worker.attendance.station_id is some(station) {
    if covers.get(station) is some(cover) {
      moves = chain_of(floor, covers, station, cover.length)
      prove is_chain_without(floor, station, id, Candidate { moves })
    } else {
      prove every candidate: Candidate { not is_chain(floor, station, candidate.moves) } by {
        no_chain_is_shorter(floor, covers, station, candidate.moves)
      }
    }
  }
}

// Returns the stations that some chain could fill.
pub fn coverable(floor: Floor) -> Set<StationId> {
  claim every station: StationId { result.has(station) == can_cover(floor, station) }

  // For a station that's filled, that's also whether one could if its worker were absent.
  claim every id, worker in floor.workers {
    if worker.attendance.station_id is some(station) {
      result.has(station) == can_cover_without(floor, station, id)
    }
  }

  covers = find_covers(floor)
  prove every station: StationId { covers.has(station) == can_cover(floor, station) } by {
    has_cover_if_any_chain(floor, covers, station)
  }

  prove every id, worker in floor.workers {
    if worker.attendance.station_id is some(station) {
      covers.has(station) == can_cover_without(floor, station, id)
    }
  } by {
    holder_is_not_needed(floor, covers, id)
  }

  Set.of(covers.keys())
}
