// Works out whose absence would leave a station with no chain.
import graph { Graph }
import ./access { AccountId, StationId }
import ./chain { is_staffed }
import ./floor { Floor }
import ./search { can_cover, can_cover_without }

pub type Stakes = Map<AccountId, List<StationId>>

pub data Risks {
  // For each person, the stations that would be empty and have no chain if they alone were absent.
  // That leaves out the stations in `uncovered`, and people who'd leave none.
  at_stake: Stakes,
  // The empty stations that have no chain as it is.
  uncovered: List<StationId>,
}

spec fn is_listed(at_stake: Stakes, id: AccountId, station: StationId) -> Bool {
  at_stake.get(id) is some(stations) and stations.has(station)
}

// `stations` has every station that isn't retired. Nobody on the floor is at another, or allowed
// there.
pub fn assess(floor: Floor, stations: [StationId]) -> Risks {
  // A filled station is listed for the person at it exactly when no chain could fill it without
  // them, and is never listed for anyone else.
  claim every id: AccountId {
    every station: StationId {
      if is_staffed(floor, station) {
        is_listed(result.at_stake, id, station)
          == (floor.workers.get(id) is some(worker)
            and worker.attendance.station_id == station
            and not can_cover_without(floor, station, id))
      }
    }
  }

  claim every station: StationId {
    result.uncovered.has(station)
      == (stations.has(station)
        and not is_staffed(floor, station)
        and not can_cover(floor, station))
  }

  coverable = search.coverable(floor)
  var at_stake = Stakes()
  for id, worker in floor.workers {
    if worker.station() is some(station) and not coverable.has(station) { at_stake[id] = [station] }
  }

  filled = filled_stations(floor)
  add_dependents(edit at_stake, floor, stations, filled)
  uncovered = stations.filter(station => not filled.has(station) and not coverable.has(station))
  Risks { at_stake, uncovered }
}

fn filled_stations(floor: Floor) -> Set<StationId> {
  claim every station: StationId { result.has(station) == is_staffed(floor, station) }

  var filled = Set<StationId>()
  for _, worker in floor.workers {
    if worker.station() is some(station) { filled.add(station) }
  }

  filled
}

// Lists each empty station for the people who are in all of its chains. Who those are is only
// tested, since the graph library makes no claims about dominators.
fn add_dependents(
  edit at_stake: Stakes,
  floor: Floor,
  stations: [StationId],
  filled: Set<StationId>,
) {
  claim every id: AccountId {
    every station in filled {
      is_listed(at_stake, id, station) == is_listed(old at_stake, id, station)
    }
  }

  // Each path from the root to a station is one of its chains, backward. So a worker is in all of
  // its chains exactly when they dominate it.
  layout = Layout { workers: floor.workers.keys(), stations: copy stations }
  dominators = layout.graph_of(floor).dominators(root)
  for at, station in stations {
    if filled.has(station) { continue }
    var above = dominators.immediate_dominator(layout.station_node(at))
    while above is some(node) and node != root {
      if layout.worker_at(node) is some(id) { at_stake.get_or_insert(id, []).push(station) }
      above = dominators.immediate_dominator(node)
    }
  }
}

// The graph's nodes are the root, then the workers, and then the stations.
type Layout { workers: List<AccountId>, stations: List<StationId> }

const root = 0

fn Layout.station_node(self, at: Int) -> Int { 1 + @workers.size + at }
fn Layout.worker_at(self, node: Int) -> AccountId? { @workers.get(node - 1) }

// An edge leads to a worker from whatever frees them, which for a spare is the root, and from them
// to each station that they could take.
fn Layout.graph_of(self, floor: Floor) -> Graph {
  var nodes = Map<StationId, Int>(), edges = List<(Int, Int)>()
  for at, station in @stations { nodes[station] = @station_node(at) }
  for at, id in @workers {
    worker = floor.workers[id]
    if not floor.counts_on(worker) { continue }
    edges.push((if worker.station() is some(station) { nodes[station] } else { root }, 1 + at))
    for station in worker.fitness.allowed { edges.push((1 + at, nodes[station])) }
  }

  Graph.from_edges(1 + @workers.size + @stations.size, edges)
    else panic("each node is in the layout")
}
