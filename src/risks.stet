// Works out whose absence would leave a station with no chain.
import graph { Graph }
import ./access { AccountId, StationId }
import ./floor { Floor }
import ./search

pub data Risks {
  // For each person, the stations that would be empty and have no chain if they alone were absent.
  // That leaves out the stations in `uncovered`, and people who'd leave none.
  at_stake: Map<AccountId, List<StationId>>,
  // The empty stations that have no chain as it is.
  uncovered: List<StationId>,
}

// `stations` has every station of the plant.
pub fn assess(floor: Floor, stations: [StationId]) -> Risks {
  var risks = Risks { at_stake: Map(), uncovered: [] }
  for id in search.irreplaceable(floor) {
    risks.at_stake[id] = [floor.workers[id].station() else panic("they're at a station")]
  }

  // Each path from the root to a station is one of its chains, backward. So a worker is in all of
  // its chains exactly when they dominate it.
  layout = Layout { workers: floor.workers.keys(), stations: copy stations }
  dominators = layout.graph_of(floor).dominators(root)
  filled = Set.of(floor.workers.filter_map((_, worker) => worker.station()))
  for at, station in stations {
    if filled.has(station) { continue }
    var above = dominators.immediate_dominator(layout.station_node(at))
    if above is none { risks.uncovered.push(station) }
    while above is some(node) and node != root {
      if layout.worker_at(node) is some(id) { risks.at_stake.get_or_insert(id, []).push(station) }
      above = dominators.immediate_dominator(node)
    }
  }

  risks
}

// The graph's nodes are the root, then the workers, and then the stations.
type Layout { workers: List<AccountId>, stations: List<StationId> }

const root = 0

fn Layout.station_node(self, at: Int) -> Int { 1 + @workers.size + at }
fn Layout.worker_at(self, node: Int) -> AccountId? { @workers.get(node - 1) }

// An edge leads to a worker from whatever frees them, which for a spare is the root, and from them
// to each station that they could take.
fn Layout.graph_of(self, floor: Floor) -> Graph {
  var nodes = Map<StationId, Int>(), edges = List<(Int, Int)>()
  for at, station in @stations { nodes[station] = @station_node(at) }
  for at, id in @workers {
    worker = floor.workers[id]
    if worker.attendance.status is not :present { continue }
    edges.push((if worker.station() is some(station) { nodes[station] } else { root }, 1 + at))
    for station in worker.fitness.allowed { edges.push((1 + at, nodes[station])) }
  }

  Graph.from_edges(1 + @workers.size + @stations.size, edges)
    else panic("each node is in the layout")
}
