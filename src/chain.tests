import ./search
import ./small_floors { Sketch, Spot, floor_of }

const weld = StationId(0)
const paint = StationId(1)
const painter = AccountId(0)
const spare = AccountId(1)

fn plant() -> Floor {
  floor_of([Sketch { at: 1, skills: [0, 1] }, Sketch { at: none, skills: [1] }])
}

fn cover() -> List<Move> {
  [
    Move { worker: painter, from: paint, to: weld, moves_seen: 0 },
    Move { worker: spare, from: none, to: paint, moves_seen: 0 },
  ]
}

test "each worker moves over, and the same chain can't be applied again" {
  after = apply(plant(), weld, cover(), has_started: true)
  expect after.workers[painter].station() == weld and after.workers[spare].station() == paint
  expect apply(after, weld, cover(), has_started: true) fails Refusal.moved
}

test "someone who left and came back has still moved" {
  var floor = plant()
  floor.workers[painter].attendance =
    floor.workers[painter].attendance.moved_to(none).moved_to(paint)
  expect apply(floor, weld, cover(), has_started: true) fails Refusal.moved
}

test "a chain is judged by the limits and qualifications that hold when it's applied" {
  var floor = plant()
  floor.workers[spare].fitness.allowed = Set()
  expect apply(floor, weld, cover(), has_started: true) fails Refusal.heavy_day_limit
  floor.workers[spare].fitness.qualified = Set()
  expect apply(floor, weld, cover(), has_started: true) fails Refusal.not_qualified
}

test "a chain ahead waits for check-ins once the shift has started, and that's its last refusal" {
  var floor = Floor { ..plant(), ahead: true }
  floor.workers[spare].attendance.status = :expected
  expect apply(floor, weld, cover(), has_started: false) fails Refusal.moved
  floor.workers[spare].attendance.standby = true
  expect apply(floor, weld, cover(), has_started: false).workers[spare].station() == paint
  expect apply(floor, weld, cover(), has_started: true) fails Refusal.not_checked_in
  floor.workers[spare].fitness.allowed = Set()
  expect apply(floor, weld, cover(), has_started: true) fails Refusal.heavy_day_limit
}

fn filled(floor: Floor) -> List<Int> {
  floor.workers.filter_map((_, worker) => worker.station()?.value).sorted()
}

test "a chain that's found fills its station and no other" (sketches: List<Sketch>, spot: Spot) {
  (floor, station) = (floor_of(sketches), StationId(spot))
  moves = search.shortest_chain(floor, station) else return
  if floor.is_filled(station) {
    expect apply(floor, station, moves, has_started: true) fails Refusal.station_filled
  } else {
    expect filled(apply(floor, station, moves, has_started: true))
      == (filled(floor) + [spot]).sorted()
  }
}

test "a chain that's empty, cut short, out of order or moves someone twice isn't well formed" {
  [first, last] = cover() else panic("it has two moves")
  expect is_well_formed(weld, [first, last])
  expect not is_well_formed(weld, []) and not is_well_formed(weld, [first])
  expect not is_well_formed(paint, [last, first])
  expect not is_well_formed(weld, [first, Move { ..last, worker: painter }])
}
