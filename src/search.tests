import ./small_floors { Sketch, fewest_moves, floor_of, once_checked_in, station_count }

fn movers(sketches: [Sketch]) -> List<Int>? {
  shortest_chain(floor_of(sketches), StationId(0))
    .map(moves => moves.map(move => move.worker.value))
}

test "a painter moves to the welder's station, and the spare who can't weld paints" {
  painter = Sketch { at: 1, skills: [0, 1] }
  expect movers([painter, Sketch { at: none, skills: [1] }]) == [0, 1]
  expect movers([painter, Sketch { at: none, skills: [1], status: :expected }]) is none
}

test "a shorter chain wins, wherever its people are in the list" {
  expect movers([
    Sketch { at: 1, skills: [0] },
    Sketch { at: 2, skills: [1] },
    Sketch { at: none, skills: [2, 3] },
    Sketch { at: 3, skills: [0] },
  ]) == [3, 2]
}

test "people who could only swap with each other make no chain" {
  expect movers([Sketch { at: 1, skills: [0, 1, 2] }, Sketch { at: 2, skills: [1, 2] }]) is none
  expect movers([]) is none
}

test "the search agrees with trying every order" (sketches: List<Sketch>) {
  floor = floor_of(sketches)
  for spot in 0..station_count {
    station = StationId(spot)
    expect shortest_chain(floor, station)?.size == fewest_moves(floor, station)
  }
}

test "the chain ahead is the one once everyone who's planned has checked in" (
  sketches: List<Sketch>,
) {
  floor = floor_of(sketches, ahead: true)
  for spot in 0..station_count {
    station = StationId(spot)
    expect shortest_chain(floor, station) == shortest_chain(once_checked_in(floor), station)
  }
}

test "a filled station can be covered only if a chain leads to it" {
  floor = floor_of([
    Sketch { at: 0, skills: [0, 1] },
    Sketch { at: 1, skills: [1] },
    Sketch { at: 2, skills: [1, 2] },
    Sketch { at: none, skills: [2] },
  ])
  expect coverable(floor) == Set.of([StationId(1), StationId(2)])
}

test "a worker's station can be covered if some order of the others would do" (
  sketches: List<Sketch>,
) {
  floor = floor_of(sketches)
  for id, worker in floor.workers {
    station = worker.station() else continue
    expect coverable(floor).has(station) == (fewest_moves(floor, station, [id]) is not none)
  }
}
