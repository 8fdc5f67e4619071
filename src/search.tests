import ./small_floors { Sketch, fewest_moves, floor_of, station_count }

fn movers(sketches: [Sketch]) -> List<Int>? {
  shortest_chain(floor_of(sketches), StationId(0))
    .map(moves => moves.map(move => move.worker.value))
}

test "a painter moves to the welder's station, and the spare who can't weld paints" {
  painter = Sketch { at: 1, skills: [0, 1] }
  expect movers([painter, Sketch { at: none, skills: [1] }]) == [0, 1]
  expect movers([painter, Sketch { at: none, skills: [1], status: :expected }]) is none
}

test "a shorter chain wins, wherever its people are in the list" {
  expect movers([
    Sketch { at: 1, skills: [0] },
    Sketch { at: 2, skills: [1] },
    Sketch { at: none, skills: [2, 3] },
    Sketch { at: 3, skills: [0] },
  ]) == [3, 2]
}

test "people who could only swap with each other make no chain" {
  expect movers([Sketch { at: 1, skills: [0, 1, 2] }, Sketch { at: 2, skills: [1, 2] }]) is none
  expect movers([]) is none
}

test "the search agrees with trying every order" (sketches: List<Sketch>) {
  floor = floor_of(sketches)
  for spot in 0..station_count {
    station = StationId(spot)
    expect shortest_chain(floor, station)?.size == fewest_moves(floor, station)
  }
}

test "someone is irreplaceable if no chain leads to their station" {
  floor = floor_of([
    Sketch { at: 0, skills: [0, 1] },
    Sketch { at: 1, skills: [1] },
    Sketch { at: 2, skills: [1, 2] },
    Sketch { at: none, skills: [2] },
  ])
  expect irreplaceable(floor).keys() == [AccountId(0)]
}

test "the irreplaceable are those whom trying every order can't cover" (sketches: List<Sketch>) {
  floor = floor_of(sketches)
  for id, worker in floor.workers {
    is_lost = worker.station() is some(station) and fewest_moves(floor, station, [id]) is none
    expect irreplaceable(floor).has(id) == is_lost
  }
}
