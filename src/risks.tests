import ./small_floors { Sketch, fewest_moves, floor_of, once_checked_in, station_count }

fn all_stations() -> List<StationId> { List.filled_by(station_count, spot => StationId(spot)) }

test "an empty station depends on whoever is in all of its chains" {
  // Station 0 is empty. Either of two people could take it, and one spare could free either.
  floor = floor_of([
    Sketch { at: 1, skills: [0] },
    Sketch { at: 2, skills: [0] },
    Sketch { at: none, skills: [1, 2] },
  ])
  risks = assess(floor, all_stations())
  expect risks.at_stake.keys() == [AccountId(2)]
  expect risks.at_stake[AccountId(2)] == [StationId(0)]
  expect risks.uncovered == [StationId(3), StationId(4)]
}

test "the risks are those found by sending each person home in turn" (sketches: List<Sketch>) {
  floor = floor_of(sketches)
  risks = assess(floor, all_stations())
  expect risks.uncovered == without_chain(floor)

  for id in floor.workers.keys() {
    var rest = copy floor
    _ = rest.workers.swap_remove(id)
    lost = without_chain(rest).filter(station => not risks.uncovered.has(station))
    expect (risks.at_stake.get(id) else []).sorted() == lost
    expect risks.at_stake.has(id) == not lost.is_empty()
  }
}

test "the risks ahead are those once everyone who's planned has checked in" (
  sketches: List<Sketch>,
) {
  floor = floor_of(sketches, ahead: true)
  expect assess(floor, all_stations()) == assess(once_checked_in(floor), all_stations())
}

fn without_chain(floor: Floor) -> List<StationId> {
  all_stations()
    .filter(station => not floor.is_filled(station) and fewest_moves(floor, station) is none)
}
