const trim = StationId(1)
const weld = StationId(2)
const axle = StationId(3)

test "a qualification counts through its last day, but not for a night that runs past it" {
  skills = [Skill { station: trim, valid_through: 10, heavy_day_limit: none }]
  expect assess(skills, [], ShiftDays { first: 10, last: 10 }).allowed.has(trim)
  expect assess(skills, [], ShiftDays { first: 10, last: 11 }) == Fitness {}
}

test "two heavy days rule out a station whose limit is two, and no other" {
  skills = [
    Skill { station: trim, valid_through: 99, heavy_day_limit: none },
    Skill { station: weld, valid_through: 99, heavy_day_limit: 2 },
    Skill { station: axle, valid_through: 99, heavy_day_limit: 3 },
  ]
  history = [HeavyDay { day: 8, limit: 3 }, HeavyDay { day: 9, limit: 3 }]
  fitness = assess(skills, history, ShiftDays { first: 10, last: 10 })
  expect fitness.qualified.keys() == [trim, weld, axle]
  expect fitness.allowed.keys() == [trim, axle]
}
