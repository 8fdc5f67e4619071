fn at_limit(limit: Limit, days: [DayNumber]) -> List<HeavyDay> {
  days.map(day => HeavyDay { day, limit })
}

test "a heavy day counts the unbroken run before it, in any order and once for each date" {
  expect lowest_limit([], 10) == 1
  expect lowest_limit(at_limit(5, [9, 7, 8, 9]), 10) == 4
  expect lowest_limit(at_limit(5, [6, 7, 8]), 10) == 1
  expect lowest_limit(at_limit(2, [9, 10]), 10) == 2
}

test "a heavy day can't fill the day off that a later one relies on" {
  expect lowest_limit(at_limit(3, [9, 11]), 10) == 2
  expect lowest_limit(at_limit(3, [9, 11, 12]), 10) is none
  expect lowest_limit(at_limit(1, [11]), 10) is none
  expect lowest_limit(at_limit(1, [12]), 10) == 1
}

test "only the limits of this day and later ones matter" {
  expect lowest_limit(at_limit(1, [9]), 10) == 2
}

test "a run that's too long already can't be added to, and doesn't matter after a day off" {
  overworked = at_limit(2, [7, 8, 9])
  expect lowest_limit(overworked, 6) is none
  expect lowest_limit(overworked, 10) == 4
  expect lowest_limit(overworked, 11) == 1
}
