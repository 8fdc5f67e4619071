// The limit on days in a row at heavy stations. Days at different heavy stations add up.
import time { DayNumber }

pub const max_limit = 31

// A day at a station with this limit can be at most someone's nth heavy day in a row.
pub type Limit = Int where 1 <= it <= max_limit

// A day on which someone has worked, or is due to work, at a heavy station with this limit.
pub data HeavyDay { day: DayNumber, limit: Limit }

spec fn has_day(days: [HeavyDay], day: Int) -> Bool {
  any heavy in days { heavy.day == day }
}

// Each heavy day has a day off heavy work within its limit before it.
pub spec fn keeps_limits(days: [HeavyDay]) -> Bool {
  every heavy in days {
    any rest in heavy.day - heavy.limit..heavy.day { not has_day(days, rest) }
  }
}

// Returns the first and the last of the heavy days in a row that there would be around `day`, if
// that were one too.
fn run_around(days: [HeavyDay], day: DayNumber) -> (DayNumber, DayNumber) {
  claim result.0 <= day <= result.1
  claim every other in result.0..=result.1 { other == day or has_day(days, other) }
  claim not has_day(days, result.0 - 1), not has_day(days, result.1 + 1)

  var first = day, last = day
  while days.any(heavy => heavy.day == first - 1) { first -= 1 }
  while days.any(heavy => heavy.day == last + 1) { last += 1 }
  (first, last)
}

// Returns the lowest limit that a heavy station may have for this person to work there on `day`.
// It's none if any heavy work that day would push a day that's already planned past its limit.
pub fn lowest_limit(days: [HeavyDay], day: DayNumber) -> Int? {
  claim every limit: Limit {
    if keeps_limits(days) {
      keeps_limits(days + [HeavyDay { day, limit }]) == (result is some(lowest) and lowest <= limit)
    }
  }

  (first, last) = run_around(days, day)
  if days.any(heavy => day <= heavy.day <= last and heavy.day - first >= heavy.limit) {
    return none
  }

  day - first + 1
}
