// The limit on days in a row at heavy stations. Days at different heavy stations add up.
import time { DayNumber }

pub const max_limit = 31

// A day at a station with this limit can be at most someone's nth heavy day in a row.
pub type Limit = Int where 1 <= it <= max_limit

// A day on which someone has worked, or is due to work, at a heavy station with this limit.
pub data HeavyDay { day: DayNumber, limit: Limit }

spec fn has_day(days: [HeavyDay], day: Int) -> Bool {
  any heavy in days { heavy.day == day }
}

// There's a day off heavy work within this day's limit before it.
spec fn is_within_limit(days: [HeavyDay], heavy: HeavyDay) -> Bool {
  any rest in heavy.day - heavy.limit..heavy.day { not has_day(days, rest) }
}

pub spec fn keeps_limits(days: [HeavyDay]) -> Bool {
  every heavy in days { is_within_limit(days, heavy) }
}

// The added day is within its own limit, and pushes no other day past theirs.
pub spec fn overworks_no_day(days: [HeavyDay], added: HeavyDay) -> Bool {
  is_within_limit(days + [added], added) and every heavy in days {
    if is_within_limit(days, heavy) { is_within_limit(days + [added], heavy) }
  }
}

// To judge a day, it's enough to load the heavy days that are at most this far from it.
pub const reach = max_limit

pub proof fn further_days_make_no_difference(all: [HeavyDay], near: [HeavyDay], added: HeavyDay) {
  require every heavy in near { all.has(heavy) }
  require every heavy in all {
    if added.day - reach <= heavy.day <= added.day + reach { near.has(heavy) }
  }

  claim if keeps_limits(all) {
    keeps_limits(near) and keeps_limits(near + [added]) == keeps_limits(all + [added])
  }
}

// Returns the first and the last of the heavy days in a row that there would be around `day`, if
// that were one too.
fn run_around(days: [HeavyDay], day: DayNumber) -> (DayNumber, DayNumber) {
  claim result.0 <= day <= result.1
  claim every other in result.0..=result.1 { other == day or has_day(days, other) }
  claim not has_day(days, result.0 - 1), not has_day(days, result.1 + 1)

  var first = day, last = day
  while days.any(heavy => heavy.day == first - 1) { first -= 1 }
  while days.any(heavy => heavy.day == last + 1) { last += 1 }
  (first, last)
}

// Returns the lowest limit that a heavy station may have for this person to work there on `day`.
// It's none if any heavy work that day would push a day that's already planned past its limit.
pub fn lowest_limit(days: [HeavyDay], day: DayNumber) -> Int? {
  claim every limit: Limit {
    if keeps_limits(days) {
      keeps_limits(days + [HeavyDay { day, limit }]) == (result is some(lowest) and lowest <= limit)
    }
  }

  // This holds even if some day is past its limit already.
  claim every limit: Limit {
    if result is some(lowest) and lowest <= limit {
      overworks_no_day(days, HeavyDay { day, limit })
    }
  }

  (first, last) = run_around(days, day)
  if days.any(heavy => day <= heavy.day <= last and heavy.day - first >= heavy.limit) {
    return none
  }

  day - first + 1
}
