// Which stations one worker may be given on one shift.
import time { DayNumber }
import ./access { StationId }
import ./heavy_days { HeavyDay }

// A worker's qualification, with its station's limit if that's a heavy one.
pub data Skill { station: StationId, valid_through: DayNumber, heavy_day_limit: heavy_days.Limit? }

// The plant's dates at a shift's first and last moments.
pub data ShiftDays { first: DayNumber, last: DayNumber }

// `allowed` is what's left of `qualified` once the limits on heavy days are applied.
pub data Fitness { qualified: Set<StationId> = Set(), allowed: Set<StationId> = Set() }

// `history` has the worker's heavy days, both past and planned.
pub fn assess(skills: [Skill], history: [HeavyDay], shift: ShiftDays) -> Fitness {
  // A qualification has to last to the end of the shift.
  claim every station: StationId {
    result.qualified.has(station) == any skill in skills {
      skill.station == station and skill.valid_through >= shift.last
    }
  }

  claim every station in result.allowed { result.qualified.has(station) }

  // A station is allowed exactly when a shift there would leave all of their days within limits.
  claim if heavy_days.keeps_limits(history) {
    every station: StationId {
      result.allowed.has(station) == any skill in skills {
        skill.station == station
          and skill.valid_through >= shift.last
          and is_bearable(skill, history, shift.first)
      }
    }
  }

  // Whatever their history, an allowed station never takes one of their days past its limit.
  claim every station in result.allowed {
    any skill in skills {
      skill.station == station and is_harmless(skill, history, shift.first)
    }
  }

  lowest_limit = heavy_days.lowest_limit(history, shift.first)
  var fitness = Fitness {}
  for skill in skills {
    if skill.valid_through < shift.last { continue }
    fitness.qualified.add(skill.station)
    is_allowed = match skill.heavy_day_limit {
      none => true
      some(limit) => lowest_limit is some(lowest) and lowest <= limit
    }

    if is_allowed { fitness.allowed.add(skill.station) }
  }

  fitness
}

spec fn is_bearable(skill: Skill, history: [HeavyDay], day: DayNumber) -> Bool {
  limit = skill.heavy_day_limit else return true
  heavy_days.keeps_limits(history + [HeavyDay { day, limit }])
}

spec fn is_harmless(skill: Skill, history: [HeavyDay], day: DayNumber) -> Bool {
  limit = skill.heavy_day_limit else return true
  heavy_days.overworks_no_day(history, HeavyDay { day, limit })
}
