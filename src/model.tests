// A plain model of the brief, README.md and NOTES.md, for a small plant. It shares no code with the
// server.

pub const people = 4
pub type Who = Int where 0 <= it < people

// Each station's limit on heavy days.
pub const limits: [Int?; 3] = [some(1), some(2), none]
pub type Spot = Int where 0 <= it < limits.size

// When each eight-hour shift starts, in hours from the first midnight. The first date has three
// shifts, of which the last is a night. The second has two, and one ends on the stroke of midnight.
pub const starts: [Int; 6] = [4, 12, 22, 31, 40, 49]
pub type Slot = Int where 0 <= it < starts.size

const days = 3
pub type Day = Int where 0 <= it < days

fn first_day(slot: Slot) -> Int { starts[slot] / 24 }

pub type Status = expected | present | absent

pub data Step { who: Who, to: Spot }

pub data Proposal {
  slot: Slot,
  steps: List<Step>,
  has_moved: Bool = false,
  is_applied: Bool = false,
}

// The methods that stand for a request return its status, or the code of its 409.
pub data Model {
  hour: Int = 3,
  ends: List<Int> = starts.map(start => start + 8),
  canceled: Set<Slot> = Set(),
  retired: Set<Spot> = Set(),
  through: Map<(Who, Spot), Day> = Map(),
  status: Map<(Slot, Who), Status> = Map(),
  at: Map<(Slot, Who), Spot> = Map(),
  standby: Set<(Slot, Who)> = Set(),
  worked: Set<(Slot, Who, Spot)> = Set(),  // The stations that were left during a shift.
  proposals: List<Proposal> = [],
}

// ## Time

fn Model.last_day(self, slot: Slot) -> Int { (@ends[slot] - 1) / 24 }
fn Model.has_started(self, slot: Slot) -> Bool { starts[slot] <= @hour }
fn Model.is_over(self, slot: Slot) -> Bool { @ends[slot] <= @hour }
fn Model.has_check_in_opened(self, slot: Slot) -> Bool { starts[slot] - 2 <= @hour }

pub fn Model.current(self) -> Slot {
  var current: Slot = 0
  for slot in 0..starts.size {
    if @has_check_in_opened(slot) { current = slot }
  }

  current
}

pub fn Model.why_closed(self, slot: Slot) -> Text? {
  if @canceled.has(slot) { "404" } else if @is_over(slot) { "shift_over" } else { none }
}

pub fn Model.why_too_late(self, slot: Slot, ahead: Bool) -> Text? {
  if @why_closed(slot) is some(why) { return why }
  if ahead and @has_started(slot) { "shift_started" } else { none }
}

pub fn Model.cancel(edit self, slot: Slot) -> Text {
  if @canceled.has(slot) { return "404" }
  if @has_started(slot) { return "shift_started" }
  @canceled.add(slot)
  @status.retain((key, _) => key.0 != slot)
  @at.retain((key, _) => key.0 != slot)
  @standby.retain(key => key.0 != slot)
  "204"
}

pub fn Model.end_shift(edit self, slot: Slot, hour: Int) -> Text {
  if @why_closed(slot) is some(why) { return why }
  if hour <= starts[slot] or hour > starts[slot] + 24 { return "400" }
  if hour < @hour { return "400" }  // It's always less than five minutes past the hour.
  for later in slot + 1..starts.size {
    if not @canceled.has(later) and starts[later] < hour { return "shift_overlaps" }
  }

  var trial = copy self
  trial.ends[slot] = hour
  if @at.any((key, spot) => key.0 == slot and not trial.is_qualified(slot, key.1, spot)) {
    return "not_qualified"
  }

  @ends = trial.ends
  "200"
}

// ## Stations

pub fn Model.is_filled(self, slot: Slot, spot: Spot) -> Bool {
  @at.any((key, at) => key.0 == slot and at == spot)
}

pub fn Model.set_retired(edit self, spot: Spot, retired: Bool) -> Text {
  if not retired {
    _ = @retired.swap_remove(spot)
    return "200"
  }

  if @at.any((key, at) => at == spot and not @is_over(key.0)) { return "station_in_use" }
  @retired.add(spot)
  "200"
}

fn Model.is_qualified(self, slot: Slot, who: Who, spot: Spot) -> Bool {
  @through.get((who, spot)) is some(last) and last >= @last_day(slot)
}

// Goes through their dates, and counts the heavy ones in a row.
fn Model.is_overworked(self, who: Who) -> Bool {
  work = @at.map((key, spot) => (key.0, key.1, spot)) + @worked.keys()
  var in_a_row = 0
  for day in 0..days {
    heavy =
      work.filter(job => job.1 == who and first_day(job.0) == day).filter_map(job => limits[job.2])
    in_a_row = if heavy.is_empty() { 0 } else { in_a_row + 1 }
    if heavy.any(limit => in_a_row > limit) { return true }
  }

  false
}

fn Model.why_unfit(self, slot: Slot, who: Who, spot: Spot) -> Text? {
  if not @is_qualified(slot, who, spot) { return "not_qualified" }
  var trial = copy self
  trial.move(slot, who, spot)
  if trial.is_overworked(who) { "heavy_day_limit" } else { none }
}

fn Model.spoil_proposals(edit self, slot: Slot, who: Who) {
  for edit proposal in @proposals {
    if proposal.slot == slot and proposal.steps.any(step => step.who == who) {
      proposal.has_moved = true
    }
  }
}

fn Model.move(edit self, slot: Slot, who: Who, to: Spot?) {
  _ = @status.get_or_insert((slot, who), :expected)
  if @at.get((slot, who)) == to { return }
  @spoil_proposals(slot, who)
  if @at.swap_remove((slot, who)) is some(left)
      and @has_started(slot)
      and @status[(slot, who)] is :present {
    @worked.add((slot, who, left))
  }

  if to is some(spot) {
    @at[(slot, who)] = spot
    _ = @standby.swap_remove((slot, who))
  }
}

pub fn Model.place(edit self, slot: Slot, who: Who, spot: Spot) -> Text {
  if @why_closed(slot) is some(why) { return why }
  if @retired.has(spot) { return "station_retired" }
  if @at.get((slot, who)) == spot { return "200" }
  if @status.get((slot, who)) == :absent { return "absent" }
  if @is_filled(slot, spot) { return "station_filled" }
  if @why_unfit(slot, who, spot) is some(why) { return why }
  @move(slot, who, spot)
  "200"
}

pub fn Model.take_off(edit self, slot: Slot, who: Who) -> Text {
  if @why_closed(slot) is some(why) { return why }
  @move(slot, who, none)
  "200"
}

// Returns the shifts on which this takes them off the station.
pub fn Model.set_qualification(edit self, who: Who, spot: Spot, through: Day?) -> List<Slot> {
  if through is some(day) {
    @through[(who, spot)] = day
  } else {
    _ = @through.swap_remove((who, spot))
  }

  var vacated = List<Slot>()
  for slot in 0..starts.size {
    if @at.get((slot, who)) == spot and not @is_over(slot) and not @is_qualified(slot, who, spot) {
      @move(slot, who, none)
      @standby.add((slot, who))
      vacated.push(slot)
    }
  }

  vacated
}

// ## Attendance

pub fn Model.check_in(edit self, slot: Slot, who: Who) -> Text {
  if @why_closed(slot) is some(why) { return why }
  if not @has_check_in_opened(slot) { return "too_early" }
  @status[(slot, who)] = :present
  "200"
}

pub fn Model.call_in_sick(edit self, slot: Slot, who: Who) -> Text {
  if @why_closed(slot) is some(why) { return why }
  if @has_started(slot) and @status.get((slot, who)) == :present {
    for other in 0..starts.size {
      if @has_started(other) or @status.get((other, who)) != :present { continue }
      @status[(other, who)] = :expected
      @spoil_proposals(other, who)
    }
  }

  @move(slot, who, none)
  @spoil_proposals(slot, who)
  @status[(slot, who)] = :absent
  _ = @standby.swap_remove((slot, who))
  "200"
}

pub fn Model.withdraw_absence(edit self, slot: Slot, who: Who) -> Text {
  if @why_closed(slot) is some(why) { return why }
  if @status.get((slot, who)) != :present { @status[(slot, who)] = :expected }
  "200"
}

pub fn Model.put_on_standby(edit self, slot: Slot, who: Who) -> Text {
  if @why_closed(slot) is some(why) { return why }
  if @status.get((slot, who)) == :absent { return "absent" }
  if @at.has((slot, who)) { return "has_station" }
  _ = @status.get_or_insert((slot, who), :expected)
  @standby.add((slot, who))
  "200"
}

pub fn Model.take_off_standby(edit self, slot: Slot, who: Who) -> Text {
  if @why_closed(slot) is some(why) { return why }
  if @standby.has((slot, who)) { @spoil_proposals(slot, who) }
  _ = @standby.swap_remove((slot, who))
  "200"
}

// ## Copies

pub data Skip { who: Who, spot: Spot, code: Text }

// Places each person by hand. It also returns those who were skipped.
pub fn Model.copy_plan(edit self, from: Slot, onto: Slot) -> (Text, List<Skip>) {
  if from == onto { return ("400", []) }
  if @why_too_late(onto, ahead: true) is some(why) { return (why, []) }
  if @canceled.has(from) { return ("404", []) }

  var skipped = List<Skip>()
  for who in 0..people {
    spot = @at.get((from, who)) else continue
    is_elsewhere = @at.get((onto, who)) is some(other) and other != spot
    code: Text = if is_elsewhere { "has_station" } else { @place(onto, who, spot) }
    if code != "200" { skipped.push(Skip { who, spot, code }) }
  }

  for who in 0..people {
    if skipped.any(skip => skip.who == who) or @standby.has((from, who)) {
      _ = @put_on_standby(onto, who)
    }
  }

  ("200", skipped)
}

// ## Chains

// Tries every order of the people who aren't in `used`. A tie goes to the first.
fn Model.best_chain(self, slot: Slot, spot: Spot, used: List<Who> = []) -> List<Step>? {
  var chains = List<List<Step>>()
  for who in 0..people {
    if used.has(who) or @status.get((slot, who)) != :present { continue }
    if @why_unfit(slot, who, spot) is not none { continue }
    step = Step { who, to: spot }
    left = @at.get((slot, who)) else return [step]
    if @best_chain(slot, left, used + [who]) is some(rest) { chains.push([step] + rest) }
  }

  chains.min_by(chain => chain.size)
}

// Looking ahead, whoever has a station or is on standby counts as though they had checked in.
pub fn Model.as_seen(self, ahead: Bool) -> Model {
  var seen = copy self
  if ahead {
    for key in @at.keys() + @standby.keys() { seen.status[key] = :present }
  }

  seen
}

pub fn Model.propose(edit self, slot: Slot, spot: Spot, ahead: Bool) -> Text {
  if @why_too_late(slot, ahead) is some(why) { return why }
  if @retired.has(spot) { return "station_retired" }
  if @is_filled(slot, spot) { return "station_filled" }
  steps = @as_seen(ahead).best_chain(slot, spot) else return "no_chain"
  @proposals.push(Proposal { slot, steps })
  "201"
}

pub fn Model.apply(edit self, index: Int) -> Text {
  proposal = @proposals.get(index) else return "404"
  slot = proposal.slot
  if proposal.is_applied and not @canceled.has(slot) { return "already_applied" }
  if @why_closed(slot) is some(why) { return why }
  if @retired.has(proposal.steps[0].to) { return "station_retired" }
  if proposal.has_moved { return "moved" }
  if @is_filled(slot, proposal.steps[0].to) { return "station_filled" }
  for step in proposal.steps {
    if @why_unfit(slot, step.who, step.to) is some(why) { return why }
  }

  if @has_started(slot) and proposal.steps.any(step => @status[(slot, step.who)] is not :present) {
    return "not_checked_in"
  }

  for step in copy proposal.steps { @move(slot, step.who, step.to) }
  @proposals[index].is_applied = true
  "200"
}

// ## Reports

fn spots() -> List<Spot> { List.filled_by(limits.size, spot => spot) }

pub fn Model.empty_spots(self, slot: Slot) -> List<Spot> {
  spots().filter(spot => not @is_filled(slot, spot) and not @retired.has(spot))
}

pub fn Model.uncovered(self, slot: Slot) -> List<Spot> {
  @empty_spots(slot).filter(spot => @best_chain(slot, spot) is none)
}

// Sends them home, and sees which more stations are then left with no chain.
pub fn Model.at_stake(self, slot: Slot, who: Who) -> List<Spot> {
  var without = copy self
  _ = without.call_in_sick(slot, who)
  without.uncovered(slot).filter(spot => not @uncovered(slot).has(spot))
}
