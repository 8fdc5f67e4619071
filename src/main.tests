// Tests of the whole server: generated actions, which a plain model of the brief also takes. The
// checks that don't ask the model are in audit.tests.
import json
import random { Rng }
import time
import server/scenarios { Reply, wait }
import ./audit { Audit, Leavers }
import ./helpers { Person, Plant, add_person, at_hour, read_list, refusal, with_plant }
import ./model { Day, Model, Slot, Spot, Who, limits, people, starts }

with scenarios

// The current shift is the latest whose check-in has opened.
type When = current | previous | shift(Slot)
type Hours = Int where 1 <= it <= 4
type Length = Int where 0 <= it <= 25  // A shift's hours, from too few to too many.
type Age = Int where 0 <= it < 3       // The newest proposal's is 0.

type Action =
  | qualify(Who, Spot, Day)
  | revoke(Who, Spot)
  | place(When, Who, Spot)
  | take_off(When, Who)
  | put_on_standby(When, Who)
  | take_off_standby(When, Who)
  | copy_plan(from: When, onto: When)
  | check_in(When, Who)
  | call_in_sick(When, Who)
  | withdraw_absence(When, Who)
  | propose(When, Spot)
  | propose_ahead(When, Spot)
  | apply(Age)
  | cancel(Slot)
  | end_shift(When, Length)
  | set_retired(Spot, Bool)
  | pass(Hours)

type Actions = List<Action> where it.size <= 20

// A server, and the model that it has to agree with. The ids of stations, shifts and chains count
// from 1.
data Site { plant: Plant, workers: List<Person>, audit: Audit, model: Model = Model {} }

fn Site.new(plant: Plant) -> Site {
  for spot, limit in limits { _ = plant.add_station("Station {spot}", limit) }
  for hour in starts { _ = plant.add_shift(hour: hour) }
  Site {
    plant,
    workers: List.filled_by(people, who => add_person("Worker {who}")),
    audit: Audit { plant, last_shift: starts.size },
  }
}

fn Site.slot(self, when: When) -> Slot {
  match when {
    :current => @model.current()
    :previous => max(@model.current() - 1, 0)
    :shift(slot) => slot
  }
}

fn Site.act(edit self, action: Action) {
  planned = audit.planned()
  @send_to_both(action)
  @audit.expect_no_harm(planned, @leavers(action))
  @compare_rows()
  @compare_reports(@model.current())
}

fn Site.leavers(self, action: Action) -> Leavers {
  match action {
    :take_off(when, who) | :take_off_standby(when, who) | :call_in_sick(when, who) =>
      :one(@slot(when) + 1, @workers[who].id)
    :cancel(slot) => :everyone(slot + 1)
    else => :nobody
  }
}

// The server and the model have to give the same answer.
fn Site.send_to_both(edit self, action: Action) {
  match action {
    :qualify(who, spot, day) => {
      reply = @plant.qualify(@workers[who], spot + 1, "2027-03-0{day + 1}")
      expect_vacated(reply, @model.set_qualification(who, spot, day))
    }
    :revoke(who, spot) => {
      reply = @plant.revoke(@workers[who], spot + 1)
      if @model.through.has((who, spot)) {
        expect_vacated(reply, @model.set_qualification(who, spot, none))
      } else {
        expect reply.status() == 404
      }
    }
    :place(when, who, spot) => {
      slot = @slot(when)
      expect refusal(@plant.place(slot + 1, @workers[who], spot + 1))
        == @model.place(slot, who, spot)
    }
    :take_off(when, who) => {
      slot = @slot(when)
      expect refusal(@plant.take_off(slot + 1, @workers[who])) == @model.take_off(slot, who)
    }
    :put_on_standby(when, who) => {
      slot = @slot(when)
      expect refusal(@plant.put_on_standby(slot + 1, @workers[who]))
        == @model.put_on_standby(slot, who)
    }
    :take_off_standby(when, who) => {
      slot = @slot(when)
      expect refusal(@plant.take_off_standby(slot + 1, @workers[who]))
        == @model.take_off_standby(slot, who)
    }
    :copy_plan(from, onto) => @copy_plan(@slot(from), @slot(onto))
    :check_in(when, who) => {
      slot = @slot(when)
      expect refusal(@audit.check_in(slot + 1, @workers[who])) == @model.check_in(slot, who)
    }
    :call_in_sick(when, who) => {
      slot = @slot(when)
      expect refusal(@audit.call_in_sick(slot + 1, @workers[who])) == @model.call_in_sick(slot, who)
    }
    :withdraw_absence(when, who) => {
      slot = @slot(when)
      expect refusal(@workers[who].withdraw_absence(slot + 1)) == @model.withdraw_absence(slot, who)
    }
    :propose(when, spot) => @propose(@slot(when), spot, ahead: false)
    :propose_ahead(when, spot) => @propose(@slot(when), spot, ahead: true)
    :apply(age) => @apply(max(@model.proposals.size - 1 - age, 0))
    :cancel(slot) => {
      expect refusal(@plant.supervisor.client.delete("/shifts/{slot + 1}")) == @model.cancel(slot)
    }
    :end_shift(when, length) => @end_shift(@slot(when), length)
    :set_retired(spot, retired) => {
      expect refusal(@plant.set_retired(spot + 1, retired)) == @model.set_retired(spot, retired)
    }
    :pass(hours) => @wait_until(@model.hour + hours)
  }
}

fn expect_vacated(reply: Reply, slots: [Slot]) {
  expect reply.json_at("vacated_shift_ids") == json.encode(slots.map(slot => slot + 1))
}

fn Site.wait_until(edit self, hour: Int) {
  wait(1h * (hour - @model.hour))
  @model.hour = hour
}

fn Site.end_shift(edit self, slot: Slot, length: Length) {
  hour = starts[slot] + length
  expect refusal(@audit.end_shift(slot + 1, at_hour(hour))) == @model.end_shift(slot, hour)
}

fn Site.copy_plan(edit self, from: Slot, onto: Slot) {
  reply = @audit.copy_plan(from + 1, onto + 1)
  (status, skipped) = @model.copy_plan(from, onto)
  expect refusal(reply) == status
  if reply.status() != 200 { return }
  expect read_list(reply, "skipped", ["worker_id", "station_id", "code"])
    == skipped.map(skip => "{@workers[skip.who].id} {skip.spot + 1} {skip.code}")
}

fn Site.propose(edit self, slot: Slot, spot: Spot, ahead: Bool) {
  reply = if ahead {
    @plant.propose_ahead(slot + 1, spot + 1)
  } else {
    @plant.propose(slot + 1, spot + 1)
  }

  expect refusal(reply) == @model.propose(slot, spot, ahead)
  if reply.status() != 201 { return }
  expect reply.json_at("ahead") == "{ahead}"
  @compare_moves(reply, @model.proposals.size - 1)
}

fn Site.apply(edit self, index: Int) {
  reply = @plant.apply(index + 1)
  expect refusal(reply) == @model.apply(index)
  if reply.status() == 200 { @compare_moves(reply, index) }
}

fn Site.compare_moves(self, chain: Reply, index: Int) {
  proposal = @model.proposals[index]
  expected = proposal.steps.map(step => {
    has_checked_in = @model.status[(proposal.slot, step.who)] is :present
    "{@workers[step.who].id} {step.to + 1} {has_checked_in}"
  })

  expect read_list(chain, "moves", ["worker_id", "to_station_id", "checked_in"]) == expected
}

fn Site.compare_rows(self) {
  first = @workers[0].id
  saved = helpers.rows("""
    select concat_ws(' ', shift_id - 1, worker_id - {first}, 'at', station_id - 1)
      from attendance where station_id is not null
    union all select concat_ws(' ', shift_id - 1, worker_id - {first}, status) from attendance
    union all select concat_ws(' ', shift_id - 1, worker_id - {first}, 'left', station_id - 1)
      from stint
    union all select concat_ws(' ', shift_id - 1, worker_id - {first}, 'standby')
      from attendance where standby
    """)
  expected = @model.at.map((key, spot) => "{key.0} {key.1} at {spot}")
    + @model.status.map((key, status) => "{key.0} {key.1} {status.name}")
    + @model.worked.map(job => "{job.0} {job.1} left {job.2}")
    + @model.standby.map(key => "{key.0} {key.1} standby")
  expect saved.filter_map(row => row[0]).sorted() == expected.sorted()
}

fn ids(spots: [Spot]) -> Text { json.encode(spots.map(spot => spot + 1)) }

fn Site.compare_reports(self, slot: Slot) {
  @compare_board(slot)
  for ahead in [false, true] { @compare_risks(slot, ahead) }
}

fn Site.compare_board(self, slot: Slot) {
  board = @plant.trainer.client.get("/shifts/{slot + 1}")
  expect board.status() == if @model.canceled.has(slot) { 404 } else { 200 }
  if board.status() != 200 { return }

  // An end that was put at "now" is a little after the hour.
  ends_at = time.parse(board.text_at("shift.ends_at")) else panic("the server sends valid times")
  expect at_hour(@model.ends[slot]) <= ends_at < at_hour(@model.ends[slot] + 1)

  var members = List<Text>(), spares = List<Int>()
  for who, worker in @workers {
    status = @model.status.get((slot, who)) else continue
    station = @model.at.get((slot, who)).map(spot => spot + 1)
    standby = @model.standby.has((slot, who))
    members.push("{worker.id} Worker {who} {status.name} {json.encode(station)} {standby}")
    if status is :present and station is none { spares.push(worker.id) }
  }

  expect read_list(board, "workers", ["id", "name", "status", "station_id", "standby"]) == members
  expect board.json_at("spare_ids") == json.encode(spares)
  expect board.json_at("empty_station_ids") == ids(@model.empty_spots(slot))
}

fn Site.compare_risks(self, slot: Slot, ahead: Bool) {
  risks = if ahead { @plant.risks_ahead(slot + 1) } else { @plant.risks(slot + 1) }
  expect refusal(risks) == (@model.why_too_late(slot, ahead) else "200")
  if risks.status() != 200 { return }

  seen = @model.as_seen(ahead)
  var key_workers = List<Text>()
  for who, worker in @workers {
    spots = seen.at_stake(slot, who)
    if not spots.is_empty() { key_workers.push("{worker.id} Worker {who} {ids(spots)}") }
  }

  expect read_list(risks, "key_workers", ["id", "name", "station_ids"]) == key_workers
  expect risks.json_at("uncovered_station_ids") == ids(seen.uncovered(slot))
}

// This leaves a vacancy on the current shift, and a proposal of three moves for it. If that's made
// ahead, nobody has checked in.
fn opening(ahead: Bool) -> List<Action> {
  var actions = List<Action>()
  for who in 0..people {
    for spot in max(who - 1, 0)..=min(who, 2) { actions.push(:qualify(who, spot, 2)) }
    if who < 3 { actions.push(:place(:current, who, who)) }
    if not ahead { actions.push(:check_in(:current, who)) }
  }

  actions.push(:call_in_sick(:current, 0))
  if not ahead { return actions + [:propose(:current, 0)] }
  actions + [:put_on_standby(:current, 3), :propose_ahead(:current, 0)]
}

test "the server agrees with a plain model" (first: Slot, actions: Actions) {
  set_time_limit(5m)
  with_plant(plant => {
    var site = Site(plant)
    site.wait_until(starts[first] - 1)
    for action in opening(ahead: each(false, true)) + actions { site.act(action) }
    for index in 0..site.model.proposals.size {
      site.apply(index)
      site.compare_rows()
    }

    for slot in 0..starts.size { site.compare_reports(slot) }
  })
}

// Generated actions seldom have a shift run into a date that someone's qualification doesn't cover.
test "the server agrees with the model about overtime past midnight" {
  set_time_limit(5m)
  slot = each(1, 4)
  with_plant(plant => {
    var site = Site(plant)
    site.wait_until(starts[slot] - 1)
    for action in opening(ahead: false) { site.act(action) }

    // Worker 1 has a station, and the proposal gives one to worker 3.
    (who, spot) = each((1, 1), (3, 2))
    site.act(:qualify(who, spot, starts[slot] / 24))
    for action in [Action.end_shift(:current, 13), :cancel(slot + 1)] { site.act(action) }
    for length in [25, 24, 8, 13] { site.act(:end_shift(:current, length)) }
    site.act(:apply(0))
  })
}

// Short lists of actions seldom build up a history. These weights keep the line mostly staffed, so
// that there are chains to find and limits to reach.
fn likely_action(edit rng: Rng, model: Model) -> Action {
  (who, spot) = (rng.below(people), rng.below(limits.size))
  when: When = match rng.below(8) {
    0 | 1 => :shift(rng.below(starts.size))
    2 => :previous
    else => :current
  }

  vacancy = rng.choice(model.empty_spots(model.current())) else spot
  match rng.below(148) {
    0..=9 => :qualify(who, spot, 2)
    10..=13 => :qualify(who, spot, rng.below(2))
    14..=17 => :revoke(who, spot)
    18..=32 => :place(when, who, spot)
    33..=38 => :take_off(when, who)
    39..=58 => :check_in(when, who)
    59..=63 => :call_in_sick(when, who)
    64..=67 => :withdraw_absence(when, who)
    68..=82 => :propose(:current, vacancy)
    83..=94 => :apply(if rng.below(3) == 0 { rng.below(3) } else { 0 })
    95..=97 => :end_shift(when, rng.below(if rng.below(4) == 0 { 26 } else { 11 }))
    98..=101 => :set_retired(vacancy, true)
    102..=108 => :set_retired(rng.choice(model.retired.keys()) else spot, false)
    109..=117 => :put_on_standby(when, who)
    118..=121 => :take_off_standby(when, who)
    122..=131 => :propose_ahead(when, vacancy)
    132..=136 => :copy_plan(when, :shift(rng.below(starts.size)))
    137..=141 => :copy_plan(:shift(rng.below(starts.size)), :current)
    // It ends now.
    142 => :end_shift(:current, (model.hour - starts[model.current()]).clamp(0, 25))
    else => :pass(1 + rng.below(4))
  }
}

test "the server agrees with the model from the first shift to the last" {
  set_time_limit(5m)
  var rng = random.new(each(0..12))
  with_plant(plant => {
    var site = Site(plant)
    for action in opening(ahead: false) { site.act(action) }
    for start in starts {
      site.wait_until(max(start - 2, site.model.hour))
      for _ in 0..44 { site.act(likely_action(edit rng, site.model)) }
      site.compare_reports(rng.below(starts.size))
    }
  })
}

// Drawn actions seldom have someone check in to two shifts, and then leave the first.
test "the server agrees with the model when someone goes home before a handover" {
  set_time_limit(5m)

  // Check-in to each of these shifts opens while the one before is running.
  (next, leaver) = (each(1, 3, 5), each(0..people))
  var rng = random.new(next * people + leaver)
  with_plant(plant => {
    var site = Site(plant)
    site.wait_until(starts[next] - 2)
    for who in 0..people { site.act(:check_in(:previous, who)) }
    for action in opening(ahead: false) { site.act(action) }
    for _ in 0..rng.below(4) { site.act(likely_action(edit rng, site.model)) }
    site.act(:call_in_sick(:previous, leaver))
    site.act(:apply(0))
    for _ in 0..12 { site.act(likely_action(edit rng, site.model)) }
  })
}
