// Tests of the whole server: generated actions, which a plain model of the brief also takes.
import json
import server/scenarios { Reply, wait }
import ./helpers { Person, Plant, add_person, refusal, with_plant }
import ./model { Day, Model, Slot, Spot, Who, limits, people, starts }

with scenarios

// The current shift is the latest whose check-in has opened.
type When = current | shift(Slot)
type Hours = Int where 1 <= it <= 4
type Age = Int where 0 <= it < 3  // The newest proposal's is 0.

type Action =
  | qualify(Who, Spot, Day)
  | revoke(Who, Spot)
  | place(When, Who, Spot)
  | take_off(When, Who)
  | check_in(When, Who)
  | call_in_sick(When, Who)
  | withdraw_absence(When, Who)
  | propose(When, Spot)
  | apply(Age)
  | cancel(Slot)
  | pass(Hours)

type Actions = List<Action> where it.size <= 20

// A server, and the model that it has to agree with. The ids of stations, shifts and chains count
// from 1.
data Site { plant: Plant, workers: List<Person>, model: Model = Model {} }

fn Site.new(plant: Plant) -> Site {
  for spot, limit in limits { _ = plant.add_station("Station {spot}", limit) }
  for hour in starts { _ = plant.add_shift(hour: hour) }
  Site { plant, workers: List.filled_by(people, who => add_person("Worker {who}")) }
}

fn Site.slot(self, when: When) -> Slot {
  match when {
    :current => @model.current()
    :shift(slot) => slot
  }
}

fn Site.act(edit self, action: Action) {
  match action {
    :qualify(who, spot, day) => {
      reply = @plant.qualify(@workers[who], spot + 1, "2027-03-0{day + 1}")
      expect_vacated(reply, @model.set_qualification(who, spot, day))
    }
    :revoke(who, spot) => {
      reply = @plant.revoke(@workers[who], spot + 1)
      if @model.through.has((who, spot)) {
        expect_vacated(reply, @model.set_qualification(who, spot, none))
      } else {
        expect reply.status() == 404
      }
    }
    :place(when, who, spot) => {
      slot = @slot(when)
      expect refusal(@plant.place(slot + 1, @workers[who], spot + 1))
        == @model.place(slot, who, spot)
    }
    :take_off(when, who) => {
      slot = @slot(when)
      expect refusal(@plant.take_off(slot + 1, @workers[who])) == @model.take_off(slot, who)
    }
    :check_in(when, who) => {
      slot = @slot(when)
      expect refusal(@workers[who].check_in(slot + 1)) == @model.check_in(slot, who)
    }
    :call_in_sick(when, who) => {
      slot = @slot(when)
      expect refusal(@workers[who].call_in_sick(slot + 1)) == @model.call_in_sick(slot, who)
    }
    :withdraw_absence(when, who) => {
      slot = @slot(when)
      expect refusal(@workers[who].withdraw_absence(slot + 1)) == @model.withdraw_absence(slot, who)
    }
    :propose(when, spot) => @propose(@slot(when), spot)
    :apply(age) => @apply(max(@model.proposals.size - 1 - age, 0))
    :cancel(slot) => {
      expect refusal(@plant.supervisor.client.delete("/shifts/{slot + 1}")) == @model.cancel(slot)
    }
    :pass(hours) => @wait_until(@model.hour + hours)
  }

  @compare_rows()
}

fn expect_vacated(reply: Reply, slots: [Slot]) {
  expect reply.json_at("vacated_shift_ids") == json.encode(slots.map(slot => slot + 1))
}

fn Site.wait_until(edit self, hour: Int) {
  wait(1h * (hour - @model.hour))
  @model.hour = hour
}

fn Site.propose(edit self, slot: Slot, spot: Spot) {
  reply = @plant.propose(slot + 1, spot + 1)
  expect refusal(reply) == @model.propose(slot, spot)
  if reply.status() != 201 { return }
  moves = List.filled_by(reply.int_at("moves.size"), i => {
    (reply.int_at("moves.{i}.worker_id"), reply.int_at("moves.{i}.to_station_id"))
  })

  steps = @model.proposals[@model.proposals.size - 1].steps
  expect moves == steps.map(step => (@workers[step.who].id, step.to + 1))
}

fn Site.apply(edit self, index: Int) {
  expect refusal(@plant.apply(index + 1)) == @model.apply(index)
}

fn Site.compare_rows(self) {
  first = @workers[0].id
  saved = helpers.rows("""
    select concat_ws(' ', shift_id - 1, worker_id - {first}, 'at', station_id - 1)
      from attendance where station_id is not null
    union all select concat_ws(' ', shift_id - 1, worker_id - {first}, status) from attendance
    union all select concat_ws(' ', shift_id - 1, worker_id - {first}, 'left', station_id - 1)
      from stint
    """)
  expected = @model.at.map((key, spot) => "{key.0} {key.1} at {spot}")
    + @model.status.map((key, status) => "{key.0} {key.1} {status.name}")
    + @model.worked.map(job => "{job.0} {job.1} left {job.2}")
  expect saved.filter_map(row => row[0]).sorted() == expected.sorted()
}

// This leaves a vacancy on the current shift, and a proposal of three moves for it.
fn opening() -> List<Action> {
  var actions = List<Action>()
  for who in 0..people {
    for spot in max(who - 1, 0)..=min(who, 2) { actions.push(:qualify(who, spot, 2)) }
    if who < 3 { actions.push(:place(:current, who, who)) }
    actions.push(:check_in(:current, who))
  }

  actions + [:call_in_sick(:current, 0), :propose(:current, 0)]
}

test "the server agrees with a plain model" (first: Slot, actions: Actions) {
  set_time_limit(5m)
  with_plant(plant => {
    var site = Site(plant)
    site.wait_until(starts[first] - 1)
    for action in opening() + actions { site.act(action) }
    for index in 0..site.model.proposals.size {
      site.apply(index)
      site.compare_rows()
    }
  })
}
