// Tests of the whole server: generated actions, which a plain model of the brief also takes.
import server/scenarios { Reply, wait }
import ./helpers { Person, Plant, add_person, admin, with_plant, with_server }

with scenarios

// The model has one shift on each of three days. Only the first is open for check-in.

type Who = Int where 0 <= it < 4
type Spot = Int where 0 <= it < 3
type Day = Int where 0 <= it < 3

const limits: [Int?; 3] = [some(1), some(2), none]

type Action =
  | qualify(Who, Spot, Day)
  | revoke(Who, Spot)
  | place(Day, Who, Spot)
  | take_off(Day, Who)
  | check_in(Who)
  | call_in_sick(Who)
  | propose(Spot)
  | apply_oldest
  | start_shift

type Actions = List<Action> where it.size <= 14

data Proposal { id: Int, moves: List<(Who, Spot)>, has_moved: Bool = false }

data Model {
  through: Map<(Who, Spot), Day> = Map(),
  at: Map<(Day, Who), Spot> = Map(),
  worked: List<(Who, Spot)> = [],  // The stations that were left during the first shift.
  is_here: Map<Who, Bool> = Map(),
  proposals: List<Proposal> = [],
  has_started: Bool = false,
}

fn Model.is_filled(self, day: Day, spot: Spot) -> Bool {
  @at.any((key, at) => key.0 == day and at == spot)
}

// Goes through their days as they would be, and counts the heavy ones in a row.
fn Model.may_work(self, day: Day, who: Who, spot: Spot) -> Bool {
  if not (@through.get((who, spot)) is some(last) and last >= day) { return false }
  var in_a_row = 0
  for today in 0..3 {
    var spots = List<Spot>()
    if today == day {
      spots.push(spot)
    } else if @at.get((today, who)) is some(at) {
      spots.push(at)
    }

    if today == 0 {
      spots.extend(@worked.filter(left => left.0 == who).map(left => left.1))
    }

    heavy = spots.filter_map(at => limits[at])
    in_a_row = if heavy.is_empty() { 0 } else { in_a_row + 1 }
    if heavy.any(limit => in_a_row > limit) { return false }
  }

  true
}

fn Model.fewest_moves(self, spot: Spot, used: List<Who>) -> Int? {
  var lengths = List<Int>()
  for who, is_here in @is_here {
    if not is_here or used.has(who) or not @may_work(0, who, spot) { continue }
    left = @at.get((0, who)) else return 1
    if @fewest_moves(left, used + [who]) is some(rest) { lengths.push(rest + 1) }
  }

  lengths.min()
}

fn Model.spoil_proposals(edit self, who: Who) {
  for edit proposal in @proposals {
    if proposal.moves.any(move => move.0 == who) { proposal.has_moved = true }
  }
}

fn Model.move(edit self, day: Day, who: Who, to: Spot?) {
  if @at.get((day, who)) == to { return }
  if day == 0 { @spoil_proposals(who) }
  if @at.swap_remove((day, who)) is some(left)
      and day == 0
      and @has_started
      and @is_here.get(who) == true {
    @worked.push((who, left))
  }

  if to is some(spot) { @at[(day, who)] = spot }
}

fn Model.vacate_from(edit self, first: Int, who: Who, spot: Spot) {
  for day in first..3 {
    if @at.get((day, who)) == spot { @move(day, who, none) }
  }
}

// The server's side. The ids of its stations and shifts count from 1.
data Site { plant: Plant, people: List<Person> }

fn Site.act(self, edit model: Model, action: Action) {
  match action {
    :qualify(who, spot, day) => {
      expect @plant.qualify(@people[who], spot + 1, "2027-03-0{day + 1}").status() == 200
      model.through[(who, spot)] = day
      model.vacate_from(day + 1, who, spot)
    }
    :revoke(who, spot) => {
      was_held = model.through.swap_remove((who, spot)) is not none
      expect @plant.revoke(@people[who], spot + 1).status() == if was_held { 200 } else { 404 }
      model.vacate_from(0, who, spot)
    }
    :place(day, who, spot) => {
      is_absent = day == 0 and model.is_here.get(who) == false
      is_allowed = model.at.get((day, who)) == spot
        or (not is_absent and not model.is_filled(day, spot) and model.may_work(day, who, spot))
      expect @plant.place(day + 1, @people[who], spot + 1).status()
        == if is_allowed { 200 } else { 409 }
      if is_allowed { model.move(day, who, spot) }
    }
    :take_off(day, who) => {
      expect @plant.take_off(day + 1, @people[who]).status() == 200
      model.move(day, who, none)
    }
    :check_in(who) => {
      expect @people[who].check_in(1).status() == 200
      model.is_here[who] = true
    }
    :call_in_sick(who) => {
      expect @people[who].call_in_sick(1).status() == 200
      model.move(0, who, none)
      model.spoil_proposals(who)
      model.is_here[who] = false
    }
    :propose(spot) => @propose(edit model, spot)
    :apply_oldest => @apply_oldest(edit model)
    :start_shift => if not model.has_started {
      wait(1h)
      model.has_started = true
    }
  }
}

fn Site.propose(self, edit model: Model, spot: Spot) {
  reply = @plant.propose(1, spot + 1)
  fewest = if model.is_filled(0, spot) { none } else { model.fewest_moves(spot, []) }
  expect reply.status() == if fewest is none { 409 } else { 201 }
  size = fewest else return
  expect reply.int_at("moves.size") == size
  moves = List.filled_by(size, i => @read_move(reply, i))
  model.proposals.push(Proposal { id: reply.int_at("id"), moves })
}

fn Site.read_move(self, reply: Reply, i: Int) -> (Who, Spot) {
  (reply.int_at("moves.{i}.worker_id") - @people[0].id, reply.int_at("moves.{i}.to_station_id") - 1)
}

fn Site.apply_oldest(self, edit model: Model) {
  if model.proposals.is_empty() { return }
  proposal = model.proposals.remove(0)
  is_allowed = not proposal.has_moved
    and not model.is_filled(0, proposal.moves[0].1)
    and proposal.moves.all(((who, spot)) => model.may_work(0, who, spot))
  expect @plant.apply(proposal.id).status() == if is_allowed { 200 } else { 409 }
  if not is_allowed { return }
  for (who, spot) in proposal.moves { model.move(0, who, spot) }
}

// This leaves a vacancy, and a proposal of three moves for it.
fn opening() -> List<Action> {
  var actions = List<Action>()
  for who in 0..4 {
    for spot in max(who - 1, 0)..=min(who, 2) { actions.push(:qualify(who, spot, 2)) }
    if who < 3 { actions.push(:place(0, who, who)) }
    actions.push(:check_in(who))
  }

  actions + [:call_in_sick(0), :propose(0)]
}

test "the server agrees with a plain model" (actions: Actions) {
  set_time_limit(5m)
  with_plant(plant => {
    for spot, limit in limits { _ = plant.add_station("Station {spot}", limit) }
    for day in 1..=3 { _ = plant.add_shift(day) }
    site = Site { plant, people: ["Ana", "Beto", "Caro", "Dani"].map(name => add_person(name)) }

    var model = Model {}
    for action in opening() + actions + [:apply_oldest] {
      site.act(edit model, action)
      placed = helpers.rows("""
        select concat_ws(' ', shift_id - 1, worker_id - {site.people[0].id}, station_id - 1)
        from attendance where station_id is not null
        """)
      expect placed.filter_map(row => row[0]).sorted()
        == model.at.map((key, spot) => "{key.0} {key.1} {spot}").sorted()
    }
  })
}
