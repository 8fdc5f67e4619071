// The checks in main.tests' runs that don't ask the model, which could share a mistake with the
// server. They only look at the server's rows and replies.
import json
import sql
import server/scenarios { Reply }
import ./helpers { Person, Plant, rows }

// Its methods send a request, check what came of it, and return the reply. The shifts' ids have to
// be in the order of their starts.
pub data Audit {
  plant: Plant,
  last_shift: Int,
  // Shifts, each with a worker who has gone home from an earlier one and hasn't checked in since.
  at_home: Set<(Int, Int)> = Set(),
}

// ## After every action

// Those whom an action asks to take out of a plan.
pub type Leavers = nobody | one(shift: Int, worker: Int) | everyone(shift: Int)

// Returns a row for each shift and each worker who's in its plan.
pub fn planned() -> List<List<Text?>> {
  rows("select shift_id, worker_id from attendance where (station_id is not null or standby)")
}

// `before` is what `planned` returned before the action.
pub fn Audit.expect_no_harm(self, before: [List<Text?>], leavers: Leavers) {
  expect_still_planned(before, leavers)
  expect_no_retired_station_in_use()
  @expect_nobody_present_from_home()
}

// Someone only leaves a plan if that's what was asked for.
fn expect_still_planned(before: [List<Text?>], leavers: Leavers) {
  after = planned()
  dropped = before.filter(row => not after.has(row))
  match leavers {
    :one(shift, worker) => expect dropped.all(row => row[0] == "{shift}" and row[1] == "{worker}")
    :everyone(shift) => expect dropped.all(row => row[0] == "{shift}")
    :nobody => expect dropped == []
  }
}

fn expect_no_retired_station_in_use() {
  in_use = rows("""
    select station_id from attendance
      join shift on shift.id = shift_id join station on station.id = station_id
    where retired and ends_at > now()
    """)
  expect in_use.is_empty()
}

// Chains and risks are proved to count only on those who are present.
fn Audit.expect_nobody_present_from_home(self) {
  if @at_home.is_empty() { return }
  present =
    rows("select concat_ws(' ', shift_id, worker_id) from attendance where status = 'present'")
  for (shift, worker) in @at_home { expect not present.has([some("{shift} {worker}")]) }
}

// ## Requests that have checks of their own

pub fn Audit.check_in(edit self, shift: Int, worker: Person) -> Reply {
  reply = worker.check_in(shift)
  if reply.status() == 200 { _ = @at_home.swap_remove((shift, worker.id)) }
  reply
}

pub fn Audit.call_in_sick(edit self, shift: Int, worker: Person) -> Reply {
  at_work = rows("""
    select 1 from attendance join shift on shift.id = shift_id
    where shift_id = {shift} and worker_id = {worker.id} and status = 'present'
      and starts_at <= now() and now() < ends_at
    """)
  if not at_work.is_empty() {
    for later in shift + 1..=@last_shift { @at_home.add((later, worker.id)) }
  }

  worker.call_in_sick(shift)
}

// Nobody is left without a qualification. This works out each shift's last date for itself.
pub fn Audit.end_shift(self, shift: Int, ends_at: Moment) -> Reply {
  reply = @plant.end_shift(shift, ends_at)
  unqualified = rows("""
    select worker_id from attendance join shift on shift.id = shift_id
      left join qualification using (worker_id, station_id)
    where station_id is not null and ends_at > now()
      and (valid_through is null or (valid_through + 1)::timestamp at time zone 'America/Mexico_City' < ends_at)
    """)
  expect unqualified.is_empty()
  reply
}

// Nobody loses a station, and everyone on the source's board is accounted for.
pub fn Audit.copy_plan(self, from: Int, onto: Int) -> Reply {
  placed: Sql =
    "select shift_id, worker_id, station_id from attendance where station_id is not null"
  before = rows(placed)
  reply = @plant.copy_plan(from, onto)
  after = rows(placed)
  expect before.all(row => after.has(row))
  if reply.status() == 200 {
    expect reply.json_at("left_out") == json.encode(@unaccounted_for(from, onto))
  }

  reply
}

// Returns those on one shift's board who have no station, standby or absence on another's.
fn Audit.unaccounted_for(self, from: Int, onto: Int) -> List<Int> {
  (source, target) = (@plant.board(from), @plant.board(onto))
  var ids = List.filled_by(source.int_at("workers.size"), i => source.int_at("workers.{i}.id"))
  for i in 0..target.int_at("workers.size") {
    if target.json_at("workers.{i}.station_id") != "null"
        or target.json_at("workers.{i}.standby") == "true"
        or target.text_at("workers.{i}.status") == "absent" {
      ids.retain(id => id != target.int_at("workers.{i}.id"))
    }
  }

  ids.sorted()
}
