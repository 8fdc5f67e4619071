// Supervisors schedule shifts. No two overlap, so a person who has one station on each shift is
// never at two at once.
import error
import json { Json }
import settings
import sql { Row }
import time { Date }
import zone { Zone }
import server/db { Page, Tx }
import server/http { Created }
import server/owned
import server/row
import server/verbs { Verbs }
import ./access { ShiftId, Supervisor, User }
import ./lapses

pub fn add_routes(edit router: access.Router) {
  router.read("GET /shifts", list_shifts)
  router.change("POST /shifts", add_shift)
  router.change("PATCH /shifts/:id", correct_end)
  router.change("DELETE /shifts/:id", cancel_shift)
}

// `day` and `last_day` are the plant's dates at the shift's first and last moments.
pub data Shift is Json, Row {
  id: ShiftId,
  starts_at: Moment,
  ends_at: Moment,
  day: Date,
  last_day: Date,
}

fn Shift.has_started(self, moment: Moment) -> Bool { @starts_at <= moment }

// The database's clock is the one that every copy of the server shares.
pub fn now(edit tx: Tx) -> Moment { row.required(tx.one<Moment>("select now()")) }

pub fn find(edit tx: Tx, id: ShiftId) -> Shift { error.found(tx.find<Shift>(access.shifts(), id)) }

// A shift that isn't over, so that people can still be moved on it.
pub type OpenShift { pub readonly shift: Shift, pub readonly now: Moment }
  claim @now < @shift.ends_at

pub fn OpenShift.has_started(self) -> Bool { @shift.has_started(@now) }

pub fn OpenShift.check_not_started(self) {
  claim succeeds == (@now < @shift.starts_at)

  if @has_started() { fail shift_started() }
}

fn shift_started() -> error.Error {
  error.conflict("the shift has started", code: "shift_started")
}

pub fn find_open(edit tx: Tx, id: ShiftId) -> OpenShift {
  (shift, moment) = (find(edit tx, id), now(edit tx))
  if shift.ends_at <= moment { fail error.conflict("the shift is over", code: "shift_over") }
  OpenShift { shift, now: moment }
}

// Cover can be looked for until a shift is over, but only looked for ahead until it starts.
pub fn find_to_cover(edit tx: Tx, id: ShiftId, ahead: Bool) -> Shift {
  open = find_open(edit tx, id)
  if ahead { open.check_not_started() }
  open.shift
}

// ## Adding, listing and canceling

// These bounds keep a shift's dates within what both Postgres and a Date can hold.
type ShiftTime = Moment where 2000 <= time.date(it).year < 9000, "must be in the years 2000 to 8999"

const max_length = 24h

fn too_short() -> error.Error { error.bad_request("a shift has to start before it ends") }
fn too_long() -> error.Error { error.bad_request("a shift can't be longer than a day") }

fn shift_overlaps() -> error.Error {
  error.conflict("it overlaps another shift", code: "shift_overlaps")
}

data NewShift is Json { starts_at: ShiftTime, ends_at: ShiftTime }

fn add_shift(supervisor: Supervisor, edit tx: Tx, new: NewShift) -> Created<Shift> {
  if new.ends_at <= new.starts_at { fail too_short() }
  if new.ends_at - new.starts_at > max_length { fail too_long() }
  error.check(new.ends_at > now(edit tx), "a shift can't be over already")

  (day, last_day) = (date_at_plant(new.starts_at), last_date_at_plant(new.ends_at))
  added = tx.execute_one<Shift>("""
    insert into {access.edit_shifts(supervisor)} (starts_at, ends_at, day, last_day)
    values ({new.starts_at}, {new.ends_at}, {day}, {last_day})
    on conflict do nothing returning *
    """)
  Created(added else fail shift_overlaps())
}

fn date_at_plant(moment: Moment) -> Date { settings.Given<Zone>.get().to_local(moment).date }

// A shift that ends at midnight has none of the date that then begins.
fn last_date_at_plant(ends_at: Moment) -> Date { date_at_plant(ends_at - 1us) }

// Lists those that aren't over.
fn list_shifts(_: User, paging: owned.Wanted<500>) -> Page<Shift> {
  db.page<Shift>(access.shifts().where("ends_at > now()"), "ends_at, id", paging.page())
}

fn cancel_shift(supervisor: Supervisor, edit tx: Tx, id: ShiftId) {
  if find(edit tx, id).has_started(now(edit tx)) { fail shift_started() }
  tx.must_change("delete from {access.edit_shifts(supervisor)} where id = {id}")
}

// ## Correcting an end

data WantedEnd is Json { ends_at: ShiftTime }

fn correct_end(supervisor: Supervisor, edit tx: Tx, id: ShiftId, wanted: WantedEnd) -> Shift {
  open = find_open(edit tx, id)
  (before, ends_at) = (open.shift, open.new_end(wanted.ends_at))
  if ends_at == before.ends_at { return before }

  after = before.ending_at(ends_at, last_date_at_plant(ends_at))
  save_unless_overlapping(edit tx, supervisor, before, after)

  // Nobody may be left at a station without a qualification, and a correction may not move them.
  if after.last_day > before.last_day { lapses.check_none_on(edit tx, id) }
  after
}

// An end from longer ago is likely to be a slip, and a shift that's over can't be reopened.
const max_backdating = 5m

// Returns when the shift ends if a supervisor asks for `wanted`.
fn OpenShift.new_end(self, wanted: Moment) -> Moment {
  claim succeeds
    == (@shift.starts_at < wanted <= max(@shift.ends_at, @shift.starts_at + 24h)
      and wanted >= @now - 5m)
  claim if succeeds {
    result == if wanted < @now { @now } else { wanted }
  }

  // The shift never grows past a day, loses any time that has been worked, or is left with none.
  claim if succeeds and result > @shift.ends_at { result - @shift.starts_at <= 24h }
  claim if succeeds { @shift.starts_at < result and result >= @now }

  // It never ends far from the time that was asked for.
  claim if succeeds { wanted <= result <= wanted + 5m }

  if wanted <= @shift.starts_at { fail too_short() }
  if @now - wanted > max_backdating {
    fail error.bad_request("that end passed more than five minutes ago, so check its time zone")
  }

  if wanted > @shift.ends_at and wanted - @shift.starts_at > max_length { fail too_long() }
  max(wanted, @now)
}

// `date` is the last date that a new shift with this end would have. Placements were judged by this
// one's dates, so even if PLANT_ZONE has changed since it was added, a longer shift loses none of
// them, and a shorter one gains none.
fn Shift.ending_at(self, ends_at: Moment, date: Date) -> Shift {
  last_day = if ends_at > @ends_at { max(date, @last_day) } else { max(@day, min(date, @last_day)) }
  Shift { ..self, ends_at, last_day }
}

// An update has no `on conflict`, and only the constraint sees a shift that's being added
// meanwhile.
fn save_unless_overlapping(edit tx: Tx, supervisor: Supervisor, before: Shift, after: Shift) {
  tx.savepoint(
    same => same.save(access.edit_shifts(supervisor), before, after)
  ) catch error.Error { cause: :duplicate(_), .. } {
    fail shift_overlaps()
  }
}
