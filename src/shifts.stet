// Supervisors schedule shifts. No two overlap, so a person who has one station on each shift is
// never at two at once.
import error
import json { Json }
import settings
import sql { Row }
import time { Date }
import zone { Zone }
import server/db { Page, Tx }
import server/http { Created }
import server/owned
import server/row
import server/verbs { Verbs }
import ./access { ShiftId, Supervisor, User }

pub fn add_routes(edit router: access.Router) {
  router.read("GET /shifts", list_shifts)
  router.change("POST /shifts", add_shift)
  router.change("DELETE /shifts/:id", cancel_shift)
}

// `day` and `last_day` are the plant's dates at the shift's first and last moments.
pub data Shift is Json, Row {
  id: ShiftId,
  starts_at: Moment,
  ends_at: Moment,
  day: Date,
  last_day: Date,
}

// The database's clock is the one that every copy of the server shares.
pub fn now(edit tx: Tx) -> Moment { row.required(tx.one<Moment>("select now()")) }

pub fn find(edit tx: Tx, id: ShiftId) -> Shift { error.found(tx.find<Shift>(access.shifts(), id)) }

// A shift that isn't over, so that people can still be moved on it.
pub type OpenShift { pub readonly shift: Shift, pub readonly now: Moment }

pub fn OpenShift.has_started(self) -> Bool { @shift.starts_at <= @now }

pub fn find_open(edit tx: Tx, id: ShiftId) -> OpenShift {
  open = OpenShift { shift: find(edit tx, id), now: now(edit tx) }
  if open.shift.ends_at <= open.now { fail error.conflict("the shift is over", code: "shift_over") }
  open
}

// These bounds keep a shift's dates within what both Postgres and a Date can hold.
type ShiftTime = Moment where 2000 <= time.date(it).year < 9000, "must be in the years 2000 to 8999"

data NewShift is Json { starts_at: ShiftTime, ends_at: ShiftTime }

fn add_shift(supervisor: Supervisor, edit tx: Tx, new: NewShift) -> Created<Shift> {
  error.check(new.starts_at < new.ends_at, "a shift has to start before it ends")
  error.check(new.ends_at - new.starts_at <= 24h, "a shift can't be longer than a day")
  error.check(new.ends_at > now(edit tx), "a shift can't be over already")

  plant_zone = settings.Given<Zone>.get()
  day = plant_zone.to_local(new.starts_at).date
  last_day = plant_zone.to_local(new.ends_at - 1us).date
  added = tx.execute_one<Shift>("""
    insert into {access.edit_shifts(supervisor)} (starts_at, ends_at, day, last_day)
    values ({new.starts_at}, {new.ends_at}, {day}, {last_day})
    on conflict do nothing returning *
    """)
  Created(added else fail error.conflict("it overlaps another shift", code: "shift_overlaps"))
}

// Lists those that aren't over.
fn list_shifts(_: User, paging: owned.Wanted<500>) -> Page<Shift> {
  db.page<Shift>(access.shifts().where("ends_at > now()"), "ends_at, id", paging.page())
}

fn cancel_shift(supervisor: Supervisor, edit tx: Tx, id: ShiftId) {
  if find(edit tx, id).starts_at <= now(edit tx) {
    fail error.conflict("the shift has started", code: "shift_started")
  }

  tx.must_change("delete from {access.edit_shifts(supervisor)} where id = {id}")
}
