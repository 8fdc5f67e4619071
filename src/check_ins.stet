// Workers check in or call in sick, or a supervisor records that for them.
import error
import server/db { Tx }
import server/verbs { Verbs }
import ./access { AccountId, ShiftId, User }
import ./attendance { Attendance }
import ./roster
import ./shifts

pub fn add_routes(edit router: access.Router) {
  router.query("GET /shifts/:id/workers/:worker", show)
  router.change("POST /shifts/:id/workers/:worker/check-in", check_in)
  router.change("POST /shifts/:id/workers/:worker/absence", report_absence)
  router.change("DELETE /shifts/:id/workers/:worker/absence", withdraw_absence)
}

// Someone who checked in much earlier would count as a spare without being at the plant.
const check_in_lead = 2h

fn show(user: User, edit tx: Tx, id: ShiftId, worker: AccountId) -> Attendance {
  user.check_may_see(worker)
  roster.find(edit tx, shifts.find(edit tx, id), worker)
}

fn check_in(user: User, edit tx: Tx, id: ShiftId, worker: AccountId) -> Attendance {
  permit = access.edit_attendance_of(user, worker)
  open = shifts.find_open(edit tx, id)
  if open.shift.starts_at - open.now > check_in_lead {
    fail error.conflict("check-in opens two hours before the shift", code: "too_early")
  }

  before = roster.find(edit tx, open.shift, worker)
  roster.save(edit tx, permit, open, before, before.checked_in())
}

fn report_absence(user: User, edit tx: Tx, id: ShiftId, worker: AccountId) -> Attendance {
  permit = access.edit_attendance_of(user, worker)
  open = shifts.find_open(edit tx, id)
  before = roster.find(edit tx, open.shift, worker)
  roster.save(edit tx, permit, open, before, before.reported_absent())
}

fn withdraw_absence(user: User, edit tx: Tx, id: ShiftId, worker: AccountId) -> Attendance {
  permit = access.edit_attendance_of(user, worker)
  open = shifts.find_open(edit tx, id)
  before = roster.find(edit tx, open.shift, worker)
  roster.save(edit tx, permit, open, before, before.expected_again())
}
