// Finds and saves one worker's attendance. Every change to one is saved here, so that no route can
// skip what has to be saved with it.
import server/db { Tx }
import ./access { AccountId, Permit, Supervisor }
import ./accounts
import ./attendance { Attendance, follows }
import ./floor { Worker }
import ./shifts { OpenShift, Shift }

// A worker who has no row yet is expected, and has no station.
pub fn find(edit tx: Tx, shift: Shift, worker: AccountId) -> Attendance {
  accounts.check_is_worker(edit tx, worker)
  tx.one<Attendance>("""
    select * from {access.attendances()} where shift_id = {shift.id} and worker_id = {worker}
    """)
    else Attendance { shift_id: shift.id, worker_id: worker }
}

// Saves a change that doesn't give the worker a station, and returns `after`. If they go home, that
// undoes their check-ins to the shifts that haven't started.
pub fn save(
  edit tx: Tx,
  permit: Permit,
  open: OpenShift,
  before: Attendance,
  after: Attendance,
) -> Attendance {
  proved require follows(before, after)
  proved require after.station_id is none or after.station_id == before.station_id

  if attendance.goes_home(before, after, open.has_started()) {
    undo_early_check_ins(edit tx, permit, before.worker_id)
  }

  write(edit tx, permit, open, before, after)
}

fn undo_early_check_ins(edit tx: Tx, permit: Permit, worker: AccountId) {
  // They become expected, and keep their station or standby.
  claim before write(_, _, _, before, after) {
    after == Attendance { ..before, status: :expected, moves: after.moves }
      and follows(before, after)
  }

  early = tx.all<Attendance>("""
    select attendance.*
    from {access.attendances()} join {access.shifts()} on shift.id = attendance.shift_id
    where attendance.worker_id = {worker} and attendance.status = 'present'
      and shift.starts_at > now()
    order by shift.starts_at
    """)
  for before in early {
    open = shifts.find_open(edit tx, before.shift_id)
    _ = write(edit tx, permit, open, before, before.check_in_undone())
  }
}

// This is the only way to give someone a station. It takes a supervisor, and each caller has to
// prove that the worker is allowed there.
pub fn save_move(
  edit tx: Tx,
  supervisor: Supervisor,
  open: OpenShift,
  worker: Worker,
  after: Attendance,
) -> Attendance {
  proved require follows(worker.attendance, after)
  proved require after.station_id is some(station) and worker.fitness.allowed.has(station)

  write(edit tx, access.edit_attendances(supervisor), open, worker.attendance, after)
}

// Only this writes an attendance, along with any stint that the change leaves.
fn write(
  edit tx: Tx,
  permit: Permit,
  open: OpenShift,
  before: Attendance,
  after: Attendance,
) -> Attendance {
  if attendance.stint_left(before, after, open.has_started()) is some(station) {
    tx.execute("""
      insert into {access.edit_stints()} (shift_id, worker_id, station_id)
      values ({before.shift_id}, {before.worker_id}, {station}) on conflict do nothing
      """)
  }

  tx.execute("""
    insert into {permit.rows()} (shift_id, worker_id, status, station_id, moves, standby)
    values ({after.shift_id}, {after.worker_id}, {after.status}, {after.station_id}, {after.moves},
      {after.standby})
    on conflict (shift_id, worker_id) do update set
      status = excluded.status, station_id = excluded.station_id, moves = excluded.moves,
      standby = excluded.standby
    """)
  after
}
