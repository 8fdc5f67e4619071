// Supervisors plan a shift by copying another's plan.
import error
import json { Json }
import server/db { Tx }
import server/verbs { Verbs }
import ./access { AccountId, Office, ShiftId, StationId, Supervisor }
import ./attendance { Attendance }
import ./floor { Refusal }
import ./floors
import ./copy_rules
import ./roster
import ./shifts { Shift }
import ./stations

pub fn add_routes(edit router: access.Router) { router.change("POST /shifts/:id/copy", copy_plan) }

data Source is Json { from_shift_id: ShiftId }

data Skipped { worker_id: AccountId, station_id: StationId, code: Refusal }
data Copied is Json { skipped: List<Skipped>, left_out: List<AccountId> }

fn copy_plan(supervisor: Supervisor, edit tx: Tx, id: ShiftId, source: Source) -> Copied {
  // A copy never takes anyone off a station.
  claim before roster.save_move(_, _, _, worker, _) { worker.attendance.station_id is none }
  claim before roster.save(_, _, _, before, after) { after.station_id == before.station_id }

  error.check(source.from_shift_id != id, "a shift can't be copied onto itself")
  open = shifts.find_open(edit tx, id)
  open.check_not_started()
  office = supervisor.as_office()
  plan = load_plan(edit tx, office, shifts.find(edit tx, source.from_shift_id))
  retired = stations.retired_ids(edit tx)
  var involved = floors.load_copy(edit tx, open.shift, plan), skipped = List<Skipped>()
  for planned in plan {
    worker = involved.workers[planned.worker_id]
    outcome = copy_rules.carry_over(involved, planned, retired)
    after = outcome.attendance
    if after.station_id != worker.station() {
      _ = roster.save_move(edit tx, supervisor, open, worker, after)
    } else if after != worker.attendance {
      _ = roster.save(edit tx, access.edit_attendances(supervisor), open, worker.attendance, after)
    }

    involved.workers[planned.worker_id].attendance = after
    if outcome.skipped is some(code) and planned.station_id is some(station_id) {
      skipped.push(Skipped { worker_id: planned.worker_id, station_id, code })
    }
  }

  Copied { skipped, left_out: find_left_out(edit tx, office, source.from_shift_id, id) }
}

// Loads the attendances of those who have a station or are on standby, in order of worker id.
fn load_plan(edit tx: Tx, office: Office, shift: Shift) -> List<Attendance> {
  tx.all<Attendance>("""
    select * from {access.attendances_for(office)}
    where shift_id = {shift.id} and (station_id is not null or standby) order by worker_id
    """)
}

// Returns those on one shift's board who have no station, standby or absence on another, lowest id
// first.
fn find_left_out(edit tx: Tx, office: Office, from: ShiftId, onto: ShiftId) -> List<AccountId> {
  tx.all<AccountId>("""
    select worker_id from {access.attendances_for(office)} where shift_id = {from}
    except select worker_id from {access.attendances_for(office)}
      where shift_id = {onto} and (station_id is not null or standby or status = 'absent')
    order by worker_id
    """)
}
