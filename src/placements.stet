// Supervisors plan a shift by putting people at stations or on standby, one at a time.
import json { Json }
import server/db { Tx }
import server/verbs { Verbs }
import ./access { AccountId, ShiftId, StationId, Supervisor }
import ./attendance { Attendance }
import ./floor { Refusal }
import ./floors
import ./refusals
import ./roster
import ./shifts
import ./stations

pub fn add_routes(edit router: access.Router) {
  router.change("PUT /shifts/:id/workers/:worker/station", place)
  router.change("DELETE /shifts/:id/workers/:worker/station", take_off)
  router.change("PUT /shifts/:id/workers/:worker/standby", put_on_standby)
  router.change("DELETE /shifts/:id/workers/:worker/standby", take_off_standby)
}

data Placement is Json { station_id: StationId }

fn place(
  supervisor: Supervisor,
  edit tx: Tx,
  id: ShiftId,
  worker: AccountId,
  placement: Placement,
) -> Attendance {
  open = shifts.find_open(edit tx, id)
  before = roster.find(edit tx, open.shift, worker)
  station = stations.find_in_service(edit tx, placement.station_id)
  if before.station_id == station { return before }

  involved = floors.load_move(edit tx, open.shift, [worker], station)
  after = involved.place(worker, station) catch Refusal(refusal) { fail refusals.to_error(refusal) }
  roster.save_move(edit tx, supervisor, open, involved.workers[worker], after)
}

fn take_off(supervisor: Supervisor, edit tx: Tx, id: ShiftId, worker: AccountId) -> Attendance {
  open = shifts.find_open(edit tx, id)
  before = roster.find(edit tx, open.shift, worker)
  roster.save(edit tx, access.edit_attendances(supervisor), open, before, before.moved_to(none))
}

fn put_on_standby(
  supervisor: Supervisor,
  edit tx: Tx,
  id: ShiftId,
  worker: AccountId,
) -> Attendance {
  open = shifts.find_open(edit tx, id)
  before = roster.find(edit tx, open.shift, worker)
  after = floor.put_on_standby(before) catch Refusal(refusal) { fail refusals.to_error(refusal) }
  roster.save(edit tx, access.edit_attendances(supervisor), open, before, after)
}

fn take_off_standby(
  supervisor: Supervisor,
  edit tx: Tx,
  id: ShiftId,
  worker: AccountId,
) -> Attendance {
  open = shifts.find_open(edit tx, id)
  before = roster.find(edit tx, open.shift, worker)
  after = before.taken_off_standby()
  if after == before { return before }  // Saving could add someone unplanned to the shift's board.
  roster.save(edit tx, access.edit_attendances(supervisor), open, before, after)
}
