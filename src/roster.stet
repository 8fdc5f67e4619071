// Reads and saves who is where on a shift.
import sql { Row }
import time { Date }
import server/db { Tx }
import ./access { AccountId, Permit, Qualifications, ShiftId, StationId, Supervisor, Trainer }
import ./accounts
import ./attendance { Attendance, follows }
import ./fitness { ShiftDays, Skill }
import ./floor { Floor, Worker }
import ./heavy_days { HeavyDay, reach }
import ./shifts { OpenShift, Shift }

// A worker who has no row yet is expected, and has no station.
pub fn find(edit tx: Tx, shift: Shift, worker: AccountId) -> Attendance {
  accounts.check_is_worker(edit tx, worker)
  tx.one<Attendance>("""
    select * from {access.attendances()} where shift_id = {shift.id} and worker_id = {worker}
    """)
    else Attendance { shift_id: shift.id, worker_id: worker }
}

// Returns true if anyone has the station on a shift that isn't over.
pub fn is_in_use(edit tx: Tx, station: StationId) -> Bool {
  tx.one<Int>("""
    select 1 from {access.attendances()} join {access.shifts()} on shift.id = attendance.shift_id
    where attendance.station_id = {station} and shift.ends_at > now() limit 1
    """)
    is not none
}

// Returns the first worker whose qualification for their station doesn't last to `shift.last_day`.
pub fn find_unqualified(edit tx: Tx, shift: Shift) -> Attendance? {
  tx.one<Attendance>("""
    select * from {access.attendances()}
    where shift_id = {shift.id} and station_id is not null
      and not exists (
        select 1 from {access.qualifications()}
        where qualification.worker_id = attendance.worker_id
          and qualification.station_id = attendance.station_id
          and qualification.valid_through >= {shift.last_day})
    order by worker_id limit 1
    """)
}

// Returns those on one shift's board who have no station, standby or absence on another, lowest id
// first.
pub fn find_left_out(edit tx: Tx, from: ShiftId, onto: ShiftId) -> List<AccountId> {
  tx.all<AccountId>("""
    select worker_id from {access.attendances()} where shift_id = {from}
    except select worker_id from {access.attendances()}
      where shift_id = {onto} and (station_id is not null or standby or status = 'absent')
    order by worker_id
    """)
}

// Loads everyone who has an attendance, in the order that breaks a tie between chains.
pub fn load_floor(edit tx: Tx, shift: Shift, ahead: Bool) -> Floor {
  stored = tx.all<Attendance>(
    "select * from {access.attendances()} where shift_id = {shift.id} order by worker_id"
  )
  Floor { ..assess_all(edit tx, shift, stored), ahead }
}

// Loads the part of the floor that a move depends on: the movers, and whoever is at `station`.
pub fn load_move(
  edit tx: Tx,
  shift: Shift,
  movers: [AccountId],
  station: StationId,
  ahead: Bool = false,
) -> Floor {
  var involved = Map.of(movers, id => (id, Attendance { shift_id: shift.id, worker_id: id }))
  stored = tx.all<Attendance>("""
    select * from {access.attendances()}
    where shift_id = {shift.id} and (worker_id = any({movers}) or station_id = {station})
    """)
  for attendance in stored { involved[attendance.worker_id] = attendance }
  Floor { ..assess_all(edit tx, shift, involved.values()), ahead }
}

// Loads the attendances of those who have a station or are on standby, in order of worker id.
pub fn load_plan(edit tx: Tx, shift: Shift) -> List<Attendance> {
  tx.all<Attendance>("""
    select * from {access.attendances()}
    where shift_id = {shift.id} and (station_id is not null or standby) order by worker_id
    """)
}

// Loads the part of the floor that copying another shift's plan depends on: the people in that
// plan, and whoever has a station here. A change loads this again at every conflict, so each person
// is only assessed for their station in the plan.
pub fn load_copy(edit tx: Tx, shift: Shift, plan: [Attendance]) -> Floor {
  ids = plan.map(planned => planned.worker_id)
  var involved = Map.of(ids, id => (id, Attendance { shift_id: shift.id, worker_id: id }))
  stored = tx.all<Attendance>("""
    select * from {access.attendances()}
    where shift_id = {shift.id} and (worker_id = any({ids}) or station_id is not null)
    """)
  for attendance in stored { involved[attendance.worker_id] = attendance }

  stations = plan.map(planned => planned.station_id)
  needed = access.qualifications().where(
    "(worker_id, station_id) in (select * from unnest({ids}::bigint[], {stations}::bigint[]))"
  )
  assess_by(edit tx, shift, involved.values(), needed)
}

fn assess_all(edit tx: Tx, shift: Shift, attendances: [Attendance]) -> Floor {
  ids = attendances.map(attendance => attendance.worker_id)
  assess_by(edit tx, shift, attendances, access.qualifications().where("worker_id = any({ids})"))
}

fn assess_by(
  edit tx: Tx,
  shift: Shift,
  attendances: [Attendance],
  qualifications: sql.Rows<Qualifications>,
) -> Floor {
  ids = attendances.map(attendance => attendance.worker_id)
  skills = load_skills(edit tx, ids, qualifications)
  histories = load_heavy_days(edit tx, ids, shift.day)
  days = ShiftDays { first: shift.day.day_number(), last: shift.last_day.day_number() }
  Floor {
    workers: Map.of(attendances, attendance => {
      id = attendance.worker_id
      (id, Worker { attendance, fitness: fitness.assess(skills[id], histories[id], days) })
    }),
  }
}

data SkillRow is Row {
  worker_id: AccountId,
  station_id: StationId,
  valid_through: Date,
  heavy_day_limit: heavy_days.Limit?,
}

// The qualifications have to be these workers'. It leaves out retired stations, so that nobody is
// allowed at one.
fn load_skills(
  edit tx: Tx,
  ids: [AccountId],
  qualifications: sql.Rows<Qualifications>,
) -> Map<AccountId, List<Skill>> {
  rows = tx.all<SkillRow>("""
    select qualification.worker_id, qualification.station_id, qualification.valid_through,
      station.heavy_day_limit
    from {qualifications}
      join {access.stations_in_service()} on station.id = qualification.station_id
    """)
  var skills = Map.of(ids, id => (id, List<Skill>()))
  for row in rows {
    skills[row.worker_id].push(Skill {
      station: row.station_id,
      valid_through: row.valid_through.day_number(),
      heavy_day_limit: row.heavy_day_limit,
    })
  }

  skills
}

data HeavyDayRow is Row { worker_id: AccountId, day: Date, heavy_day_limit: heavy_days.Limit? }

fn load_heavy_days(edit tx: Tx, ids: [AccountId], day: Date) -> Map<AccountId, List<HeavyDay>> {
  rows = tx.all<HeavyDayRow>("""
    select work.worker_id, shift.day, station.heavy_day_limit
    from (
        select shift_id, worker_id, station_id from {access.attendances()}
        union all select shift_id, worker_id, station_id from {access.stints()}
      ) work
      join {access.shifts()} on shift.id = work.shift_id
      join {access.stations()} on station.id = work.station_id
    where work.worker_id = any({ids}) and station.heavy_day_limit is not null
      and shift.day between {day}::date - {reach}::int and {day}::date + {reach}::int
    """)
  var histories = Map.of(ids, id => (id, List<HeavyDay>()))
  for row in rows {
    limit = row.heavy_day_limit else panic("the query leaves out light stations")
    histories[row.worker_id].push(HeavyDay { day: row.day.day_number(), limit })
  }

  histories
}

// Saves a change that doesn't give the worker a station, and returns `after`. If they go home, that
// undoes their check-ins to the shifts that haven't started.
pub fn save(
  edit tx: Tx,
  permit: Permit,
  open: OpenShift,
  before: Attendance,
  after: Attendance,
) -> Attendance {
  proved require follows(before, after)
  proved require after.station_id is none or after.station_id == before.station_id

  if attendance.goes_home(before, after, open.has_started()) {
    undo_early_check_ins(edit tx, permit, before.worker_id)
  }

  write(edit tx, permit, open, before, after)
}

fn undo_early_check_ins(edit tx: Tx, permit: Permit, worker: AccountId) {
  // They become expected, and keep their station or standby.
  claim before write(_, _, _, before, after) {
    after == Attendance { ..before, status: :expected, moves: after.moves }
      and follows(before, after)
  }

  early = tx.all<Attendance>("""
    select attendance.*
    from {access.attendances()} join {access.shifts()} on shift.id = attendance.shift_id
    where attendance.worker_id = {worker} and attendance.status = 'present'
      and shift.starts_at > now()
    order by shift.starts_at
    """)
  for before in early {
    open = shifts.find_open(edit tx, before.shift_id)
    _ = write(edit tx, permit, open, before, before.check_in_undone())
  }
}

// This is the only way to give someone a station. It takes a supervisor, and each caller has to
// prove that the worker is allowed there.
pub fn save_move(
  edit tx: Tx,
  supervisor: Supervisor,
  open: OpenShift,
  worker: Worker,
  after: Attendance,
) -> Attendance {
  proved require follows(worker.attendance, after)
  proved require after.station_id is some(station) and worker.fitness.allowed.has(station)

  write(edit tx, access.edit_attendances(supervisor), open, worker.attendance, after)
}

// Every change to an attendance is saved here, along with any stint that it leaves.
fn write(
  edit tx: Tx,
  permit: Permit,
  open: OpenShift,
  before: Attendance,
  after: Attendance,
) -> Attendance {
  if attendance.stint_left(before, after, open.has_started()) is some(station) {
    tx.execute("""
      insert into {access.stints()} (shift_id, worker_id, station_id)
      values ({before.shift_id}, {before.worker_id}, {station}) on conflict do nothing
      """)
  }

  tx.execute("""
    insert into {permit.rows()} (shift_id, worker_id, status, station_id, moves, standby)
    values ({after.shift_id}, {after.worker_id}, {after.status}, {after.station_id}, {after.moves},
      {after.standby})
    on conflict (shift_id, worker_id) do update set
      status = excluded.status, station_id = excluded.station_id, moves = excluded.moves,
      standby = excluded.standby
    """)
  after
}

// Takes a worker off a station on each shift that isn't over, and that they're no longer qualified
// to finish there. They're still due at work, so they go on standby. Returns those shifts.
pub fn vacate_unqualified(
  edit tx: Tx,
  trainer: Trainer,
  worker: AccountId,
  station: StationId,
) -> List<ShiftId> {
  lapsed = tx.all<Attendance>("""
    select attendance.*
    from {access.attendances()} join {access.shifts()} on shift.id = attendance.shift_id
    where attendance.worker_id = {worker} and attendance.station_id = {station}
      and shift.ends_at > now()
      and not exists (
        select 1 from {access.qualifications()}
        where qualification.worker_id = {worker} and qualification.station_id = {station}
          and qualification.valid_through >= shift.last_day)
    order by shift.starts_at
    """)
  for before in lapsed {
    open = shifts.find_open(edit tx, before.shift_id)
    _ = save(edit tx, access.vacate_attendances(trainer), open, before, before.moved_to_standby())
  }

  lapsed.map(before => before.shift_id)
}
