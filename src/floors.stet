// Loads a shift's floor, or the part of it that a decision depends on. Nothing here saves.
import sql { Row }
import time { Date }
import server/db { Tx }
import ./access { AccountId, Qualifications, StationId }
import ./attendance { Attendance }
import ./fitness { ShiftDays, Skill }
import ./floor { Floor, Worker }
import ./heavy_days { HeavyDay, reach }
import ./shifts { Shift }

// Loads everyone who has an attendance, in the order that breaks a tie between chains.
pub fn load_floor(edit tx: Tx, shift: Shift, ahead: Bool) -> Floor {
  stored = tx.all<Attendance>(
    "select * from {access.attendances()} where shift_id = {shift.id} order by worker_id"
  )
  Floor { ..assess_all(edit tx, shift, stored), ahead }
}

// Loads the part of the floor that a move depends on: the movers, and whoever is at `station`.
pub fn load_move(
  edit tx: Tx,
  shift: Shift,
  movers: [AccountId],
  station: StationId,
  ahead: Bool = false,
) -> Floor {
  involved = load_involved(edit tx, shift, movers, others: "station_id = {station}")
  Floor { ..assess_all(edit tx, shift, involved), ahead }
}

// Loads the part of the floor that copying another shift's plan depends on: the people in that
// plan, and whoever has a station here. A change loads this again at every conflict, so each person
// is only assessed for their station in the plan.
pub fn load_copy(edit tx: Tx, shift: Shift, plan: [Attendance]) -> Floor {
  (ids, stations) =
    (plan.map(planned => planned.worker_id), plan.map(planned => planned.station_id))
  involved = load_involved(edit tx, shift, ids, others: "station_id is not null")
  needed = access.qualifications().where(
    "(worker_id, station_id) in (select * from unnest({ids}::bigint[], {stations}::bigint[]))"
  )
  assess_by(edit tx, shift, involved, needed)
}

// Returns an attendance for each of these workers, even one who has no row yet, and for anyone else
// on the shift who fits `others`.
fn load_involved(
  edit tx: Tx,
  shift: Shift,
  ids: [AccountId],
  others: sql.Fragment<Attendance>,
) -> List<Attendance> {
  var involved = Map.of(ids, id => (id, Attendance { shift_id: shift.id, worker_id: id }))
  stored = tx.all<Attendance>("""
    select * from {access.attendances()}
    where shift_id = {shift.id} and (worker_id = any({ids}) or {others})
    """)
  for attendance in stored { involved[attendance.worker_id] = attendance }
  involved.values()
}

fn assess_all(edit tx: Tx, shift: Shift, attendances: [Attendance]) -> Floor {
  ids = attendances.map(attendance => attendance.worker_id)
  assess_by(edit tx, shift, attendances, access.qualifications().where("worker_id = any({ids})"))
}

fn assess_by(
  edit tx: Tx,
  shift: Shift,
  attendances: [Attendance],
  qualifications: sql.Rows<Qualifications>,
) -> Floor {
  ids = attendances.map(attendance => attendance.worker_id)
  skills = load_skills(edit tx, ids, qualifications)
  histories = load_heavy_days(edit tx, ids, shift.day)
  days = ShiftDays { first: shift.day.day_number(), last: shift.last_day.day_number() }
  Floor {
    workers: Map.of(attendances, attendance => {
      id = attendance.worker_id
      (id, Worker { attendance, fitness: fitness.assess(skills[id], histories[id], days) })
    }),
  }
}

data SkillRow is Row {
  worker_id: AccountId,
  station_id: StationId,
  valid_through: Date,
  heavy_day_limit: heavy_days.Limit?,
}

// The qualifications have to be these workers'. It leaves out retired stations, so that nobody is
// allowed at one.
fn load_skills(
  edit tx: Tx,
  ids: [AccountId],
  qualifications: sql.Rows<Qualifications>,
) -> Map<AccountId, List<Skill>> {
  rows = tx.all<SkillRow>("""
    select qualification.worker_id, qualification.station_id, qualification.valid_through,
      station.heavy_day_limit
    from {qualifications}
      join {access.stations_in_service()} on station.id = qualification.station_id
    """)
  var skills = Map.of(ids, id => (id, List<Skill>()))
  for row in rows {
    skills[row.worker_id].push(Skill {
      station: row.station_id,
      valid_through: row.valid_through.day_number(),
      heavy_day_limit: row.heavy_day_limit,
    })
  }

  skills
}

data HeavyDayRow is Row { worker_id: AccountId, day: Date, heavy_day_limit: heavy_days.Limit? }

fn load_heavy_days(edit tx: Tx, ids: [AccountId], day: Date) -> Map<AccountId, List<HeavyDay>> {
  rows = tx.all<HeavyDayRow>("""
    select work.worker_id, shift.day, station.heavy_day_limit
    from (
        select shift_id, worker_id, station_id from {access.attendances()}
        union all select shift_id, worker_id, station_id from {access.stints()}
      ) work
      join {access.shifts()} on shift.id = work.shift_id
      join {access.stations()} on station.id = work.station_id
    where work.worker_id = any({ids}) and station.heavy_day_limit is not null
      and shift.day between {day}::date - {reach}::int and {day}::date + {reach}::int
    """)
  var histories = Map.of(ids, id => (id, List<HeavyDay>()))
  for row in rows {
    limit = row.heavy_day_limit else panic("the query leaves out light stations")
    histories[row.worker_id].push(HeavyDay { day: row.day.day_number(), limit })
  }

  histories
}
