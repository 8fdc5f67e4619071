// The line's stations. Each takes one person on each shift.
import error
import json { Json }
import sql { Row }
import server/db { Page, Tx }
import server/http { Created }
import server/owned
import server/verbs { Verbs }
import ./access { Admin, Office, StationId, User }
import ./heavy_days
import ./names { Name }
import ./refusals

pub fn add_routes(edit router: access.Router) {
  router.read("GET /stations", list_stations)
  router.change("POST /stations", add_station)
  router.change("PATCH /stations/:id", correct_station)
}

// A station is heavy if it has a limit.
data NewStation is Json { name: Name, heavy_day_limit: heavy_days.Limit? }

pub data Station is Json, Row {
  id: StationId,
  name: Text,
  heavy_day_limit: heavy_days.Limit?,
  retired: Bool,
}

pub fn find(edit tx: Tx, id: StationId) -> Station {
  error.found(tx.find<Station>(access.stations(), id))
}

// Returns the id of a station that people may be sent to.
pub fn find_in_service(edit tx: Tx, id: StationId) -> StationId {
  if find(edit tx, id).retired { fail refusals.to_error(:station_retired) }
  id
}

pub fn retired_ids(edit tx: Tx) -> Set<StationId> {
  Set.of(tx.all<StationId>("select id from {access.stations()} where retired"))
}

fn add_station(admin: Admin, edit tx: Tx, new: NewStation) -> Created<Station> {
  added = tx.execute_one<Station>("""
    insert into {access.edit_stations(admin)} (name, heavy_day_limit)
    values ({new.name.trimmed}, {new.heavy_day_limit})
    on conflict (name) do nothing returning *
    """)
  Created(added else fail name_taken())
}

fn name_taken() -> error.Error {
  error.conflict("another station has that name", code: "name_taken")
}

data Correction { name: Name?, retired: Bool? }
Correction is Json { null_is_none = false }

fn correct_station(admin: Admin, edit tx: Tx, id: StationId, correction: Correction) -> Station {
  error.check(
    correction.name is not none or correction.retired is not none,
    "give a name, whether it's retired, or both",
  )
  var station = find(edit tx, id)
  if correction.name is some(name) { station = rename(edit tx, admin, station, name) }
  if correction.retired is some(retired) { station = set_retired(edit tx, admin, station, retired) }
  station
}

fn rename(edit tx: Tx, admin: Admin, station: Station, name: Name) -> Station {
  renamed = Station { ..station, name: name.trimmed }

  // An update has no `on conflict`, and only the index sees a name that's being added meanwhile.
  tx.savepoint(
    same => same.save(access.edit_stations(admin), station, renamed)
  ) catch error.Error { cause: :duplicate(_), .. } {
    fail name_taken()
  }

  renamed
}

fn set_retired(edit tx: Tx, admin: Admin, station: Station, retired: Bool) -> Station {
  if retired and is_in_use(edit tx, admin.as_office(), station.id) {
    fail error.conflict(
      "someone has the station on a shift that isn't over",
      code: "station_in_use",
    )
  }

  changed = Station { ..station, retired }
  tx.save(access.edit_stations(admin), station, changed)
  changed
}

// Returns true if anyone has the station on a shift that isn't over.
fn is_in_use(edit tx: Tx, office: Office, station: StationId) -> Bool {
  tx.one<Int>("""
    select 1 from {access.attendances_for(office)}
      join {access.shifts()} on shift.id = attendance.shift_id
    where attendance.station_id = {station} and shift.ends_at > now() limit 1
    """)
    is not none
}

fn list_stations(_: User, paging: owned.Wanted<500>) -> Page<Station> {
  db.page<Station>(access.stations(), "id", paging.page())
}
