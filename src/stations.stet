// The line's stations. Each takes one person on each shift.
import error
import json { Json }
import sql { Row }
import server/db { Page, Tx }
import server/http { Created }
import server/owned
import server/verbs { Verbs }
import ./access { Admin, StationId, User }
import ./heavy_days
import ./names { Name }

pub fn add_routes(edit router: access.Router) {
  router.read("GET /stations", list_stations)
  router.change("POST /stations", add_station)
  router.change("PATCH /stations/:id", correct_station)
}

// A station is heavy if it has a limit.
data NewStation is Json { name: Name, heavy_day_limit: heavy_days.Limit? }
pub data Station is Json, Row { id: StationId, name: Text, heavy_day_limit: heavy_days.Limit? }

pub fn find(edit tx: Tx, id: StationId) -> Station {
  error.found(tx.find<Station>(access.stations(), id))
}

fn add_station(admin: Admin, edit tx: Tx, new: NewStation) -> Created<Station> {
  added = tx.execute_one<Station>("""
    insert into {access.edit_stations(admin)} (name, heavy_day_limit)
    values ({new.name.trimmed}, {new.heavy_day_limit})
    on conflict (name) do nothing returning *
    """)
  Created(added else fail name_taken())
}

fn name_taken() -> error.Error {
  error.conflict("another station has that name", code: "name_taken")
}

data Correction is Json { name: Name }

fn correct_station(admin: Admin, edit tx: Tx, id: StationId, correction: Correction) -> Station {
  stored = find(edit tx, id)
  corrected = Station { ..stored, name: correction.name.trimmed }

  // An update has no `on conflict`, and only the index sees a name that's being added meanwhile.
  tx.savepoint(
    same => same.save(access.edit_stations(admin), stored, corrected)
  ) catch error.Error { cause: :duplicate(_), .. } {
    fail name_taken()
  }

  corrected
}

fn list_stations(_: User, paging: owned.Wanted<500>) -> Page<Station> {
  db.page<Station>(access.stations(), "id", paging.page())
}
