// Trainers record who may work at which station, and until when.
import json { Json }
import sql { Row }
import time { Date }
import server/db { Page, Tx }
import server/owned
import server/verbs { Verbs }
import ./access { AccountId, ShiftId, StationId, Trainer, User }
import ./accounts
import ./lapses
import ./stations

pub fn add_routes(edit router: access.Router) {
  router.query("GET /workers/:worker/qualifications", list_qualifications)
  router.change("PUT /workers/:worker/qualifications/:station", record)
  router.change("DELETE /workers/:worker/qualifications/:station", revoke)
}

data Qualification is Json, Row {
  worker_id: AccountId,
  station_id: StationId,
  valid_through: Date,
  recorded_by: AccountId,
  recorded_at: Moment,
}

fn list_qualifications(
  user: User,
  edit tx: Tx,
  worker: AccountId,
  paging: owned.Wanted<500>,
) -> Page<Qualification> {
  rows = access.qualifications_of(user, worker)
  accounts.check_is_worker(edit tx, worker)
  tx.page<Qualification>(rows, "station_id", paging.page())
}

// Postgres has no year 0.
type LastDay = Date where it.year >= 1
data Validity is Json { valid_through: LastDay }

// The shifts on which the change took the worker off the station, which now needs cover.
data Vacated is Json { vacated_shift_ids: List<ShiftId> }

// This replaces any earlier record, so it also renews or shortens a qualification.
fn record(
  trainer: Trainer,
  edit tx: Tx,
  worker: AccountId,
  station: StationId,
  validity: Validity,
) -> Vacated {
  accounts.check_is_worker(edit tx, worker)
  _ = stations.find(edit tx, station)
  tx.execute("""
    insert into {access.edit_qualifications(trainer)}
      (worker_id, station_id, valid_through, recorded_by, recorded_at)
    values ({worker}, {station}, {validity.valid_through}, {trainer.id}, now())
    on conflict (worker_id, station_id) do update set
      valid_through = excluded.valid_through,
      recorded_by = excluded.recorded_by,
      recorded_at = excluded.recorded_at
    """)
  Vacated { vacated_shift_ids: lapses.vacate(edit tx, trainer, worker, station) }
}

fn revoke(trainer: Trainer, edit tx: Tx, worker: AccountId, station: StationId) -> Vacated {
  tx.must_change("""
    delete from {access.edit_qualifications(trainer)}
    where worker_id = {worker} and station_id = {station}
    """)
  Vacated { vacated_shift_ids: lapses.vacate(edit tx, trainer, worker, station) }
}
