// What the office sees of a shift: who is where, and whom it can't do without.
import json { Json }
import sql { Row }
import server/db { Tx }
import server/http
import server/verbs { Verbs }
import ./access { AccountId, Office, ShiftId, StationId }
import ./attendance { Status }
import ./floors
import ./queries
import ./risks
import ./shifts { Shift }

pub fn add_routes(edit router: access.Router) {
  router.query("GET /shifts/:id", show_board)
  router.query("GET /shifts/:id/risks", show_risks)
}

data Member { id: AccountId, name: Text, status: Status, station_id: StationId?, standby: Bool }
Member is Row
Member is Json { writes_null = true }

data Board is Json {
  shift: Shift,
  workers: List<Member>,
  empty_station_ids: List<StationId>,
  spare_ids: List<AccountId>,
}

fn show_board(office: Office, edit tx: Tx, id: ShiftId) -> Board {
  shift = shifts.find(edit tx, id)
  workers = members(edit tx, office, id)
  filled = Set.of(workers.filter_map(worker => worker.station_id))
  empty_station_ids = station_ids(edit tx).filter(station => not filled.has(station))
  spares = workers.filter(worker => worker.status is :present and worker.station_id is none)
  Board { shift, workers, empty_station_ids, spare_ids: spares.map(spare => spare.id) }
}

data KeyWorker { id: AccountId, name: Text, station_ids: List<StationId> }
data RiskReport is Json { key_workers: List<KeyWorker>, uncovered_station_ids: List<StationId> }

data Outlook is http.Query { ahead: Bool = false }
const outlook_names: List<Str> = queries.names_of<Outlook>()

fn show_risks(
  office: Office,
  edit tx: Tx,
  request: http.Request,
  id: ShiftId,
  outlook: Outlook,
) -> RiskReport {
  queries.check_names(request, known: outlook_names)
  shift = shifts.find_to_cover(edit tx, id, outlook.ahead)
  found = risks.assess(floors.load_floor(edit tx, shift, outlook.ahead), station_ids(edit tx))
  key_workers = members(edit tx, office, id).filter_map(member => {
    KeyWorker {
      id: member.id,
      name: member.name,
      station_ids: (try found.at_stake.get(member.id)).sorted(),
    }
  })

  RiskReport { key_workers, uncovered_station_ids: found.uncovered }
}

fn members(edit tx: Tx, office: Office, shift: ShiftId) -> List<Member> {
  tx.all<Member>("""
    select account.id, account.name, attendance.status, attendance.station_id, attendance.standby
    from {access.attendances_for(office)} join {access.workers()} on account.id = attendance.worker_id
    where attendance.shift_id = {shift} order by account.id
    """)
}

fn station_ids(edit tx: Tx) -> List<StationId> {
  tx.all<StationId>("select id from {access.stations_in_service()} order by id")
}
