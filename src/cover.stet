// Supervisors ask for cover, and are proposed a chain. Nobody moves until it's applied.
import error
import json { Json }
import sql { Row }
import server/db { Tx }
import server/http { Created }
import server/row
import server/verbs { Verbs }
import ./access { AccountId, ChainId, ShiftId, StationId, Supervisor }
import ./chain { Move }
import ./floor { Refusal }
import ./floors
import ./queries
import ./refusals
import ./roster
import ./search
import ./shifts
import ./stations

pub fn add_routes(edit router: access.Router) {
  router.change_after("POST /shifts/:id/chains", find_chain, propose)
  router.query("GET /chains/:id", show)
  router.change("POST /chains/:id/apply", apply)
}

data Chain is Row {
  id: ChainId,
  shift_id: ShiftId,
  station_id: StationId,
  ahead: Bool,
  applied_at: Moment?,
}

data MoveRow is Row { chain_id: ChainId, position: Int, move: Move }

data Vacancy is Json { station_id: StationId, ahead: Bool = false }

data Found { shift: ShiftId, station: StationId, ahead: Bool, moves: List<Move> }

// This reads a snapshot, so it's only done once however often the save has to be tried. The shift
// may have changed by then, but a chain is judged again when it's applied.
fn find_chain(
  _: Supervisor,
  take _key: http.CallKey,
  request: http.Request,
  id: ShiftId,
  vacancy: Vacancy,
) -> Found {
  queries.check_names(request, known: [])
  (station, everyone) = db.snapshot(tx => {
    shift = shifts.find_to_cover(edit tx, id, vacancy.ahead)
    station = stations.find_in_service(edit tx, vacancy.station_id)
    (station, floors.load_floor(edit tx, shift, vacancy.ahead))
  })

  if everyone.is_filled(station) { fail refusals.to_error(:station_filled) }
  moves = search.shortest_chain(everyone, station)
    else fail error.conflict("no chain of moves ends with a spare worker", code: "no_chain")
  Found { shift: id, station, ahead: vacancy.ahead, moves }
}

fn propose(supervisor: Supervisor, edit tx: Tx, found: Found) -> Created<ChainView> {
  // Since the search, the shift may have started, ended or been canceled, or the station been
  // retired.
  shift = shifts.find_to_cover(edit tx, found.shift, found.ahead)
  station = stations.find_in_service(edit tx, found.station)
  proposed = row.required(tx.execute_one<Chain>("""
    insert into {access.chains(supervisor)} (shift_id, station_id, ahead, proposed_by, proposed_at)
    values ({shift.id}, {station}, {found.ahead}, {supervisor.id}, now()) returning *
    """))
  rows = List.filled_by(found.moves.size, position => MoveRow {
    chain_id: proposed.id,
    position,
    move: found.moves[position],
  })

  _ = tx.insert_all(access.chain_moves(supervisor), rows)
  Created(view(edit tx, supervisor, proposed))
}

fn show(supervisor: Supervisor, edit tx: Tx, id: ChainId) -> ChainView {
  view(edit tx, supervisor, error.found(tx.find<Chain>(access.chains(supervisor), id)))
}

fn apply(supervisor: Supervisor, edit tx: Tx, id: ChainId) -> ChainView {
  // Once a shift has started, no chain moves anyone who hasn't checked in. `open.now` is when the
  // transaction began, so the database checks this again at the commit.
  claim before roster.save_move(_, _, open, worker, _) {
    open.now < open.shift.starts_at or worker.attendance.status is :present
  }

  stored = error.found(tx.find<Chain>(access.chains(supervisor), id))
  if stored.applied_at is not none {
    fail error.conflict("the chain has been applied", code: "already_applied")
  }

  open = shifts.find_open(edit tx, stored.shift_id)
  station = stations.find_in_service(edit tx, stored.station_id)
  moves = tx.all<Move>(
    "select * from {access.chain_moves(supervisor)} where chain_id = {id} order by position"
  )
  movers = moves.map(move => move.worker)
  before = floors.load_move(edit tx, open.shift, movers, station, stored.ahead)
  after = chain.apply(before, station, moves, open.has_started()) catch Refusal(refusal) {
    fail refusals.to_error(refusal)
  }

  // In the chain's order, each station has been left by the time that it's taken.
  for move in moves {
    moved = after.workers[move.worker].attendance
    _ = roster.save_move(edit tx, supervisor, open, before.workers[move.worker], moved)
  }

  tx.must_change("""
    update {access.chains(supervisor)} set applied_by = {supervisor.id}, applied_at = {open.now}
    where id = {id}
    """)
  view(edit tx, supervisor, Chain { ..stored, applied_at: open.now })
}

// ## Replies

data ChainView {
  id: ChainId,
  shift_id: ShiftId,
  station_id: StationId,
  ahead: Bool,
  applied_at: Moment?,
  moves: List<MoveView>,
}

ChainView is Json { writes_null = true }

data MoveView is Row {
  worker_id: AccountId,
  worker: Text,
  from_station_id: StationId?,
  from_station: Text?,
  to_station_id: StationId,
  to_station: Text,
  checked_in: Bool,
}

MoveView is Json { writes_null = true }

fn view(edit tx: Tx, supervisor: Supervisor, stored: Chain) -> ChainView {
  moves = tx.all<MoveView>("""
    select worker_id, account.name as worker, from_station_id, to_station_id,
      (select name from {access.stations()} where station.id = chain_move.from_station_id) as from_station,
      station.name as to_station,
      exists (
        select 1 from {access.check_ins(supervisor)}
        where attendance.shift_id = {stored.shift_id} and attendance.worker_id = chain_move.worker_id
      ) as checked_in
    from {access.chain_moves(supervisor)}
      join {access.workers()} on account.id = chain_move.worker_id
      join {access.stations()} on station.id = chain_move.to_station_id
    where chain_id = {stored.id} order by position
    """)
  ChainView {
    id: stored.id,
    shift_id: stored.shift_id,
    station_id: stored.station_id,
    ahead: stored.ahead,
    applied_at: stored.applied_at,
    moves,
  }
}
