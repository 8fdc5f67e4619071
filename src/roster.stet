// Reads and saves who is where on a shift.
import sql
import server/db { Tx }
import ./access { AccountId, Attendances }
import ./accounts
import ./attendance { Attendance }
import ./shifts { Shift }

// A worker who has no row yet is expected, and has no station.
pub fn find(edit tx: Tx, shift: Shift, worker: AccountId) -> Attendance {
  accounts.check_is_worker(edit tx, worker)
  tx.one<Attendance>("""
    select * from {access.attendances()} where shift_id = {shift.id} and worker_id = {worker}
    """)
    else Attendance { shift_id: shift.id, worker_id: worker }
}

// Every change to an attendance is saved here.
pub fn save(edit tx: Tx, rows: sql.Writable<Attendances, sql.Everyone>, after: Attendance) {
  tx.execute("""
    insert into {rows} (shift_id, worker_id, status, station_id, moves)
    values ({after.shift_id}, {after.worker_id}, {after.status}, {after.station_id}, {after.moves})
    on conflict (shift_id, worker_id) do update set
      status = excluded.status, station_id = excluded.station_id, moves = excluded.moves
    """)
}
