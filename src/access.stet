// Who is calling, and which rows they may reach. A statement takes each table from one of these
// functions, so a handler can only write what its caller's role allows.

import error
import json { Json }
import keys
import sql { Row }
import server/auth
import server/db { Tx }
import server/http { SignedIn, Staff }
import server/row_ids { Id }
import server/tables
import server/verbs

// ## Callers

// The library knows a role by its position, and counts the last as staff.
pub type Role = worker | trainer | supervisor | admin
pub Role is Json
pub Role is Row

// Whose token a request came with. ADMIN_TOKEN isn't stored, so it has no hash.
pub type Bearer { id: AccountId, token_hash: [u8; 32]? }

pub type Router = http.Router<Bearer>

// A token can be withdrawn or replaced after `sign_in`, while the request's body is on its way or
// its transaction is waiting. So each kind of caller is admitted by this, in that transaction.
fn admit_bearer(edit tx: Tx, by: SignedIn<Bearer>) -> User {
  if by.id.token_hash is some(hash) {
    _ = tx.one<Int>("select 1 from {Accounts.rows()} where id = {by.id.id} and token_hash = {hash}")
      else fail error.new(401, code: "token_ended")
  }

  User { id: by.id.id, role: Role.all[by.role] }
}

// Anyone who is signed in. An account's role never changes, so the one from `sign_in` is current.
pub check User { pub readonly id: AccountId, role: Role }

pub User is verbs.Caller<Bearer> {
  checks = []
  fn admit(take by: SignedIn<Bearer>, _given: (), edit tx: Tx) -> User { admit_bearer(edit tx, by) }
}

pub check Admin {}

pub Admin is verbs.Caller<Bearer> {
  checks = []
  fn admit(take by: Staff<Bearer>, _given: (), edit tx: Tx) -> Admin {
    _ = admit_bearer(edit tx, http.caller_of_staff(by))
    Admin {}
  }
}

pub check Supervisor { pub readonly id: AccountId }

pub Supervisor is verbs.Caller<Bearer> {
  checks = ["not worker", "not trainer", "not admin"]
  fn admit(take by: SignedIn<Bearer>, _given: (), edit tx: Tx) -> Supervisor {
    user = admit_bearer(edit tx, by)
    if user.role is not :supervisor { fail error.forbidden("only a supervisor may do that") }
    Supervisor { id: user.id }
  }
}

pub check Trainer { pub readonly id: AccountId }

pub Trainer is verbs.Caller<Bearer> {
  checks = ["not worker", "not supervisor", "not admin"]
  fn admit(take by: SignedIn<Bearer>, _given: (), edit tx: Tx) -> Trainer {
    user = admit_bearer(edit tx, by)
    if user.role is not :trainer { fail error.forbidden("only a trainer may do that") }
    Trainer { id: user.id }
  }
}

// Anyone but a worker.
pub check Office {}

pub Office is verbs.Caller<Bearer> {
  checks = ["not worker"]
  fn admit(take by: SignedIn<Bearer>, _given: (), edit tx: Tx) -> Office {
    user = admit_bearer(edit tx, by)
    if user.role is :worker { fail error.forbidden("a worker sees only their own records") }
    Office {}
  }
}

pub fn Admin.as_office(self) -> Office { Office {} }
pub fn Supervisor.as_office(self) -> Office { Office {} }

pub fn User.check_may_see(self, worker: AccountId) {
  if @role is :worker and @id != worker {
    fail error.forbidden("a worker sees only their own records")
  }
}

// The first migration adds this account.
pub const first_admin = AccountId(1)

data TokenOwner is Row { id: Int, role: Role }

// The first admin's token is a setting. Every other is stored, as its hash.
pub fn sign_in(request: http.SignInRequest, admin_token: keys.Key) -> auth.SignIn<Bearer> {
  proof = auth.verify_key("ADMIN_TOKEN", request.bearer(), admin_token) catch e {
    return auth.key_unavailable(e)
  }

  if proof is not none {
    admin = Bearer { id: first_admin, token_hash: none }
    return auth.by_proof_lookup_with_id(proof, _ => :found(admin, Int(Role.admin)), account_of)
  }

  auth.by_hash_with_id(request.bearer(), hash => {
    owner = Accounts.whole().find_by_token<TokenOwner>("token_hash", hash) else return :unknown
    :found(Bearer { id: AccountId(owner.id), token_hash: hash }, Int(owner.role))
  }, account_of)
}

fn account_of(bearer: Bearer) -> Text { "{bearer.id}" }

// ## Tables

pub type Accounts {}
pub type AccountId = Id<Accounts>

Accounts is tables.Shared {
  name = "account"
  fixed = ["role"]
}

pub Accounts is row_ids.Table {
  Key = Int
  fn column() -> row_ids.Column { Accounts.whole().ids_in("id") }
}

pub fn edit_accounts(_: Admin) -> sql.Writable<Accounts, sql.Everyone> { Accounts.rows() }

// A worker sees only their own account.
pub fn accounts(user: User) -> sql.Rows<Accounts> {
  rows = Accounts.rows().read_only()
  if user.role is :worker { rows.where("id = {user.id}") } else { rows }
}

pub fn workers() -> sql.Rows<Accounts> { Accounts.rows().read_only().where("role = 'worker'") }

pub type Stations {}
pub type StationId = Id<Stations>

// Placements have been judged by a station's limit, so it can't be changed.
Stations is tables.Shared {
  name = "station"
  fixed = ["heavy_day_limit"]
}

pub Stations is row_ids.Table {
  Key = Int
  fn column() -> row_ids.Column { Stations.whole().ids_in("id") }
}

pub fn stations() -> sql.Rows<Stations> { Stations.rows().read_only() }
pub fn stations_in_service() -> sql.Rows<Stations> { stations().where("not retired") }
pub fn edit_stations(_: Admin) -> sql.Writable<Stations, sql.Everyone> { Stations.rows() }

pub type Shifts {}
pub type ShiftId = Id<Shifts>

Shifts is tables.Shared {
  name = "shift"
  fixed = ["starts_at", "day"]
}

pub Shifts is row_ids.Table {
  Key = Int
  fn column() -> row_ids.Column { Shifts.whole().ids_in("id") }
}

pub fn shifts() -> sql.Rows<Shifts> { Shifts.rows().read_only() }
pub fn edit_shifts(_: Supervisor) -> sql.Writable<Shifts, sql.Everyone> { Shifts.rows() }

pub type Qualifications {}
Qualifications is tables.Shared { name = "qualification" }

pub fn qualifications() -> sql.Rows<Qualifications> { Qualifications.rows().read_only() }

pub fn qualifications_of(user: User, worker: AccountId) -> sql.Rows<Qualifications> {
  user.check_may_see(worker)
  Qualifications.rows().read_only().where("worker_id = {worker}")
}

pub fn edit_qualifications(_: Trainer) -> sql.Writable<Qualifications, sql.Everyone> {
  Qualifications.rows()
}

pub type Attendances {}

Attendances is tables.Shared {
  name = "attendance"
  fixed = ["shift_id", "worker_id"]
}

pub fn attendances() -> sql.Rows<Attendances> { Attendances.rows().read_only() }

pub fn attendances_for(_: Office) -> sql.Rows<Attendances> { attendances() }

pub fn check_ins(_: Supervisor) -> sql.Rows<Attendances> {
  attendances().where("status = 'present'")
}

// The attendances that a caller may change. Only roster can get at them (package.stet), so no route
// can go round its rules.
pub type Permit { writable: sql.Writable<Attendances, sql.Everyone> }

pub fn Permit.rows(self) -> sql.Writable<Attendances, sql.Everyone> { @writable }

pub fn edit_attendance_of(user: User, worker: AccountId) -> Permit {
  if user.role is not :supervisor and user.id != worker {
    fail error.forbidden("only the worker or a supervisor may do that")
  }

  Permit { writable: Attendances.rows().restrict_to("worker_id = {worker}") }
}

pub fn edit_attendances(_: Supervisor) -> Permit { Permit { writable: Attendances.rows() } }

// For taking people off the stations that they're no longer qualified for.
pub fn vacate_attendances(_: Trainer) -> Permit {
  Permit { writable: Attendances.rows().restrict_to("true", after_write: "station_id is null") }
}

pub type Stints {}
Stints is tables.Shared { name = "stint" }

pub fn stints() -> sql.Rows<Stints> { Stints.rows().read_only() }
pub fn edit_stints() -> sql.Writable<Stints, sql.Everyone> { Stints.rows() }

pub type Chains {}
pub type ChainId = Id<Chains>

Chains is tables.Shared {
  name = "chain"
  fixed = ["shift_id", "station_id", "ahead"]
}

pub Chains is row_ids.Table {
  Key = Int
  fn column() -> row_ids.Column { Chains.whole().ids_in("id") }
}

pub fn chains(_: Supervisor) -> sql.Writable<Chains, sql.Everyone> { Chains.rows() }

pub type ChainMoves {}
ChainMoves is tables.Shared { name = "chain_move" }

pub fn chain_moves(_: Supervisor) -> sql.Writable<ChainMoves, sql.Everyone> { ChainMoves.rows() }
