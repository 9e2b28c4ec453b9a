// Who is calling, and which rows they may reach. A statement takes each table from here.
import sql
import server/api_keys_sql
import server/auth
import server/db
import server/http
import server/members
import server/members_sql
import server/owned
import server/row
import server/row_ids
import server/tables

// ## Callers

// Whoever has a session is an engineer. A key only gets in under `for_stations`.
pub type Engineer = http.SignedIn<Text>

// An admin is an engineer who also manages the accounts whose role is below their own. This is the
// first admin's role, and each later one's is higher.
pub const admin_role = 1

pub const accounts = members_sql.Accounts { options: members.Options {} }

pub fn sign_in(request: http.SignInRequest) -> auth.SignIn<Text> {
  by_session = members_sql.identify_caller(request, accounts)
  if by_session is not :unknown { return by_session }
  api_keys_sql.by_api_key(request.bearer(), members_sql.account_of)
}

// These routes take a station's key, and no session.
pub const for_stations = http.Options { caller_kinds: ["device"] }

// Only a live key gives one of these.
pub check Station { id: Int }

// Fails with 401 if the caller's key has ended, even since the request began.
pub fn station_of(caller: http.SignedIn<Text>) -> Station {
  id = api_keys_sql.device_of(caller).to_int() else panic("a key's device is a station's id")
  Station { id }
}

// A station never names a batch, so it can't ask for another's.
pub fn batch_of_station(edit tx: db.Tx, station: Station) -> Int {
  row.required(tx.one<Int>("select batch_id from {Stations.rows()} where id = {station.id}"))
}

// ## Tables
// All engineers work together, so no row has an owner.

// Reads a list's `after` and `limit` from the query string.
pub type Paging = owned.Wanted<100>

pub type Models {}
Models is tables.Shared { name = "panel_model" }

pub Models is row_ids.Table {
  Key = Int
  fn column() -> row_ids.Column { Models.whole().ids_in("id") }
}

pub fn models(_: Engineer) -> sql.Writable<Models, sql.Everyone> { Models.rows() }

pub type Batches {}
Batches is tables.Shared { name = "batch" }

pub Batches is row_ids.Table {
  Key = Int
  fn column() -> row_ids.Column { Batches.whole().ids_in("id") }
}

pub fn batches(_: Engineer) -> sql.Writable<Batches, sql.Everyone> { Batches.rows() }

pub type PatchRows {}
PatchRows is tables.Shared { name = "patch" }

// These are only for reading. A patch is added by `patches.save` or `patches.save_copies`.
pub fn patches(_: Engineer, batch_id: Int) -> sql.Rows<PatchRows> { patches_of(batch_id) }

fn patches_of(batch_id: Int) -> sql.Rows<PatchRows> {
  PatchRows.rows().where("batch_id = {batch_id}").read_only()
}

// package.stet lets only patches.stet call this.
pub fn rows_for_copies(_: Engineer) -> sql.Writable<PatchRows, sql.Everyone> { PatchRows.rows() }

pub type Stations {}
Stations is tables.Shared { name = "station" }

pub Stations is row_ids.Table {
  Key = Int
  fn column() -> row_ids.Column { Stations.whole().ids_in("id") }
}

pub fn stations(_: Engineer) -> sql.Writable<Stations, sql.Everyone> { Stations.rows() }

type AdminRank {}
AdminRank is tables.Shared { name = "admin_rank" }

// Returns a role that's higher than any admin has had. Callers take turns, until `tx` ends.
pub fn take_admin_rank(edit tx: db.Tx) -> Int {
  row.required(
    tx.execute_one<Int>("update {AdminRank.rows()} set highest = highest + 1 returning highest")
  )
}

pub data RowsToMerge {
  models: sql.Rows<Models>,
  batch: sql.Rows<Batches>,
  patches: sql.Rows<PatchRows>,
}

// A cache's answer has no caller. package.stet lets only merged.stet call this.
pub fn rows_to_merge(batch_id: Int) -> RowsToMerge {
  RowsToMerge {
    models: Models.rows().read_only(),
    batch: Batches.rows().where("id = {batch_id}").read_only(),
    patches: patches_of(batch_id),
  }
}
