// Each station has at most one key. It belongs to the station, and outlasts whoever issued it.
import error
import json { Json }
import server/account
import server/api_keys_sql { Key }
import server/auth
import server/db { Tx }
import server/http { Request, Response }
import server/idempotency_sql
import server/members
import server/verbs { Verbs }
import ./access { Engineer, accounts }

pub fn add_routes(edit router: http.Router<Text>) {
  router.with(members.slow, group => group.write("POST /stations/:id/key", issue))
  router.read("GET /stations/:id/key", show)
  router.change("DELETE /stations/:id/key", revoke)
}

data Confirmation is Json { password: account.Password }

// This asks for the password, so that a stolen session can't make a key that outlasts it. The reply
// is the only time that the key is shown.
fn issue(engineer: Engineer, request: Request, id: Int, given: Confirmation) -> Response {
  members.confirm_caller(request, engineer, given.password, accounts)
  idempotency_sql.write(request, engineer, tx => {
    name = lock_station(engineer, edit tx, id)
    api_keys_sql.revoke_device_keys(edit tx, "{id}")
    token = auth.new_prefixed_token("station_")
    options = api_keys_sql.Options { sessions: accounts.sessions() }
    rights = api_keys_sql.device_key_rights("{id}")
    key = api_keys_sql.add(edit tx, engineer, name, token, options, rights)
    http.json(201, json.encode(key)).with_token("key", token)
  })
}

// Says who issued the station's key, and when it was last used.
fn show(_: Engineer, id: Int) -> Key { error.found(api_keys_sql.list_device_keys("{id}").last()) }

fn revoke(engineer: Engineer, edit tx: Tx, id: Int) {
  _ = lock_station(engineer, edit tx, id)
  api_keys_sql.revoke_device_keys(edit tx, "{id}")
}

// Has changes to one station's key take turns, and returns its name.
fn lock_station(engineer: Engineer, edit tx: Tx, id: Int) -> Text {
  error.found(
    tx.one<Text>("select name from {access.stations(engineer)} where id = {id} for update")
  )
}
