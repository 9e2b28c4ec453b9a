// Serves each production batch's init sequence: its panel model's base, with the batch's patches
// applied. Any number of copies can share the database. NOTES.md lists what must always hold.

import cores
import settings
import system
import server/config
import server/db { Db }
import server/http
import server/session
import server/session_sql
import ./access
import ./database
import ./engineers
import ./models
import ./replies
import ./station_keys
import ./stations
import ./merged
import ./patches
import ./batches

// Only these write the app's tables. A new writer mustn't add a patch except through patches.stet.
claim never uses Db.write except [
  models.add,
  batches.add,
  patches.save,
  patches.save_copies,
  stations.add,
  stations.assign,
  access.take_admin_rank,
]

fn add_routes(edit router: http.Router<Text>) {
  // Whoever isn't signed in can only log in, or ask whether the server is healthy.
  claim before http.Router.adds(_, route, _) {
    route.entry is :credential | :staff
      or route.text == "POST /login"
      or route.text == "GET /healthz"
  }

  engineers.add_routes(edit router)
  models.add_routes(edit router)
  batches.add_routes(edit router)
  patches.add_routes(edit router)
  merged.add_routes(edit router)
  stations.add_routes(edit router)
  station_keys.add_routes(edit router)
  router.health("/healthz", database.is_reachable)
}

// HOSTS lists the names that the server answers to, and DATABASE_URL names the database.
fn main() {
  system.private_file_modes()  // so that this machine's other users can't read what it saves
  host = settings.host("HOST") else "127.0.0.1"
  port = settings.port("PORT") else 8080
  http_config = http.Config { max_body: 65_536, staff_role: access.admin_role }

  // Check the settings first, since a migration can't be undone.
  http_config.validate(host)
  session.bearer_only()

  var opened = db.open_from_settings(db.all_serializable())

  // A transaction is idle while it merges a batch, and while it waits for a core that's merging
  // others. That can take seconds, so it gets all of a request's time.
  opened.idle_transaction_timeout = http_config.time_limit

  // A patch can lose to each new one from the queue, so only its request's time limits its tries.
  opened.max_attempts = system.no_limit
  opened.track_changes()
  opened.migrate<database.Migrations>()

  with Db = opened, session.Sessions = session_sql.in_db() {
    engineers.add_admin_from_env()
    cores.each(config.core_count(port), _ => {
      http.serve(host, port, http_config, access.sign_in, replies.errors, add_routes)
    })
  }
}
