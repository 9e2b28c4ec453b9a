// These reach the database and the cache directly, behind the server's back.
import json
import keys { KeyChecks, Keys }
import sql
import tasks
import server/cached
import server/db
import server/scenarios { Reply, wait }
import server/test_db
import /src/main { database_keys }
import /src/patch { Edit }
import /src/samples { removing, timing }
import /src/sequence { Step }
import /src/timing_table { RequiredDelay }
import /src/vendor_pages { PageSelect }
import ./api { base_object }

// ## Rows

pub fn run_sql(statement: sql.Statement) {
  with Keys, KeyChecks = database_keys(), db.Pool = db.new_pool(), db.Db = test_db.of_scene() {
    _ = db.execute(statement)
  }
}

// Adds a batch's first patch without any check, as an earlier version or someone with psql could.
pub fn store_patch(batch: Int, edits: List<Edit>) {
  run_sql("""
    insert into patch (batch_id, revision, edits, note, author)
    values ({batch}, 1, {json.AsText(edits)}, '', '')
    """)
}

pub fn tamper_with(batch: Int) { store_patch(batch, [removing("wake_wait")]) }

pub fn store_model(
  name: Str,
  steps: List<Step>,
  rows: List<RequiredDelay> = timing(),
  select: PageSelect? = none,
) {
  store_model_json(name, base_object(steps, rows, select).finish())
}

pub fn store_model_json(name: Str, base_json: Str) {
  run_sql("insert into panel_model (name, base) values ({name}, {base_json}::text::jsonb)")
}

// ## Locks

// Runs `posts` while no patch can be saved, as if each had a large batch to merge. `meanwhile`
// begins once they've all arrived, and the patches go on when it's done. With `at_lock`, they wait
// for their model's lock, and other writes to their table go through.
pub fn with_patches_blocked(
  posts: concurrent fn() -> List<Reply>,
  meanwhile: concurrent fn(),
  at_lock: Bool = false,
) -> List<Reply> {
  lock: sql.Statement = if at_lock {
    "lock table st_group in share mode"
  } else {
    "lock table patch in share mode"
  }

  with Keys, KeyChecks = database_keys() {
    var holder = test_db.of_scene()
    holder.idle_transaction_timeout = none
    with db.Pool = db.new_pool(), db.Db = holder {
      (replies, _) = tasks.all(
        () => {
          wait(1s)
          posts()
        },
        () => db.transaction_no_retry(tx => {
          _ = tx.execute_and_count(lock)
          wait(5s)
          meanwhile()
        }),
      )
      replies
    }
  }
}

// ## The cache

// A cache whose entries a test can edit, as someone could if they were kept in another service.
pub shared type OpenCache { pub entries: Map<Text, Text> = Map() }

pub OpenCache is cached.Store {
  fn load(self, key: Str) -> cached.Store.load {
    :found(Frozen.of(copy @entries.get(key) else return :missing))
  }

  fn add(edit self, key: Str, text: Frozen<Text>, _ttl: Duration) -> cached.Store.add {
    if @entries.has(key) { return :taken }
    @entries[key] = copy text
    :done
  }
}

pub fn OpenCache.tamper(edit self, from: Str, to: Str) {
  for _, edit text in @entries { text = text.replace(from, to) }
}
