// Engineers post patches to a batch, and read the ones that were accepted.
import error
import json { Json }
import sql { Row }
import server/db { Page, Tx }
import server/db_group
import server/http { Request, Response }
import server/idempotency_sql
import server/slots
import server/verbs { Verbs }
import ./access { Engineer, Paging }
import ./checks { Checked }
import ./copies { Copies }
import ./merged
import ./patch { Edit }
import ./patch_rows { Numbered }
import ./replies
import ./revision { Patch, Patches }
import ./storable { is_storable }

pub fn add_routes(edit router: http.Router<Text>) {
  router.with(merged.limits, group => {
    group.write("POST /batches/:id/patches", post)
    group.query("GET /batches/:id/patches", list)
  })
}

type NewEdit = Edit where has_storable_names(it), "can't have a NUL in a name"
type Edits = List<NewEdit> where 1 <= it.size <= 500
type ShortText = Text where it.size <= 1_000
type Note = ShortText where is_storable(it), "can't have a NUL"

fn has_storable_names(change: Edit) -> Bool {
  match change {
    :replace(new) | :insert_before(new) | :insert_after(new) =>
      is_storable(new.target) and is_storable(new.step.name())
    :remove(gone) => is_storable(gone.target)
  }
}

data NewPatch is Json { edits: Edits, note: Note = "" }
data Added is Json { revision: Int }

// A patch keeps a database connection while it waits for its model's lock, and a core while it
// merges. So each copy of the server lets in only this many, and leaves the rest for stations.
const max_at_once = 2

// The wait for a turn leaves the patch 10 of its request's 30 s.
fn post(engineer: Engineer, request: Request, id: Int, new: NewPatch) -> Response {
  slots.run_when_free("patches", () => max_at_once, 20s, () => {
    add_when_unlocked(engineer, request, id, new)
  }) else fail error.unavailable("too many patches are waiting")
}

// Postgres's code for a statement that gave up on a lock.
const lock_not_available = "55P03"

// A transaction holds its caller's account, so ending their session waits for it, and their other
// writes then wait too, each with a connection. So `save` soon gives up on a lock, and the patch
// begins again, which checks its session again. The request's time limit ends the tries.
fn add_when_unlocked(engineer: Engineer, request: Request, id: Int, new: NewPatch) -> Response {
  loop {
    return idempotency_sql.write(request, engineer, tx => {
      http.json(201, json.encode(add(engineer, edit tx, id, new))).any_repeat()
    }) catch e {
      if e.code == lock_not_available { continue }
      fail e
    }
  }
}

fn add(engineer: Engineer, edit tx: Tx, id: Int, new: NewPatch) -> Added {
  model_id = model_of(engineer, edit tx, id)
  posted = Patch { edits: json.AsText(new.edits), note: new.note, author: engineer.id }
  Added { revision: replies.judging(id, () => save(edit tx, model_id, id, posted)) }
}

fn model_of(engineer: Engineer, edit tx: Tx, batch_id: Int) -> Int {
  error.found(tx.one<Int>("select model_id from {access.batches(engineer)} where id = {batch_id}"))
}

data ModelRow is Row { base: json.AsText<Checked> }
data Locked { model: ModelRow? = none, patches: Patches = Patches() }

// Locks the model's base and the batch's patches, so that a patch is checked against all that were
// accepted before it. Returns the batch's new revision.
pub fn save(edit tx: Tx, model_id: Int, batch_id: Int, new: Patch) -> Int {
  claim if succeeds { revision.accept(new: new) returned _ }
  claim if succeeds { merged.forget(batch_id: batch_id) returned _ }

  tx.execute("set local lock_timeout = '250ms'")
  (_, saved) = db_group.update_several(
    edit tx,
    Locked {},
    (locked, groups) => {
      groups.add(
        db_group.key(["{model_id}"]),
        edit locked.model,
        (model, tables) => tables.row("panel_model (id)", edit model),
        model => model is not none,
      )
      groups.add(
        db_group.key(["{batch_id}"]),
        edit locked.patches,
        (patches, tables) => tables.rows("patch (batch_id, revision)", edit patches),
        patches => patches.all((revision, _) => 1 <= revision <= patches.size),
      )
    },
    locked => {
      model = locked.model else panic("a foreign key gives each batch a model")
      revision.accept(model.base.value, edit locked.patches, new)
    },
  )
  merged.forget(edit tx, batch_id)
  saved.patches.size
}

// For a batch that `tx` has just added. Nobody else can see it yet, so this takes no lock and ends
// no cache entry. It reads no patches either, so one that's posted meanwhile can't make it retry.
pub fn save_copies(engineer: Engineer, edit tx: Tx, batch_id: Int, copied: Copies) {
  rows = copied.patches.map((revision, patch) => Numbered { batch_id, revision, patch })
  _ = tx.insert_all(access.rows_for_copies(engineer), rows)
}

data Accepted is Json, Row {
  revision: Int,
  edits: json.AsText<List<Edit>>,
  note: Text,
  author: Text,
  accepted_at: Moment,
}

fn list(engineer: Engineer, edit tx: Tx, id: Int, paging: Paging) -> Page<Accepted> {
  _ = model_of(engineer, edit tx, id)
  tx.page<Accepted>(access.patches(engineer, id), "revision", paging.page())
}
