// Production batches. Each is of one model, and may start with a copy of another batch's patches.
import error
import format
import json { Json }
import sql { Row }
import server/db { Page, Tx }
import server/http { Created, Request }
import server/row
import server/row_ids { Id }
import server/verbs { Verbs }
import ./access { Batches, Engineer, Paging }
import ./checks { Checked }
import ./copies { Copies, Source, SourceBase }
import ./merged
import ./patch_rows
import ./patches
import ./replies
import ./storable { NewName }

pub fn add_routes(edit router: http.Router<Text>) {
  router.with(merged.limits, group => group.change_after("POST /batches", prepare, add))
  router.read("GET /batches", list)
}

data NewBatch { model_id: Int, name: NewName, from_batch: Int? = none }
NewBatch is Json { null_is_none = false }

data Prepared { new: NewBatch, copied: Copies? }

// Checking a large batch's patches is slow, so it's done before the transaction, where each patch
// that was posted meanwhile could make it start again. What it reads can't go stale, since a base
// and an accepted patch never change.
fn prepare(engineer: Engineer, take _: http.CallKey, request: Request, new: NewBatch) -> Prepared {
  claim if succeeds {
    result.new == new and (result.copied is none) == (new.from_batch is none)
  }

  from_batch = new.from_batch else return Prepared { new, copied: none }
  (base, source) = db.snapshot(tx => {
    found = base_of_model(engineer, edit tx, new.model_id) else fail no_such_model()
    check_exists(engineer, edit tx, from_batch)
    check_name_is_free(engineer, edit tx, new)
    (found, load_source(engineer, edit tx, from_batch))
  })

  copied = request.compute(() => {
    replies.judging(from_batch, () => copies.make(base, source, engineer.id))
  })

  Prepared { new, copied }
}

// `add` would find a taken name too, but only if the patches can be copied.
fn check_name_is_free(engineer: Engineer, edit tx: Tx, new: NewBatch) {
  namesake = tx.one<Int>("""
    select id from {access.batches(engineer)} where model_id = {new.model_id} and name = {new.name}
    """)
  if namesake is not none { fail name_taken() }
}

fn base_of_model(engineer: Engineer, edit tx: Tx, id: Int) -> Checked? {
  tx.one<json.AsText<Checked>>("select base from {access.models(engineer)} where id = {id}")?.value
}

fn load_source(engineer: Engineer, edit tx: Tx, batch_id: Int) -> Source {
  Source {
    base: base_of_source(engineer, edit tx, batch_id),
    patches: patch_rows.load(edit tx, access.patches(engineer, batch_id)),
  }
}

fn base_of_source(engineer: Engineer, edit tx: Tx, batch_id: Int) -> SourceBase {
  found = tx.one<json.AsText<Checked>>("""
    select base from {access.models(engineer)}
    join {access.batches(engineer)} on panel_model.id = batch.model_id where batch.id = {batch_id}
    """) catch error.Error { status: 500, .. } {
    return :damaged
  }

  :sound(row.required(found).value)
}

data Batch is Json, Row { id: Id<Batches>, model_id: Int, name: Text, from_batch: Int? }
data Added is Json { batch: format.Flat<Batch>, revision: Int? }

fn add(engineer: Engineer, edit tx: Tx, prepared: Prepared) -> Created<Added> {
  claim if succeeds and prepared.copied is some(copied) {
    patches.save_copies(copied: copied) returned _
  }

  new = prepared.new
  _ = tx.one<Int>("select id from {access.models(engineer)} where id = {new.model_id}")
    else fail no_such_model()
  batch = tx.execute_one<Batch>("""
    insert into {access.batches(engineer)} (model_id, name, from_batch)
    values ({new.model_id}, {new.name}, {new.from_batch})
    on conflict (model_id, name) do nothing returning *
    """)
    else fail name_taken()
  if prepared.copied is some(copied) {
    patches.save_copies(engineer, edit tx, batch.id.value, copied)
  }

  Created(Added { batch: format.Flat(batch), revision: prepared.copied?.patches.size })
}

pub fn check_exists(engineer: Engineer, edit tx: Tx, id: Int) {
  _ = tx.one<Int>("select id from {access.batches(engineer)} where id = {id}")
    else fail error.not_found("There's no such batch.")
}

fn no_such_model() -> error.Error { error.not_found("There's no such model.") }

fn name_taken() -> error.Error {
  error.conflict("That model already has a batch with that name.", code: "name_taken")
}

data Filter is http.Query { model_id: Int? = none }

fn list(engineer: Engineer, filter: Filter, paging: Paging) -> Page<Batch> {
  var rows = access.batches(engineer)
  if filter.model_id is some(model_id) { rows = rows.where("model_id = {model_id}") }
  db.page<Batch>(rows, "id", paging.page())
}
