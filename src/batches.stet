// Production batches. Each is of one model.
import error
import json { Json }
import sql { Row }
import server/db { Page, Tx }
import server/http { Created }
import server/row_ids { Id }
import server/verbs { Verbs }
import ./access { Batches, Engineer, Paging }
import ./sequence { NewName }

pub fn add_routes(edit router: http.Router<Text>) {
  router.change("POST /batches", add)
  router.read("GET /batches", list)
}

data NewBatch is Json { model_id: Int, name: NewName }
data Batch is Json, Row { id: Id<Batches>, model_id: Int, name: Text }

fn add(engineer: Engineer, edit tx: Tx, new: NewBatch) -> Created<Batch> {
  _ = tx.one<Int>("select id from {access.models(engineer)} where id = {new.model_id}")
    else fail error.not_found("There's no such model.")
  Created(
    tx.execute_one<Batch>("""
      insert into {access.batches(engineer)} (model_id, name) values ({new.model_id}, {new.name})
      on conflict (model_id, name) do nothing returning *
      """)
      else fail error.conflict("That model already has a batch with that name.", code: "name_taken")
  )
}

data Filter is http.Query { model_id: Int? = none }

fn list(engineer: Engineer, filter: Filter, paging: Paging) -> Page<Batch> {
  var rows = access.batches(engineer)
  if filter.model_id is some(model_id) { rows = rows.where("model_id = {model_id}") }
  db.page<Batch>(rows, "id", paging.page())
}
