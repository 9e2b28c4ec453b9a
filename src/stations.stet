// Test stations. Each works on one batch at a time, and an engineer says which.
import error
import json { Json }
import sql { Row }
import server/db { Page, Tx }
import server/http { Created }
import server/row_ids { Id }
import server/verbs { Verbs }
import ./access { Engineer, Paging, Stations }
import ./batches
import ./storable { NewName }

pub fn add_routes(edit router: http.Router<Text>) {
  router.change("POST /stations", add)
  router.read("GET /stations", list)
  router.change("PUT /stations/:id/batch", assign)
}

data NewStation is Json { name: NewName, batch_id: Int }
data Listed is Json, Row { id: Id<Stations>, name: Text, batch_id: Int }

fn add(engineer: Engineer, edit tx: Tx, new: NewStation) -> Created<Listed> {
  batches.check_exists(engineer, edit tx, new.batch_id)
  Created(
    tx.execute_one<Listed>("""
      insert into {access.stations(engineer)} (name, batch_id) values ({new.name}, {new.batch_id})
      on conflict (name) do nothing returning *
      """)
      else fail error.conflict("There's already a station with that name.", code: "name_taken")
  )
}

fn list(engineer: Engineer, paging: Paging) -> Page<Listed> {
  db.page<Listed>(access.stations(engineer), "id", paging.page())
}

data Assignment is Json { batch_id: Int }

fn assign(engineer: Engineer, edit tx: Tx, id: Int, to: Assignment) {
  batches.check_exists(engineer, edit tx, to.batch_id)
  tx.must_change("update {access.stations(engineer)} set batch_id = {to.batch_id} where id = {id}")
}
