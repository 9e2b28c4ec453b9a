// Panel models. Each has a base sequence and a timing table, and may have a `page_select`. None of
// them ever changes.
import error
import json { Json }
import sql { Row }
import server/db { Page, Tx }
import server/http { Created }
import server/row_ids { Id }
import server/verbs { Verbs }
import ./access { Engineer, Models, Paging }
import ./checks { Checked }
import ./replies
import ./revision
import ./sequence { Step }
import ./storable { NewName, NewStep }
import ./timing_table { RequiredDelay }
import ./vendor_pages { PageSelect }

pub fn add_routes(edit router: http.Router<Text>) {
  router.with(http.Options { max_body: 1 << 20 }, group => group.change("POST /models", add))
  router.read("GET /models", list)
  router.query("GET /models/:id", show)
}

type Steps = List<NewStep> where it.size <= revision.max_steps

// There's room for a row for each code, though not on each page.
type Timing = List<RequiredDelay> where it.size <= 256

data NewModel { name: NewName, steps: Steps, timing: Timing, page_select: PageSelect? = none }
NewModel is Json { null_is_none = false }

data Summary is Json, Row { id: Id<Models>, name: Text }

fn add(engineer: Engineer, edit tx: Tx, new: NewModel) -> Created<Summary> {
  if new.timing.find_where(row => not row.fits(new.page_select)) is some(at) {
    failure = error.bad_request("needs a page_select, and a code other than the select's")
    fail error.with_field(failure, "timing[{at}].page")
  }

  base = revision.check_base(new.steps, new.page_select, new.timing) catch why {
    fail replies.refused(why)
  }

  Created(
    tx.execute_one<Summary>("""
      insert into {access.models(engineer)} (name, base) values ({new.name}, {json.AsText(base)})
      on conflict (name) do nothing returning id, name
      """)
      else fail error.conflict("There's already a model with that name.", code: "name_taken")
  )
}

fn list(engineer: Engineer, paging: Paging) -> Page<Summary> {
  db.page<Summary>(access.models(engineer), "id", paging.page())
}

data Stored is Row { id: Int, name: Text, base: json.AsText<Checked> }

data Model is Json {
  id: Int,
  name: Text,
  steps: List<Step>,
  timing: List<RequiredDelay>,
  page_select: PageSelect?,
}

fn show(engineer: Engineer, edit tx: Tx, id: Int) -> Model {
  found = error.found(tx.find<Stored>(access.models(engineer), id))
  base = found.base.value
  Model {
    id,
    name: found.name,
    steps: base.steps,
    timing: base.timing,
    page_select: base.page_select,
  }
}
