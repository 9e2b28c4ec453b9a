// A batch's merged sequence. It's never stored, so it can't disagree with the base and the patches.
import error
import format
import json { Json }
import sql { Row }
import server/cached
import server/db { Tx }
import server/http
import server/verbs { Verbs }
import ./access { Engineer }
import ./checks { Checked }
import ./patch_rows
import ./replies
import ./revision
import ./rules { is_safe }

// For a route that reads all of a batch's patches. The largest batch takes far longer than the
// default limit allows.
pub const limits = http.Options { cpu: 10s }

pub fn add_routes(edit router: http.Router<Text>) {
  router.with(limits, group => {
    group.query("GET /batches/:id/sequence", show)
    group.with(access.for_stations, keyed => keyed.read("GET /station/sequence", fetch))
  })
}

fn fetch(caller: http.SignedIn<Text>) -> Merged {
  claim if succeeds { is_playable(result) }
  claim before of_batch(_, asked) {
    any access.batch_of_station(_, _) returned own { own == asked }
  }

  // The station's batch and its sequence are read at one moment, and the key has to outlast that.
  // So a station that loses the batch meanwhile never sees a later patch.
  station = access.station_of(caller)
  found = db.snapshot(tx => {
    batch_id = access.batch_of_station(edit tx, station)
    of_batch(edit tx, batch_id)
  })

  _ = access.station_of(caller)
  unless_held(found)
}

fn show(_: Engineer, edit tx: Tx, id: Int) -> Merged {
  claim if succeeds { is_playable(result) }

  unless_held(of_batch(edit tx, id))
}

// This comes after the cache, so it covers an entry of any age, and a held batch's stations don't
// have it merged again each time that they ask.
fn unless_held(take found: Merged) -> Merged {
  claim succeeds == is_playable(old found)
  claim if succeeds { result == old found }

  if revision.find_hold(found.sequence.value) is some(why) { fail replies.held(why) }
  found
}

pub data Merged is Json {
  model: Text,
  batch: Text,
  batch_id: Int,
  revision: Int,
  sequence: format.Flat<Checked>,
}

// Whether a reply's steps are safe, by the `page_select` and the timing table that come with them.
spec fn is_playable(reply: Merged) -> Bool {
  sent = reply.sequence.value
  is_safe(sent.steps, sent.page_select, sent.timing)
}

fn of_batch(edit tx: Tx, batch_id: Int) -> Merged {
  claim before cached.get<Latest, Text>(_, owner, question) {
    owner == "{batch_id}" and question.batch_id == batch_id
  }

  cached.get(edit tx, "{batch_id}", Latest { batch_id })
}

// Ends the batch's entry in every copy of the server, as `tx` commits. The library doesn't do
// that by itself, since these rows have no owner.
pub fn forget(edit tx: Tx, batch_id: Int) {
  claim any cached.forget<Latest, Text>(_, owner) returned _ { owner == "{batch_id}" }

  cached.forget<Latest, Text>(edit tx, "{batch_id}")
}

data Latest is Json { batch_id: Int }

Latest is cached.Question<Text> {
  name = "merged_sequence"
  ttl = 1h
  fn answer(self, _owner: Text, edit tx: Tx) -> Merged {
    claim if succeeds { result.batch_id == @batch_id }

    load(edit tx, @batch_id)
  }
}

data Base is Row { model: Text, batch: Text, base: json.AsText<Checked> }

fn load(edit tx: Tx, batch_id: Int) -> Merged {
  // The reply is labeled with the batch and the revision that were merged.
  claim before access.rows_to_merge(asked) { asked == batch_id }
  claim if succeeds { result.batch_id == batch_id }
  claim if succeeds {
    any revision.merge(_, applied) returned made {
      result.sequence.value == made and result.revision == applied.size
    }
  }

  rows = access.rows_to_merge(batch_id)
  found = error.found(tx.one<Base>("""
    select panel_model.name as model, batch.name as batch, panel_model.base
    from {rows.batch} join {rows.models} on panel_model.id = batch.model_id
    """))
  patches = patch_rows.load(edit tx, rows.patches)
  checked = revision.merge(found.base.value, patches) catch _ { fail replies.damaged(batch_id) }
  Merged {
    model: found.model,
    batch: found.batch,
    batch_id,
    revision: patches.size,
    sequence: format.Flat(checked),
  }
}
