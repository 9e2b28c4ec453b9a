// Does the same things to the server and to the plain version, and compares the two.
import json
import server/scenarios { Reply, TestClient, kill, start }
import /src/patch { Edit }
import /src/plain
import /src/samples { base, command, delay, ili_select, timing, to_page }
import /src/timing_table { RequiredDelay }
import ./api {
  assign, confirmation, fetch, log_in, post_batch, post_copy, post_key, post_model, post_patch,
  post_station, with_key,
}

// These give different answers to one patch. The third has no timing rows at all, and the last
// has its gamma on a vendor page.
pub fn panels() -> List<plain.Panel> {
  slow_timing = [
    RequiredDelay { after_code: 0x11, min_ms: 150 },
    RequiredDelay { after_code: 0xE0, min_ms: 120 },
    RequiredDelay { after_code: 0x11, min_ms: 5 },
  ]
  slow_steps = [
    command("sleep_out", 0x11),
    delay("wake_wait", 150),
    command("gamma", 0xE0, [1]),
    delay("gamma_wait", 120),
    command("display_on", 0x29),
  ]
  paged_steps = [to_page("to_gamma", 1), command("gamma", 0xE0, [1]), to_page("to_standard", 0)]
  paged_timing = [RequiredDelay { after_code: 0x29, page: 1, min_ms: 150 }]
  [
    plain.Panel { name: "TFT-240", steps: base(), timing: timing() },
    plain.Panel { name: "OLED-128", steps: slow_steps, timing: slow_timing },
    plain.Panel { name: "LCD-16", steps: base()[2..], timing: [] },
    plain.Panel {
      name: "ILI",
      steps: paged_steps[..] + base()[3..],
      timing: timing() + paged_timing,
      page_select: ili_select(),
    },
  ]
}

// The server, and what it should hold. A row's id is one more than its index here.
pub data Factory {
  admin: TestClient,
  batches: List<plain.Batch> = [],
  stations: List<Station> = [],
  ended_keys: List<Reply> = [],
}

// `key` is the reply that issued it.
pub data Station { batch_id: Int, key: Reply? = none }

// No row has the id of the one that it refers to, so a statement that mixes them up gets caught.
const model_ids = [2, 1, 2, 3, 4]
const first_batch_ids = [3, 4, 1]

pub fn Factory.new() -> Factory {
  var factory = Factory { admin: log_in("admin") }
  for at, panel in panels() {
    expect post_model(factory.admin, panel.name, panel.steps, panel.timing, panel.page_select)
        .int_at("id")
      == at + 1
  }

  for at, model_id in model_ids {
    name = "week {at + 1}"
    panel = panels()[model_id - 1]
    expect post_batch(factory.admin, model_id, name).int_at("id") == at + 1
    factory.batches.push(plain.Batch { name, panel, steps: panel.steps })
  }

  for at, batch_id in first_batch_ids {
    expect post_station(factory.admin, "line {at + 1}", batch_id).int_at("id") == at + 1
    factory.stations.push(Station { batch_id, key: post_key("admin", at + 1) })
  }

  factory
}

pub type BatchId = Int where 1 <= it <= 5
pub type ModelId = Int where 1 <= it <= 4
pub type StationId = Int where 1 <= it <= 3

pub type Action =
  | post(BatchId, List<Edit>)
  | post_to_newest(List<Edit>)
  | copy_batch(BatchId, onto: ModelId)
  | copy_newest(onto: ModelId)
  | assign(StationId, BatchId)
  | issue_key(StationId)
  | revoke_key(StationId)
  | restart

pub fn Factory.act(edit self, action: Action) {
  match action {
    :post(id, edits) => @post(id, edits)
    :post_to_newest(edits) => @post(@batches.size, edits)
    :copy_batch(id, model_id) => @copy_batch(id, model_id)
    :copy_newest(model_id) => @copy_batch(@batches.size, model_id)
    :assign(id, batch_id) => {
      expect assign(@admin, id, batch_id).status() == 204
      @stations[id - 1].batch_id = batch_id
    }
    :issue_key(id) => {
      @end_key(id)

      // Logging in for each key would in the end push out this session.
      @stations[id - 1].key = @admin.post("/stations/{id}/key", confirmation("admin"))
    }
    :revoke_key(id) => {
      expect @admin.delete("/stations/{id}/key").status() == 204
      @end_key(id)
    }
    :restart => {
      kill()
      start([])
    }
  }
}

fn Factory.post(edit self, id: Int, edits: List<Edit>) {
  allowed = @batches[id - 1].post(edits)
  expect_verdict(post_patch(@admin, id, edits), allowed, @batches[id - 1])
}

fn Factory.copy_batch(edit self, from_batch: Int, model_id: ModelId) {
  (name, panel) = ("week {@batches.size + 1}", panels()[model_id - 1])
  var batch = plain.Batch { name, panel, steps: panel.steps, from_batch }
  allowed = batch.copy_from(@batches[from_batch - 1])
  expect_verdict(post_copy(@admin, model_id, name, from_batch), allowed, batch)
  if allowed.is_empty() { @batches.push(batch) }
}

fn expect_verdict(reply: Reply, allowed: [plain.Refused], batch: plain.Batch) {
  expect reply.status() == if allowed.is_empty() { 201 } else { 422 }
  if allowed.is_empty() {
    expect reply.int_at("revision") == batch.history.size
  } else {
    expect allowed.has(plain.Refused { error: reply.text_at("error"), step: reply.text_at("step") })
  }
}

fn Factory.end_key(edit self, id: StationId) {
  if @stations[id - 1].key.take() is some(key) { @ended_keys.push(key) }
}

fn Factory.sequence_json(self, id: Int) -> Text {
  batch = @batches[id - 1]
  var body = json.object()
    .put("model", batch.panel.name)
    .put("batch", batch.name)
    .put("batch_id", id)
    .put("revision", batch.history.size)
    .put("steps", batch.steps)
    .put("timing", batch.panel.timing)
  if batch.panel.page_select is some(select) { body = body.put("page_select", select) }
  body.finish()
}

// This also fills the cache, so the next patch has an entry to end.
pub fn Factory.compare_batches(self) {
  for at, batch in @batches {
    expect @admin.get("/batches/{at + 1}/sequence").body == @sequence_json(at + 1)
    listed = @admin.get("/batches/{at + 1}/patches")
    expect listed.int_at("items.size") == batch.history.size
    for done, edits in batch.history {
      expect listed.int_at("items.{done}.revision") == done + 1
      expect listed.json_at("items.{done}.edits") == json.encode(edits)
    }
  }
}

fn Factory.compare_stations(self) {
  listed = @admin.get("/stations")
  for at, station in @stations {
    expect listed.int_at("items.{at}.batch_id") == station.batch_id
    shown = @admin.get("/stations/{at + 1}/key")
    if station.key is some(key) {
      expect fetch(with_key(key)).body == @sequence_json(station.batch_id)
      expect shown.text_at("id") == key.text_at("id") and shown.text_at("label") == "line {at + 1}"
    } else {
      expect shown.status() == 404
    }
  }

  for key in @ended_keys { expect fetch(with_key(key)).status() == 401 }
}

pub fn Factory.compare(self) {
  @compare_batches()
  @compare_stations()
}
