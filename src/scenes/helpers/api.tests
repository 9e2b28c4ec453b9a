// The requests that the scenes share. A `post_` function returns its reply, whatever that is. An
// `add_` or a `set_up_` function has to succeed, and returns what it made.
import json
import server/scenarios { Reply, TestClient, anonymous, as_user }
import /src/main { password_of }
import /src/patch { Edit }
import /src/samples { after, base, ili_select, new_gamma, replacing, timing, vcom }
import /src/sequence { Step }
import /src/timing_table { RequiredDelay }
import /src/vendor_pages { PageSelect }

// The reply's status, `error` and `step`.
pub fn refusal_in(reply: Reply) -> (Int, Text, Text) {
  (reply.status(), reply.text_at("error"), reply.text_at("step"))
}

// ## Accounts

fn credentials(name: Str, password: Str) -> Text {
  json.object().put("name", name).put("password", password).finish()
}

pub fn try_login(name: Str, password: Str) -> Reply {
  anonymous().post("/login", credentials(name, password))
}

pub fn log_in(name: Str) -> TestClient {
  as_user(name).with_login(try_login(name, password_of(name)))
}

pub fn post_engineer(client: TestClient, name: Str) -> Reply {
  client.post("/engineers", credentials(name, password_of(name)))
}

pub fn post_password(admin: TestClient, password: Str) -> Reply {
  change = json.object().put("old_password", password_of("admin")).put("password", password)
  admin.post("/password", change.finish())
}

// ## Models and batches

pub fn base_object(
  steps: List<Step>,
  rows: List<RequiredDelay>,
  select: PageSelect?,
) -> json.Writer {
  object = json.object().put("steps", steps).put("timing", rows)
  if select is some(given) { object.put("page_select", given) } else { object }
}

pub fn post_model(
  client: TestClient,
  name: Str,
  steps: List<Step>,
  rows: List<RequiredDelay> = timing(),
  select: PageSelect? = none,
) -> Reply {
  client.post("/models", base_object(steps, rows, select).put("name", name).finish())
}

pub fn add_model(client: TestClient, name: Str) -> Int {
  post_model(client, name, base()).int_at("id")
}

pub fn post_batch(client: TestClient, model: Int, name: Str) -> Reply {
  client.post("/batches", json.object().put("model_id", model).put("name", name).finish())
}

pub fn post_copy(client: TestClient, model: Int, name: Str, from_batch: Int) -> Reply {
  body = json.object().put("model_id", model).put("name", name).put("from_batch", from_batch)
  client.post("/batches", body.finish())
}

pub fn add_batch_with(admin: TestClient, model: Int, name: Str, history: [List<Edit>]) -> Int {
  batch = post_batch(admin, model, name).int_at("id")
  for edits in history { expect post_patch(admin, batch, edits).status() == 201 }
  batch
}

// Returns the admin, and a new batch of the sample panel.
pub fn set_up_batch() -> (TestClient, Int) {
  admin = log_in("admin")
  (admin, post_batch(admin, add_model(admin, "TFT-240"), "week 1").int_at("id"))
}

// Returns the admin, and a batch of the sample panel that has two patches.
pub fn set_up_patched_batch() -> (TestClient, Int) {
  (admin, batch) = set_up_batch()
  noted = json.object().put("note", "warmer gamma").put("edits", [replacing("gamma", new_gamma())])
  expect admin.post("/batches/{batch}/patches", noted.finish()).status() == 201
  expect post_patch(admin, batch, [after("gamma", vcom())]).status() == 201
  (admin, batch)
}

// Returns the admin, and a new batch of a model that has the ILI's `page_select`.
pub fn set_up_paged_batch(
  steps: List<Step>,
  rows: List<RequiredDelay> = timing(),
) -> (TestClient, Int) {
  admin = log_in("admin")
  model = post_model(admin, "ILI", steps, rows, ili_select()).int_at("id")
  (admin, post_batch(admin, model, "week 1").int_at("id"))
}

// ## Patches

pub fn post_patch(client: TestClient, batch: Int, edits: List<Edit>) -> Reply {
  client.post("/batches/{batch}/patches", json.object().put("edits", edits).finish())
}

pub fn patch_count(client: TestClient, batch: Int) -> Int {
  client.get("/batches/{batch}/patches").int_at("items.size")
}

pub fn steps_of(client: TestClient, batch: Int) -> Text {
  client.get("/batches/{batch}/sequence").json_at("steps")
}

// ## Stations

pub fn post_station(client: TestClient, name: Str, batch: Int) -> Reply {
  client.post("/stations", json.object().put("name", name).put("batch_id", batch).finish())
}

pub fn assign(client: TestClient, station: Int, batch: Int) -> Reply {
  client.put("/stations/{station}/batch", json.object().put("batch_id", batch).finish())
}

pub fn confirmation(name: Str) -> Text { json.object().put("password", password_of(name)).finish() }

pub fn post_key(engineer: Str, station: Int) -> Reply {
  log_in(engineer).post("/stations/{station}/key", confirmation(engineer))
}

// A station that signs in with the key in this reply.
pub fn with_key(issued: Reply) -> TestClient {
  as_user("station").with_header("authorization", "Bearer {issued.text_at("key")}")
}

// Returns a new station of this batch, with its key.
pub fn add_station(admin: TestClient, batch: Int, name: Str = "line 1") -> TestClient {
  with_key(post_key("admin", post_station(admin, name, batch).int_at("id")))
}

pub fn fetch(station: TestClient) -> Reply { station.get("/station/sequence") }
