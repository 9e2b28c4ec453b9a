// These tests run the real server beside an empty database, on a simulated network and clock.
import json
import keys { FakeKeys, KeyChecks, Keys }
import sql
import tasks
import server/db { Schema }
import server/scenarios { Reply, TestClient, anonymous, kill, start, wait }
import server/test_db
import ./patch { Edit }
import ./plain
import ./samples {
  after, base, before, codes, command, delay, ili_select, nap, new_gamma, removing, replacing,
  timing, to_page, waiting,
}
import ./sequence { Milliseconds, Name, RequiredDelay }
import ./scenes/helpers/api {
  add_model, add_station, assign, confirmation, fetch, log_in, patch_count, post_batch, post_copy,
  post_engineer, post_key, post_model, post_patch, post_station, refusal_in, set_up_batch,
  set_up_patched_batch, with_key,
}
import ./scenes/helpers/by_hand { store_patch, with_patches_blocked }

with scenarios

pub fn password_of(name: Str) -> Text { "{name} has a password" }

pub fn admin_settings(name: Str, password: Str) -> List<Text> {
  ["ADMIN_NAME={name}", "ADMIN_PASSWORD={password}"]
}

// The test database accepts any client, so its password is empty.
pub fn database_keys() -> FakeKeys { FakeKeys.with_keys([("DATABASE_URL", "".bytes)]) }

pub fn with_server(scene: fn()) { with_database(database.Migrations.steps, [], scene) }

// The server starts on an earlier version's database, which has `rows`. It has had the migrations
// up to the first that mentions `lacks`, which is a table or a column.
pub fn with_old_database(lacks: Str, rows: Sql, scene: fn()) {
  all = database.Migrations.steps
  count = all.find_where(step => step.statement().with_placeholders().contains(lacks))
    else panic("a migration adds what the old database lacks")
  with_database(all[..count], [rows], scene)
}

fn with_database(migrations: [db.Step], inserts: [Sql], scene: fn()) {
  variables = admin_settings("admin", password_of("admin"))
  with Keys, KeyChecks = database_keys() {
    test_db.run(main, migrations, settings: variables, inserts: inserts, scene)
  }
}

// ## Patches that are slow

test "a station doesn't wait for a queue of patches to another model" {
  with_server(() => {
    (admin, batch) = set_up_batch()
    other = post_batch(admin, add_model(admin, "TFT-320"), "week 1").int_at("id")
    station = add_station(admin, other)
    replies = with_patches_blocked(
      () => tasks.map_index(20, _ => post_patch(admin, batch, [replacing("gamma", new_gamma())])),
      () => {
        asked = Clock.monotonic()
        expect fetch(station).json_at("steps") == json.encode(base())
        expect Clock.monotonic() - asked < 1s
      },
    )
    expect replies.map(reply => reply.int_at("revision")).sorted() == List.filled_by(20, i => i + 1)
  })
}

test "a copy doesn't wait for a queue of patches to the batch that it copies" {
  with_server(() => {
    (admin, batch) = set_up_patched_batch()
    replies = with_patches_blocked(
      () => tasks.map_index(20, _ => post_patch(admin, batch, waiting(150))),
      () => {
        asked = Clock.monotonic()
        expect post_copy(admin, 1, "B", batch).int_at("revision") == 2
        expect Clock.monotonic() - asked < 1s
      },
      at_lock: true,
    )
    expect replies.all(reply => reply.status() == 201)
    expect patch_count(admin, batch) == 22 and patch_count(admin, 2) == 2
  })
}

test "a patch isn't crowded out by the ones that queue behind it" {
  with_server(() => {
    (admin, batch) = set_up_batch()
    replies = with_patches_blocked(
      () => tasks.map_index(60, _ => post_patch(admin, batch, [replacing("gamma", new_gamma())])),
      () => {},
    )
    expect replies.all(reply => reply.status() == 201)
  })
}

test "a patch that's waiting isn't saved once its author is disabled" {
  with_server(() => {
    (admin, batch) = set_up_batch()
    ann_id = post_engineer(admin, "ann").text_at("id")
    posters = [admin, admin, log_in("ann")]
    replies = with_patches_blocked(
      () => tasks.map_index(3, i => {
        wait(1s * i)
        post_patch(posters[i], batch, [replacing("gamma", new_gamma())])
      }),
      () => { expect admin.delete("/engineers/{ann_id}").status() == 204 },
    )
    expect replies.map(reply => reply.status()) == [201, 201, 401]
    expect patch_count(admin, batch) == 2
  })
}

test "retries that wait beside their first try don't apply it again" {
  with_server(() => {
    (admin, batch) = set_up_batch()
    retrying = admin.with_header("idempotency-key", "k")
    replies = with_patches_blocked(
      () => tasks.map_index(4, _ => post_patch(retrying, batch, [replacing("gamma", new_gamma())])),
      () => {},
    )
    expect replies.all(reply => reply.status() == 201 and reply.body == `{"revision":1}`)
    expect post_patch(retrying, batch, [removing("gamma")]).text_at("error") == "key_reused"
    expect patch_count(admin, batch) == 1
  })
}

test "a patch that gets no turn in 20 s is told to try again, and isn't saved" {
  with_server(() => {
    (admin, batch) = set_up_batch()
    replies = with_patches_blocked(
      () => tasks.map_index(3, _ => post_patch(admin, batch, [replacing("gamma", new_gamma())])),
      () => wait(17s),
    )
    expect replies.map(reply => reply.status()).sorted() == [201, 201, 503]
    expect replies.all(reply => reply.status() == 201 or reply.contains("retry-after"))
    expect patch_count(admin, batch) == 2
  })
}

// ## The server against a plain version

// These give different answers to one patch. The third has no timing rows at all, and the last
// has its gamma on a vendor page.
fn panels() -> List<plain.Panel> {
  slow_timing = [
    RequiredDelay { after_code: 0x11, min_ms: 150 },
    RequiredDelay { after_code: 0xE0, min_ms: 120 },
    RequiredDelay { after_code: 0x11, min_ms: 5 },
  ]
  slow_steps = [
    command("sleep_out", 0x11),
    delay("wake_wait", 150),
    command("gamma", 0xE0, [1]),
    delay("gamma_wait", 120),
    command("display_on", 0x29),
  ]
  paged_steps = [to_page("to_gamma", 1), command("gamma", 0xE0, [1]), to_page("to_standard", 0)]
  paged_timing = [RequiredDelay { after_code: 0x29, page: 1, min_ms: 150 }]
  [
    plain.Panel { name: "TFT-240", steps: base(), timing: timing() },
    plain.Panel { name: "OLED-128", steps: slow_steps, timing: slow_timing },
    plain.Panel { name: "LCD-16", steps: base()[2..], timing: [] },
    plain.Panel {
      name: "ILI",
      steps: paged_steps[..] + base()[3..],
      timing: timing() + paged_timing,
      page_select: ili_select(),
    },
  ]
}

// The server, and what it should hold. A row's id is one more than its index here.
data Factory {
  admin: TestClient,
  batches: List<plain.Batch> = [],
  stations: List<Station> = [],
  ended_keys: List<Reply> = [],
}

// `key` is the reply that issued it.
data Station { batch_id: Int, key: Reply? = none }

// No row has the id of the one that it refers to, so a statement that mixes them up gets caught.
const model_ids = [2, 1, 2, 3, 4]
const first_batch_ids = [3, 4, 1]

fn Factory.new() -> Factory {
  var factory = Factory { admin: log_in("admin") }
  for at, panel in panels() {
    expect post_model(factory.admin, panel.name, panel.steps, panel.timing, panel.page_select)
        .int_at("id")
      == at + 1
  }

  for at, model_id in model_ids {
    name = "week {at + 1}"
    panel = panels()[model_id - 1]
    expect post_batch(factory.admin, model_id, name).int_at("id") == at + 1
    factory.batches.push(plain.Batch { name, panel, steps: panel.steps })
  }

  for at, batch_id in first_batch_ids {
    expect post_station(factory.admin, "line {at + 1}", batch_id).int_at("id") == at + 1
    factory.stations.push(Station { batch_id, key: post_key("admin", at + 1) })
  }

  factory
}

type BatchId = Int where 1 <= it <= 5
type ModelId = Int where 1 <= it <= 4
type StationId = Int where 1 <= it <= 3

type Action =
  | post(BatchId, List<Edit>)
  | post_to_newest(List<Edit>)
  | copy_batch(BatchId, onto: ModelId)
  | copy_newest(onto: ModelId)
  | assign(StationId, BatchId)
  | issue_key(StationId)
  | revoke_key(StationId)
  | restart

fn Factory.act(edit self, action: Action) {
  match action {
    :post(id, edits) => @post(id, edits)
    :post_to_newest(edits) => @post(@batches.size, edits)
    :copy_batch(id, model_id) => @copy_batch(id, model_id)
    :copy_newest(model_id) => @copy_batch(@batches.size, model_id)
    :assign(id, batch_id) => {
      expect assign(@admin, id, batch_id).status() == 204
      @stations[id - 1].batch_id = batch_id
    }
    :issue_key(id) => {
      @end_key(id)

      // Logging in for each key would in the end push out this session.
      @stations[id - 1].key = @admin.post("/stations/{id}/key", confirmation("admin"))
    }
    :revoke_key(id) => {
      expect @admin.delete("/stations/{id}/key").status() == 204
      @end_key(id)
    }
    :restart => {
      kill()
      start([])
    }
  }
}

fn Factory.post(edit self, id: Int, edits: List<Edit>) {
  allowed = @batches[id - 1].post(edits)
  expect_verdict(post_patch(@admin, id, edits), allowed, @batches[id - 1])
}

fn Factory.copy_batch(edit self, from_batch: Int, model_id: ModelId) {
  (name, panel) = ("week {@batches.size + 1}", panels()[model_id - 1])
  var batch = plain.Batch { name, panel, steps: panel.steps, from_batch }
  allowed = batch.copy_from(@batches[from_batch - 1])
  expect_verdict(post_copy(@admin, model_id, name, from_batch), allowed, batch)
  if allowed.is_empty() { @batches.push(batch) }
}

fn expect_verdict(reply: Reply, allowed: [plain.Refused], batch: plain.Batch) {
  expect reply.status() == if allowed.is_empty() { 201 } else { 422 }
  if allowed.is_empty() {
    expect reply.int_at("revision") == batch.history.size
  } else {
    expect allowed.has(plain.Refused { error: reply.text_at("error"), step: reply.text_at("step") })
  }
}

fn Factory.end_key(edit self, id: StationId) {
  if @stations[id - 1].key.take() is some(key) { @ended_keys.push(key) }
}

fn Factory.sequence_json(self, id: Int) -> Text {
  batch = @batches[id - 1]
  var body = json.object()
    .put("model", batch.panel.name)
    .put("batch", batch.name)
    .put("batch_id", id)
    .put("revision", batch.history.size)
    .put("steps", batch.steps)
    .put("timing", batch.panel.timing)
  if batch.panel.page_select is some(select) { body = body.put("page_select", select) }
  body.finish()
}

// This also fills the cache, so the next patch has an entry to end.
fn Factory.compare_batches(self) {
  for at, batch in @batches {
    expect @admin.get("/batches/{at + 1}/sequence").body == @sequence_json(at + 1)
    listed = @admin.get("/batches/{at + 1}/patches")
    expect listed.int_at("items.size") == batch.history.size
    for done, edits in batch.history {
      expect listed.int_at("items.{done}.revision") == done + 1
      expect listed.json_at("items.{done}.edits") == json.encode(edits)
    }
  }
}

fn Factory.compare_stations(self) {
  listed = @admin.get("/stations")
  for at, station in @stations {
    expect listed.int_at("items.{at}.batch_id") == station.batch_id
    shown = @admin.get("/stations/{at + 1}/key")
    if station.key is some(key) {
      expect fetch(with_key(key)).body == @sequence_json(station.batch_id)
      expect shown.text_at("id") == key.text_at("id") and shown.text_at("label") == "line {at + 1}"
    } else {
      expect shown.status() == 404
    }
  }

  for key in @ended_keys { expect fetch(with_key(key)).status() == 401 }
}

fn Factory.compare(self) {
  @compare_batches()
  @compare_stations()
}

fn play(actions: [Action]) {
  with_server(() => {
    var factory = Factory()
    factory.compare()
    for action in actions {
      factory.act(action)
      factory.compare()
    }

    for at, panel in panels() {
      shown = factory.admin.get("/models/{at + 1}")
      expect shown.text_at("name") == panel.name
      expect shown.json_at("steps") == json.encode(panel.steps)
      expect shown.json_at("timing") == json.encode(panel.timing)
      listed = factory.admin.get("/batches?model_id={at + 1}")
      expect json.parse(listed.body).at("items").items().map(row => row.at("from_batch").opt_int())
        == factory.batches.filter(batch => batch.panel == panel).map(batch => batch.from_batch)
    }
  })
}

test "each batch is checked against its own model's table, and has only its own patches" {
  var actions = List<Action>()
  for change in [
    replacing("wake_wait", delay("wake_wait", 120)),
    removing("wake_wait"),
    removing("gamma"),
  ] {
    for id in 1..=5 { actions.push(:post(id, [change])) }
  }

  play(actions + [:restart])
}

test "each model takes a copy just if the plain version does, and copies are patched apart" {
  onto: ModelId = each(1..=4)
  play([
    :post(2, [before("gamma", nap())]),  // On the second model, that's after sleep-out.
    :copy_batch(2, onto),
    :post(2, [removing("nap")]),
    :copy_batch(2, onto),
    :post_to_newest([replacing("gamma", new_gamma())]),
    :post(2, waiting(130)),
    :copy_newest(1),
    :copy_batch(2, onto),
    :post(5, [before("gamma", command("r11", 17))]),  // That's only a register on a vendor page.
    :copy_batch(5, onto),
    :restart,
  ])
}

test "moving a station, or ending its key, leaves the other stations alone" {
  play([
    :assign(2, 2),
    :post(2, [removing("gamma")]),
    :issue_key(2),
    :revoke_key(2),
    :issue_key(2),
    :restart,
  ])
}

test "a station's key can be replaced many times" { play(List.filled(24, Action.issue_key(3))) }

// A late reset is only held where it needs no delay. Elsewhere it fails the older checks.
test "whatever command was stored, and wherever, a station gets what the plain version says" {
  panel = panels()[each(0..4)]
  with_server(() => {
    admin = log_in("admin")
    model = post_model(admin, panel.name, panel.steps, panel.timing, panel.page_select).int_at("id")
    station = add_station(admin, post_batch(admin, model, "first").int_at("id"))
    for target in panel.steps {
      for code in codes {
        batch = post_batch(admin, model, "{code} after {target.name()}").int_at("id")
        change = after(target.name(), command("stored", code))
        store_patch(batch, [change])
        _ = assign(admin, 1, batch)
        for reply in [fetch(station), admin.get("/batches/{batch}/sequence")] {
          match panel.answer_with(change) {
            :served(steps) => { expect reply.json_at("steps") == json.encode(steps) }
            :held(why) => { expect refusal_in(reply) == (409, why.error, why.step) }
            :damaged => { expect reply.status() == 500 }
          }
        }
      }
    }
  })
}

// With so few names and values, drawn edits often meet each other and the timing rows' edges.
type Word = gamma | sleep_out | wake_wait | display_on | extra
type NewName = targets | extra | spare

type Content =
  | write(u8)
  | reset
  | gamma
  | sleep_in
  | sleep_out
  | display_off
  | display_on
  | select(is_standard: Bool)
  | wait(Length)

table Length | ms: Milliseconds {
  brief      | 119
  usual      | 120
  long       | 150
}

type Op = replace | insert_before | insert_after | remove
data DrawnEdit { op: Op, target: Word, name: NewName, content: Content }

fn DrawnEdit.to_edit(self) -> Edit {
  target: Name = @target.name
  name: Name = if @name is :targets { target } else { @name.name }
  step = match @content {
    :write(value) => command(name, 0xB0, [value])
    :reset => command(name, 0x01)
    :gamma => command(name, 0xE0)
    :sleep_in => command(name, 0x10)
    :sleep_out => command(name, 0x11)
    :display_off => command(name, 0x28)
    :display_on => command(name, 0x29)
    :select(is_standard) => to_page(name, if is_standard { 0 } else { 1 })
    :wait(length) => delay(name, length.ms)
  }

  match @op {
    :replace => replacing(target, step)
    :insert_before => before(target, step)
    :insert_after => after(target, step)
    :remove => removing(target)
  }
}

type Drawn =
  | one_edit(BatchId, DrawnEdit)
  | two_edits(BatchId, DrawnEdit, DrawnEdit)
  | edit_newest(DrawnEdit)
  | copy_batch(BatchId, ModelId)
  | copy_newest(ModelId)
  | assign(StationId, BatchId)
  | issue_key(StationId)
  | revoke_key(StationId)
  | restart

type Draws = List<Drawn> where it.size <= 24

test "the server agrees with the plain version, whatever is done to it" (draws: Draws) {
  play(draws.map(drawn => match drawn {
    :one_edit(id, only) => Action.post(id, [only.to_edit()])
    :two_edits(id, first, second) => Action.post(id, [first.to_edit(), second.to_edit()])
    :edit_newest(only) => Action.post_to_newest([only.to_edit()])
    :copy_batch(id, model_id) => Action.copy_batch(id, model_id)
    :copy_newest(model_id) => Action.copy_newest(model_id)
    :assign(id, batch_id) => Action.assign(id, batch_id)
    :issue_key(id) => Action.issue_key(id)
    :revoke_key(id) => Action.revoke_key(id)
    :restart => Action.restart
  }))
}

// Each of these patches is safe or unsafe in any order, and on any of the panels.
data Queued { by_admin: Bool, batch: BatchId, is_safe: Bool }
type Queue = List<Queued> where 16 <= it.size <= 32

test "whatever patches are waiting, everything else is answered at once" (queue: Queue) {
  with_server(() => {
    var factory = Factory()
    _ = post_engineer(factory.admin, "ann")
    (admin, ann) = (log_in("admin"), log_in("ann"))
    rewrite: List<Edit> = [replacing("display_on", command("display_on", 0x29, [0]))]
    replies = with_patches_blocked(
      () => tasks.map(
        queue,
        queued => post_patch(
          if queued.by_admin { admin } else { ann },
          queued.batch,
          if queued.is_safe { rewrite } else { [removing("display_on")] },
        ),
      ),
      () => {
        began = Clock.monotonic()
        var changed = copy factory
        for action in [Action.assign(2, 2), :revoke_key(1), :issue_key(3)] { changed.act(action) }
        changed.compare()
        expect anonymous().get("/healthz").status() == 200
        _ = post_batch(ann, add_model(ann, "TFT-320"), "week 1").int_at("id")
        expect Clock.monotonic() - began < 5s
      },
    )

    for at, queued in queue {
      expect replies[at].status() == if queued.is_safe { 201 } else { 422 }
      if queued.is_safe { _ = factory.batches[queued.batch - 1].post(rewrite) }
    }

    factory.compare_batches()
  })
}

// The patches go to each of these batches in turn.
type Round = List<BatchId> where 1 <= it.size <= 5

test "however a long queue is shared among batches, each patch gets through" (round: Round) {
  with_server(() => {
    var factory = Factory()
    admin = log_in("admin")
    ids = List.filled_by(60, n => round[n % round.size])
    rewrite: List<Edit> = [replacing("display_on", command("display_on", 0x29, [0]))]
    replies =
      with_patches_blocked(() => tasks.map(ids, id => post_patch(admin, id, rewrite)), () => {})
    expect replies.all(reply => reply.status() == 201)

    for id in ids { _ = factory.batches[id - 1].post(rewrite) }
    factory.compare_batches()
  })
}
