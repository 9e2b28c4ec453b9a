// These tests run the real server beside an empty database, on a simulated network and clock.
import json
import keys { FakeKeys, KeyChecks, Keys }
import sql
import tasks
import time
import server/db { Schema }
import server/scenarios {
  Reply, TestClient, anonymous, becomes_true, kill, move_clock, start, wait,
}
import server/test_db
import ./patch { Edit }
import ./plain
import ./samples {
  after, base, base_with, before, codes, command, delay, ili_select, nap, new_gamma, off,
  paged_base, removing, replacing, short_delays, te_on, timing, to_page, vcom, waiting,
  with_new_gamma, without,
}
import ./sequence { Byte, Milliseconds, Name, RequiredDelay, Step }
import ./vendor_pages { PageSelect }
import ./scenes/helpers/api {
  add_batch_with, add_model, add_station, assign, confirmation, fetch, log_in, patch_count,
  post_batch, post_copy, post_engineer, post_key, post_model, post_patch, post_station, refusal_in,
  set_up_batch, set_up_paged_batch, set_up_patched_batch, steps_of, with_key,
}
import ./scenes/helpers/by_hand {
  run_sql, store_model, store_patch, tamper_with, with_patches_blocked,
}

with scenarios

pub fn password_of(name: Str) -> Text { "{name} has a password" }

pub fn admin_settings(name: Str, password: Str) -> List<Text> {
  ["ADMIN_NAME={name}", "ADMIN_PASSWORD={password}"]
}

// The test database accepts any client, so its password is empty.
pub fn database_keys() -> FakeKeys { FakeKeys.with_keys([("DATABASE_URL", "".bytes)]) }

pub fn with_server(scene: fn()) { with_database(database.Migrations.steps, [], scene) }

// The server starts on an earlier version's database, which has `rows`. It has had the migrations
// up to the first that mentions `lacks`, which is a table or a column.
pub fn with_old_database(lacks: Str, rows: Sql, scene: fn()) {
  all = database.Migrations.steps
  count = all.find_where(step => step.statement().with_placeholders().contains(lacks))
    else panic("a migration adds what the old database lacks")
  with_database(all[..count], [rows], scene)
}

fn with_database(migrations: [db.Step], inserts: [Sql], scene: fn()) {
  variables = admin_settings("admin", password_of("admin"))
  with Keys, KeyChecks = database_keys() {
    test_db.run(main, migrations, settings: variables, inserts: inserts, scene)
  }
}

// ## Batches that start from another's patches

// The sample panel with its new gamma, then `writes`, and a wait of `ms` after sleep-out.
fn corrected(writes: [Step], ms: Milliseconds) -> Text {
  ending = [base()[3], delay("wake_wait", ms), base()[5]]
  json.encode(with_new_gamma()[..3] + writes + ending)
}

test "a copy has the original's edits and notes, with its own author and time" {
  with_server(() => {
    (admin, a) = set_up_patched_batch()
    ann_id = post_engineer(admin, "ann").text_at("id")
    originals = admin.get("/batches/{a}/patches")
    move_clock(1h)
    began = Clock.now()
    added = post_copy(log_in("ann"), 1, "B", a)
    expect added.status() == 201
    expect added.body == `{"id":2,"model_id":1,"name":"B","from_batch":1,"revision":2}`

    served = fetch(add_station(admin, 2))
    expect (served.text_at("batch"), served.int_at("batch_id"), served.int_at("revision"))
      == ("B", 2, 2)
    expect served.json_at("steps") == corrected([vcom()], 120)

    copied = admin.get("/batches/2/patches")
    expect copied.int_at("items.size") == 2 and copied.text_at("items.0.note") == "warmer gamma"
    for at in 0..2 {
      for field in ["revision", "edits", "note"] {
        expect copied.json_at("items.{at}.{field}") == originals.json_at("items.{at}.{field}")
      }

      expect copied.text_at("items.{at}.author") == ann_id
      accepted_at = time.parse(copied.text_at("items.{at}.accepted_at"))
      expect accepted_at is some(moment) and began <= moment <= Clock.now()
    }

    expect admin.get("/batches/{a}/patches").body == originals.body
  })
}

test "a batch and its copy go their own ways, and each can be copied again" {
  with_server(() => {
    (admin, a) = set_up_patched_batch()
    b = post_copy(admin, 1, "B", a).int_at("id")
    station = add_station(admin, b)
    expect post_patch(admin, a, waiting(150)).int_at("revision") == 3
    expect fetch(station).int_at("revision") == 2
    expect fetch(station).json_at("steps") == corrected([vcom()], 120)
    expect post_patch(admin, b, [removing("vcom")]).int_at("revision") == 3
    expect fetch(station).json_at("steps") == corrected([], 120)
    expect steps_of(admin, a) == corrected([vcom()], 150)

    c = post_copy(admin, 1, "C", b)
    expect c.int_at("revision") == 3 and steps_of(admin, c.int_at("id")) == corrected([], 120)
    expect admin.get("/batches").json_at("items")
      == `[{"id":1,"model_id":1,"name":"week 1"},{"id":2,"model_id":1,"name":"B","from_batch":1},`
        + `{"id":3,"model_id":1,"name":"C","from_batch":2}]`

    model = post_model(admin, "TFT-240B", base()[..3] + [te_on()] + base()[3..]).int_at("id")
    revised = post_copy(admin, model, "B", a)
    expect revised.int_at("revision") == 3 and revised.int_at("model_id") == model
    shown = admin.get("/batches/{revised.int_at("id")}/sequence")
    expect shown.text_at("model") == "TFT-240B"
    expect shown.json_at("steps") == corrected([vcom(), te_on()], 150)
  })
}

test "a batch has no new fields without from_batch, and can be copied when it's empty or full" {
  with_server(() => {
    admin = log_in("admin")
    d = post_batch(admin, add_model(admin, "TFT-240"), "D")
    expect (d.status(), d.body) == (201, `{"id":1,"model_id":1,"name":"D"}`)
    e = post_copy(admin, 1, "E", 1)
    expect (e.status(), e.body)
      == (201, `{"id":2,"model_id":1,"name":"E","from_batch":1,"revision":0}`)
    expect steps_of(admin, 2) == json.encode(base())

    for n in 1..=100 {
      _ = post_patch(admin, 1, [replacing("gamma", command("gamma", 0xE0, [n]))])
    }

    g = post_copy(admin, 1, "G", 1)
    expect (g.status(), g.int_at("id"), g.int_at("revision")) == (201, 3, 100)
    expect admin.get("/batches/3/sequence").json_at("steps.2.data") == "[100]"
    refused = post_patch(admin, 3, waiting(150))
    expect (refused.status(), refused.text_at("error")) == (409, "too_many_patches")
    expect admin.get("/batches/2/sequence").int_at("revision") == 0 and patch_count(admin, 2) == 0
  })
}

test "a copy from no batch, or under a taken name, makes no batch" {
  with_server(() => {
    (admin, a) = set_up_patched_batch()
    b = post_copy(admin, 1, "B", a).int_at("id")
    _ = post_patch(admin, b, [removing("vcom")])
    listed = admin.get("/batches").body

    // The next id is among these, so a batch can't be copied from itself.
    for missing in [999_999, b + 1, 0, -1] {
      expect post_copy(admin, 1, "F", missing).status() == 404
    }

    expect post_copy(admin, 99, "F", a).status() == 404
    for wrong in ["null", `"A"`, `"1"`, "1.5", "true", "[1]"] {
      refused = admin.post("/batches", `{"model_id":1,"name":"F","from_batch":` + wrong + "}")
      expect (refused.status(), refused.text_at("field")) == (400, "from_batch")
    }

    taken = post_copy(admin, 1, "B", a)
    expect (taken.status(), taken.text_at("error")) == (409, "name_taken")
    expect patch_count(admin, b) == 3 and admin.get("/batches").body == listed
    expect post_copy(admin, 1, "F", a).status() == 201
  })
}

test "a copy that doesn't suit its model is refused by the step that it broke, and makes no batch" {
  with_server(() => {
    (admin, a) = set_up_patched_batch()
    _ = post_patch(admin, a, waiting(130))
    _ = post_patch(admin, a, [before("gamma", nap())])
    listed = admin.get("/batches").body
    slower = base()[..4] + [delay("wake_wait", 150), base()[5]]
    late_gamma = without(base(), "gamma") + [base()[2]]
    longest = base() + short_delays(2_000 - base().size)
    for steps in [without(base(), "gamma"), base() + [vcom()], late_gamma, longest] {
      _ = post_model(admin, "model {admin.get("/models").int_at("items.size")}", steps)
    }

    _ = post_model(admin, "slower", slower, [RequiredDelay { after_code: 17, min_ms: 150 }])
    expect refusal_in(post_copy(admin, 2, "B", a)) == (422, "unknown_step", "gamma")
    expect refusal_in(post_copy(admin, 3, "B", a)) == (422, "name_taken", "vcom")
    expect refusal_in(post_copy(admin, 4, "B", a)) == (422, "sleep_in_after_sleep_out", "nap")
    too_long = post_copy(admin, 5, "B", a)
    expect (too_long.status(), too_long.text_at("error")) == (409, "too_many_steps")
    hasty = post_copy(admin, 6, "B", a)
    expect refusal_in(hasty) == (422, "delay_too_short", "wake_wait")
    expect hasty.text_at("message")
      == "at revision 3, wake_wait has to wait at least 150 ms after sleep_out"
    expect admin.get("/batches").body == listed

    // A taken name comes before those, and an unknown batch before that.
    expect post_batch(admin, 6, "B").status() == 201
    taken = post_copy(admin, 6, "B", a)
    expect (taken.status(), taken.text_at("error")) == (409, "name_taken")
    expect post_copy(admin, 6, "B", 99).status() == 404
  })
}

test "a copy is checked by the pages of its own model" {
  with_server(() => {
    (admin, batch) = set_up_paged_batch(without(paged_base(), "vcom"))
    expect post_patch(admin, batch, [removing("to_power")]).status() == 201
    revised = post_model(admin, "revised", paged_base(), timing(), ili_select()).int_at("id")
    expect refusal_in(post_copy(admin, revised, "B", batch)) == (422, "page_changed", "vcom")
    unpaged = post_model(admin, "unpaged", paged_base()).int_at("id")
    expect post_copy(admin, unpaged, "B", batch).status() == 201
  })
}

test "a held batch can be copied once it's mended, and a damaged one can't" {
  with_server(() => {
    (admin, held) = set_up_batch()
    store_patch(held, [before("display_on", nap())])
    expect refusal_in(post_copy(admin, 1, "B", held)) == (422, "sleep_in_after_sleep_out", "nap")
    _ = post_patch(admin, held, [removing("nap")])
    served = fetch(add_station(admin, post_copy(admin, 1, "B", held).int_at("id")))
    expect served.json_at("steps") == json.encode(base()) and served.int_at("revision") == 2

    damaged = post_batch(admin, 1, "damaged").int_at("id")
    tamper_with(damaged)
    expect refusal_in(post_copy(admin, 1, "C", damaged)) == (422, "delay_missing", "sleep_out")
    run_sql("insert into patch values ({held}, 4, '[]', '', '')")
    expect post_copy(admin, 1, "C", held).status() == 500
    expect admin.get("/batches").int_at("items.size") == 3
  })
}

test "a copy onto a dark base is held only if it has no patches, and a damaged base takes none" {
  with_server(() => {
    (admin, patched) = set_up_patched_batch()
    empty = post_batch(admin, 1, "week 2").int_at("id")
    store_model("dark", base() + [off()])
    store_model("damaged", base_with([delay("wake_wait", 119)]) + [off()])
    expect refusal_in(post_copy(admin, 2, "B", patched))
      == (422, "display_off_after_display_on", "off")
    held = post_copy(admin, 2, "B", empty).int_at("id")
    expect refusal_in(fetch(add_station(admin, held)))
      == (409, "display_off_after_display_on", "off")
    for source in [patched, empty] { expect post_copy(admin, 3, "B", source).status() == 500 }
  })
}

test "a batch from before there were copies is listed as it was, and can be copied" {
  with_old_database(lacks: "from_batch", rows: old_batch, () => {
    admin = log_in("admin")
    expect admin.get("/batches").json_at("items") == `[{"id":1,"model_id":1,"name":"week 1"}]`
    expect post_copy(admin, 1, "week 2", 1).int_at("revision") == 1
    expect steps_of(admin, 2) == json.encode([command("sleep_out", 17), command("display_on", 41)])
  })
}

const old_batch: Sql = """
  insert into panel_model (name, base) values ('TFT-240', jsonb_build_object(
    'timing', jsonb_build_array(),
    'steps', jsonb_build_array(
      jsonb_build_object('type', 'command', 'name', 'gamma', 'code', 224),
      jsonb_build_object('type', 'command', 'name', 'sleep_out', 'code', 17),
      jsonb_build_object('type', 'command', 'name', 'display_on', 'code', 41))));
  insert into batch (model_id, name) values (1, 'week 1');
  insert into patch (batch_id, revision, edits, note, author)
  values (1, 1, jsonb_build_array(jsonb_build_object('op', 'remove', 'target', 'gamma')), '', '')
  """

test "whatever fails, a copy has all of its patches or isn't made, and a retry makes just one" {
  set_time_limit(5m)
  with_server(() => {
    (admin, a) = set_up_patched_batch()
    retrying = admin.with_header("idempotency-key", "k")
    reply = simulate(() => post_copy(retrying, 1, "B", a))
    expect becomes_true(1m, () => admin.get("/batches").end is :status(200))

    // A first try whose connection went silent keeps its key this long, and a retry gets 503.
    wait(30s)
    listed = admin.get("/batches")
    is_made = listed.int_at("items.size") == 2
    expect is_made or reply.end is not :status(201)
    if is_made { expect patch_count(admin, listed.int_at("items.1.id")) == 2 }

    // A repeat gets the first answer, though the original has moved on.
    expect post_patch(admin, a, waiting(150)).status() == 201
    again = post_copy(retrying, 1, "B", a)
    expect again.int_at("revision") == if is_made { 2 } else { 3 }
    expect steps_of(admin, again.int_at("id"))
      == corrected([vcom()], if is_made { 120 } else { 150 })
    expect admin.get("/batches").int_at("items.size") == 2
  })
}

test "of several batches that ask for one name at once, one is made, with just its own patches" {
  with_server(() => {
    (admin, a) = set_up_patched_batch()
    other = post_batch(admin, 1, "week 2").int_at("id")
    _ = post_patch(admin, other, waiting(150))
    replies = simulate(only: [], () => tasks.map_index(3, i => {
      if i < 2 { post_copy(admin, 1, "B", [a, other][i]) } else { post_batch(admin, 1, "B") }
    }))

    expect replies.map(reply => reply.status()).sorted() == [201, 409, 409]
    for at, reply in replies {
      if reply.status() == 201 {
        expect patch_count(admin, reply.int_at("id")) == [2, 1, 0][at]
      }
    }
  })
}

// The copy starts a little later in each run. A reader keeps asking for the id that it will get.
test "a copy that races a patch has it whole or not at all, and is never seen half made" {
  copy_starts = 10ms * each(0..=30)
  with_server(() => {
    (admin, a) = set_up_patched_batch()
    (added, _, seen) = tasks.all(
      () => {
        wait(copy_starts)
        post_copy(admin, 1, "B", a)
      },
      () => {
        wait(150ms)
        expect post_patch(admin, a, waiting(150) + [removing("vcom")]).int_at("revision") == 3
      },
      () => tasks.map_index(20, i => {
        wait(copy_starts + 5ms * i)
        admin.get("/batches/2/sequence")
      }),
    )

    shown = admin.get("/batches/{added.int_at("id")}/sequence")
    expect shown.int_at("revision") == added.int_at("revision")
    made = (shown.int_at("revision"), shown.json_at("steps"))
    expect made == (2, corrected([vcom()], 120)) or made == (3, corrected([], 150))
    if copy_starts == 0s { expect made.0 == 2 }
    if copy_starts == 300ms { expect made.0 == 3 }
    expect seen.all(reply => reply.status() == 404 or reply.body == shown.body)
  })
}

// ## Copies to a revised model

// Two writes on page 1, and then back to the page that's `standard`.
fn pump_on_page_1(standard: Byte = 0) -> List<Step> {
  [to_page("to_1", 1), command("vcom", 83, [120]), pump(43), to_page("home", standard)][..]
    + base()[3..]
}

fn pump_on_page_4() -> List<Step> {
  pump_on_page_1()[..2] + [to_page("to_4", 4)] + pump_on_page_1()[2..]
}

fn pump(level: Byte) -> Step { command("pump", 110, [level]) }
fn vcom_reverse() -> Step { command("vcom_reverse", 85, [123]) }

fn add_paged_model(admin: TestClient, name: Str, steps: List<Step>, standard: Byte = 0) -> Int {
  post_model(admin, name, steps, [], PageSelect { ..ili_select(), standard }).int_at("id")
}

// Returns a model, and a revised one whose pump is on another page.
fn add_pump_models(admin: TestClient) -> (Int, Int) {
  original = add_paged_model(admin, "original", pump_on_page_1())
  (original, add_paged_model(admin, "revised", pump_on_page_4()))
}

fn batch_count(admin: TestClient, model: Int) -> Int {
  admin.get("/batches?model_id={model}").int_at("items.size")
}

test "a copy is refused if a write that a patch inserted would land on another page" {
  with_server(() => {
    admin = log_in("admin")
    (original, revised) = add_pump_models(admin)
    late = add_batch_with(admin, original, "late", [[before("home", vcom_reverse())]])
    refused = post_copy(admin, revised, "B", late)
    expect refusal_in(refused) == (422, "page_changed", "vcom_reverse")
    expect refused.text_at("message") == "vcom_reverse would move from page 1 to page 4"
    expect batch_count(admin, revised) == 0
      and post_copy(admin, original, "B", late).status() == 201

    early = add_batch_with(admin, original, "early", [[after("vcom", vcom_reverse())]])
    expect steps_of(admin, post_copy(admin, revised, "B", early).int_at("id"))
      == json.encode(pump_on_page_4()[..2] + [vcom_reverse()] + pump_on_page_4()[2..])
    unpaged = post_model(admin, "unpaged", pump_on_page_1(), []).int_at("id")
    expect refusal_in(post_copy(admin, unpaged, "B", early))
      == (422, "page_changed", "vcom_reverse")
  })
}

test "a copy's refusal names the earliest write to change page, in the last revision alone" {
  with_server(() => {
    admin = log_in("admin")
    (original, revised) = add_pump_models(admin)
    inserting: List<Edit> = [before("home", vcom_reverse())]
    replaced =
      add_batch_with(admin, original, "replaced", [inserting, [replacing("pump", pump(44))]])
    expect refusal_in(post_copy(admin, revised, "B", replaced)) == (422, "page_changed", "pump")

    undone = add_batch_with(admin, original, "undone", [inserting, [removing("vcom_reverse")]])
    copied = post_copy(admin, revised, "B", undone)
    expect (copied.status(), copied.int_at("revision")) == (201, 2)
    expect steps_of(admin, copied.int_at("id")) == json.encode(pump_on_page_4())
  })
}

test "for a copy, two standard pages are one page, and neither is a vendor page" {
  with_server(() => {
    (admin, unpaged) = set_up_batch()
    _ = post_patch(admin, unpaged, [before("sleep_out", te_on())])
    original = add_paged_model(admin, "original", pump_on_page_1())
    copied = post_copy(admin, original, "B", unpaged).int_at("id")
    on_16 = add_paged_model(admin, "standard 16", pump_on_page_1(16), 16)
    expect post_copy(admin, on_16, "B", copied).int_at("revision") == 1

    early = add_batch_with(admin, original, "early", [[after("vcom", vcom_reverse())]])
    refused =
      post_copy(admin, add_paged_model(admin, "standard 1", pump_on_page_1(1), 1), "B", early)
    expect refusal_in(refused) == (422, "page_changed", "vcom_reverse")
    expect refused.text_at("message") == "vcom_reverse would move from page 1 to the standard page"
  })
}

test "a copied delay or select may change page, and so may a write that no patch gave" {
  with_server(() => {
    admin = log_in("admin")
    (original, revised) = add_pump_models(admin)
    unpaged = post_model(admin, "unpaged", pump_on_page_1(), []).int_at("id")
    edits: List<Edit> = [before("home", delay("settle", 1)), before("home", to_page("to_7", 7))]
    for from in [original, unpaged] {
      batch = add_batch_with(admin, from, "A", [edits])
      for onto in [original, revised, unpaged] {
        expect post_copy(admin, onto, "from {from}", batch).status() == 201
      }
    }
  })
}

test "a damaged batch that would suit another model gets 500 there, after any other refusal" {
  with_server(() => {
    (admin, tampered) = set_up_batch()
    tamper_with(tampered)
    store_model("damaged", base_with([delay("wake_wait", 119)]))
    (bare, patched) = (add_batch_with(admin, 2, "bare", []), add_batch_with(admin, 2, "A", []))
    store_patch(patched, [removing("gamma")])

    lax = post_model(admin, "lax", base(), []).int_at("id")
    for batch in [tampered, bare, patched] {
      expect post_copy(admin, lax, "B", batch).status() == 500
    }

    expect batch_count(admin, lax) == 0
    original = add_paged_model(admin, "original", pump_on_page_1())
    expect refusal_in(post_copy(admin, original, "B", patched)) == (422, "unknown_step", "gamma")
    expect post_copy(admin, 1, "week 1", patched).status() == 409
  })
}

test "a held batch isn't damaged, so it can be copied to a model where it leaves the panel lit" {
  with_server(() => {
    admin = log_in("admin")
    late_gamma = post_model(admin, "late", without(base(), "gamma") + [base()[2]]).int_at("id")
    held = add_batch_with(admin, late_gamma, "A", [])
    store_patch(held, [before("gamma", nap())])
    expect admin.get("/batches/{held}/sequence").status() == 409
    expect post_copy(admin, add_model(admin, "TFT-240"), "B", held).status() == 201
  })
}

test "a repeat of a copy gets its first answer, though the batch could no longer be copied" {
  with_server(() => {
    admin = log_in("admin")
    (original, revised) = add_pump_models(admin)
    (batch, retrying) =
      (add_batch_with(admin, original, "A", []), admin.with_header("idempotency-key", "k"))
    first = post_copy(retrying, revised, "B", batch)
    expect post_patch(admin, batch, [before("home", vcom_reverse())]).status() == 201
    expect first.status() == 201 and post_copy(retrying, revised, "B", batch).body == first.body
  })
}

fn add_revised_model(admin: TestClient, name: Str, changed: [Step]) -> Int {
  post_model(admin, name, base_with(changed)).int_at("id")
}

// Its table requires the 200 ms that it waits after sleep-out.
fn add_strict_model(admin: TestClient) -> Int {
  rows = [timing()[0], RequiredDelay { after_code: 17, min_ms: 200 }]
  post_model(admin, "strict", base_with([delay("wake_wait", 200)]), rows).int_at("id")
}

test "a copy is refused if it would change or drop a step that the revised base changed" {
  with_server(() => {
    admin = log_in("admin")
    model = add_model(admin, "TFT-240")
    batch = add_batch_with(admin, model, "A", [waiting(150), [replacing("gamma", new_gamma())]])
    for ms in [200, 130] {
      onto = add_revised_model(admin, "{ms} ms", [delay("wake_wait", ms)])
      expect refusal_in(post_copy(admin, onto, "B", batch)) == (422, "base_differs", "wake_wait")
      expect batch_count(admin, onto) == 0
    }

    changed = [delay("wake_wait", 200), command("gamma", 225, [1, 2, 3, 4, 5])]
    both = add_revised_model(admin, "both", changed)
    for from in [batch, add_batch_with(admin, model, "no gamma", [[removing("gamma")]])] {
      expect refusal_in(post_copy(admin, both, "B", from)) == (422, "base_differs", "gamma")
    }

    expect refusal_in(post_copy(admin, add_strict_model(admin), "B", batch))
      == (422, "delay_too_short", "wake_wait")
    slow_reset = add_revised_model(admin, "slow reset", [delay("reset_wait", 10)])
    expect steps_of(admin, post_copy(admin, slow_reset, "B", batch).int_at("id"))
      == json.encode(base_with([delay("reset_wait", 10), new_gamma(), delay("wake_wait", 150)]))
  })
}

test "a copy may end on the revised base's own step, and a posted patch may then change it" {
  with_server(() => {
    admin = log_in("admin")
    batch = add_batch_with(admin, add_model(admin, "TFT-240"), "A", [waiting(150), waiting(200)])
    slower = add_revised_model(admin, "slower", [delay("wake_wait", 200)])
    copied = post_copy(admin, slower, "B", batch)
    expect (copied.status(), copied.int_at("revision")) == (201, 2)
    expect post_patch(admin, copied.int_at("id"), waiting(150)).status() == 201
    expect refusal_in(post_copy(admin, add_strict_model(admin), "B", batch))
      == (422, "delay_too_short", "wake_wait")
  })
}

test "a write that changes page is given before an earlier step that the base changed" {
  with_server(() => {
    admin = log_in("admin")
    batch = add_batch_with(admin, add_paged_model(admin, "original", pump_on_page_1()), "A", [
      [replacing("vcom", command("vcom", 83, [121])), before("home", vcom_reverse())],
    ])
    steps = pump_on_page_4()[..1] + [command("vcom", 83, [100])] + pump_on_page_4()[2..]
    expect refusal_in(post_copy(admin, add_paged_model(admin, "revised", steps), "B", batch))
      == (422, "page_changed", "vcom_reverse")
  })
}

// ## Patches that are slow

test "a station doesn't wait for a queue of patches to another model" {
  with_server(() => {
    (admin, batch) = set_up_batch()
    other = post_batch(admin, add_model(admin, "TFT-320"), "week 1").int_at("id")
    station = add_station(admin, other)
    replies = with_patches_blocked(
      () => tasks.map_index(20, _ => post_patch(admin, batch, [replacing("gamma", new_gamma())])),
      () => {
        asked = Clock.monotonic()
        expect fetch(station).json_at("steps") == json.encode(base())
        expect Clock.monotonic() - asked < 1s
      },
    )
    expect replies.map(reply => reply.int_at("revision")).sorted() == List.filled_by(20, i => i + 1)
  })
}

test "a copy doesn't wait for a queue of patches to the batch that it copies" {
  with_server(() => {
    (admin, batch) = set_up_patched_batch()
    replies = with_patches_blocked(
      () => tasks.map_index(20, _ => post_patch(admin, batch, waiting(150))),
      () => {
        asked = Clock.monotonic()
        expect post_copy(admin, 1, "B", batch).int_at("revision") == 2
        expect Clock.monotonic() - asked < 1s
      },
      at_lock: true,
    )
    expect replies.all(reply => reply.status() == 201)
    expect patch_count(admin, batch) == 22 and patch_count(admin, 2) == 2
  })
}

test "a patch isn't crowded out by the ones that queue behind it" {
  with_server(() => {
    (admin, batch) = set_up_batch()
    replies = with_patches_blocked(
      () => tasks.map_index(60, _ => post_patch(admin, batch, [replacing("gamma", new_gamma())])),
      () => {},
    )
    expect replies.all(reply => reply.status() == 201)
  })
}

test "a patch that's waiting isn't saved once its author is disabled" {
  with_server(() => {
    (admin, batch) = set_up_batch()
    ann_id = post_engineer(admin, "ann").text_at("id")
    posters = [admin, admin, log_in("ann")]
    replies = with_patches_blocked(
      () => tasks.map_index(3, i => {
        wait(1s * i)
        post_patch(posters[i], batch, [replacing("gamma", new_gamma())])
      }),
      () => { expect admin.delete("/engineers/{ann_id}").status() == 204 },
    )
    expect replies.map(reply => reply.status()) == [201, 201, 401]
    expect patch_count(admin, batch) == 2
  })
}

test "retries that wait beside their first try don't apply it again" {
  with_server(() => {
    (admin, batch) = set_up_batch()
    retrying = admin.with_header("idempotency-key", "k")
    replies = with_patches_blocked(
      () => tasks.map_index(4, _ => post_patch(retrying, batch, [replacing("gamma", new_gamma())])),
      () => {},
    )
    expect replies.all(reply => reply.status() == 201 and reply.body == `{"revision":1}`)
    expect post_patch(retrying, batch, [removing("gamma")]).text_at("error") == "key_reused"
    expect patch_count(admin, batch) == 1
  })
}

test "a patch that gets no turn in 20 s is told to try again, and isn't saved" {
  with_server(() => {
    (admin, batch) = set_up_batch()
    replies = with_patches_blocked(
      () => tasks.map_index(3, _ => post_patch(admin, batch, [replacing("gamma", new_gamma())])),
      () => wait(17s),
    )
    expect replies.map(reply => reply.status()).sorted() == [201, 201, 503]
    expect replies.all(reply => reply.status() == 201 or reply.contains("retry-after"))
    expect patch_count(admin, batch) == 2
  })
}

// ## The server against a plain version

// These give different answers to one patch. The third has no timing rows at all, and the last
// has its gamma on a vendor page.
fn panels() -> List<plain.Panel> {
  slow_timing = [
    RequiredDelay { after_code: 0x11, min_ms: 150 },
    RequiredDelay { after_code: 0xE0, min_ms: 120 },
    RequiredDelay { after_code: 0x11, min_ms: 5 },
  ]
  slow_steps = [
    command("sleep_out", 0x11),
    delay("wake_wait", 150),
    command("gamma", 0xE0, [1]),
    delay("gamma_wait", 120),
    command("display_on", 0x29),
  ]
  paged_steps = [to_page("to_gamma", 1), command("gamma", 0xE0, [1]), to_page("to_standard", 0)]
  paged_timing = [RequiredDelay { after_code: 0x29, page: 1, min_ms: 150 }]
  [
    plain.Panel { name: "TFT-240", steps: base(), timing: timing() },
    plain.Panel { name: "OLED-128", steps: slow_steps, timing: slow_timing },
    plain.Panel { name: "LCD-16", steps: base()[2..], timing: [] },
    plain.Panel {
      name: "ILI",
      steps: paged_steps[..] + base()[3..],
      timing: timing() + paged_timing,
      page_select: ili_select(),
    },
  ]
}

// The server, and what it should hold. A row's id is one more than its index here.
data Factory {
  admin: TestClient,
  batches: List<plain.Batch> = [],
  stations: List<Station> = [],
  ended_keys: List<Reply> = [],
}

// `key` is the reply that issued it.
data Station { batch_id: Int, key: Reply? = none }

// No row has the id of the one that it refers to, so a statement that mixes them up gets caught.
const model_ids = [2, 1, 2, 3, 4]
const first_batch_ids = [3, 4, 1]

fn Factory.new() -> Factory {
  var factory = Factory { admin: log_in("admin") }
  for at, panel in panels() {
    expect post_model(factory.admin, panel.name, panel.steps, panel.timing, panel.page_select)
        .int_at("id")
      == at + 1
  }

  for at, model_id in model_ids {
    name = "week {at + 1}"
    panel = panels()[model_id - 1]
    expect post_batch(factory.admin, model_id, name).int_at("id") == at + 1
    factory.batches.push(plain.Batch { name, panel, steps: panel.steps })
  }

  for at, batch_id in first_batch_ids {
    expect post_station(factory.admin, "line {at + 1}", batch_id).int_at("id") == at + 1
    factory.stations.push(Station { batch_id, key: post_key("admin", at + 1) })
  }

  factory
}

type BatchId = Int where 1 <= it <= 5
type ModelId = Int where 1 <= it <= 4
type StationId = Int where 1 <= it <= 3

type Action =
  | post(BatchId, List<Edit>)
  | post_to_newest(List<Edit>)
  | copy_batch(BatchId, onto: ModelId)
  | copy_newest(onto: ModelId)
  | assign(StationId, BatchId)
  | issue_key(StationId)
  | revoke_key(StationId)
  | restart

fn Factory.act(edit self, action: Action) {
  match action {
    :post(id, edits) => @post(id, edits)
    :post_to_newest(edits) => @post(@batches.size, edits)
    :copy_batch(id, model_id) => @copy_batch(id, model_id)
    :copy_newest(model_id) => @copy_batch(@batches.size, model_id)
    :assign(id, batch_id) => {
      expect assign(@admin, id, batch_id).status() == 204
      @stations[id - 1].batch_id = batch_id
    }
    :issue_key(id) => {
      @end_key(id)

      // Logging in for each key would in the end push out this session.
      @stations[id - 1].key = @admin.post("/stations/{id}/key", confirmation("admin"))
    }
    :revoke_key(id) => {
      expect @admin.delete("/stations/{id}/key").status() == 204
      @end_key(id)
    }
    :restart => {
      kill()
      start([])
    }
  }
}

fn Factory.post(edit self, id: Int, edits: List<Edit>) {
  allowed = @batches[id - 1].post(edits)
  expect_verdict(post_patch(@admin, id, edits), allowed, @batches[id - 1])
}

fn Factory.copy_batch(edit self, from_batch: Int, model_id: ModelId) {
  (name, panel) = ("week {@batches.size + 1}", panels()[model_id - 1])
  var batch = plain.Batch { name, panel, steps: panel.steps, from_batch }
  allowed = batch.copy_from(@batches[from_batch - 1])
  expect_verdict(post_copy(@admin, model_id, name, from_batch), allowed, batch)
  if allowed.is_empty() { @batches.push(batch) }
}

fn expect_verdict(reply: Reply, allowed: [plain.Refused], batch: plain.Batch) {
  expect reply.status() == if allowed.is_empty() { 201 } else { 422 }
  if allowed.is_empty() {
    expect reply.int_at("revision") == batch.history.size
  } else {
    expect allowed.has(plain.Refused { error: reply.text_at("error"), step: reply.text_at("step") })
  }
}

fn Factory.end_key(edit self, id: StationId) {
  if @stations[id - 1].key.take() is some(key) { @ended_keys.push(key) }
}

fn Factory.sequence_json(self, id: Int) -> Text {
  batch = @batches[id - 1]
  var body = json.object()
    .put("model", batch.panel.name)
    .put("batch", batch.name)
    .put("batch_id", id)
    .put("revision", batch.history.size)
    .put("steps", batch.steps)
    .put("timing", batch.panel.timing)
  if batch.panel.page_select is some(select) { body = body.put("page_select", select) }
  body.finish()
}

// This also fills the cache, so the next patch has an entry to end.
fn Factory.compare_batches(self) {
  for at, batch in @batches {
    expect @admin.get("/batches/{at + 1}/sequence").body == @sequence_json(at + 1)
    listed = @admin.get("/batches/{at + 1}/patches")
    expect listed.int_at("items.size") == batch.history.size
    for done, edits in batch.history {
      expect listed.int_at("items.{done}.revision") == done + 1
      expect listed.json_at("items.{done}.edits") == json.encode(edits)
    }
  }
}

fn Factory.compare_stations(self) {
  listed = @admin.get("/stations")
  for at, station in @stations {
    expect listed.int_at("items.{at}.batch_id") == station.batch_id
    shown = @admin.get("/stations/{at + 1}/key")
    if station.key is some(key) {
      expect fetch(with_key(key)).body == @sequence_json(station.batch_id)
      expect shown.text_at("id") == key.text_at("id") and shown.text_at("label") == "line {at + 1}"
    } else {
      expect shown.status() == 404
    }
  }

  for key in @ended_keys { expect fetch(with_key(key)).status() == 401 }
}

fn Factory.compare(self) {
  @compare_batches()
  @compare_stations()
}

fn play(actions: [Action]) {
  with_server(() => {
    var factory = Factory()
    factory.compare()
    for action in actions {
      factory.act(action)
      factory.compare()
    }

    for at, panel in panels() {
      shown = factory.admin.get("/models/{at + 1}")
      expect shown.text_at("name") == panel.name
      expect shown.json_at("steps") == json.encode(panel.steps)
      expect shown.json_at("timing") == json.encode(panel.timing)
      listed = factory.admin.get("/batches?model_id={at + 1}")
      expect json.parse(listed.body).at("items").items().map(row => row.at("from_batch").opt_int())
        == factory.batches.filter(batch => batch.panel == panel).map(batch => batch.from_batch)
    }
  })
}

test "each batch is checked against its own model's table, and has only its own patches" {
  var actions = List<Action>()
  for change in [
    replacing("wake_wait", delay("wake_wait", 120)),
    removing("wake_wait"),
    removing("gamma"),
  ] {
    for id in 1..=5 { actions.push(:post(id, [change])) }
  }

  play(actions + [:restart])
}

test "each model takes a copy just if the plain version does, and copies are patched apart" {
  onto: ModelId = each(1..=4)
  play([
    :post(2, [before("gamma", nap())]),  // On the second model, that's after sleep-out.
    :copy_batch(2, onto),
    :post(2, [removing("nap")]),
    :copy_batch(2, onto),
    :post_to_newest([replacing("gamma", new_gamma())]),
    :post(2, waiting(130)),
    :copy_newest(1),
    :copy_batch(2, onto),
    :post(5, [before("gamma", command("r11", 17))]),  // That's only a register on a vendor page.
    :copy_batch(5, onto),
    :restart,
  ])
}

test "moving a station, or ending its key, leaves the other stations alone" {
  play([
    :assign(2, 2),
    :post(2, [removing("gamma")]),
    :issue_key(2),
    :revoke_key(2),
    :issue_key(2),
    :restart,
  ])
}

test "a station's key can be replaced many times" { play(List.filled(24, Action.issue_key(3))) }

// A late reset is only held where it needs no delay. Elsewhere it fails the older checks.
test "whatever command was stored, and wherever, a station gets what the plain version says" {
  panel = panels()[each(0..4)]
  with_server(() => {
    admin = log_in("admin")
    model = post_model(admin, panel.name, panel.steps, panel.timing, panel.page_select).int_at("id")
    station = add_station(admin, post_batch(admin, model, "first").int_at("id"))
    for target in panel.steps {
      for code in codes {
        batch = post_batch(admin, model, "{code} after {target.name()}").int_at("id")
        change = after(target.name(), command("stored", code))
        store_patch(batch, [change])
        _ = assign(admin, 1, batch)
        for reply in [fetch(station), admin.get("/batches/{batch}/sequence")] {
          match panel.answer_with(change) {
            :served(steps) => { expect reply.json_at("steps") == json.encode(steps) }
            :held(why) => { expect refusal_in(reply) == (409, why.error, why.step) }
            :damaged => { expect reply.status() == 500 }
          }
        }
      }
    }
  })
}

// With so few names and values, drawn edits often meet each other and the timing rows' edges.
type Word = gamma | sleep_out | wake_wait | display_on | extra
type NewName = targets | extra | spare

type Content =
  | write(u8)
  | reset
  | gamma
  | sleep_in
  | sleep_out
  | display_off
  | display_on
  | select(is_standard: Bool)
  | wait(Length)

table Length | ms: Milliseconds {
  brief      | 119
  usual      | 120
  long       | 150
}

type Op = replace | insert_before | insert_after | remove
data DrawnEdit { op: Op, target: Word, name: NewName, content: Content }

fn DrawnEdit.to_edit(self) -> Edit {
  target: Name = @target.name
  name: Name = if @name is :targets { target } else { @name.name }
  step = match @content {
    :write(value) => command(name, 0xB0, [value])
    :reset => command(name, 0x01)
    :gamma => command(name, 0xE0)
    :sleep_in => command(name, 0x10)
    :sleep_out => command(name, 0x11)
    :display_off => command(name, 0x28)
    :display_on => command(name, 0x29)
    :select(is_standard) => to_page(name, if is_standard { 0 } else { 1 })
    :wait(length) => delay(name, length.ms)
  }

  match @op {
    :replace => replacing(target, step)
    :insert_before => before(target, step)
    :insert_after => after(target, step)
    :remove => removing(target)
  }
}

type Drawn =
  | one_edit(BatchId, DrawnEdit)
  | two_edits(BatchId, DrawnEdit, DrawnEdit)
  | edit_newest(DrawnEdit)
  | copy_batch(BatchId, ModelId)
  | copy_newest(ModelId)
  | assign(StationId, BatchId)
  | issue_key(StationId)
  | revoke_key(StationId)
  | restart

type Draws = List<Drawn> where it.size <= 24

test "the server agrees with the plain version, whatever is done to it" (draws: Draws) {
  play(draws.map(drawn => match drawn {
    :one_edit(id, only) => Action.post(id, [only.to_edit()])
    :two_edits(id, first, second) => Action.post(id, [first.to_edit(), second.to_edit()])
    :edit_newest(only) => Action.post_to_newest([only.to_edit()])
    :copy_batch(id, model_id) => Action.copy_batch(id, model_id)
    :copy_newest(model_id) => Action.copy_newest(model_id)
    :assign(id, batch_id) => Action.assign(id, batch_id)
    :issue_key(id) => Action.issue_key(id)
    :revoke_key(id) => Action.revoke_key(id)
    :restart => Action.restart
  }))
}

// Each of these patches is safe or unsafe in any order, and on any of the panels.
data Queued { by_admin: Bool, batch: BatchId, is_safe: Bool }
type Queue = List<Queued> where 16 <= it.size <= 32

test "whatever patches are waiting, everything else is answered at once" (queue: Queue) {
  with_server(() => {
    var factory = Factory()
    _ = post_engineer(factory.admin, "ann")
    (admin, ann) = (log_in("admin"), log_in("ann"))
    rewrite: List<Edit> = [replacing("display_on", command("display_on", 0x29, [0]))]
    replies = with_patches_blocked(
      () => tasks.map(
        queue,
        queued => post_patch(
          if queued.by_admin { admin } else { ann },
          queued.batch,
          if queued.is_safe { rewrite } else { [removing("display_on")] },
        ),
      ),
      () => {
        began = Clock.monotonic()
        var changed = copy factory
        for action in [Action.assign(2, 2), :revoke_key(1), :issue_key(3)] { changed.act(action) }
        changed.compare()
        expect anonymous().get("/healthz").status() == 200
        _ = post_batch(ann, add_model(ann, "TFT-320"), "week 1").int_at("id")
        expect Clock.monotonic() - began < 5s
      },
    )

    for at, queued in queue {
      expect replies[at].status() == if queued.is_safe { 201 } else { 422 }
      if queued.is_safe { _ = factory.batches[queued.batch - 1].post(rewrite) }
    }

    factory.compare_batches()
  })
}

// The patches go to each of these batches in turn.
type Round = List<BatchId> where 1 <= it.size <= 5

test "however a long queue is shared among batches, each patch gets through" (round: Round) {
  with_server(() => {
    var factory = Factory()
    admin = log_in("admin")
    ids = List.filled_by(60, n => round[n % round.size])
    rewrite: List<Edit> = [replacing("display_on", command("display_on", 0x29, [0]))]
    replies =
      with_patches_blocked(() => tasks.map(ids, id => post_patch(admin, id, rewrite)), () => {})
    expect replies.all(reply => reply.status() == 201)

    for id in ids { _ = factory.batches[id - 1].post(rewrite) }
    factory.compare_batches()
  })
}
