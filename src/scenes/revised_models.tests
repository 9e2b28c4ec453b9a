// A copy to another model is compared with its source.
import json
import server/scenarios { TestClient }
import /src/main { with_server }
import /src/patch { Edit }
import /src/samples {
  after, base, base_with, before, command, delay, ili_select, nap, new_gamma, removing, replacing,
  te_on, timing, to_page, vcom, waiting, without,
}
import /src/sequence { Byte, Step }
import /src/timing_table { RequiredDelay }
import /src/vendor_pages { PageSelect }
import ./helpers/api {
  add_batch_with, add_model, log_in, post_batch, post_copy, post_model, post_patch, refusal_in,
  set_up_batch, steps_of,
}
import ./helpers/by_hand { store_model, store_patch, tamper_with }

with scenarios

// Two writes on page 1, and then back to the page that's `standard`.
fn pump_on_page_1(standard: Byte = 0) -> List<Step> {
  [to_page("to_1", 1), command("vcom", 83, [120]), pump(43), to_page("home", standard)][..]
    + base()[3..]
}

fn pump_on_page_4() -> List<Step> {
  pump_on_page_1()[..2] + [to_page("to_4", 4)] + pump_on_page_1()[2..]
}

fn pump(level: Byte) -> Step { command("pump", 110, [level]) }
fn vcom_reverse() -> Step { command("vcom_reverse", 85, [123]) }

fn add_paged_model(admin: TestClient, name: Str, steps: List<Step>, standard: Byte = 0) -> Int {
  post_model(admin, name, steps, [], PageSelect { ..ili_select(), standard }).int_at("id")
}

// Returns a model, and a revised one whose pump is on another page.
fn add_pump_models(admin: TestClient) -> (Int, Int) {
  original = add_paged_model(admin, "original", pump_on_page_1())
  (original, add_paged_model(admin, "revised", pump_on_page_4()))
}

fn batch_count(admin: TestClient, model: Int) -> Int {
  admin.get("/batches?model_id={model}").int_at("items.size")
}

test "a copy is refused if a write that a patch inserted would land on another page" {
  with_server(() => {
    admin = log_in("admin")
    (original, revised) = add_pump_models(admin)
    late = add_batch_with(admin, original, "late", [[before("home", vcom_reverse())]])
    refused = post_copy(admin, revised, "B", late)
    expect refusal_in(refused) == (422, "page_changed", "vcom_reverse")
    expect refused.text_at("message") == "vcom_reverse would move from page 1 to page 4"
    expect batch_count(admin, revised) == 0
      and post_copy(admin, original, "B", late).status() == 201

    early = add_batch_with(admin, original, "early", [[after("vcom", vcom_reverse())]])
    expect steps_of(admin, post_copy(admin, revised, "B", early).int_at("id"))
      == json.encode(pump_on_page_4()[..2] + [vcom_reverse()] + pump_on_page_4()[2..])
    unpaged = post_model(admin, "unpaged", pump_on_page_1(), []).int_at("id")
    expect refusal_in(post_copy(admin, unpaged, "B", early))
      == (422, "page_changed", "vcom_reverse")
  })
}

test "a copy's refusal names the earliest write to change page, in the last revision alone" {
  with_server(() => {
    admin = log_in("admin")
    (original, revised) = add_pump_models(admin)
    inserting: List<Edit> = [before("home", vcom_reverse())]
    replaced =
      add_batch_with(admin, original, "replaced", [inserting, [replacing("pump", pump(44))]])
    expect refusal_in(post_copy(admin, revised, "B", replaced)) == (422, "page_changed", "pump")

    undone = add_batch_with(admin, original, "undone", [inserting, [removing("vcom_reverse")]])
    copied = post_copy(admin, revised, "B", undone)
    expect (copied.status(), copied.int_at("revision")) == (201, 2)
    expect steps_of(admin, copied.int_at("id")) == json.encode(pump_on_page_4())
  })
}

test "for a copy, two standard pages are one page, and neither is a vendor page" {
  with_server(() => {
    (admin, unpaged) = set_up_batch()
    _ = post_patch(admin, unpaged, [before("sleep_out", te_on())])
    original = add_paged_model(admin, "original", pump_on_page_1())
    copied = post_copy(admin, original, "B", unpaged).int_at("id")
    on_16 = add_paged_model(admin, "standard 16", pump_on_page_1(16), 16)
    expect post_copy(admin, on_16, "B", copied).int_at("revision") == 1

    early = add_batch_with(admin, original, "early", [[after("vcom", vcom_reverse())]])
    refused =
      post_copy(admin, add_paged_model(admin, "standard 1", pump_on_page_1(1), 1), "B", early)
    expect refusal_in(refused) == (422, "page_changed", "vcom_reverse")
    expect refused.text_at("message") == "vcom_reverse would move from page 1 to the standard page"
  })
}

test "only a copy's refusal calls the standard page that, and a patch's gives its number" {
  (to_1, home) = (command("to_1", 255, [1]), command("home", 255, [0]))
  steps = base()[..2] + [to_1, base()[2], home] + base()[3..]
  select = PageSelect { code: 255, standard: 0 }
  with_server(() => {
    admin = log_in("admin")
    batch = add_batch_with(admin, add_model(admin, "TFT-240"), "A", [[after("gamma", te_on())]])
    paged = post_model(admin, "paged", steps, timing(), select).int_at("id")
    copied = post_copy(admin, paged, "B", batch)
    expect refusal_in(copied) == (422, "page_changed", "te_on")
    expect copied.text_at("message") == "te_on would move from the standard page to page 1"

    posted = post_patch(admin, post_batch(admin, paged, "B").int_at("id"), [removing("to_1")])
    expect refusal_in(posted) == (422, "page_changed", "gamma")
    expect posted.text_at("message") == "gamma would move from page 1 to page 0"
  })
}

test "a copied delay or select may change page, and so may a write that no patch gave" {
  with_server(() => {
    admin = log_in("admin")
    (original, revised) = add_pump_models(admin)
    unpaged = post_model(admin, "unpaged", pump_on_page_1(), []).int_at("id")
    edits: List<Edit> = [before("home", delay("settle", 1)), before("home", to_page("to_7", 7))]
    for from in [original, unpaged] {
      batch = add_batch_with(admin, from, "A", [edits])
      for onto in [original, revised, unpaged] {
        expect post_copy(admin, onto, "from {from}", batch).status() == 201
      }
    }
  })
}

test "a damaged batch that would suit another model gets 500 there, after any other refusal" {
  with_server(() => {
    (admin, tampered) = set_up_batch()
    tamper_with(tampered)
    store_model("damaged", base_with([delay("wake_wait", 119)]))
    (bare, patched) = (add_batch_with(admin, 2, "bare", []), add_batch_with(admin, 2, "A", []))
    store_patch(patched, [removing("gamma")])

    lax = post_model(admin, "lax", base(), []).int_at("id")
    for batch in [tampered, bare, patched] {
      expect post_copy(admin, lax, "B", batch).status() == 500
    }

    expect batch_count(admin, lax) == 0
    original = add_paged_model(admin, "original", pump_on_page_1())
    expect refusal_in(post_copy(admin, original, "B", patched)) == (422, "unknown_step", "gamma")
    expect post_copy(admin, 1, "week 1", patched).status() == 409
  })
}

test "a held batch isn't damaged, so it can be copied to a model where it leaves the panel lit" {
  with_server(() => {
    admin = log_in("admin")
    late_gamma = post_model(admin, "late", without(base(), "gamma") + [base()[2]]).int_at("id")
    held = add_batch_with(admin, late_gamma, "A", [])
    store_patch(held, [before("gamma", nap())])
    expect admin.get("/batches/{held}/sequence").status() == 409
    expect post_copy(admin, add_model(admin, "TFT-240"), "B", held).status() == 201
  })
}

test "a repeat of a copy gets its first answer, though the batch could no longer be copied" {
  with_server(() => {
    admin = log_in("admin")
    (original, revised) = add_pump_models(admin)
    (batch, retrying) =
      (add_batch_with(admin, original, "A", []), admin.with_header("idempotency-key", "k"))
    first = post_copy(retrying, revised, "B", batch)
    expect post_patch(admin, batch, [before("home", vcom_reverse())]).status() == 201
    expect first.status() == 201 and post_copy(retrying, revised, "B", batch).body == first.body
  })
}

fn add_revised_model(admin: TestClient, name: Str, changed: [Step]) -> Int {
  post_model(admin, name, base_with(changed)).int_at("id")
}

// Its table requires the 200 ms that it waits after sleep-out.
fn add_strict_model(admin: TestClient) -> Int {
  rows = [timing()[0], RequiredDelay { after_code: 17, min_ms: 200 }]
  post_model(admin, "strict", base_with([delay("wake_wait", 200)]), rows).int_at("id")
}

test "a copy is refused if it would change or drop a step that the revised base changed" {
  with_server(() => {
    admin = log_in("admin")
    model = add_model(admin, "TFT-240")
    batch = add_batch_with(admin, model, "A", [waiting(150), [replacing("gamma", new_gamma())]])
    for ms in [200, 130] {
      onto = add_revised_model(admin, "{ms} ms", [delay("wake_wait", ms)])
      expect refusal_in(post_copy(admin, onto, "B", batch)) == (422, "base_differs", "wake_wait")
      expect batch_count(admin, onto) == 0
    }

    changed = [delay("wake_wait", 200), command("gamma", 225, [1, 2, 3, 4, 5])]
    both = add_revised_model(admin, "both", changed)
    for from in [batch, add_batch_with(admin, model, "no gamma", [[removing("gamma")]])] {
      expect refusal_in(post_copy(admin, both, "B", from)) == (422, "base_differs", "gamma")
    }

    expect refusal_in(post_copy(admin, add_strict_model(admin), "B", batch))
      == (422, "delay_too_short", "wake_wait")
    slow_reset = add_revised_model(admin, "slow reset", [delay("reset_wait", 10)])
    expect steps_of(admin, post_copy(admin, slow_reset, "B", batch).int_at("id"))
      == json.encode(base_with([delay("reset_wait", 10), new_gamma(), delay("wake_wait", 150)]))
  })
}

test "a copy may end on the revised base's own step, and a posted patch may then change it" {
  with_server(() => {
    admin = log_in("admin")
    batch = add_batch_with(admin, add_model(admin, "TFT-240"), "A", [waiting(150), waiting(200)])
    slower = add_revised_model(admin, "slower", [delay("wake_wait", 200)])
    copied = post_copy(admin, slower, "B", batch)
    expect (copied.status(), copied.int_at("revision")) == (201, 2)
    expect post_patch(admin, copied.int_at("id"), waiting(150)).status() == 201
    expect refusal_in(post_copy(admin, add_strict_model(admin), "B", batch))
      == (422, "delay_too_short", "wake_wait")
  })
}

test "a copy can't rename a revised step, or put it back on the base that it replaced" {
  with_server(() => {
    admin = log_in("admin")
    model = add_model(admin, "TFT-240")
    slower = add_revised_model(admin, "slower", [delay("wake_wait", 200)])
    renamed = add_batch_with(admin, model, "A", [[replacing("wake_wait", delay("long_wait", 200))]])
    copied = post_copy(admin, slower, "C", add_batch_with(admin, model, "B", [waiting(200)]))
    expect copied.status() == 201

    for (onto, source) in [(slower, renamed), (model, copied.int_at("id"))] {
      refused = post_copy(admin, onto, "D", source)
      expect refusal_in(refused) == (422, "base_differs", "wake_wait")
      expect refused.text_at("message")
        == "the two bases differ in wake_wait, and the patches would change or remove it"
    }
  })
}

test "a copy has a write twice if the revised base has it under another name" {
  vcom_set = command("vcom_set", 197, [64])
  with_server(() => {
    admin = log_in("admin")
    batch = add_batch_with(admin, add_model(admin, "TFT-240"), "A", [[before("sleep_out", vcom())]])
    revised = post_model(admin, "revised", base()[..3] + [vcom_set] + base()[3..]).int_at("id")
    copied = post_copy(admin, revised, "B", batch)
    expect copied.status() == 201
    expect steps_of(admin, copied.int_at("id"))
      == json.encode(base()[..3] + [vcom_set, vcom()] + base()[3..])
  })
}

test "a write that changes page is given before an earlier step that the base changed" {
  with_server(() => {
    admin = log_in("admin")
    batch = add_batch_with(admin, add_paged_model(admin, "original", pump_on_page_1()), "A", [
      [replacing("vcom", command("vcom", 83, [121])), before("home", vcom_reverse())],
    ])
    steps = pump_on_page_4()[..1] + [command("vcom", 83, [100])] + pump_on_page_4()[2..]
    expect refusal_in(post_copy(admin, add_paged_model(admin, "revised", steps), "B", batch))
      == (422, "page_changed", "vcom_reverse")
  })
}
