// Batches that start from another's patches.
import json
import sql
import tasks
import time
import server/scenarios { becomes_true, move_clock, wait }
import /src/main { with_old_database, with_server }
import /src/samples {
  base, base_with, before, command, delay, ili_select, nap, off, paged_base, removing, replacing,
  short_delays, te_on, timing, vcom, waiting, with_new_gamma, without,
}
import /src/sequence { Milliseconds, Step }
import /src/timing_table { RequiredDelay }
import ./helpers/api {
  add_model, add_station, fetch, log_in, patch_count, post_batch, post_copy, post_engineer,
  post_model, post_patch, refusal_in, set_up_batch, set_up_paged_batch, set_up_patched_batch,
  steps_of,
}
import ./helpers/by_hand { run_sql, store_model, store_patch, tamper_with }

with scenarios

// The sample panel with its new gamma, then `writes`, and a wait of `ms` after sleep-out.
fn corrected(writes: [Step], ms: Milliseconds) -> Text {
  ending = [base()[3], delay("wake_wait", ms), base()[5]]
  json.encode(with_new_gamma()[..3] + writes + ending)
}

test "a copy has the original's edits and notes, with its own author and time" {
  with_server(() => {
    (admin, a) = set_up_patched_batch()
    ann_id = post_engineer(admin, "ann").text_at("id")
    originals = admin.get("/batches/{a}/patches")
    move_clock(1h)
    began = Clock.now()
    added = post_copy(log_in("ann"), 1, "B", a)
    expect added.status() == 201
    expect added.body == `{"id":2,"model_id":1,"name":"B","from_batch":1,"revision":2}`

    served = fetch(add_station(admin, 2))
    expect (served.text_at("batch"), served.int_at("batch_id"), served.int_at("revision"))
      == ("B", 2, 2)
    expect served.json_at("steps") == corrected([vcom()], 120)

    copied = admin.get("/batches/2/patches")
    expect copied.int_at("items.size") == 2 and copied.text_at("items.0.note") == "warmer gamma"
    for at in 0..2 {
      for field in ["revision", "edits", "note"] {
        expect copied.json_at("items.{at}.{field}") == originals.json_at("items.{at}.{field}")
      }

      expect copied.text_at("items.{at}.author") == ann_id
      accepted_at = time.parse(copied.text_at("items.{at}.accepted_at"))
      expect accepted_at is some(moment) and began <= moment <= Clock.now()
    }

    expect admin.get("/batches/{a}/patches").body == originals.body
  })
}

test "a batch and its copy go their own ways, and each can be copied again" {
  with_server(() => {
    (admin, a) = set_up_patched_batch()
    b = post_copy(admin, 1, "B", a).int_at("id")
    station = add_station(admin, b)
    expect post_patch(admin, a, waiting(150)).int_at("revision") == 3
    expect fetch(station).int_at("revision") == 2
    expect fetch(station).json_at("steps") == corrected([vcom()], 120)
    expect post_patch(admin, b, [removing("vcom")]).int_at("revision") == 3
    expect fetch(station).json_at("steps") == corrected([], 120)
    expect steps_of(admin, a) == corrected([vcom()], 150)

    c = post_copy(admin, 1, "C", b)
    expect c.int_at("revision") == 3 and steps_of(admin, c.int_at("id")) == corrected([], 120)
    expect admin.get("/batches").json_at("items")
      == `[{"id":1,"model_id":1,"name":"week 1"},{"id":2,"model_id":1,"name":"B","from_batch":1},`
        + `{"id":3,"model_id":1,"name":"C","from_batch":2}]`

    model = post_model(admin, "TFT-240B", base()[..3] + [te_on()] + base()[3..]).int_at("id")
    revised = post_copy(admin, model, "B", a)
    expect revised.int_at("revision") == 3 and revised.int_at("model_id") == model
    shown = admin.get("/batches/{revised.int_at("id")}/sequence")
    expect shown.text_at("model") == "TFT-240B"
    expect shown.json_at("steps") == corrected([vcom(), te_on()], 150)
  })
}

test "a batch has no new fields without from_batch, and can be copied when it's empty or full" {
  with_server(() => {
    admin = log_in("admin")
    d = post_batch(admin, add_model(admin, "TFT-240"), "D")
    expect (d.status(), d.body) == (201, `{"id":1,"model_id":1,"name":"D"}`)
    e = post_copy(admin, 1, "E", 1)
    expect (e.status(), e.body)
      == (201, `{"id":2,"model_id":1,"name":"E","from_batch":1,"revision":0}`)
    expect steps_of(admin, 2) == json.encode(base())

    for n in 1..=100 {
      _ = post_patch(admin, 1, [replacing("gamma", command("gamma", 0xE0, [n]))])
    }

    g = post_copy(admin, 1, "G", 1)
    expect (g.status(), g.int_at("id"), g.int_at("revision")) == (201, 3, 100)
    expect admin.get("/batches/3/sequence").json_at("steps.2.data") == "[100]"
    refused = post_patch(admin, 3, waiting(150))
    expect (refused.status(), refused.text_at("error")) == (409, "too_many_patches")
    expect admin.get("/batches/2/sequence").int_at("revision") == 0 and patch_count(admin, 2) == 0
  })
}

test "a copy from no batch, or under a taken name, makes no batch" {
  with_server(() => {
    (admin, a) = set_up_patched_batch()
    b = post_copy(admin, 1, "B", a).int_at("id")
    _ = post_patch(admin, b, [removing("vcom")])
    listed = admin.get("/batches").body

    // The next id is among these, so a batch can't be copied from itself.
    for missing in [999_999, b + 1, 0, -1] {
      expect post_copy(admin, 1, "F", missing).status() == 404
    }

    expect post_copy(admin, 99, "F", a).status() == 404
    for wrong in ["null", `"A"`, `"1"`, "1.5", "true", "[1]"] {
      refused = admin.post("/batches", `{"model_id":1,"name":"F","from_batch":` + wrong + "}")
      expect (refused.status(), refused.text_at("field")) == (400, "from_batch")
    }

    taken = post_copy(admin, 1, "B", a)
    expect (taken.status(), taken.text_at("error")) == (409, "name_taken")
    expect patch_count(admin, b) == 3 and admin.get("/batches").body == listed
    expect post_copy(admin, 1, "F", a).status() == 201
  })
}

test "a copy that doesn't suit its model is refused by the step that it broke, and makes no batch" {
  with_server(() => {
    (admin, a) = set_up_patched_batch()
    _ = post_patch(admin, a, waiting(130))
    _ = post_patch(admin, a, [before("gamma", nap())])
    listed = admin.get("/batches").body
    slower = base()[..4] + [delay("wake_wait", 150), base()[5]]
    late_gamma = without(base(), "gamma") + [base()[2]]
    longest = base() + short_delays(2_000 - base().size)
    for steps in [without(base(), "gamma"), base() + [vcom()], late_gamma, longest] {
      _ = post_model(admin, "model {admin.get("/models").int_at("items.size")}", steps)
    }

    _ = post_model(admin, "slower", slower, [RequiredDelay { after_code: 17, min_ms: 150 }])
    expect refusal_in(post_copy(admin, 2, "B", a)) == (422, "unknown_step", "gamma")
    expect refusal_in(post_copy(admin, 3, "B", a)) == (422, "name_taken", "vcom")
    expect refusal_in(post_copy(admin, 4, "B", a)) == (422, "sleep_in_after_sleep_out", "nap")
    too_long = post_copy(admin, 5, "B", a)
    expect (too_long.status(), too_long.text_at("error")) == (409, "too_many_steps")
    hasty = post_copy(admin, 6, "B", a)
    expect refusal_in(hasty) == (422, "delay_too_short", "wake_wait")
    expect hasty.text_at("message")
      == "at revision 3, wake_wait has to wait at least 150 ms after sleep_out"
    expect admin.get("/batches").body == listed

    // A taken name comes before those, and an unknown batch before that.
    expect post_batch(admin, 6, "B").status() == 201
    taken = post_copy(admin, 6, "B", a)
    expect (taken.status(), taken.text_at("error")) == (409, "name_taken")
    expect post_copy(admin, 6, "B", 99).status() == 404
  })
}

test "a copy is checked by the pages of its own model" {
  with_server(() => {
    (admin, batch) = set_up_paged_batch(without(paged_base(), "vcom"))
    expect post_patch(admin, batch, [removing("to_power")]).status() == 201
    revised = post_model(admin, "revised", paged_base(), timing(), ili_select()).int_at("id")
    expect refusal_in(post_copy(admin, revised, "B", batch)) == (422, "page_changed", "vcom")
    unpaged = post_model(admin, "unpaged", paged_base()).int_at("id")
    expect post_copy(admin, unpaged, "B", batch).status() == 201
  })
}

test "a held batch can be copied once it's mended, and a damaged one can't" {
  with_server(() => {
    (admin, held) = set_up_batch()
    store_patch(held, [before("display_on", nap())])
    expect refusal_in(post_copy(admin, 1, "B", held)) == (422, "sleep_in_after_sleep_out", "nap")
    _ = post_patch(admin, held, [removing("nap")])
    served = fetch(add_station(admin, post_copy(admin, 1, "B", held).int_at("id")))
    expect served.json_at("steps") == json.encode(base()) and served.int_at("revision") == 2

    damaged = post_batch(admin, 1, "damaged").int_at("id")
    tamper_with(damaged)
    expect refusal_in(post_copy(admin, 1, "C", damaged)) == (422, "delay_missing", "sleep_out")
    run_sql("insert into patch values ({held}, 4, '[]', '', '')")
    expect post_copy(admin, 1, "C", held).status() == 500
    expect admin.get("/batches").int_at("items.size") == 3
  })
}

test "a copy onto a dark base is held only if it has no patches, and a damaged base takes none" {
  with_server(() => {
    (admin, patched) = set_up_patched_batch()
    empty = post_batch(admin, 1, "week 2").int_at("id")
    store_model("dark", base() + [off()])
    store_model("damaged", base_with([delay("wake_wait", 119)]) + [off()])
    expect refusal_in(post_copy(admin, 2, "B", patched))
      == (422, "display_off_after_display_on", "off")
    held = post_copy(admin, 2, "B", empty).int_at("id")
    expect refusal_in(fetch(add_station(admin, held)))
      == (409, "display_off_after_display_on", "off")
    for source in [patched, empty, 99] { expect post_copy(admin, 3, "B", source).status() == 500 }
  })
}

test "a batch from before there were copies is listed as it was, and can be copied" {
  with_old_database(lacks: "from_batch", rows: old_batch, () => {
    admin = log_in("admin")
    expect admin.get("/batches").json_at("items") == `[{"id":1,"model_id":1,"name":"week 1"}]`
    expect post_copy(admin, 1, "week 2", 1).int_at("revision") == 1
    expect steps_of(admin, 2) == json.encode([command("sleep_out", 17), command("display_on", 41)])
  })
}

const old_batch: Sql = """
  insert into panel_model (name, base) values ('TFT-240', jsonb_build_object(
    'timing', jsonb_build_array(),
    'steps', jsonb_build_array(
      jsonb_build_object('type', 'command', 'name', 'gamma', 'code', 224),
      jsonb_build_object('type', 'command', 'name', 'sleep_out', 'code', 17),
      jsonb_build_object('type', 'command', 'name', 'display_on', 'code', 41))));
  insert into batch (model_id, name) values (1, 'week 1');
  insert into patch (batch_id, revision, edits, note, author)
  values (1, 1, jsonb_build_array(jsonb_build_object('op', 'remove', 'target', 'gamma')), '', '')
  """

test "whatever fails, a copy has all of its patches or isn't made, and a retry makes just one" {
  set_time_limit(5m)
  with_server(() => {
    (admin, a) = set_up_patched_batch()
    retrying = admin.with_header("idempotency-key", "k")
    reply = simulate(() => post_copy(retrying, 1, "B", a))
    expect becomes_true(1m, () => admin.get("/batches").end is :status(200))

    // A first try whose connection went silent keeps its key this long, and a retry gets 503.
    wait(30s)
    listed = admin.get("/batches")
    is_made = listed.int_at("items.size") == 2
    expect is_made or reply.end is not :status(201)
    if is_made { expect patch_count(admin, listed.int_at("items.1.id")) == 2 }

    // A repeat gets the first answer, though the original has moved on.
    expect post_patch(admin, a, waiting(150)).status() == 201
    again = post_copy(retrying, 1, "B", a)
    expect again.int_at("revision") == if is_made { 2 } else { 3 }
    expect steps_of(admin, again.int_at("id"))
      == corrected([vcom()], if is_made { 120 } else { 150 })
    expect admin.get("/batches").int_at("items.size") == 2
  })
}

test "of several batches that ask for one name at once, one is made, with just its own patches" {
  with_server(() => {
    (admin, a) = set_up_patched_batch()
    other = post_batch(admin, 1, "week 2").int_at("id")
    _ = post_patch(admin, other, waiting(150))
    replies = simulate(only: [], () => tasks.map_index(3, i => {
      if i < 2 { post_copy(admin, 1, "B", [a, other][i]) } else { post_batch(admin, 1, "B") }
    }))

    expect replies.map(reply => reply.status()).sorted() == [201, 409, 409]
    for at, reply in replies {
      if reply.status() == 201 {
        expect patch_count(admin, reply.int_at("id")) == [2, 1, 0][at]
      }
    }
  })
}

// The copy starts a little later in each run. A reader keeps asking for the id that it will get.
test "a copy that races a patch has it whole or not at all, and is never seen half made" {
  copy_starts = 10ms * each(0..=30)
  with_server(() => {
    (admin, a) = set_up_patched_batch()
    (added, _, seen) = tasks.all(
      () => {
        wait(copy_starts)
        post_copy(admin, 1, "B", a)
      },
      () => {
        wait(150ms)
        expect post_patch(admin, a, waiting(150) + [removing("vcom")]).int_at("revision") == 3
      },
      () => tasks.map_index(20, i => {
        wait(copy_starts + 5ms * i)
        admin.get("/batches/2/sequence")
      }),
    )

    shown = admin.get("/batches/{added.int_at("id")}/sequence")
    expect shown.int_at("revision") == added.int_at("revision")
    made = (shown.int_at("revision"), shown.json_at("steps"))
    expect made == (2, corrected([vcom()], 120)) or made == (3, corrected([], 150))
    if copy_starts == 0s { expect made.0 == 2 }
    if copy_starts == 300ms { expect made.0 == 3 }
    expect seen.all(reply => reply.status() == 404 or reply.body == shown.body)
  })
}
