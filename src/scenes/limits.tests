// The limits on a request. The numbers are written out, so that these notice if the code's change.
import json
import server/scenarios { checkpoint }
import /src/main { with_server }
import /src/patch { Edit }
import /src/samples {
  after, base, before, command, delay, new_gamma, removing, replacing, short_delays, te_on, timing,
}
import /src/timing_table { RequiredDelay }
import ./helpers/api {
  add_batch_with, add_model, log_in, patch_count, post_batch, post_copy, post_model, post_patch,
  refusal_in, set_up_batch,
}

with scenarios

test "a sequence has at most 2,000 steps, whether a base or a patch makes it" {
  with_server(() => {
    admin = log_in("admin")
    expect post_model(admin, "too long", base() + short_delays(2_001 - base().size)).status() == 400
    model = post_model(admin, "longest", base() + short_delays(2_000 - base().size)).int_at("id")
    batch = post_batch(admin, model, "week 1").int_at("id")

    one_more = after("gamma", delay("one more", 1))
    refused = post_patch(admin, batch, [one_more])
    expect refused.status() == 409 and refused.text_at("error") == "too_many_steps"
    expect post_patch(admin, batch, [one_more, removing("wait 0")]).int_at("revision") == 1
  })
}

test "too many steps comes after an unknown step and before a missing delay, posted or copied" {
  renamed = base()[..2] + [command("gamma_b", 0xE0, [15, 31, 28])] + base()[3..]
  rows = timing() + [RequiredDelay { after_code: 53, min_ms: 1 }]
  with_server(() => {
    admin = log_in("admin")
    short = add_model(admin, "TFT-240")
    longest = post_model(admin, "longest", renamed + short_delays(1_994), rows).int_at("id")
    batch = post_batch(admin, longest, "week 1").int_at("id")

    inserting: List<Edit> = [before("sleep_out", te_on())]
    source = add_batch_with(admin, short, "A", [inserting])
    for refused in [post_patch(admin, batch, inserting), post_copy(admin, longest, "C", source)] {
      expect (refused.status(), refused.text_at("error")) == (409, "too_many_steps")
    }

    both = inserting + [removing("gamma")]
    posted = post_patch(admin, batch, both)
    copied = post_copy(admin, longest, "C", add_batch_with(admin, short, "B", [both]))
    for refused in [posted, copied] { expect refusal_in(refused) == (422, "unknown_step", "gamma") }
    expect posted.text_at("message") == "no step is named gamma"
    expect copied.text_at("message") == "at revision 1, no step is named gamma"
  })
}

test "a batch has at most 100 patches, which don't count against another's" {
  with_server(() => {
    (admin, batch) = set_up_batch()
    same: List<Edit> = [replacing("gamma", new_gamma())]
    for revision in 1..=100 {
      expect post_patch(admin, batch, same).int_at("revision") == revision
    }

    // The limit comes before any fault of the patch's own.
    for edits in [same, [removing("nothing")]] {
      refused = post_patch(admin, batch, edits)
      expect refused.status() == 409 and refused.text_at("error") == "too_many_patches"
    }

    expect patch_count(admin, batch) == 100
    expect post_patch(admin, post_batch(admin, 1, "week 2").int_at("id"), same).status() == 201
  })
}

test "a model has at most 256 timing rows and 1 MiB" {
  with_server(() => {
    admin = log_in("admin")
    expect post_model(admin, "a", base(), List.filled(256, timing()[0])).status() == 201
    expect post_model(admin, "b", base(), List.filled(257, timing()[0])).status() == 400

    body = json.object().put("name", "c").put("steps", base()).put("timing", timing()).finish()
    expect admin.post("/models", body.pad_end(1_048_577)).status() == 413
    expect admin.post("/models", body.pad_end(1_048_576)).status() == 201
  })
}

test "a patch has at most 500 edits, a note of 1,000 bytes and 64 KiB" {
  with_server(() => {
    (admin, batch) = set_up_batch()
    same = replacing("gamma", new_gamma())
    expect post_patch(admin, batch, List.filled(500, same)).status() == 201
    expect post_patch(admin, batch, List.filled(501, same)).status() == 400

    path = "/batches/{batch}/patches"
    for (note, status) in [("é".repeat(500), 201), ("é".repeat(500) + "e", 400)] {
      body = json.object().put("edits", [same]).put("note", note).finish()
      expect admin.post(path, body).status() == status
    }

    unnoted = json.object().put("edits", [same]).finish()
    expect admin.post(path, unnoted.pad_end(65_536)).status() == 201
    expect admin.post(path, unnoted.pad_end(65_537)).status() == 413
    expect patch_count(admin, batch) == 3
  })
}

fn command_json(name: Str, code: Int, data: List<Int> = []) -> Text {
  json.object()
    .put("type", "command")
    .put("name", name)
    .put("code", code)
    .put("data", data)
    .finish()
}

fn delay_json(ms: Int) -> Text {
  json.object().put("type", "delay").put("name", "wait").put("ms", ms).finish()
}

test "a step that's out of range is refused, and one at the edge is served unchanged" {
  at_edge = [
    command_json("é".repeat(50), 0),
    command_json("'\"\\", 255, [0, 255]),
    command_json("a", 0xB0, List.filled(4_096, 1)),
    delay_json(1),
    delay_json(600_000),
  ]
  past_edge = [
    command_json("", 0),
    command_json("é".repeat(50) + "e", 0),
    command_json("a\0", 0),
    command_json("a", -1),
    command_json("a", 0x111),  // Cut to a byte, this would be a second sleep-out.
    command_json("a", 0xB0, [256]),
    command_json("a", 0xB0, List.filled(4_097, 1)),
    command_json("a", 0xB0, [1]).replace("data", "date"),
    delay_json(0),
    delay_json(600_001),
  ]
  with_server(() => {
    admin = log_in("admin")
    model = add_model(admin, "TFT-240")
    for at, step in at_edge[..] + past_edge {
      batch = post_batch(admin, model, "week {at}").int_at("id")
      body = `{"edits":[{"op":"replace","target":"gamma","step":` + step + `}]}`
      status = admin.post("/batches/{batch}/patches", body).status()
      third = admin.get("/batches/{batch}/sequence").json_at("steps.2")
      expect (status, third)
        == if at < at_edge.size { (201, step) } else { (400, json.encode(base()[2])) }
    }
  })
}

test "a patch that has a NUL in a step's name is told where" {
  with_server(() => {
    (admin, batch) = set_up_batch()
    body = `{"edits":[{"op":"replace","target":"gamma","step":` + command_json("a\0", 0) + `}]}`
    refused = admin.post("/batches/{batch}/patches", body)
    expect refused.status() == 400 and refused.text_at("field") == "edits[0]"
  })
}

// Each @ is a text that's stored, and has its field listed in the same order.
const stored_texts: [(Str, Str, Str); 4] = [
  (
    "/models",
    `{"name":"@","timing":[],"steps":[{"type":"command","name":"on@","code":17},`
      + `{"type":"delay","name":"wait@","ms":1},{"type":"command","name":"lit","code":41}]}`,
    "name steps[0] steps[1]",
  ),
  ("/batches", `{"model_id":1,"name":"@"}`, "name"),
  ("/stations", `{"batch_id":1,"name":"@"}`, "name"),
  (
    "/batches/1/patches",
    `{"note":"@","edits":[{"op":"insert_before","target":"reset","step":`
      + `{"type":"delay","name":"@","ms":1}},{"op":"remove","target":"@"}]}`,
    "note edits[0] edits[1]",
  ),
]

test "any text is either stored or refused by its field, and never left for the database to refuse" {
  (path, body, fields) = stored_texts[each(0..stored_texts.size)]
  with_server(() => {
    (admin, _) = set_up_batch()
    since = checkpoint()
    parts = body.split('@').list()
    for at, field in fields.words().list() {
      refused = admin.post(path, parts[..at + 1].join("a") + `a\u0000` + parts[at + 1..].join("a"))
      expect refused.status() == 400 and refused.text_at("field") == field
    }

    for odd in [`\u0001`, `\n`, `\u007f`, `\uffff`, `\ud83d\ude00`, `\\u0000`] {
      expect admin.post(path, parts.join(odd)).status() == 201
    }

    expect not since.was_logged("postgres")
  })
}
