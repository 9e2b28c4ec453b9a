// Posting a patch, and the merged sequence that follows.
import error
import json
import tasks
import server/scenarios { becomes_true, wait }
import /src/main { with_server }
import /src/patch { Edit }
import /src/samples {
  after, base, before, command, delay, new_gamma, removing, replacing, with_new_gamma,
}
import /src/sequence { Name }
import ./helpers/api { add_model, patch_count, post_batch, post_patch, set_up_batch, steps_of }
import ./helpers/by_hand { run_sql, tamper_with }

with scenarios

// ## Posting

test "accepted patches are numbered, and listed in order" {
  with_server(() => {
    (admin, batch) = set_up_batch()
    first = post_patch(admin, batch, [replacing("gamma", new_gamma())])
    expect first.status() == 201 and first.int_at("revision") == 1
    noted = `{"note":"no gamma","edits":[{"op":"remove","target":"gamma"}]}`
    expect admin.post("/batches/{batch}/patches", noted).int_at("revision") == 2

    listed = admin.get("/batches/{batch}/patches")
    expect listed.json_at("items.0.edits") == json.encode([replacing("gamma", new_gamma())])
    expect listed.int_at("items.1.revision") == 2 and listed.text_at("items.1.note") == "no gamma"
    expect post_patch(admin, batch, []).status() == 400
    expect post_patch(admin, 99, [removing("gamma")]).status() == 404
    expect admin.get("/batches/99/patches").status() == 404
  })
}

test "a patch with one bad edit is refused whole, by the step that it broke" {
  with_server(() => {
    (admin, batch) = set_up_batch()
    refused = post_patch(admin, batch, [replacing("gamma", new_gamma()), removing("wake_wait")])
    expect refused.status() == 422
    expect refused.text_at("error") == "delay_missing" and refused.text_at("step") == "sleep_out"
    expect patch_count(admin, batch) == 0 and steps_of(admin, batch) == json.encode(base())
  })
}

test "of two patches at once that are only safe apart, one is refused" {
  with_server(() => {
    (admin, batch) = set_up_batch()
    _ = post_patch(admin, batch, [after("wake_wait", delay("spare_wait", 120))])
    names: [Name; 2] = ["wake_wait", "spare_wait"]
    statuses = tasks.map_index(2, i => post_patch(admin, batch, [removing(names[i])]).status())
    expect statuses.sorted() == [201, 422]
    expect patch_count(admin, batch) == 2
  })
}

test "patches that are posted at once each get a revision of their own" {
  with_server(() => {
    (admin, batch) = set_up_batch()
    revisions = tasks.map_index(12, i => {
      post_patch(admin, batch, [before("gamma", command("write {i}", 0xB0))]).int_at("revision")
    })

    expect revisions.sorted() == List.filled_by(12, i => i + 1)

    in_order = List.filled_by(12, i => i).sorted_by(i => revisions[i])
    writes = in_order.map(i => command("write {i}", 0xB0))
    expect steps_of(admin, batch) == json.encode(base()[..2] + writes + base()[2..])
  })
}

test "a retry doesn't apply a patch twice, even if a reply is lost" {
  with_server(() => {
    (admin, batch) = set_up_batch()
    retrying = admin.with_header("idempotency-key", "k")
    _ = simulate(only: [:lost_reply], () => post_patch(retrying, batch, [
      replacing("gamma", new_gamma()),
    ]))
    expect post_patch(retrying, batch, [replacing("gamma", new_gamma())]).int_at("revision") == 1
    expect patch_count(admin, batch) == 1
  })
}

test "the database refuses to rewrite a batch's history" {
  with_server(() => {
    (admin, batch) = set_up_batch()
    _ = post_patch(admin, batch, [removing("gamma")])
    _ = add_model(admin, "TFT-320")
    expect run_sql("update patch set edits = '[]'") fails error.Error { .. }
    expect run_sql("delete from patch") fails error.Error { .. }
    expect run_sql("update panel_model set base = '[]'") fails error.Error { .. }
    expect run_sql("update batch set model_id = 2") fails error.Error { .. }
    run_sql("update batch set name = 'renamed'")
  })
}

// ## Merged sequences

test "a patch shows at once in its batch's sequence, and in no other's" {
  with_server(() => {
    (admin, batch) = set_up_batch()
    other = post_batch(admin, 1, "week 2").int_at("id")
    expect steps_of(admin, batch) == json.encode(base())

    _ = post_patch(admin, batch, [replacing("gamma", new_gamma())])
    shown = admin.get("/batches/{batch}/sequence")
    expect shown.json_at("steps") == json.encode(with_new_gamma()) and shown.int_at("revision") == 1
    expect shown.text_at("model") == "TFT-240" and shown.text_at("batch") == "week 1"
    expect steps_of(admin, other) == json.encode(base())
    expect admin.get("/models/1").json_at("steps") == json.encode(base())
    expect admin.get("/batches/99/sequence").status() == 404
  })
}

test "a sequence is cached, and is checked again when it's next merged" {
  with_server(() => {
    (admin, batch) = set_up_batch()
    expect steps_of(admin, batch) == json.encode(base())
    tamper_with(batch)
    expect steps_of(admin, batch) == json.encode(base())

    wait(61m)
    expect admin.get("/batches/{batch}/sequence").status() == 500
    expect post_patch(admin, batch, [removing("gamma")]).status() == 500
  })
}

test "a read that races a patch doesn't leave the old sequence in the cache" {
  with_server(() => {
    (admin, batch) = set_up_batch()
    _ = simulate(only: [], () => tasks.map_index(3, i => {
      if i == 1 {
        return post_patch(admin, batch, [replacing("gamma", new_gamma())]).status()
      }

      admin.get("/batches/{batch}/sequence").status()
    }))

    expect steps_of(admin, batch) == json.encode(with_new_gamma())
  })
}

test "whatever fails, a patch is applied whole or not at all, and an accepted one is kept" {
  with_server(() => {
    (admin, batch) = set_up_batch()
    _ = steps_of(admin, batch)
    edits: List<Edit> = [replacing("gamma", new_gamma()), after("display_on", delay("settle", 20))]
    reply = simulate(() => post_patch(admin, batch, edits))
    expect becomes_true(1m, () => admin.get("/batches/{batch}/sequence").end is :status(200))

    is_saved = patch_count(admin, batch) == 1
    expect is_saved or reply.end is not :status(201)
    expected = if is_saved { with_new_gamma() + [delay("settle", 20)] } else { base() }
    expect steps_of(admin, batch) == json.encode(expected)
  })
}
