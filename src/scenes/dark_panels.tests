// A sequence that leaves the panel dark is refused, or held if it's already stored.
import json
import server/cached
import server/scenarios
import /src/main { with_server }
import /src/patch { Edit }
import /src/samples {
  after, base, before, command, delay, nap, new_gamma, off, removing, replacing, without,
}
import ./helpers/api {
  add_station, assign, fetch, post_batch, post_model, post_patch, refusal_in, set_up_batch,
  steps_of,
}
import ./helpers/by_hand { OpenCache, store_model, store_patch }

with scenarios

// ## New sequences

test "a sleep-in after sleep-out is refused, and doesn't reach the station" {
  with_server(() => {
    (admin, batch) = set_up_batch()
    station = add_station(admin, batch)
    for change in [
      before("display_on", nap()),
      before("display_on", command("nap", 0x10, [0])),
      after("display_on", nap()),
    ] {
      expect refusal_in(post_patch(admin, batch, [change]))
        == (422, "sleep_in_after_sleep_out", "nap")
    }

    expect fetch(station).int_at("revision") == 0
    expect refusal_in(post_model(admin, "TFT-320", base() + [nap()]))
      == (422, "sleep_in_after_sleep_out", "nap")
    expect admin.get("/models").int_at("items.size") == 1
  })
}

test "a reset after sleep-out is refused as that, with or without its delay" {
  with_server(() => {
    (admin, batch) = set_up_batch()
    again: List<Edit> = [before("display_on", command("again", 0x01))]
    for edits in [again, again + [after("again", delay("again_wait", 5))]] {
      expect refusal_in(post_patch(admin, batch, edits)) == (422, "reset_after_sleep_out", "again")
    }
  })
}

test "a reset before sleep-out may follow a write, and no reset is required" {
  with_server(() => {
    (admin, batch) = set_up_batch()
    again = [command("again", 0x01), delay("again_wait", 5)]
    expect post_patch(admin, batch, again.map(step => before("sleep_out", step))).status() == 201
    with_both = base()[..3] + again + base()[3..]
    expect steps_of(admin, batch) == json.encode(with_both)

    removed = post_patch(admin, batch, [removing("reset"), removing("again")])
    expect (removed.status(), removed.int_at("revision")) == (201, 2)
    expect steps_of(admin, batch) == json.encode(without(without(with_both, "reset"), "again"))
  })
}

test "of two steps that leave the panel dark, the refusal names the earlier in the sequence" {
  with_server(() => {
    (admin, batch) = set_up_batch()
    refused = post_patch(admin, batch, [after("display_on", nap()), after("display_on", off())])
    expect refusal_in(refused) == (422, "display_off_after_display_on", "off")
  })
}

test "an early sleep-in or display-off is fine, until a patch moves sleep-out ahead of it" {
  with_server(() => {
    (admin, batch) = set_up_batch()
    early = post_patch(admin, batch, [before("gamma", nap()), before("display_on", off())])
    expect early.status() == 201 and early.int_at("revision") == 1

    moved = post_patch(admin, batch, [
      removing("sleep_out"),
      removing("wake_wait"),
      before("nap", command("sleep_out", 0x11)),
      before("nap", delay("wake_wait", 120)),
    ])
    expect refusal_in(moved) == (422, "sleep_in_after_sleep_out", "nap")
  })
}

test "a missing display-on is given before a late sleep-in" {
  with_server(() => {
    (admin, batch) = set_up_batch()
    refused = post_patch(admin, batch, [before("display_on", nap()), removing("display_on")])
    expect refusal_in(refused) == (422, "no_display_on", "display_on")
  })
}

// ## Batches that are held

test "a batch whose stored patch leaves the panel dark is held until a patch mends it" {
  with_server(() => {
    (admin, batch) = set_up_batch()
    other = post_batch(admin, 1, "week 2").int_at("id")
    station = add_station(admin, batch)
    stored: List<Edit> = [before("display_on", nap())]
    store_patch(batch, stored)

    for held in [fetch(station), admin.get("/batches/{batch}/sequence")] {
      expect refusal_in(held) == (409, "sleep_in_after_sleep_out", "nap")
      expect held.text_at("message").contains("nap") and not held.contains("steps")
    }

    expect admin.get("/batches/{batch}/patches").json_at("items.0.edits") == json.encode(stored)
    expect steps_of(admin, other) == json.encode(base())
    expect assign(admin, 1, other).status() == 204 and fetch(station).status() == 200
    expect assign(admin, 1, batch).status() == 204 and fetch(station).status() == 409

    expect refusal_in(post_patch(admin, batch, [replacing("gamma", new_gamma())]))
      == (422, "sleep_in_after_sleep_out", "nap")
    mending = post_patch(admin, batch, [removing("nap")])
    expect mending.status() == 201 and mending.int_at("revision") == 2
    served = fetch(station)
    expect served.json_at("steps") == json.encode(base()) and served.int_at("revision") == 2
  })
}

test "a model whose stored base leaves the panel dark still opens, and its new batches are held" {
  with_server(() => {
    (admin, batch) = set_up_batch()
    station = add_station(admin, batch)
    steps = base() + [off()]
    store_model("TFT-320", steps)
    expect admin.get("/models/2").json_at("steps") == json.encode(steps)

    added = post_batch(admin, 2, "week 1")
    expect added.status() == 201 and assign(admin, 1, added.int_at("id")).status() == 204
    expect refusal_in(fetch(station)) == (409, "display_off_after_display_on", "off")

    expect post_patch(admin, added.int_at("id"), [removing("off")]).status() == 201
    served = fetch(station)
    expect served.json_at("steps") == json.encode(base()) and served.int_at("revision") == 1
  })
}

test "a dark sequence that's already in the cache is held too" with cached.Store = OpenCache {} {
  with_server(() => {
    (admin, batch) = set_up_batch()
    station = add_station(admin, batch)
    expect fetch(station).status() == 200

    // This leaves the patch and the entry as the earlier version would have.
    store_patch(batch, [after("display_on", nap())])
    last = json.encode(base()[5])
    cached.Store.tamper(last, "{last},{json.encode(nap())}")
    cached.Store.tamper(`"revision":0`, `"revision":1`)
    for held in [fetch(station), admin.get("/batches/{batch}/sequence")] {
      expect refusal_in(held) == (409, "sleep_in_after_sleep_out", "nap")
    }
  })
}
