// Models that have a `page_select`.
import json
import tasks
import server/scenarios { Reply, TestClient }
import /src/main { with_server }
import /src/patch { Edit }
import /src/samples {
  after, base, before, command, delay, ili, ili_select, nap, paged_base, removing, replacing,
  timing, to_page, without,
}
import /src/sequence { Data, Name, Step }
import /src/timing_table { RequiredDelay }
import ./helpers/api {
  add_station, assign, fetch, log_in, post_batch, post_model, post_patch, refusal_in, set_up_batch,
  set_up_paged_batch,
}
import ./helpers/by_hand { store_model, store_patch }

with scenarios

// The routes that give a model's steps and its rows.
fn replies_about(admin: TestClient, batch: Int) -> List<Reply> {
  [admin.get("/models/1"), admin.get("/batches/{batch}/sequence"), fetch(add_station(admin, batch))]
}

test "a model's page_select comes with its sequence" {
  with_server(() => {
    (admin, batch) = set_up_paged_batch(paged_base())
    for reply in replies_about(admin, batch) {
      expect reply.json_at("page_select") == `{"code":255,"prefix":[152,129],"standard":0}`
      expect reply.json_at("steps") == json.encode(paged_base())
    }
  })
}

test "a model without pages has no new fields, and any data may follow code 255" {
  with_server(() => {
    (admin, batch) = set_up_batch()
    expect post_patch(admin, batch, [after("display_on", command("write", 255))]).status() == 201
    for reply in replies_about(admin, batch) {
      expect reply.json_at("timing")
        == `[{"after_code":1,"min_ms":5},{"after_code":17,"min_ms":120}]`
      expect not reply.body.contains("page")
    }
  })
}

test "a select's data is the prefix and exactly one byte" {
  wrong: List<Data> = [[152, 128, 3], [152, 129], [152, 129, 3, 0], [3], []]
  with_server(() => {
    (admin, batch) = set_up_paged_batch(paged_base())
    for data in wrong {
      refused = post_patch(admin, batch, [replacing("to_power", command("to_power", 255, data))])
      expect refusal_in(refused) == (422, "bad_page_select", "to_power")

      // The earliest is named, and comes before the missing sleep-out.
      steps = [command("first", 255, data), command("second", 255, data)]
      expect refusal_in(post_model(admin, "other", steps, [], ili_select()))
        == (422, "bad_page_select", "first")
    }
  })
}

test "a sequence has to end on the standard page, and its last select is named" {
  with_server(() => {
    (admin, batch) = set_up_paged_batch(paged_base())
    away = after("display_on", to_page("to_4", 4))
    expect refusal_in(post_patch(admin, batch, [away])) == (422, "ends_on_vendor_page", "to_4")
    ending = [to_page("to_4", 4), to_page("to_4_again", 4), command("pump", 110)]
    expect refusal_in(post_model(admin, "other", base() + ending, timing(), ili_select()))
      == (422, "ends_on_vendor_page", "to_4_again")

    // This fault comes after a dark panel, and before one of timing.
    expect refusal_in(post_patch(admin, batch, [away, before("to_4", nap())]))
      == (422, "sleep_in_after_sleep_out", "nap")
    expect refusal_in(post_patch(admin, batch, [away, removing("reset_wait")]))
      == (422, "ends_on_vendor_page", "to_4")
    expect post_patch(admin, batch, [away, after("to_4", to_page("done", 0))]).status() == 201
  })
}

test "a patch can't move a write to another page, however it changes the selects" {
  with_server(() => {
    (admin, batch) = set_up_paged_batch(paged_base())
    station = add_station(admin, batch)
    for change in [
      removing("to_power"),
      replacing("to_power", to_page("to_power", 2)),
      replacing("to_power", command("to_power", 0xB0)),
      replacing("to_power", delay("to_power", 1)),
      before("vcom", to_page("to_4", 4)),
    ] {
      expect refusal_in(post_patch(admin, batch, [change])) == (422, "page_changed", "vcom")
    }

    refused = post_patch(admin, batch, [removing("to_standard")])
    expect refused.text_at("message") == "gamma would move from page 0 to page 1"
    expect fetch(station).int_at("revision") == 0
  })
}

test "a delay, a select and a new name may be on any page" {
  with_server(() => {
    (admin, batch) = set_up_paged_batch(paged_base())
    patches: List<List<Edit>> = [
      [after("vcom", delay("settle", 1))],
      [before("settle", to_page("to_4", 4))],  // This moves a delay and a select.
      [replacing("to_power", to_page("to_power", 2)), replacing("vcom", command("vgh", 83))],
      [replacing("to_4", command("to_4", 0xB0))],  // A select becomes a write.
      [removing("vgh"), after("settle", to_page("vgh", 0))],  // A write becomes a select.
      [after("gamma", command("vcom", 83))],  // Only an earlier revision had this name.
    ]
    for at, edits in patches {
      expect post_patch(admin, batch, edits).int_at("revision") == at + 1
    }

    // A write that a patch added is kept on its page too.
    moved = post_patch(admin, batch, [removing("vcom"), after("to_power", command("vcom", 83))])
    expect refusal_in(moved) == (422, "page_changed", "vcom")
  })
}

test "of two patches at once that only keep a write's page apart, one is refused" {
  with_server(() => {
    (admin, batch) = set_up_paged_batch(paged_base())
    _ = post_patch(admin, batch, [after("to_power", to_page("to_power_again", 1))])
    names: [Name; 2] = ["to_power", "to_power_again"]
    replies = tasks.map_index(2, i => post_patch(admin, batch, [removing(names[i])]))
    by_status = replies.sorted_by(reply => reply.status())
    expect by_status[0].status() == 201
      and refusal_in(by_status[1]) == (422, "page_changed", "vcom")
  })
}

test "a name that was stored by hand on two pages can't hide a move" {
  with_server(() => {
    admin = log_in("admin")
    steps = paged_base() + [to_page("to_4", 4), command("vcom", 83), to_page("done", 0)]
    store_model("by hand", steps, timing(), ili_select())
    batch = post_batch(admin, 1, "week 1").int_at("id")
    for change in [
      replacing("to_4", to_page("to_4", 1)),
      replacing("to_power", to_page("to_power", 4)),
    ] {
      expect refusal_in(post_patch(admin, batch, [change])) == (422, "page_changed", "vcom")
    }

    renames = [replacing("vcom", command("vcom_1", 83)), replacing("vcom", command("vcom_4", 83))]
    expect post_patch(admin, batch, renames).status() == 201
  })
}

test "on a vendor page, the five commands' codes are registers that need no delay" {
  with_server(() => {
    (admin, batch) = set_up_paged_batch(ili())
    station = add_station(admin, batch)
    first = fetch(station)
    expect first.json_at("steps") == json.encode(ili()) and first.int_at("revision") == 0
    expect first.json_at("timing") == json.encode(timing())
    expect first.json_at("page_select") == json.encode(ili_select())

    tuned = command("gip_11", 17, [7])
    expect post_patch(admin, batch, [replacing("gip_11", tuned)]).status() == 201
    second = fetch(station)
    expect second.json_at("steps") == json.encode(ili()[..4] + [tuned] + ili()[5..])
    expect second.int_at("revision") == 1

    expect refusal_in(post_model(admin, "other", ili())) == (422, "second_sleep_out", "sleep_out")
    stranded = post_model(admin, "other", without(ili(), "to_standard"), timing(), ili_select())
    expect stranded.status() == 422
    expect stranded.body == `{"error":"no_sleep_out","message":"there's no sleep-out"}`
  })
}

test "a refusal never takes a register for the command with its code" {
  with_server(() => {
    (admin, batch) = set_up_paged_batch(ili())
    for (change, rule, step) in [
      (removing("sleep_out"), "no_sleep_out", "sleep_out"),
      (removing("display_on"), "no_display_on", "display_on"),
      (before("to_gip", command("extra", 17)), "second_sleep_out", "extra"),
      (after("display_on", command("extra", 41)), "second_display_on", "extra"),
    ] {
      expect refusal_in(post_patch(admin, batch, [change])) == (422, rule, step)
    }
  })
}

test "a bad select is given before a move, and a move before a fault of order" {
  with_server(() => {
    (admin, batch) = set_up_paged_batch(ili())
    wrong: List<Data> = [[152, 128, 3], [152, 129], [152, 129, 3, 0]]
    for data in wrong {
      refused = post_patch(admin, batch, [replacing("to_gip", command("to_gip", 255, data))])
      expect refusal_in(refused) == (422, "bad_page_select", "to_gip")
    }

    both = [removing("to_power"), after("display_on", command("bad", 255))]
    expect refusal_in(post_patch(admin, batch, both)) == (422, "bad_page_select", "bad")
    expect refusal_in(post_patch(admin, batch, [removing("to_power")]))
      == (422, "page_changed", "vcom")
    expect refusal_in(post_patch(admin, batch, [removing("to_standard")]))
      == (422, "page_changed", "sleep_out")
  })
}

test "a patch that visits another page has to come back before the next write" {
  with_server(() => {
    (admin, batch) = set_up_paged_batch(ili())
    visit = [before("gip_11", to_page("to_4", 4)), before("gip_11", command("pump", 110, [43]))]
    expect refusal_in(post_patch(admin, batch, visit)) == (422, "page_changed", "gip_11")
    expect post_patch(admin, batch, visit[..] + [before("gip_11", to_page("back", 3))]).status()
      == 201
    expect admin.get("/batches/{batch}/sequence").int_at("steps.size") == 15
  })
}

test "a write can move within its page, and to another page only under a new name" {
  with_server(() => {
    (admin, batch) = set_up_paged_batch(ili())
    moved = [removing("vcom"), after("gip_29", command("vcom", 83, [120]))]
    expect refusal_in(post_patch(admin, batch, moved)) == (422, "page_changed", "vcom")
    renamed = [removing("vcom"), after("gip_29", command("gip_53", 83, [120]))]
    expect post_patch(admin, batch, renamed).status() == 201

    within = [removing("gip_29"), after("to_gip", command("gip_29", 41, [0]))]
    expect post_patch(admin, post_batch(admin, 1, "week 2").int_at("id"), within).status() == 201
  })
}

test "only a command on the standard page leaves the panel dark" {
  with_server(() => {
    (admin, batch) = set_up_paged_batch(ili())
    visit = [after("display_on", to_page("to_4", 4)), after("to_4", command("r10", 16, [1]))]
    expect refusal_in(post_patch(admin, batch, visit)) == (422, "ends_on_vendor_page", "to_4")
    expect post_patch(admin, batch, visit[..] + [after("r10", to_page("done", 0))]).status() == 201
    station = add_station(admin, batch)
    expect fetch(station).int_at("steps.size") == 15
    expect refusal_in(post_patch(admin, batch, [after("done", nap())]))
      == (422, "sleep_in_after_sleep_out", "nap")

    held = post_batch(admin, 1, "week 2").int_at("id")
    store_patch(held, visit[..] + [after("r10", to_page("done", 0)), after("done", nap())])
    _ = assign(admin, 1, held)
    expect refusal_in(fetch(station)) == (409, "sleep_in_after_sleep_out", "nap")
  })
}

test "a row with a page applies on that page, and no other" {
  with_server(() => {
    rows = timing() + [RequiredDelay { after_code: 41, page: 3, min_ms: 10 }]
    expect refusal_in(post_model(log_in("admin"), "ILI", ili(), rows, ili_select()))
      == (422, "delay_missing", "gip_29")

    (admin, batch) = set_up_paged_batch(ili()[..6] + [delay("settle", 10)] + ili()[6..], rows)
    expect refusal_in(post_patch(admin, batch, [replacing("settle", delay("settle", 9))]))
      == (422, "delay_too_short", "settle")
    expect post_patch(admin, batch, [after("vcom", command("power_29", 41))]).status() == 201
    for reply in replies_about(admin, batch) {
      expect reply.json_at("timing.0") == `{"after_code":1,"min_ms":5}`
      expect reply.json_at("timing.2") == `{"after_code":41,"page":3,"min_ms":10}`
    }
  })
}

test "on the standard page, the longest row counts whether or not it gives that page" {
  (with_page, status) = each((119, 201), (120, 201), (121, 422))
  with_server(() => {
    admin = log_in("admin")
    rows = timing() + [RequiredDelay { after_code: 17, page: 0, min_ms: with_page }]
    expect post_model(admin, "ILI", ili(), rows, ili_select()).status() == status
    hasty = ili()[..10] + [delay("wake_wait", 119)] + ili()[11..]
    expect refusal_in(post_model(admin, "hasty", hasty, rows, ili_select()))
      == (422, "delay_too_short", "wake_wait")
  })
}

test "a row can't have a page if it's for the select, or its model has no pages" {
  with_server(() => {
    admin = log_in("admin")
    for_select = timing() + [RequiredDelay { after_code: 255, page: 3, min_ms: 1 }]
    for_gamma = timing() + [RequiredDelay { after_code: 224, page: 0, min_ms: 1 }]
    for refused in [
      post_model(admin, "ILI", ili(), for_select, ili_select()),
      post_model(admin, "TFT-240", base(), for_gamma),
    ] {
      expect (refused.status(), refused.text_at("field")) == (400, "timing[2].page")
    }

    for page in ["-1", "256", "null"] {
      rows = `"timing":[{"after_code":2,"min_ms":1,"page":` + page + "}]"
      refused = admin.post("/models", model_json(rows + `,"page_select":{"code":255,"standard":0}`))
      expect (refused.status(), refused.text_at("field")) == (400, "timing[0].page")
    }

    expect admin.get("/models").int_at("items.size") == 0

    // A delay that someone meant to require mustn't be ignored.
    on_page_3 = [RequiredDelay { after_code: 224, page: 3, min_ms: 1 }]
    store_model("by hand", base(), on_page_3)
    expect fetch(add_station(admin, post_batch(admin, 1, "week 1").int_at("id"))).status() == 500
  })
}

test "a row for the select's code applies to a select on any page" {
  with_server(() => {
    rows = timing() + [RequiredDelay { after_code: 255, min_ms: 1 }]
    steps = ili()[..3] + [delay("first", 1)] + ili()[3..9] + [delay("last", 1)] + ili()[9..]
    expect refusal_in(post_model(log_in("admin"), "ILI", steps, rows, ili_select()))
      == (422, "delay_missing", "to_power")
  })
}

test "a select needs no prefix, and the standard page may have any number" {
  steps: List<Step> = [
    command("to_20", 255, [32]),
    command("r11", 17, [1]),
    command("to_cmd1", 255, [16]),
    command("sleep_out", 17),
    command("display_on", 41),
  ]
  head = `{"name":"NT","timing":[],"page_select":{"code":255,"standard":16},"steps":`
  with_server(() => {
    admin = log_in("admin")
    expect refusal_in(admin.post("/models", head + json.encode(without(steps, "to_20")) + "}"))
      == (422, "second_sleep_out", "sleep_out")
    model = admin.post("/models", head + json.encode(steps) + "}").int_at("id")
    expect admin.get("/models/{model}").json_at("page_select")
      == `{"code":255,"prefix":[],"standard":16}`
  })
}

// The sample panel, with more members.
fn model_json(members: Str) -> Text {
  `{"name":"by hand","steps":` + json.encode(base()) + "," + members + "}"
}

test "a page_select that's out of range makes no model, and one at the edge does" {
  with_server(() => {
    admin = log_in("admin")
    for (select, field) in [
      (`{"code":1,"standard":0}`, "page_select.code"),
      (`{"code":16,"standard":0}`, "page_select.code"),
      (`{"code":17,"prefix":[152,129],"standard":0}`, "page_select.code"),
      (`{"code":40,"standard":0}`, "page_select.code"),
      (`{"code":41,"standard":0}`, "page_select.code"),
      (`{"code":256,"standard":0}`, "page_select.code"),
      (`{"code":255,"prefix":[1,2,3,4,5,6,7,8,9],"standard":0}`, "page_select.prefix"),
      (`{"code":255,"prefix":[256],"standard":0}`, "page_select.prefix[0]"),
      (`{"code":255,"standard":256}`, "page_select.standard"),
      (`{"code":255}`, "page_select.standard"),
      ("null", "page_select"),
    ] {
      refused = admin.post("/models", model_json(`"timing":[],"page_select":` + select))
      expect (refused.status(), refused.text_at("field")) == (400, field)
    }

    expect admin.get("/models").int_at("items.size") == 0
    at_edge = `{"code":0,"prefix":[1,2,3,4,5,6,7,255],"standard":255}`
    expect admin.post("/models", model_json(`"timing":[],"page_select":` + at_edge)).status() == 201
    expect admin.get("/models/1").json_at("page_select") == at_edge
  })
}
