// A row or a cache entry that was changed by hand, and fails the checks, never reaches a station.
import json
import server/cached
import server/scenarios
import /src/main { with_server }
import /src/samples {
  after, base, command, delay, ili_select, nap, paged_base, removing, replacing, timing, to_page,
}
import /src/sequence { Step }
import ./helpers/api {
  add_station, assign, base_object, fetch, log_in, post_batch, post_patch, set_up_batch,
  set_up_paged_batch,
}
import ./helpers/by_hand { OpenCache, store_model, store_model_json, store_patch, tamper_with }

with scenarios

test "a station gets an error, and no sequence, if its batch was tampered with" {
  with_server(() => {
    (admin, batch) = set_up_batch()
    station = add_station(admin, batch)
    tamper_with(batch)
    refused = fetch(station)
    expect refused.status() == 500 and not refused.contains("sleep_out")
  })
}

// Each of these edits the sample panel's JSON so that it breaks one rule.
const tamperings: [(Str, Str); 4] = [
  (`"ms":120`, `"ms":119`),
  (`"code":17`, `"code":16`),
  (`"code":224`, `"code":41`),
  (`"after_code":1,`, `"after_code":224,`),
]

test "a base that was stored by hand is served only if it passes the checks" {
  with_server(() => {
    admin = log_in("admin")
    sound = base_object(base(), timing(), none).finish()
    for at, stored in [sound] + tamperings.map(((from, to)) => sound.replace(from, to)) {
      name = "by hand {at}"
      store_model_json(name, stored)
      batch = post_batch(admin, at + 1, name).int_at("id")
      station = add_station(admin, batch, name)
      expect fetch(station).status() == if stored == sound { 200 } else { 500 }
      expect fetch(station).contains("sleep_out") == (stored == sound)

      // Not even a patch that would mend the sequence is built on a damaged base.
      mending = post_patch(admin, batch, [replacing("wake_wait", delay("wake_wait", 120))])
      expect mending.status() == if stored == sound { 201 } else { 500 }
    }
  })
}

test "a cache entry that fails the checks is merged again" with cached.Store = OpenCache {} {
  (from, to) = tamperings[each(0..tamperings.size)]
  with_server(() => {
    (admin, batch) = set_up_batch()
    station = add_station(admin, batch)
    sound = fetch(station)
    expect sound.json_at("steps") == json.encode(base())

    // A harmless edit shows that the reply does come from this entry.
    cached.Store.tamper("week 1", "week 2")
    expect fetch(station).text_at("batch") == "week 2"

    cached.Store.tamper(from, to)
    expect fetch(station).body == sound.body
  })
}

// Each of these is stored after display-on. A batch that's dark too is still damaged, and not held.
fn damaging_endings() -> List<List<Step>> {
  bad = command("bad", 255, [152, 128, 0])
  [[bad], [to_page("to_4", 4)], [nap(), bad], [nap(), to_page("to_4", 4)]]
}

test "a bad select or a vendor page at the end gets 500, in a base or a patch stored by hand" {
  ending = damaging_endings()[each(0..4)]
  with_server(() => {
    (admin, patched) = set_up_paged_batch(paged_base())
    store_patch(patched, ending.reversed().map(step => after("display_on", step)))
    store_model("by hand", base() + ending, timing(), ili_select())
    station = add_station(admin, patched)
    for batch in [patched, post_batch(admin, 2, "week 1").int_at("id")] {
      _ = assign(admin, 1, batch)
      expect fetch(station).status() == 500 and not fetch(station).contains("sleep_out")
      expect admin.get("/batches/{batch}/sequence").status() == 500
      expect post_patch(admin, batch, ending.map(step => removing(step.name()))).status() == 500
    }
  })
}
