// Who may call each route, and what's kept private.
import server/access_test { Customer }
import server/scenarios { anonymous, as_user, checkpoint }
import server/two_worlds
import /src/main { password_of, with_server }
import /src/samples { after, before, delay, ili, ili_select, new_gamma, removing, replacing }
import /src/timing_table { RequiredDelay }
import ./helpers/api {
  add_model, add_station, assign, fetch, log_in, post_batch, post_copy, post_engineer, post_key,
  post_model, post_patch, post_station, set_up_batch, try_login, with_key,
}

with scenarios

fn set_up_factory(name: Str) -> Customer {
  admin = log_in("admin")
  _ = post_engineer(admin, name)
  engineer = log_in(name)
  on_page_3 = [RequiredDelay { after_code: 0xB0, page: 3, min_ms: 1 }]
  _ = post_model(engineer, "{name} with pages", ili(), on_page_3, ili_select())
  model = add_model(engineer, name)
  batch = post_batch(engineer, model, name).int_at("id")
  _ = post_patch(engineer, batch, [
    replacing("gamma", new_gamma()),
    before("gamma", delay("first", 1)),
    after("gamma", delay("second", 1)),
    removing("first"),
    removing("second"),
  ])
  _ = post_copy(engineer, model, "{name} again", batch)
  id = post_station(engineer, name, batch).int_at("id")
  _ = assign(engineer, id, batch)
  station = with_key(post_key(name, id))
  _ = fetch(station)
  Customer {
    people: [engineer],
    staff: [admin],
    staff_only: ["POST /engineers", "DELETE /engineers/:id"],
    refused: [(station, "/* except /station/sequence /login /healthz")],
  }
}

// This finds each route by itself, including any that are added later.
test "each route is closed to strangers, and all but one to a station" {
  set_time_limit(5m)
  access_test.run(with_server, set_up_factory, [:shared("/*")])
}

test "neither a stranger nor another batch's station can tell that a batch was patched" {
  set_time_limit(5m)
  two_worlds.run(with_server, worlds => {
    (admin, batch) = set_up_batch()
    other = post_batch(admin, 1, "week 2").int_at("id")
    station = add_station(admin, other)
    _ = worlds.secretly(
      owner: admin,
      outsiders: [station, anonymous()],
      () => post_patch(admin, batch, [replacing("gamma", new_gamma())]),
    )
  })
}

test "a key is shown once, and no key, session or password is stored or logged" {
  with_server(() => {
    since = checkpoint()
    (admin, batch) = set_up_batch()
    id = post_station(admin, "line 1", batch).int_at("id")
    _ = post_engineer(admin, "ann")
    session = try_login("ann", password_of("ann"))
    issued = post_key("ann", id)
    key = issued.text_at("key")

    // Refusals are where most text gets logged.
    expect fetch(with_key(issued)).status() == 200
    expect with_key(issued).get("/stations").status() == 401
    expect fetch(as_user("ann").with_login(session)).status() == 401
    expect try_login("admin", password_of("ann")).status() == 401

    for path in ["/stations", "/stations/{id}/key"] { expect not admin.get(path).contains(key) }
    expect since.places_reached("line 1") == [:peer("sql")]  // So a text that's stored is found.
    for secret in [key.trim_prefix("station_"), session.text_at("token"), password_of("ann")] {
      expect since.places_reached(secret).is_empty()
    }
  })
}
