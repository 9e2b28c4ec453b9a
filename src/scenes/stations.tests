// Stations, their keys, and the sequences that they fetch.
import json
import tasks
import server/scenarios { anonymous, becomes_true, move_clock, set_peer, wait }
import /src/main { with_server }
import /src/samples { base, new_gamma, removing, replacing, with_new_gamma }
import ./helpers/api {
  add_station, assign, confirmation, fetch, post_batch, post_engineer, post_key, post_password,
  post_patch, post_station, set_up_batch, steps_of, with_key,
}

with scenarios

test "a station is assigned to one batch at a time" {
  with_server(() => {
    (admin, batch) = set_up_batch()
    station = post_station(admin, "line 1", batch).int_at("id")
    expect post_station(admin, "line 1", batch).status() == 409
    expect post_station(admin, "line 2", 99).status() == 404

    next = post_batch(admin, 1, "week 2").int_at("id")
    expect assign(admin, station, next).status() == 204
    expect assign(admin, station, 99).status() == 404 and assign(admin, 99, batch).status() == 404
    expect admin.get("/stations").int_at("items.0.batch_id") == next
  })
}

test "a station fetches its own batch's sequence, and follows its patches and its assignment" {
  with_server(() => {
    (admin, batch) = set_up_batch()
    other = post_batch(admin, 1, "week 2").int_at("id")
    (first_id, second_id) = (
      post_station(admin, "line 1", other).int_at("id"),
      post_station(admin, "line 2", batch).int_at("id"),
    )
    (first, second) =
      (with_key(post_key("admin", first_id)), with_key(post_key("admin", second_id)))
    expect fetch(second).json_at("steps") == json.encode(base())

    _ = post_patch(admin, batch, [replacing("gamma", new_gamma())])
    _ = post_patch(admin, batch, [removing("wake_wait")])
    expect fetch(second).json_at("steps") == json.encode(with_new_gamma())
    expect fetch(first).json_at("steps") == json.encode(base())
      and fetch(first).text_at("batch") == "week 2"

    _ = assign(admin, first_id, batch)
    expect fetch(first).body == fetch(second).body
  })
}

test "a station's key does nothing else, and nothing else stands in for it" {
  with_server(() => {
    (admin, batch) = set_up_batch()
    station = add_station(admin, batch)
    expect station.get("/batches/{batch}/sequence").status() == 401
    expect post_patch(station, batch, [removing("gamma")]).status() == 401
    expect assign(station, 1, batch).status() == 401

    expect fetch(admin).status() == 401 and fetch(anonymous()).status() == 401
    expect fetch(anonymous().with_header("authorization", "Bearer station_guess")).status() == 401
  })
}

test "a key needs a password, and works until it's replaced or revoked" {
  with_server(() => {
    (admin, batch) = set_up_batch()
    id = post_station(admin, "line 1", batch).int_at("id")
    expect admin.post("/stations/{id}/key", `{"password":"a guess at it"}`).status() == 403
    expect admin.get("/stations/{id}/key").status() == 404 and post_key("admin", 99).status() == 404

    ann_id = post_engineer(admin, "ann").text_at("id")
    first = with_key(post_key("ann", id))
    _ = admin.delete("/engineers/{ann_id}")
    expect fetch(first).status() == 200
    expect admin.get("/stations/{id}/key").text_at("creator") == ann_id

    second = with_key(post_key("admin", id))
    expect fetch(first).status() == 401 and fetch(second).status() == 200
    expect admin.delete("/stations/{id}/key").status() == 204
    expect fetch(second).status() == 401
  })
}

test "a station's key outlasts its issuer's password, and a year" {
  with_server(() => {
    (admin, batch) = set_up_batch()
    station = add_station(admin, batch)
    expect post_password(admin, "a newer secret").status() == 200
    move_clock(24h * 366)
    expect fetch(station).status() == 200
  })
}

test "of two keys that are issued at once, only one works" {
  with_server(() => {
    (admin, batch) = set_up_batch()
    id = post_station(admin, "line 1", batch).int_at("id")
    _ = post_engineer(admin, "ann")
    issued = tasks.map_index(2, i => post_key(["admin", "ann"][i], id))
    expect issued.map(reply => fetch(with_key(reply)).status()).sorted() == [200, 401]
  })
}

// A simulation of this tries few orders. So the first fetch starts a little later in each run, and
// the patch commits at each point from before that fetch until after it.
test "a station sees a patch from the moment that it's accepted, whatever else is under way" {
  fetch_starts = 5ms * each(0..60)
  with_server(() => {
    (admin, batch) = set_up_batch()
    other = post_batch(admin, 1, "week 2").int_at("id")
    station = add_station(admin, batch)
    patched = json.encode(with_new_gamma())
    _ = tasks.all(
      () => {
        wait(fetch_starts)
        seen = fetch(station)
        if seen.int_at("revision") == 0 {
          expect seen.json_at("steps") == json.encode(base())
        } else {
          expect seen.json_at("steps") == patched
        }
      },
      () => {
        wait(150ms)
        expect post_patch(admin, batch, [replacing("gamma", new_gamma())]).int_at("revision") == 1
        expect fetch(station).json_at("steps") == patched
      },
      () => {
        wait(150ms)
        expect post_patch(admin, other, [removing("gamma")]).int_at("revision") == 1
      },
    )

    expect fetch(station).json_at("steps") == patched
    expect steps_of(admin, other) == json.encode(base()[..2] + base()[3..])
  })
}

type Loss = moved | key_revoked | key_replaced

// The database answers slowly. In each run a different one of the fetch's statements is held up for
// longer, and meanwhile the station loses its batch, which is then patched.
test "a station never gets a patch that was accepted after it lost the batch" {
  (loss, stalls_at) = (each(Loss.all), 100ms * each(0..=8))
  with_server(() => {
    (admin, batch) = set_up_batch()
    other = post_batch(admin, 1, "week 2").int_at("id")
    station = add_station(admin, batch)
    earlier = fetch(station)
    set_peer("sql", :slow(100ms), optional: true)
    (seen, _) = tasks.all(
      () => fetch(station),
      () => {
        wait(stalls_at)
        set_peer("sql", :slow(2s), optional: true)
        wait(100ms)
        set_peer("sql", :ok)
        match loss {
          :moved => { expect assign(admin, 1, other).status() == 204 }
          :key_revoked => { expect admin.delete("/stations/1/key").status() == 204 }
          :key_replaced => { expect post_key("admin", 1).status() == 201 }
        }

        expect post_patch(admin, batch, [replacing("gamma", new_gamma())]).status() == 201
      },
    )

    // It's answered as if it came first or last. The runs go from one to the other.
    later = fetch(station)
    came_first = seen.body == earlier.body
    expect came_first or if loss is :moved { seen.body == later.body } else { seen.status() == 401 }
    if stalls_at == 0s { expect not came_first }
    if stalls_at == 800ms { expect came_first }
  })
}

test "whatever fails as a key is replaced, the station is left with just one" {
  with_server(() => {
    (admin, batch) = set_up_batch()
    id = post_station(admin, "line 1", batch).int_at("id")
    first = post_key("admin", id)
    second = simulate(() => admin.post("/stations/{id}/key", confirmation("admin")))
    expect becomes_true(1m, () => admin.get("/stations").end is :status(200))

    is_replaced = admin.get("/stations/{id}/key").text_at("id") != first.text_at("id")
    expect fetch(with_key(first)).status() == if is_replaced { 401 } else { 200 }
    if second.end is :status(201) {
      expect is_replaced and fetch(with_key(second)).status() == 200
    }
  })
}
