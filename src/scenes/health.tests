// `GET /healthz` follows the database.
import tasks
import server/scenarios { anonymous, becomes_true, set_peer, wait }
import /src/main { with_server }
import ./helpers/api { add_station, fetch, set_up_batch }

with scenarios

// A slow reply counts toward the 10 s.
fn health_becomes(status: Int) -> Bool {
  began = Clock.monotonic()
  becomes_true(10s, () => anonymous().get("/healthz").status() == status)
    and Clock.monotonic() - began <= 10s
}

test "however the database is lost, and for however long, /healthz follows it within 10 s" {
  fault = each(scenarios.PeerResponse.down, :stall, :drop)
  (outage, fetch_count) = (each(0s, 7s, 5m), each(0, 20))
  with_server(() => {
    (admin, batch) = set_up_batch()
    station = add_station(admin, batch)
    _ = tasks.map_index(fetch_count, _ => fetch(station))  // This opens more connections.
    expect anonymous().get("/healthz").status() == 200

    set_peer("sql", fault)
    _ = tasks.all(
      () => tasks.map_index(fetch_count, _ => fetch(station)),
      () => {
        expect health_becomes(503)
        wait(250ms + outage)  // Another core may reuse its last answer for 250 ms.
        expect anonymous().get("/healthz").status() == 503

        set_peer("sql", :ok)
        expect health_becomes(200) and fetch(station).status() == 200
      },
    )
  })
}
