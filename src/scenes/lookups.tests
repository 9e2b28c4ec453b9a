// Finding a row by its name or its id, or in a list.
import json
import server/scenarios { TestClient }
import /src/main { with_server }
import /src/samples { after, base, delay, new_gamma, removing, replacing }
import ./helpers/api {
  add_model, assign, log_in, post_batch, post_copy, post_key, post_model, post_patch, post_station,
  set_up_batch,
}

with scenarios

test "names are compared exactly" {
  with_server(() => {
    (admin, batch) = set_up_batch()
    for name in ["line", "Line", "line "] {
      expect post_model(admin, name, base()).status() == 201
      expect post_batch(admin, 1, name).status() == 201
      expect post_station(admin, name, batch).status() == 201
    }

    expect post_patch(admin, batch, [removing("Gamma")]).text_at("error") == "unknown_step"
    expect post_patch(admin, batch, [after("gamma", delay("Gamma", 1))]).status() == 201
  })
}

test "an id that's below every row's finds nothing" {
  with_server(() => {
    (admin, batch) = set_up_batch()
    station = post_station(admin, "line 1", batch).int_at("id")
    for path in ["/models/0", "/batches/0/patches", "/batches/0/sequence", "/stations/0/key"] {
      expect admin.get(path).status() == 404
    }

    expect post_batch(admin, 0, "week 2").status() == 404
    expect post_patch(admin, 0, [removing("gamma")]).status() == 404
    expect post_station(admin, "line 2", 0).status() == 404
    expect assign(admin, station, 0).status() == 404 and assign(admin, 0, batch).status() == 404
    expect post_key("admin", 0).status() == 404 and admin.delete("/stations/0/key").status() == 404
  })
}

test "a 404 says which id in a body is unknown, and gives the model's first" {
  unknown = 999_999
  with_server(() => {
    admin = log_in("admin")
    model = add_model(admin, "TFT-240")
    for (reply, message) in [
      (post_copy(admin, unknown, "week 1", unknown), "There's no such model."),
      (post_copy(admin, model, "week 1", unknown), "There's no such batch."),
      (post_station(admin, "line 1", unknown), "There's no such batch."),
      (admin.get("/batches/{unknown}/patches"), "it wasn't found"),
      (admin.get("/batches/{unknown}/sequence"), "it wasn't found"),
    ] {
      expect (reply.status(), reply.text_at("error")) == (404, "not_found")
      expect reply.text_at("message") == message
    }
  })
}

// Follows a list's `next` to its end, and returns that field of each item, page by page.
fn follow_list(client: TestClient, path: Str, field: Str) -> List<List<Int>> {
  var pages = List<List<Int>>(), reply = client.get(path)
  loop {
    page = json.parse(reply.body)
    pages.push(page.at("items").items().map(item => item.at(field).int()))
    next = page.at("next").opt_text() else return pages
    expect pages.size < 10
    reply = client.get("{path}&after={next}")
  }
}

test "a list's pages have each of its rows once, in order" {
  with_server(() => {
    admin = log_in("admin")

    // The names sort the other way from the ids.
    for name in ["e", "d", "c", "b", "a"] {
      model = add_model(admin, name)
      batch = post_batch(admin, 2 - model % 2, name).int_at("id")
      _ = post_station(admin, name, batch)
    }

    for _ in 0..3 {
      for batch in [3, 2, 1] {
        _ = post_patch(admin, batch, [replacing("gamma", new_gamma())])
      }
    }

    for list in ["models", "batches", "stations"] {
      expect follow_list(admin, "/{list}?limit=2", "id") == [[1, 2], [3, 4], [5]]
    }

    expect follow_list(admin, "/batches?limit=2&model_id=1", "id") == [[1, 3], [5]]
    expect follow_list(admin, "/batches?limit=2&model_id=2", "id") == [[2, 4]]
    expect follow_list(admin, "/batches/2/patches?limit=2", "revision") == [[1, 2], [3]]
    expect admin.get("/models?after=guess").status() == 400
  })
}
