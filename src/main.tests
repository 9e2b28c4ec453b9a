// These tests run the real server beside an empty database, on a simulated network and clock.
import json
import keys { FakeKeys }
import server/db { Schema }
import server/scenarios { Reply, TestClient, anonymous, as_user }
import server/test_db
import ./samples { base, delay, timing }
import ./sequence { Step }

with scenarios

// The test database accepts any client, so its password is empty.
with Keys, KeyChecks = FakeKeys.with_keys([("DATABASE_URL", "".bytes)])

fn password_of(name: Str) -> Text { "{name} has a password" }

fn with_server(scene: fn()) {
  variables: List<Text> = ["ADMIN_NAME=admin", "ADMIN_PASSWORD={password_of("admin")}"]
  test_db.run(main, database.Migrations.steps, settings: variables, scene)
}

fn credentials(name: Str, password: Str) -> Text {
  json.object().put("name", name).put("password", password).finish()
}

fn try_login(name: Str, password: Str) -> Reply {
  anonymous().post("/login", credentials(name, password))
}

fn log_in(name: Str) -> TestClient { as_user(name).with_login(try_login(name, password_of(name))) }

fn post_model(client: TestClient, name: Str, steps: List<Step>) -> Reply {
  client.post(
    "/models",
    json.object().put("name", name).put("steps", steps).put("timing", timing()).finish(),
  )
}

fn add_model(client: TestClient, name: Str) -> Int { post_model(client, name, base()).int_at("id") }

fn post_batch(client: TestClient, model: Int, name: Str) -> Reply {
  client.post("/batches", json.object().put("model_id", model).put("name", name).finish())
}

// ## Accounts

test "the admin logs in with the password from the settings" {
  with_server(() => {
    expect try_login("admin", "a guess at it").status() == 401
    expect try_login("admin", password_of("admin")).text_at("token").size > 16
  })
}

// ## Models

test "a model keeps its base and its timing table" {
  with_server(() => {
    admin = log_in("admin")
    added = post_model(admin, "TFT-240", base())
    expect added.status() == 201

    shown = admin.get("/models/{added.int_at("id")}")
    expect shown.json_at("steps") == json.encode(base())
    expect shown.json_at("timing") == json.encode(timing())
    expect admin.get("/models").text_at("items.0.name") == "TFT-240"
    expect admin.get("/models/99").status() == 404
    expect post_model(admin, "TFT-240", base()).status() == 409
    expect post_model(anonymous(), "TFT-320", base()).status() == 401
  })
}

test "a base that fails a check is refused, and isn't stored" {
  with_server(() => {
    admin = log_in("admin")
    refused = post_model(admin, "TFT-240", base()[..4] + [delay("hasty", 20)] + base()[5..])
    expect refused.status() == 422
    expect refused.text_at("error") == "delay_too_short" and refused.text_at("step") == "hasty"
    expect refused.text_at("message") == "hasty has to wait at least 120 ms after sleep_out"
    expect admin.get("/models").int_at("items.size") == 0
  })
}

// A timing table that's forgotten or misspelled mustn't pass for an empty one.
test "a model has to give its timing table" {
  with_server(() => {
    untimed = json.object().put("name", "TFT-240").put("steps", base()).finish()
    expect log_in("admin").post("/models", untimed).status() == 400
  })
}

// ## Batches

test "a batch belongs to a model, and has its own name there" {
  with_server(() => {
    admin = log_in("admin")
    (small, large) = (add_model(admin, "TFT-240"), add_model(admin, "TFT-320"))
    expect post_batch(admin, small, "week 1").status() == 201
    expect post_batch(admin, small, "week 1").status() == 409
    expect post_batch(admin, large, "week 1").status() == 201
    expect post_batch(admin, 99, "week 1").status() == 404

    expect admin.get("/batches").int_at("items.size") == 2
    listed = admin.get("/batches?model_id={large}")
    expect listed.int_at("items.size") == 1 and listed.int_at("items.0.model_id") == large
  })
}
