// These tests run the real server beside an empty database, on a simulated network and clock.
import json
import keys { FakeKeys }
import server/db { Schema }
import server/scenarios { Reply, TestClient, anonymous, as_user }
import server/test_db

with scenarios

// The test database accepts any client, so its password is empty.
with Keys, KeyChecks = FakeKeys.with_keys([("DATABASE_URL", "".bytes)])

fn password_of(name: Str) -> Text { "{name} has a password" }

fn with_server(scene: fn()) {
  variables: List<Text> = ["ADMIN_NAME=admin", "ADMIN_PASSWORD={password_of("admin")}"]
  test_db.run(main, database.Migrations.steps, settings: variables, scene)
}

fn credentials(name: Str, password: Str) -> Text {
  json.object().put("name", name).put("password", password).finish()
}

fn try_login(name: Str, password: Str) -> Reply {
  anonymous().post("/login", credentials(name, password))
}

test "the admin logs in with the password from the settings" {
  with_server(() => {
    expect try_login("admin", "a guess at it").status() == 401
    expect try_login("admin", password_of("admin")).text_at("token").size > 16
  })
}
