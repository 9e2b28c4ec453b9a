// Starts the real server beside a database, on a simulated network and clock. The tests that use it
// are in src/scenes, which has a file for each subject.
import keys { FakeKeys, KeyChecks, Keys }
import sql
import server/db { Schema }
import server/test_db

pub fn password_of(name: Str) -> Text { "{name} has a password" }

pub fn admin_settings(name: Str, password: Str) -> List<Text> {
  ["ADMIN_NAME={name}", "ADMIN_PASSWORD={password}"]
}

// The test database accepts any client, so its password is empty.
pub fn database_keys() -> FakeKeys { FakeKeys.with_keys([("DATABASE_URL", "".bytes)]) }

pub fn with_server(scene: fn()) { with_database(database.Migrations.steps, [], scene) }

// The server starts on an earlier version's database, which has `rows`. It has had the migrations
// up to the first that mentions `lacks`, which is a table or a column.
pub fn with_old_database(lacks: Str, rows: Sql, scene: fn()) {
  all = database.Migrations.steps
  count = all.find_where(step => step.statement().with_placeholders().contains(lacks))
    else panic("a migration adds what the old database lacks")
  with_database(all[..count], [rows], scene)
}

fn with_database(migrations: [db.Step], inserts: [Sql], scene: fn()) {
  variables = admin_settings("admin", password_of("admin"))
  with Keys, KeyChecks = database_keys() {
    test_db.run(main, migrations, settings: variables, inserts: inserts, scene)
  }
}
