// Starts the real server beside a database, on a simulated network and clock. The tests that do
// that are in src/scenes, with a file for each subject.
import keys { FakeKeys }
import sql
import server/test_db

pub const admin_token: Str = "the admin's token for tests"

// The test database accepts any client, so its password is empty.
pub fn fake_keys() -> FakeKeys {
  FakeKeys.with_keys([("DATABASE_URL", "".bytes), ("ADMIN_TOKEN", admin_token.bytes)])
}

pub fn with_server(scene: fn()) { test_db.run(main, database.Migrations.steps, scene) }

pub fn with_server_and_rows(rows: Sql, scene: fn()) {
  test_db.run(main, database.Migrations.steps, inserts: [rows], scene)
}

// Databases that earlier builds left, by how many of the migrations each had run.
pub table OldSchema          | steps: Size {
  before_previous_revisions  | 9
  before_originals           | 10
  before_redirects_and_hosts | 14
  before_publish_false       | 21
}

// Starts the server on a database that has these rows, so that it has to upgrade them.
pub fn with_upgraded_server(schema: OldSchema, rows: Sql, scene: fn()) {
  test_db.run(main, database.Migrations.steps[..schema.steps], inserts: [rows], scene)
}
