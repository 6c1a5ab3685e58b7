// Runs the real server beside a database of its own, on a simulated network and clock. The tests
// in api_tests/ get these providers by saying `with main`.
import keys { FakeKeys }
import sql
import server/db { Schema }
import server/scenarios
import server/test_db

pub const admin_token: Str = "the admin's token for tests"

with scenarios

// The test database accepts any client, so its password is empty.
with Keys, KeyChecks =
  FakeKeys.with_keys([("DATABASE_URL", "".bytes), ("ADMIN_TOKEN", admin_token.bytes)])

pub fn with_server(scene: fn()) { with_saved_rows(database.Migrations.steps, [], scene) }

// Starts the server on a database that has had just these migrations, and then these inserts.
pub fn with_saved_rows(migrations: [db.Step], inserts: [Sql], scene: fn()) {
  test_db.run(main, migrations, inserts: inserts, scene)
}
