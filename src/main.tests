// Runs the real server beside a database of its own, on a simulated network and clock. The tests
// that do so are in src/scenes/, a file for each subject.
import sql
import server/db { Schema }
import server/test_db
import ./scenes/calls { admin_password }

const admin_settings: [Str] = ["ADMIN_NAME=admin", "ADMIN_PASSWORD={admin_password}"]

// `steps` are the migrations that the database has had before the server starts, and `inserts` add
// the rows that it holds by then.
pub fn with_server(steps: [db.Step] = database.Migrations.steps, inserts: [Sql] = [], scene: fn()) {
  test_db.run(main, steps, settings: admin_settings, inserts: inserts, scene)
}
