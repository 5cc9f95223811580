// Runs the real server beside a database, on a simulated network and clock. Each of this folder's
// other files has the tests of one subject, apart from the helpers in actions.tests and
// bodies.tests. A helper that only one subject needs is in that subject's file.
import sql
import tasks
import server/db
import server/scenarios { Reply, TestClient, anonymous, as_user, becomes_true, wait }
import server/test_db
import ../database
import ../main { admin_token }

// ## The server

pub fn with_server(scene: fn()) { test_db.run(main.main, database.Migrations.steps, scene) }

// Databases as earlier builds left them. Each comment names the first migration that it lacks.
pub table OlderDatabase   | migration_count: Size {
  before_admin_token_rule | 14  // first_admin_has_no_stored_token
  before_unique_names     | 15  // account_names_are_unique
  before_reworks          | 16  // create_rework
  before_moves            | 20  // count_moves
  with_moves              | 24  // It has all four of the migrations for moves.
}

pub fn OlderDatabase.migrations(self) -> List<db.Step> {
  database.Migrations.steps[..@migration_count]
}

// The server upgrades the database as it starts, after `inserts` have added the old rows.
pub fn with_server_on(
  older: OlderDatabase,
  inserts: [Sql] = [],
  autostart: Bool = true,
  scene: fn(),
) {
  test_db.run(main.main, older.migrations(), autostart: autostart, inserts: inserts, scene)
}

pub fn wait_until_serving() {
  expect becomes_true(1m, () => anonymous().get("/healthz").end is :status(200))
}

// ## Its database

// Runs a statement on the server's database, and returns how many rows it wrote.
pub fn run_sql(statement: sql.Statement) -> Int {
  with db.Pool = db.new_pool(), db.Db = test_db.of_scene() { db.execute(statement) }
}

// Runs a `select … for update` on the server's database, and keeps its locks for a while.
pub fn hold_locks(query: sql.Statement, duration: Duration) {
  with db.Pool = db.new_pool(), db.Db = test_db.of_scene() {
    db.transaction_no_retry(tx => {
      _ = tx.execute_and_count(query)
      wait(duration)
    })
  }
}

// ## Its clients

pub fn with_token(name: Str, token: Str) -> TestClient {
  as_user(name).with_header("authorization", "Bearer {token}")
}

pub fn admin() -> TestClient { with_token("admin", admin_token) }

pub fn with_key(client: TestClient, key: Str) -> TestClient {
  client.with_header("idempotency-key", key)
}

// The test is run again for other orders of the server's tasks.
pub fn send_at_once(requests: [scenarios.Call]) -> List<Reply> {
  simulate(only: [], () => tasks.map_index(requests.size, i => requests[i].send()))
}
