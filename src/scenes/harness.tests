// Each scene runs the real server beside an empty database, on a simulated network and clock.
import sql
import server/db { Schema }
import server/scenarios { TestClient, as_user }
import server/test_db
import ../database
import ../main

const admin_token: Str = "the admin's token for tests"

// Every scene starts with this triager. Her id leaves the low ones for the scene's own accounts.
const add_triager: Sql = """
  insert into account (id, name, role, token_hash) values (100, 'tess', 'triager', sha256('for-tess'))
  """

pub fn with_server(scene: fn()) { with_old_database(database.Migrations.steps.size, [], scene) }

// The database has only had this many migrations when it's given these rows. The server runs the
// rest.
pub fn with_old_database(migrations: Int, rows: [Sql], scene: fn()) {
  test_db.run(
    main.main,
    database.Migrations.steps[..migrations],
    settings: ["ADMIN_TOKEN={admin_token}"],
    inserts: [add_triager] + rows,
    scene,
  )
}

// ## Callers

pub fn with_token(name: Str, token: Str) -> TestClient {
  as_user(name).with_header("authorization", "Bearer {token}")
}

pub fn admin() -> TestClient { with_token("admin", admin_token) }
pub fn triager() -> TestClient { with_token("tess", "for-tess") }

// Each of this client's requests has the same idempotency key.
pub fn with_key(client: TestClient) -> TestClient { client.with_header("idempotency-key", "k") }

// ## The database

// Sends a statement that no route would, and says whether the database refused it.
pub fn is_refused(statement: Sql) -> Bool {
  with db.Pool = db.new_pool(), db.Db = test_db.of_scene() {
    db.transaction(tx => tx.execute(db.unchecked(statement))) catch _ { return true }
  }

  false
}

// Every row that triage or a reporter can change.
pub fn stored_work() -> List<List<List<Text?>>> {
  [
    test_db.rows("select * from report order by id"),
    test_db.rows("select * from supplement order by report_id, number"),
    test_db.rows("select * from product order by id"),
    test_db.rows("select * from finding order by id"),
    test_db.rows("select * from link order by finding_id, report_id"),
    test_db.rows("select * from affected order by finding_id, product_id"),
  ]
}
