// The running server, its admin and its database.
import keys { FakeKeys }
import sql
import server/db { Db }
import server/scenarios { TestClient, as_user, kill, start }
import server/test_db

const admin_token: Str = "the admin's token for tests"

// The test database accepts any client, so its password is empty.
pub fn server_keys(token: Str = admin_token) -> FakeKeys {
  FakeKeys.with_keys([("DATABASE_URL", "".bytes), ("ADMIN_TOKEN", token.bytes)])
}

pub fn with_token(name: Str, token: Str) -> TestClient {
  as_user(name).with_header("authorization", "Bearer {token}")
}

pub fn admin() -> TestClient { with_token("admin", admin_token) }

pub fn restart() {
  kill()
  start([])
}

// With statements this slow, waiting as much longer moves a change past one more of them.
pub const round_trip = 20ms

// Does what no route would, as another program could.
pub fn write_directly(statement: Sql) {
  with db.Pool = db.new_pool(), Db = test_db.of_scene() { _ = db.execute(db.unchecked(statement)) }
}

// Every row of the inventory, the scenarios and the plans.
pub fn departments_work() -> List<List<Text?>> {
  test_db.rows("""
    select curve::text from curve union select treatment::text from treatment
    union select segment::text from segment union select scenario::text from scenario
    union select plan::text from plan order by 1
    """)
}
