// These tests run the real server beside an empty database, on a simulated network and clock.
import json
import keys { FakeKeys }
import server/db { Schema }
import server/scenarios { TestClient, anonymous, as_user }
import server/test_db

with scenarios

const admin_token: Str = "the admin's token for tests"

// The test database accepts any client, so its password is empty.
with Keys, KeyChecks =
  FakeKeys.with_keys([("DATABASE_URL", "".bytes), ("ADMIN_TOKEN", admin_token.bytes)])

fn with_server(scene: fn()) { test_db.run(main, database.Migrations.steps, scene) }

fn with_token(name: Str, token: Str) -> TestClient {
  as_user(name).with_header("authorization", "Bearer {token}")
}

fn admin() -> TestClient { with_token("admin", admin_token) }

fn add_planner(name: Str) -> TestClient {
  body = json.object().text("name", name).text("role", "planner").finish()
  id = admin().post("/accounts", body).int_at("id")
  with_token(name, admin().post("/accounts/{id}/token", "").text_at("token"))
}

const asphalt: Str = `{"conditions":[100,95,90,84,78,70,62,54,46,38,30,22,15,10]}`

test "only staff hand out tokens, and a new token ends the last one" {
  with_server(() => {
    ann = add_planner("ann")
    expect ann.put("/curves/asphalt", asphalt).status() == 204
    expect anonymous().put("/curves/asphalt", asphalt).status() == 401
    expect ann.post("/accounts/2/token", "").status() == 403
    expect admin().post("/accounts/2/token", "").status() == 201
    expect ann.put("/curves/asphalt", asphalt).status() == 401
  })
}

test "a curve stays between 0 and 100, and never rises" {
  with_server(() => {
    for conditions in ["[]", "[101]", "[5,-1]", "[80,90]", "[{"9,".repeat(101)}9]"] {
      expect admin().put("/curves/asphalt", "\{\"conditions\":{conditions}}").status() == 400
    }

    expect admin().put("/curves/AC%2FPCC", `{"conditions":[100,100,0]}`).status() == 204
    expect test_db.rows("select pavement_type from curve") == [[some("AC/PCC")]]
  })
}
