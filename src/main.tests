// Runs the real server beside a database of its own, on a simulated network and clock. The tests
// that use this are in scenes/, by subject, and those of the server as a whole are here.
import sql
import server/access_test { Customer }
import server/scenarios { wait }
import server/test_db
import ./samples { funded }
import ./scenes/helpers/example { add_inventory, batch, scenario }
import ./scenes/helpers/people { add_planner }
import ./scenes/helpers/running { admin, server_keys, with_token }

with scenarios
with Keys, KeyChecks = server_keys()

pub fn with_server(scene: fn()) { with_saved_rows([], scene) }

// The database has these rows when the server starts. An earlier release ran fewer `migrations`.
pub fn with_saved_rows(
  rows: [Sql],
  migrations: Size = database.Migrations.steps.size,
  scene: fn(),
) {
  test_db.run(main, database.Migrations.steps[..migrations], inserts: rows, scene)
}

test "the server doesn't start with an ADMIN_TOKEN of 15 bytes"
    with Keys, KeyChecks = server_keys("123456789012345") {
  test_db.run(main, database.Migrations.steps, autostart: false, () => {
    refused = scenarios.run_command("")
    expect refused.exit_code == 2 and refused.stderr.contains("ADMIN_TOKEN")
  })
}

test "an ADMIN_TOKEN of 16 bytes is enough" with Keys, KeyChecks = server_keys("1234567890123456") {
  with_server(() => {
    expect with_token("admin", "1234567890123456").get("/accounts").status() == 200
  })
}

fn set_up_planner(name: Str) -> Customer {
  planner = add_planner(name)
  add_inventory(planner)
  _ = planner.post("/segments", batch([name]))
  _ = planner.put("/scenarios/base", scenario(funded([1])))
  wait(5s)  // Each set-up has to send the same requests, so this can't poll.
  for path in [
    "/scenarios/base/years/1/work.csv", "/scenarios/base/conditions.csv",
    "/comparison?scenario=base",
  ] {
    _ = planner.get(path)
  }

  Customer { people: [planner], staff: [admin()], staff_only: ["/accounts/*", "/tokens"] }
}

// This finds each route by itself, including any that are added later.
test "no route lets a stranger in, and only staff reach the accounts" {
  set_time_limit(5m)
  access_test.run(with_server, set_up_planner, [:shared("/*")])
}
