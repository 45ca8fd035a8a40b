// Rows that this server didn't write: those of earlier releases, and edits in SQL.
import keys
import sql
import server/scenarios
import server/test_db
import ../main { with_saved_rows, with_server }
import ../samples { funded }
import ./helpers/example { add_inventory, batch, overlaid_score, overlay, scenario }
import ./helpers/planned { add_scenario, all_work, save, score_of, status_of }
import ./helpers/running { admin, restart, server_keys, write_directly }

with scenarios
with Keys, keys.KeyChecks = server_keys()

// ## Earlier releases

// These are as earlier releases saved them.
const rows_with_plan: List<Sql> = [
  "insert into curve values ('asphalt', array[100, 95, 90, 84, 78, 70, 62, 54, 46, 38, 30])",
  "insert into treatment values ('overlay', 20, 40, 70, 1)",
  "insert into segment values ('Main St', 'asphalt', 100, 60, 5)",
  "insert into scenario (name, budgets, status, due_at) values ('base', array[2000, 0, 0, 0, 0, 0, 0, 0, 0, 0], 'ready', null)",
  `insert into plan values (1, 1, '{"treatments":["overlay"],"work":[{"segment":"Main St","treatments":[0,null,null,null,null,null,null,null,null,null]}],"upper_bound":64700,"score":64700}')`,
]

test "a plan that was saved before scenarios had lists stays ready" {
  with_saved_rows(rows_with_plan, migrations: 11, () => {
    expect score_of("base") == overlaid_score
    expect save("base", scenario(funded([1]))) == "ready"
    expect all_work("base") == ["1 Main St overlay"]
  })
}

test "a treatment that was saved before there were types has no limit, and its plan stays ready" {
  with_saved_rows(rows_with_plan, migrations: 13, () => {
    expect admin().get("/treatments").json_at("items.0") == `{"name":"overlay",` + overlay[1..]
    expect admin().put("/treatments/overlay", overlay).status() == 204
    expect status_of("base") == "ready" and all_work("base") == ["1 Main St overlay"]
    expect test_db.rows("select revision, attempts from scenario") == [[some("1"), some("0")]]
  })
}

// ## Edits in SQL

test "the database refuses new budgets under an old revision, and a revision that goes back" {
  with_server(() => {
    add_scenario("base", scenario(funded([1], 5.00)))
    expect write_directly("update scenario set budgets[10] = 1") fails _
    write_directly(
      "update scenario set budgets[10] = 1, revision = revision + 1, status = 'waiting'"
    )
    expect write_directly("update scenario set revision = revision - 1") fails _
  })
}

test "the database refuses new lists under an old revision" {
  with_server(() => {
    add_scenario("base", scenario(funded([1], 5.00)))
    expect write_directly("update scenario set decided = '\{}'") fails _
  })
}

test "a plan that has lost some of its work isn't shown with a lower score" {
  with_server(() => {
    add_inventory(admin())
    _ = admin().post("/segments", batch(["A"]))
    add_scenario("base", scenario(funded([1], 4_000.00)))
    write_directly("update plan set contents = (contents::jsonb #- '\{work,0}')::text")

    // The summary that was cached is still right, until a restart.
    expect score_of("base") == 2 * overlaid_score
    restart()
    for path in [
      "/scenarios/base", "/scenarios/base/years/1/work.csv", "/scenarios/base/conditions.csv",
    ] {
      expect admin().get(path).status() == 500
    }
  })
}
