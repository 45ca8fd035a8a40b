// Saving a scenario, and the background job that plans it.
import keys
import sql
import tasks
import server/scenarios { becomes_true, kill, set_peer, start, wait }
import server/test_db
import ../main { with_saved_rows, with_server }
import ../samples { funded }
import ./helpers/example {
  add_inventory, asphalt, batch, main_street, overlaid_score, overlay, scenario, seal,
  untreated_score,
}
import ./helpers/planned { add_scenario, await_plan, save, saved_status, score_of, status_of }
import ./helpers/running { admin, server_keys }

with scenarios
with Keys, keys.KeyChecks = server_keys()

test "a scenario has ten budgets, none of them negative" {
  with_server(() => {
    for amounts in ["-0.01", "1,1", "0.001", "1000000000000.01"] {
      body = scenario(funded([1])).replace("2000.00", amounts)
      expect admin().put("/scenarios/base", body).status() == 400
    }

    expect admin().put("/scenarios/base", `{"budgets":[1]}`).status() == 400
    add_scenario("base", scenario(funded([1], 1_000_000_000_000.00)))
    expect admin().delete("/scenarios/base").status() == 204
    expect admin().delete("/scenarios/base").status() == 404
    expect test_db.rows("select revision from plan").is_empty()
  })
}

test "a plan is kept until something that it depends on changes" {
  with_server(() => {
    add_inventory(admin())
    add_scenario("base", scenario(funded([1])))

    planned = test_db.rows("select revision from scenario")
    add_inventory(admin())
    add_scenario("other", scenario(funded([1], 1.00)))
    revisions = planned + test_db.rows("select revision from scenario where name = 'other'")
    expect admin().delete("/segments/nowhere").status() == 404
    expect save("base", `{"budgets":[2000,0,0,0,0,0,0,0,0,0]}`) == "ready"
    expect test_db.rows("select revision from scenario order by id") == revisions

    for (method, path, body) in [
      ("PUT", "/curves/asphalt", asphalt.replace("95", "96")),
      ("PUT", "/treatments/overlay", overlay.replace("20.00", "19.99")),
      ("PUT", "/segments/Main%20St", main_street.replace(":5", ":6")),
      ("POST", "/segments", batch(["A"])),
      ("DELETE", "/segments/A", ""),
      ("DELETE", "/treatments/overlay", ""),
    ] {
      expect admin().call(method, path, body).status() == 204
      expect status_of("base") == "waiting" and status_of("other") == "waiting"
      await_plan("base")
    }
  })
}

test "an outdated plan is never shown, though it was cached" {
  with_server(() => {
    add_inventory(admin())
    add_scenario("base", scenario(funded([1])))
    _ = admin().put("/segments/Main%20St", main_street.replace("100", "50"))
    expect not admin().get("/scenarios/base").contains("score")
    await_plan("base")
    expect score_of("base") == overlaid_score / 2

    add_scenario("base", scenario(funded([1], 999.00)))
    expect score_of("base") == untreated_score / 2

    _ = admin().delete("/scenarios/base")
    add_scenario("base", scenario(funded([1], 1_000.00)))
    expect score_of("base") == overlaid_score / 2
  })
}

// ## The job

fn await_running(name: Str) {
  expect becomes_true(1m, () => saved_status(name) == "running")
}

test "a plan that was under way when its scenario changed is dropped" {
  with_server(() => {
    add_inventory(admin())
    _ = admin().put("/scenarios/base", scenario(funded([1])))
    set_peer("sql", :slow(200ms))
    await_running("base")
    expect admin().put("/scenarios/base", scenario(funded([1], 5.00))).status() == 200
    set_peer("sql", :ok)
    await_plan("base")
    expect score_of("base") == untreated_score
  })
}

test "when planners and the job act at once, the plan is for the final inventory" {
  set_time_limit(5m)
  with_server(() => {
    add_inventory(admin())
    simulate(only: [], () => {
      _ = tasks.all(
        () => admin().put("/scenarios/base", scenario(funded([1]))),
        () => admin().put("/segments/Main%20St", main_street.replace("100", "50")),
        () => admin().put("/treatments/overlay", overlay.replace("20.00", "40.00")),
      )
      await_plan("base")
    })

    shown = admin().get("/scenarios/base")
    expect shown.int_at("plan.score") == overlaid_score / 2
    expect shown.json_at("plan.years.0.spent") == "2000.00"
  })
}

test "a plan that a crash cut short is started again" {
  with_server(() => {
    add_inventory(admin())
    _ = admin().put("/scenarios/base", scenario(funded([1])))
    set_peer("sql", :slow(200ms))
    await_running("base")
    kill()
    set_peer("sql", :ok)
    start([])
    await_plan("base")
    expect test_db.rows("select attempts from scenario") == [[some("2")]]
  })
}

test "a plan that keeps failing is given up, until its scenario is saved again" {
  worn_out: Sql =
    "insert into scenario (name, budgets, attempts) values ('base', array_fill(0, array[10]), 5)"
  with_saved_rows([worn_out], () => {
    expect becomes_true(1m, () => status_of("base") == "failed")
    add_scenario("base", scenario(funded([])))
  })
}

test "a change to the inventory starts a failed plan over, after two quiet seconds" {
  failed: Sql = "insert into scenario (name, budgets, attempts, status, due_at) values ('base', array_fill(0, array[10]), 5, 'failed', null)"
  with_saved_rows([failed], () => {
    for name in ["a", "b", "c"] {
      expect admin().put("/treatments/{name}", seal).status() == 204
      wait(1.5s)
      expect status_of("base") == "waiting"
    }

    wait(2s)
    expect status_of("base") == "ready"
  })
}
