// These tests run the real server beside an empty database, on a simulated network and clock.
import json
import random
import sql
import tasks
import server/access_test { Customer }
import server/scenarios { Reply, becomes_true, kill, set_peer, start, wait }
import server/test_db
import ./decided { Jobs }
import ./names
import ./pavement { years }
import ./samples { all_years, funded, hold, job }
import ./summary { Summary }
import ./scenes/helpers/example {
  add_inventory, asphalt, batch, curve, main_street, overlaid_score, overlay, scenario, seal,
  untreated_score,
}
import ./scenes/helpers/mirror {
  back_up, expect_shown, make, open_office, restore, settle, usual_views,
}
import ./scenes/helpers/office { Change, Office, Slot, Version, View }
import ./scenes/helpers/people { add_planner }
import ./scenes/helpers/planned {
  add_scenario, all_work, await_plan, conflicts_of, save, saved_status, score_of, settled, sheet_at,
  status_of,
}
import ./scenes/helpers/running {
  admin, departments_work, restart, round_trip, server_keys, write_directly,
}

with scenarios
with Keys, KeyChecks = server_keys()

pub fn with_server(scene: fn()) { with_saved_rows([], scene) }

// The database has these rows when the server starts. An earlier release ran fewer `migrations`.
pub fn with_saved_rows(
  rows: [Sql],
  migrations: Size = database.Migrations.steps.size,
  scene: fn(),
) {
  test_db.run(main, database.Migrations.steps[..migrations], inserts: rows, scene)
}

test "a scenario has ten budgets, none of them negative" {
  with_server(() => {
    for amounts in ["-0.01", "1,1", "0.001", "1000000000000.01"] {
      body = scenario(funded([1])).replace("2000.00", amounts)
      expect admin().put("/scenarios/base", body).status() == 400
    }

    expect admin().put("/scenarios/base", `{"budgets":[1]}`).status() == 400
    add_scenario("base", scenario(funded([1], 1_000_000_000_000.00)))
    expect admin().delete("/scenarios/base").status() == 204
    expect admin().delete("/scenarios/base").status() == 404
    expect test_db.rows("select revision from plan").is_empty()
  })
}

test "a plan is kept until something that it depends on changes" {
  with_server(() => {
    add_inventory(admin())
    add_scenario("base", scenario(funded([1])))

    planned = test_db.rows("select revision from scenario")
    add_inventory(admin())
    add_scenario("other", scenario(funded([1], 1.00)))
    revisions = planned + test_db.rows("select revision from scenario where name = 'other'")
    expect admin().delete("/segments/nowhere").status() == 404
    expect save("base", `{"budgets":[2000,0,0,0,0,0,0,0,0,0]}`) == "ready"
    expect test_db.rows("select revision from scenario order by id") == revisions

    for (method, path, body) in [
      ("PUT", "/curves/asphalt", asphalt.replace("95", "96")),
      ("PUT", "/treatments/overlay", overlay.replace("20.00", "19.99")),
      ("PUT", "/segments/Main%20St", main_street.replace(":5", ":6")),
      ("POST", "/segments", batch(["A"])),
      ("DELETE", "/segments/A", ""),
      ("DELETE", "/treatments/overlay", ""),
    ] {
      expect admin().call(method, path, body).status() == 204
      expect status_of("base") == "waiting" and status_of("other") == "waiting"
      await_plan("base")
    }
  })
}

fn await_running(name: Str) {
  expect becomes_true(1m, () => saved_status(name) == "running")
}

test "a plan that a crash cut short is started again" {
  with_server(() => {
    add_inventory(admin())
    _ = admin().put("/scenarios/base", scenario(funded([1])))
    set_peer("sql", :slow(200ms))
    await_running("base")
    kill()
    set_peer("sql", :ok)
    start([])
    await_plan("base")
    expect test_db.rows("select attempts from scenario") == [[some("2")]]
  })
}

test "a plan that keeps failing is given up, until its scenario is saved again" {
  worn_out: Sql =
    "insert into scenario (name, budgets, attempts) values ('base', array_fill(0, array[10]), 5)"
  with_saved_rows([worn_out], () => {
    expect becomes_true(1m, () => status_of("base") == "failed")
    add_scenario("base", scenario(funded([])))
  })
}

test "a change to the inventory starts a failed plan over, after two quiet seconds" {
  failed: Sql = "insert into scenario (name, budgets, attempts, status, due_at) values ('base', array_fill(0, array[10]), 5, 'failed', null)"
  with_saved_rows([failed], () => {
    for name in ["a", "b", "c"] {
      expect admin().put("/treatments/{name}", seal).status() == 204
      wait(1.5s)
      expect status_of("base") == "waiting"
    }

    wait(2s)
    expect status_of("base") == "ready"
  })
}

test "scenarios are compared side by side, in the order asked for" {
  with_server(() => {
    add_inventory(admin())
    add_scenario("full", scenario(funded([1])))
    add_scenario("lean", scenario(funded([1], 1_999.99)))
    both = admin().get("/comparison?scenario=lean&scenario=full")
    expect both.int_at("scenarios.0.plan.score") == untreated_score
    expect both.json_at("scenarios.1") == admin()
      .get("/scenarios/full").body
      .replace(`,"committed":[],"holds":[],"conflicts":[]`, "")

    plan = json.decode<Summary>(both.json_at("scenarios.1.plan"))
    expect plan.score == overlaid_score and plan.upper_bound == overlaid_score
    expect plan.untreated_score == untreated_score and plan.mean_condition == 64.70
    expect both.json_at("scenarios.1.plan.years.0")
      == `{"year":1,"spent":2000.00,"committed":0.00,"segments_treated":1,"mean_condition":95.00}`
    expect both.json_at("scenarios.1.plan.years.9")
      == `{"year":10,"spent":0.00,"committed":0.00,"segments_treated":0,"mean_condition":30.00}`

    expect admin().get("/scenarios").text_at("items.1.name") == "lean"
    expect admin().get("/comparison?scenario=lean&scenario=none").status() == 404
    expect admin().get("/comparison").status() == 400
  })
}

test "an outdated plan is never shown, though it was cached" {
  with_server(() => {
    add_inventory(admin())
    add_scenario("base", scenario(funded([1])))
    _ = admin().put("/segments/Main%20St", main_street.replace("100", "50"))
    expect not admin().get("/scenarios/base").contains("score")
    await_plan("base")
    expect score_of("base") == overlaid_score / 2

    add_scenario("base", scenario(funded([1], 999.00)))
    expect score_of("base") == untreated_score / 2

    _ = admin().delete("/scenarios/base")
    add_scenario("base", scenario(funded([1], 1_000.00)))
    expect score_of("base") == overlaid_score / 2
  })
}

test "a plan that was under way when its scenario changed is dropped" {
  with_server(() => {
    add_inventory(admin())
    _ = admin().put("/scenarios/base", scenario(funded([1])))
    set_peer("sql", :slow(200ms))
    await_running("base")
    expect admin().put("/scenarios/base", scenario(funded([1], 5.00))).status() == 200
    set_peer("sql", :ok)
    await_plan("base")
    expect score_of("base") == untreated_score
  })
}

test "when planners and the job act at once, the plan is for the final inventory" {
  set_time_limit(5m)
  with_server(() => {
    add_inventory(admin())
    simulate(only: [], () => {
      _ = tasks.all(
        () => admin().put("/scenarios/base", scenario(funded([1]))),
        () => admin().put("/segments/Main%20St", main_street.replace("100", "50")),
        () => admin().put("/treatments/overlay", overlay.replace("20.00", "40.00")),
      )
      await_plan("base")
    })

    shown = admin().get("/scenarios/base")
    expect shown.int_at("plan.score") == overlaid_score / 2
    expect shown.json_at("plan.years.0.spent") == "2000.00"
  })
}

test "a segment that's left alone falls to 0, and no further" {
  with_server(() => {
    add_inventory(admin())
    expect admin().put("/curves/asphalt", curve(samples.long_asphalt().conditions)).status() == 204
    add_scenario("base", scenario(funded([])))
    expect score_of("base") == 100 * (60 + 52 + 44 + 36 + 28 + 20 + 12 + 5 + 0 + 0)
  })
}

test "an empty inventory has a plan, with no mean condition" {
  with_server(() => {
    add_scenario("base", scenario(funded([1], 5.00)))
    shown = admin().get("/scenarios/base")
    expect shown.int_at("plan.score") == 0 and not shown.contains("mean_condition")
  })
}

test "each year's work is downloaded, and so are the conditions" {
  with_server(() => {
    add_inventory(admin())
    _ = admin().put("/treatments/seal", seal)
    add_scenario("a%2Fb", `{"budgets":[2000,0,0,0,0,250,0,0,0,0]}`)
    expect sheet_at("/scenarios/a%2Fb/years/1/work.csv")
      == ["Main St|asphalt|100|overlay|2000.00|60|95|no"]
    expect sheet_at("/scenarios/a%2Fb/years/2/work.csv").is_empty()
    expect sheet_at("/scenarios/a%2Fb/conditions.csv")
      == ["Main St|100|95|90|84|78|70|62|54|46|38|30"]
    for year in [0, 11] {
      expect admin().get("/scenarios/a%2Fb/years/{year}/work.csv").status() == 404
    }

    // A year earlier, the road is still good enough to seal.
    add_scenario("a%2Fb", `{"budgets":[2000,0,0,0,250,0,0,0,0,0]}`)
    expect sheet_at("/scenarios/a%2Fb/years/5/work.csv")
      == ["Main St|asphalt|100|seal|250.00|70|90|no"]
    expect sheet_at("/scenarios/a%2Fb/conditions.csv")
      == ["Main St|100|95|90|84|78|90|84|78|70|62|54"]
  })
}

test "outdated work isn't downloaded, and a spreadsheet can't run a name" {
  with_server(() => {
    add_inventory(admin())
    add_scenario("base", scenario(funded([1], 4_000.00)))
    _ = admin().post("/segments", batch([`=1+1,"x"`]))
    expect admin().get("/scenarios/base/years/1/work.csv").text_at("code") == "plan_not_ready"
    expect admin().get("/scenarios/base/conditions.csv").status() == 409
    await_plan("base")
    expect sheet_at("/scenarios/base/years/1/work.csv")[0].starts_with(`'=1+1,"x"|`)
  })
}

test "a name that looks like a date has one ' before it, and other names are left alone" {
  marked: List<Text> = ["MAR12", "SEP-1", "May 5", "Dec 2020", "12-Mar", "june 3", "3-4", "00417"]
  plain: List<Text> = ["March", "May St", "Market 12", "CR12", "5th Ave", "104"]
  with_server(() => {
    add_inventory(admin())
    expect admin().delete("/segments/Main%20St").status() == 204
    expect admin().post("/segments", batch(marked + plain)).status() == 204
    add_scenario("base", scenario(funded(all_years, 1_000_000.00)))
    for file in ["years/1/work.csv", "conditions.csv"] {
      written = sheet_at("/scenarios/base/{file}").map(row => Text(row.cut('|').0))
      expect written.sorted() == (marked.map(name => "'{name}") + plain).sorted()
    }

    listed = admin().get("/segments")
    saved = List.filled_by(listed.int_at("items.size"), at => listed.text_at("items.{at}.name"))
    expect saved.sorted() == (marked + plain).sorted()
  })
}

test "the database refuses new budgets under an old revision, and a revision that goes back" {
  with_server(() => {
    add_scenario("base", scenario(funded([1], 5.00)))
    expect write_directly("update scenario set budgets[10] = 1") fails _
    write_directly(
      "update scenario set budgets[10] = 1, revision = revision + 1, status = 'waiting'"
    )
    expect write_directly("update scenario set revision = revision - 1") fails _
  })
}

test "a plan that has lost some of its work isn't shown with a lower score" {
  with_server(() => {
    add_inventory(admin())
    _ = admin().post("/segments", batch(["A"]))
    add_scenario("base", scenario(funded([1], 4_000.00)))
    write_directly("update plan set contents = (contents::jsonb #- '\{work,0}')::text")

    // The summary that was cached is still right, until a restart.
    expect score_of("base") == 2 * overlaid_score
    restart()
    for path in [
      "/scenarios/base", "/scenarios/base/years/1/work.csv", "/scenarios/base/conditions.csv",
    ] {
      expect admin().get(path).status() == 500
    }
  })
}

fn set_up_planner(name: Str) -> Customer {
  planner = add_planner(name)
  add_inventory(planner)
  _ = planner.post("/segments", batch([name]))
  _ = planner.put("/scenarios/base", scenario(funded([1])))
  wait(5s)  // Each set-up has to send the same requests, so this can't poll.
  for path in [
    "/scenarios/base/years/1/work.csv", "/scenarios/base/conditions.csv",
    "/comparison?scenario=base",
  ] {
    _ = planner.get(path)
  }

  Customer { people: [planner], staff: [admin()], staff_only: ["/accounts/*", "/tokens"] }
}

// This finds each route by itself, including any that are added later.
test "no route lets a stranger in, and only staff reach the accounts" {
  set_time_limit(5m)
  access_test.run(with_server, set_up_planner, [:shared("/*")])
}

// ## Work that's already decided

// Main St and Oak Ave.
fn add_two_streets() {
  add_inventory(admin())
  expect admin().put("/segments/Oak%20Ave", oak_avenue).status() == 204
}

const oak_avenue: Str = `{"pavement_type":"asphalt","area_m2":100,"condition":70,"age":5}`
const patch: Str = `{"cost_per_m2":5,"min_condition":50,"max_condition":70,"reset_age":5}`

fn promised() -> Text { scenario(funded([1]), [job("Oak Ave", 1, "overlay")]) }

// With no work, Oak Ave stays 10 points above Main St.
const two_streets_untreated = 2 * untreated_score + 100 * 10 * years

// Whatever is decided, the plan is compared with having no work at all, not even the jobs.
fn expect_score(name: Str, score: Int) {
  shown = settled(name)
  expect shown.int_at("plan.score") == score
  expect shown.int_at("plan.untreated_score") == two_streets_untreated
}

test "a committed job takes its year's money, and leaves other scenarios alone" {
  with_server(() => {
    add_two_streets()
    add_scenario("free", scenario(funded([1])))
    free = settled("free")
    expect_score("free", 106_700)
    expect free.json_at("plan.years.0.committed") == "0.00"
    expect sheet_at("/scenarios/free/years/1/work.csv")
      == ["Main St|asphalt|100|overlay|2000.00|60|95|no"]

    expect save("promised", promised()) == "waiting" and status_of("free") == "ready"
    expect_score("promised", 96_700)
    expect all_work("promised") == ["1 Oak Ave overlay"]
    shown = settled("promised")
    expect shown.int_at("plan.upper_bound") == 96_700
    expect shown.contains(`"year":1,"spent":2000.00,"committed":2000.00,`)
    expect admin()
      .get("/scenarios/promised/years/1/work.csv").body
      .ends_with(",condition_after,committed\r\nOak Ave,asphalt,100,overlay,2000.00,70,95,yes\r\n")
    expect settled("free").body == free.body
  })
}

test "holds move work, and a change to them ends the plan unless it's only to their order" {
  with_server(() => {
    add_two_streets()
    add_scenario("dig", scenario(funded([1, 3])))
    expect_score("dig", 135_800)
    expect all_work("dig") == ["1 Main St overlay", "3 Oak Ave overlay"]

    (early, late) = (hold("Main St", 1, 2), hold("Main St", 2, 3))
    expect save("dig", scenario(funded([1, 3]), holds: [early])) == "waiting"
    expect_score("dig", 133_800)
    expect all_work("dig") == ["1 Oak Ave overlay", "3 Main St overlay"]

    expect save("dig", scenario(funded([1, 3]), holds: [early, late])) == "waiting"
    expect_score("dig", 103_100)
    expect all_work("dig") == ["3 Oak Ave overlay"]
    expect save("dig", scenario(funded([1, 3]), holds: [late, early])) == "ready"
  })
}

test "work is added before a job only if the job stays in range" {
  with_server(() => {
    add_two_streets()
    add_scenario(
      "wait",
      scenario(funded([1, 3]), [job("Main St", 3, "overlay")], [hold("Oak Ave", 1, 10)]),
    )
    expect_score("wait", 111_100)
    expect all_work("wait") == ["3 Main St overlay"]

    expect admin().put("/treatments/patch", patch).status() == 204
    expect_score("wait", 113_100)
    expect settled("wait").contains(`"year":1,"spent":500.00,"committed":0.00,`)
    expect sheet_at("/scenarios/wait/years/1/work.csv")
      == ["Main St|asphalt|100|patch|500.00|60|70|no"]
    expect sheet_at("/scenarios/wait/years/3/work.csv")
      == ["Main St|asphalt|100|overlay|2000.00|54|95|yes"]
  })
}

test "a job that gains nothing is done, but one that does harm blocks its scenario" {
  with_server(() => {
    add_two_streets()
    expect admin().put("/treatments/patch", patch).status() == 204
    add_scenario("token", scenario(funded([1], 500.00), [job("Oak Ave", 1, "patch")]))
    expect_score("token", two_streets_untreated)
    expect settled("token").json_at("plan.years.0.spent") == "500.00"
    expect sheet_at("/scenarios/token/years/1/work.csv")
      == ["Oak Ave|asphalt|100|patch|500.00|70|70|yes"]

    expect admin().put("/treatments/patch", patch.replace(":5}", ":6}")).status() == 204
    expect conflicts_of("token") == `[{"reason":"worse_than_no_work","segment":"Oak Ave"}]`
  })
}

test "a scenario whose job is out of range is blocked, though added work could have rescued it" {
  with_server(() => {
    add_two_streets()
    add_scenario("free", scenario(funded([1])))
    late = scenario(funded(all_years), [job("Main St", 4, "overlay")])
    expect save("late", late) == "waiting"
    expect conflicts_of("late")
      == `[{"reason":"out_of_range","segment":"Main St","year":4,"condition":36}]`
    for file in ["years/4/work.csv", "conditions.csv"] {
      refusal = admin().get("/scenarios/late/{file}")
      expect refusal.status() == 409 and refusal.text_at("code") == "plan_not_ready"
    }

    both = admin().get("/comparison?scenario=free&scenario=late")
    expect both.status() == 200 and both.text_at("scenarios.0.status") == "ready"
    blocked = json.object()
      .put("name", "late")
      .put("budgets", funded(all_years))
      .put("status", "blocked")
      .finish()
    expect both.json_at("scenarios.1") == blocked
    expect admin().get("/scenarios").json_at("items.1") == blocked
    expect save("late", late) == "blocked" and status_of("late") == "blocked"
  })
}

test "a scenario shows its conflicts in order, and its lists in a form that can be saved again" {
  with_server(() => {
    add_two_streets()
    jobs: Jobs = [
      job("Oak Ave", 5, "seal"),
      job("Main St", 2, "overlay"),
      job("Oak Ave", 1, "overlay"),
      job("Main St", 1, "overlay"),
    ]

    _ = save("muddle", scenario(funded(all_years), jobs, [hold("Elm St", 1, 1)]))
    expect conflicts_of("muddle")
      == `[{"reason":"unknown_segment","segment":"Elm St"},`
        + `{"reason":"out_of_range","segment":"Main St","year":2,"condition":90},`
        + `{"reason":"unknown_treatment","segment":"Oak Ave","year":5},`
        + `{"reason":"over_budget","year":1,"cost":4000.00}]`

    shown = settled("muddle")
    expect shown.json_at("committed.0") == `{"segment":"Main St","year":1,"treatment":"overlay"}`
    expect shown.json_at("holds") == `[{"segment":"Elm St","from_year":1,"to_year":1}]`
    members = ["budgets", "committed", "holds"].map(name => "\"{name}\":{shown.json_at(name)}")
    expect save("muddle", "\{{members.join(",")}}") == "blocked"
  })
}

test "a change to the inventory blocks a scenario or frees it, without its being saved again" {
  with_server(() => {
    add_two_streets()
    add_scenario("promised", promised())
    expect admin().put("/treatments/overlay", overlay.replace("20.00", "20.01")).status() == 204
    expect conflicts_of("promised") == `[{"reason":"over_budget","year":1,"cost":2001.00}]`
    expect admin().put("/treatments/overlay", overlay).status() == 204
    expect admin().get("/scenarios/promised").json_at("conflicts") == "[]"
    expect_score("promised", 96_700)

    expect admin().delete("/segments/Oak%20Ave").status() == 204
    expect conflicts_of("promised") == `[{"reason":"unknown_segment","segment":"Oak Ave"}]`
    expect admin().put("/segments/Oak%20Ave", oak_avenue).status() == 204
    expect_score("promised", 96_700)
  })
}

test "lists that make no sense are refused, and nothing is saved" {
  set_time_limit(2m)
  with_server(() => {
    add_two_streets()
    add_scenario("promised", promised())
    before = departments_work()
    oak = job("Oak Ave", 1, "overlay")
    held = scenario(funded([1]), holds: [hold("Main St", 3, 4)])
    jobs = List.filled_by(10_000, number => job("{number}", 1, "overlay"))
    for body in [
      promised().replace(`"year":1`, `"year":0`),
      promised().replace(`"year":1`, `"year":11`),
      promised().replace("Oak Ave", ".."),
      promised().replace("overlay", ""),
      held.replace(`"to_year":4`, `"to_year":2`),
      held.replace(`"to_year":4`, `"to_year":11`),
      held.replace(`"from_year":3`, `"from_year":0`),
      held.replace("Main St", "a".repeat(101)),
      scenario(funded([1]), [oak, oak]),
      scenario(funded([1]), [oak, job("Oak Ave", 1, "patch")]),
      scenario(funded([1]), [oak], [hold("Oak Ave", 1, 4)]),
      scenario(funded([1]), jobs)
        .replace(`"committed":[`, `"committed":[` + json.encode(oak) + ","),
      scenario(funded([1]), holds: List.filled(10_000, hold("A", 1, 1)))
        .replace(`"holds":[`, `"holds":[` + json.encode(hold("B", 1, 1)) + ","),
    ] {
      for name in ["promised", "new"] {
        expect admin().put("/scenarios/{name}", body).status() == 400
      }
    }

    expect departments_work() == before
    expect_score("promised", 96_700)

    // Lists that are left out become empty.
    expect save("promised", json.object().put("budgets", funded([1])).finish()) == "waiting"
    expect_score("promised", 106_700)
    expect settled("promised").body.ends_with(`"committed":[],"holds":[],"conflicts":[]}`)
  })
}

test "a refusal of lists that clash names the segment and the year" {
  with_server(() => {
    add_two_streets()
    (main_job, oak) = (job("Main St", 1, "overlay"), job("Oak Ave", 7, "overlay"))
    for (body, code) in [
      (scenario(funded(all_years), [main_job, oak, oak]), "duplicate_job"),
      (scenario(funded(all_years), [main_job, oak], [hold("Oak Ave", 6, 8)]), "job_within_hold"),
    ] {
      refusal = admin().put("/scenarios/clash", body)
      expect refusal.status() == 400 and refusal.text_at("code") == code
      expect refusal.text_at("error").contains("Oak Ave") and refusal.text_at("error").contains("7")
      expect admin().get("/scenarios/clash").status() == 404
    }
  })
}

// None has a digit or is part of another, and some are special in JSON or in a template.
const odd_names: List<names.Name> = ["Elm St", `"A" \ B`, "\{year}", "\{segment}", "\u{1f6e3}"]

test "however lists clash, the refusal names a segment and a year that are at fault" (seed: u32) {
  var rng = random.new(seed)
  jobs = List.filled_by(rng.between(1, 8), _ => {
    job(odd_names[rng.below(odd_names.size)], rng.between(1, years), "overlay")
  })

  holds = List.filled_by(rng.below(4), _ => {
    from = rng.between(1, years)
    hold(odd_names[rng.below(odd_names.size)], from, rng.between(from, years))
  })

  twice = jobs.filter(one => jobs.count(other => other == one) > 1)
  held = jobs.filter(one => holds.any(closed => {
    closed.segment == one.segment and closed.from_year <= one.year <= closed.to_year
  }))

  with_server(() => {
    reply = admin().put("/scenarios/drawn", scenario(funded(all_years), jobs, holds))
    expect reply.status() == if twice.is_empty() and held.is_empty() { 200 } else { 400 }
    if reply.status() == 200 { return }

    (code, words) = (reply.text_at("code"), reply.text_at("error"))
    expect code is "duplicate_job" | "job_within_hold"
    at_fault = if code == "duplicate_job" { twice } else { held }
    expect at_fault.any(one => {
      odd_names.filter(name => words.contains(name)) == [one.segment]
        and words.words().filter_map(word => word.to_int()) == [one.year]
    })
  })
}

// These are as earlier releases saved them.
const rows_with_plan: List<Sql> = [
  "insert into curve values ('asphalt', array[100, 95, 90, 84, 78, 70, 62, 54, 46, 38, 30])",
  "insert into treatment values ('overlay', 20, 40, 70, 1)",
  "insert into segment values ('Main St', 'asphalt', 100, 60, 5)",
  "insert into scenario (name, budgets, status, due_at) values ('base', array[2000, 0, 0, 0, 0, 0, 0, 0, 0, 0], 'ready', null)",
  `insert into plan values (1, 1, '{"treatments":["overlay"],"work":[{"segment":"Main St","treatments":[0,null,null,null,null,null,null,null,null,null]}],"upper_bound":64700,"score":64700}')`,
]

test "a plan that was saved before scenarios had lists stays ready" {
  with_saved_rows(rows_with_plan, migrations: 11, () => {
    expect score_of("base") == overlaid_score
    expect save("base", scenario(funded([1]))) == "ready"
    expect all_work("base") == ["1 Main St overlay"]
  })
}

test "the database refuses new lists under an old revision" {
  with_server(() => {
    add_scenario("base", scenario(funded([1], 5.00)))
    expect write_directly("update scenario set decided = '\{}'") fails _
  })
}

// A copy of an older build, which was still running, would save such a plan.
test "a plan that ignores its scenario's lists isn't shown" {
  with_server(() => {
    add_two_streets()
    add_scenario("free", scenario(funded([1])))
    _ = save("decided", each(promised(), scenario(funded([1]), holds: [hold("Main St", 1, 1)])))
    wait(5s)
    write_directly("update plan set contents = (select contents from plan where scenario_id = 1)")
    for path in ["", "/years/1/work.csv", "/conditions.csv"] {
      expect admin().get("/scenarios/decided{path}").status() == 500
    }
  })
}

// ## Pavement types

const concrete = curve([100, 98, 96, 94, 92, 90, 88, 86, 84, 82, 80])
const dock_road: Str = `{"pavement_type":"concrete","area_m2":100,"condition":50,"age":5}`
const grind: Str = `{"cost_per_m2":10,"min_condition":40,"max_condition":70,"reset_age":5}`

// `types` is JSON.
fn put_limited(name: Str, body: Str, types: Str) -> Reply {
  admin().put("/treatments/{name}", "\{\"pavement_types\":{types},{body[1..]}")
}

fn limit(name: Str, body: Str, types: [Text]) {
  expect put_limited(name, body, json.encode(types)).status() == 204
}

// Main St and Dock Rd, with money for one overlay or for two.
fn add_two_pavements() {
  add_inventory(admin())
  expect admin().put("/curves/concrete", concrete).status() == 204
  expect admin().put("/segments/Dock%20Rd", dock_road).status() == 204
  add_scenario("lean", scenario(funded([1])))
  add_scenario("ample", scenario(funded([1], 4_000.00)))
}

// The plan is the best possible, and all of its work is in the first year.
fn expect_best(name: Str, work: [Text], spent: Str, score: Int, untreated: Int = 75_000) {
  shown = settled(name)
  expect shown.int_at("plan.score") == score and shown.int_at("plan.upper_bound") == score
  expect shown.int_at("plan.untreated_score") == untreated
  expect shown.json_at("plan.years.0.spent") == spent
  expect all_work(name).sorted() == work.map(each => "1 {each}")
}

fn expect_overlays_anywhere() {
  expect_best("lean", ["Dock Rd overlay"], "2000.00", 121_000)
  expect_best("ample", ["Dock Rd overlay", "Main St overlay"], "4000.00", 153_700)
}

fn expect_concrete_is_ground() {
  expect_best("lean", ["Dock Rd grind"], "1000.00", 115_000)
  expect_best("ample", ["Dock Rd grind", "Main St overlay"], "3000.00", 147_700)
}

test "plans follow each change to a treatment's types, or to a segment's" {
  set_time_limit(2m)
  with_server(() => {
    add_two_pavements()
    expect_overlays_anywhere()
    unlimited = `{"name":"overlay",` + overlay[1..]
    expect admin().get("/treatments").json_at("items.0") == unlimited

    limit("overlay", overlay, ["asphalt"])
    expect status_of("lean") == "waiting" and status_of("ample") == "waiting"
    for name in ["lean", "ample"] { expect_best(name, ["Main St overlay"], "2000.00", 107_700) }

    limit("grind", grind, ["concrete"])
    expect_concrete_is_ground()
    expect sheet_at("/scenarios/lean/years/1/work.csv")
      == ["Dock Rd|concrete|100|grind|1000.00|50|90|no"]

    expect admin().put("/segments/Dock%20Rd", dock_road.replace("concrete", "asphalt")).status()
      == 204
    expect_best("ample", ["Dock Rd overlay", "Main St overlay"], "4000.00", 129_400, 54_000)
    expect_best("lean", ["Dock Rd overlay"], "2000.00", 96_700, 54_000)
    refusal = admin().delete("/curves/concrete")
    expect refusal.status() == 409 and refusal.text_at("code") == "curve_in_use"
    expect admin().put("/segments/Dock%20Rd", dock_road).status() == 204
    expect_concrete_is_ground()

    limit("overlay", overlay, ["concrete", "asphalt", "concrete"])
    expect admin().get("/treatments").json_at("items.1.pavement_types") == `["asphalt","concrete"]`
    expect_overlays_anywhere()
    limit("overlay", overlay, ["asphalt", "concrete"])
    expect status_of("lean") == "ready" and status_of("ample") == "ready"

    limit("overlay", overlay, ["asphalt"])
    restart()
    expect admin().get("/treatments").json_at("items.1.pavement_types") == `["asphalt"]`
    expect_concrete_is_ground()
    expect admin().put("/treatments/overlay", overlay).status() == 204
    expect admin().get("/treatments").json_at("items.1") == unlimited
    expect_overlays_anywhere()
  })
}

test "a list of types that makes no sense is refused, and nothing is saved" {
  with_server(() => {
    add_two_pavements()
    limit("overlay", overlay, ["asphalt"])
    limit("grind", grind, ["concrete"])
    expect_concrete_is_ground()
    before = departments_work()
    too_many = json.encode(List.filled(51, Text("concrete")))
    for name in ["grind", "new"] {
      for types in ["[]", `[""]`, `"concrete"`, too_many, "null", "[null]", "[1]", `[".."]`] {
        refusal = put_limited(name, seal, types)
        expect refusal.status() == 400 and not refusal.contains("unknown_pavement_type")
      }

      for types in [`["concrete","gravel"]`, `["Concrete"]`] {
        refusal = put_limited(name, seal, types)
        expect refusal.status() == 400 and refusal.text_at("code") == "unknown_pavement_type"
      }
    }

    limit("grind", grind, List.filled(50, Text("concrete")))
    expect departments_work() == before
    expect_concrete_is_ground()
  })
}

// Some of these are special in the text of a Postgres array, and UTF-16 would swap the last two.
test "types are shown in order of code point, and each keeps its curve until it's unlisted" {
  with_server(() => {
    types: List<Text> = [
      " ",
      `"a",b`,
      "AC/PCC",
      "NULL",
      "Z",
      `\`,
      "a",
      "\{}",
      "\u{ff21}",
      "\u{1f6e3}",
    ]
    paths = types.map(name => "/curves/{name.percent_encode()}")
    for path in paths { expect admin().put(path, concrete).status() == 204 }
    limit("grind", grind, types.reversed())
    expect json.decode<List<Text>>(admin().get("/treatments").json_at("items.0.pavement_types"))
      == types
    for path in paths {
      expect admin().delete(path).text_at("code") == "curve_in_use"
    }

    limit("grind", grind, types[..1])
    for path in paths[1..] { expect admin().delete(path).status() == 204 }
    expect admin().delete("/treatments/grind").status() == 204
    expect admin().delete(paths[0]).status() == 204
  })
}

test "when a curve is listed and deleted at once, just one of those happens" {
  set_time_limit(2m)
  with_server(() => {
    expect admin().put("/curves/concrete", concrete).status() == 204
    set_peer("sql", :slow(round_trip))
    statuses = simulate(
      only: [],
      () => tasks.all(
        () => put_limited("grind", grind, `["concrete"]`).status(),
        () => admin().delete("/curves/concrete").status(),
      ),
    )

    is_listed = admin().get("/treatments").int_at("items.size") == 1
    expect statuses == if is_listed { (204, 409) } else { (400, 204) }
    expect admin().get("/curves").contains("concrete") == is_listed
  })
}

test "the database refuses a listed type that has no curve" {
  with_server(() => {
    expect admin().put("/curves/concrete", concrete).status() == 204
    limit("grind", grind, ["concrete"])
    refused: List<Sql> = [
      "delete from curve",
      "update curve set pavement_type = 'gravel'",
      "update treatment set pavement_types = array['concrete', 'gravel']",
      "update treatment set pavement_types = array['concrete', null]",
      "update treatment set pavement_types = array[]::text[]",
    ]

    for statement in refused { expect write_directly(statement) fails _ }

    write_directly("update treatment set pavement_types = null")
    write_directly("delete from curve")
  })
}

test "a job that its treatment is no longer for blocks its scenario, and isn't dropped" {
  with_server(() => {
    add_two_pavements()
    add_scenario("promised", scenario(funded([1]), [job("Dock Rd", 1, "overlay")]))
    wrong_type = `[{"reason":"wrong_pavement_type","segment":"Dock Rd","year":1}]`
    limit("overlay", overlay, ["asphalt"])
    expect conflicts_of("promised") == wrong_type
    expect admin().get("/scenarios/promised/years/1/work.csv").status() == 409
    expect_best("lean", ["Main St overlay"], "2000.00", 107_700)

    as_asphalt = dock_road.replace("concrete", "asphalt")
    expect admin().put("/segments/Dock%20Rd", as_asphalt).status() == 204
    expect_best("promised", ["Dock Rd overlay"], "2000.00", 96_700, 54_000)
    expect admin().put("/segments/Dock%20Rd", dock_road).status() == 204
    expect conflicts_of("promised") == wrong_type

    expect admin().put("/treatments/overlay", overlay).status() == 204
    expect_best("promised", ["Dock Rd overlay"], "2000.00", 121_000)
  })
}

test "a treatment that was saved before there were types has no limit, and its plan stays ready" {
  with_saved_rows(rows_with_plan, migrations: 13, () => {
    expect admin().get("/treatments").json_at("items.0") == `{"name":"overlay",` + overlay[1..]
    expect admin().put("/treatments/overlay", overlay).status() == 204
    expect status_of("base") == "ready" and all_work("base") == ["1 Main St overlay"]
    expect test_db.rows("select revision, attempts from scenario") == [[some("1"), some("0")]]
  })
}

// A copy of an older build, which was still running, would save such a plan.
test "a plan that ignores a treatment's types isn't shown" {
  with_server(() => {
    add_two_pavements()
    write_directly("create table earlier as select * from plan")
    limit("overlay", overlay, ["asphalt"])
    wait(5s)
    write_directly(
      "update plan set contents = (select contents from earlier where scenario_id = plan.scenario_id)"
    )
    for path in [
      "/scenarios/lean", "/scenarios/lean/years/1/work.csv", "/scenarios/lean/conditions.csv",
      "/comparison?scenario=ample",
    ] {
      expect admin().get(path).status() == 500
    }
  })
}

// ## The server against a model

type Action = change(Change) | change_and_settle(Change) | pause | restart | back_up | restore
type Actions = List<Action> where it.size <= 8

// A job that a restart cut short is only started again once its lease has ended.
const job_lease = 20s

fn expect_model_is_followed(actions: [Action]) {
  with_server(() => {
    var model = open_office(), leased_until = Clock.monotonic()
    var backup = back_up(model)
    expect_shown(model, usual_views)
    for action in actions {
      match action {
        :change(change) => make(edit model, change)
        :change_and_settle(change) => {
          make(edit model, change)
          expect_shown(model, usual_views)
          settle_after(leased_until, edit model)
        }
        :pause => wait(1s)
        :back_up => backup = back_up(model)
        :restore => restore(edit model, backup)
        :restart => {
          kill()
          if model.planned.size < model.scenarios.size {
            leased_until = Clock.monotonic() + job_lease
          }

          start([])
        }
      }

      expect_shown(model, usual_views)
    }

    settle_after(leased_until, edit model)
    expect_shown(model, usual_views)
  })
}

fn settle_after(leased_until: MonotonicTime, edit model: Office) {
  wait(max(leased_until - Clock.monotonic(), 0s))
  settle(edit model)
}

test "whatever is changed, a plan that's shown is for what's saved now" (actions: Actions) {
  expect_model_is_followed(actions)
}

// If ids and revisions were only counted, each change would take them to where the other had them.
test "whatever a restore undoes, what's shown is for the changes since" (
  lost: Change,
  kept: Change,
) {
  expect_model_is_followed([:change_and_settle(lost), :restore, :change_and_settle(kept)])
}

test "a restore doesn't bring back the conflicts of a scenario that it undid" {
  expect_model_is_followed([
    :change(:put_decided(:a, 3)),
    :back_up,
    :change_and_settle(:delete_segment(:b)),
    :restore,
    :change_and_settle(:delete_segment(:a)),
  ])
}

// The restart lands while the job is running.
test "a plan for new lists is made after a restart has cut it short" {
  expect_model_is_followed([
    :change(:put_curve(:b, 1)),
    :change_and_settle(:delete_segment(:b)),
    :change(:put_decided(:a, 1)),
    :restart,
  ])
}

test "a change to any one field reaches the plans" {
  with_server(() => {
    var model = open_office()
    version = each(1, 2, 3, 4)
    for change in [
      Change.put_segment(:a, version),
      :put_treatment(:a, version),
      :put_scenario(:a, version),
      :put_curve(:a, version),
    ] {
      expect_shown(model, usual_views)
      make(edit model, change)
      expect_shown(model, usual_views)
      settle(edit model)
    }

    expect_shown(model, usual_views)
  })
}

test "a change to any one field reaches a scenario that has jobs or holds" {
  set_time_limit(2m)
  with_server(() => {
    var model = open_office()
    version = each(1, 2, 3, 4)
    for lists in 1..=4 {
      for change in [
        Change.put_decided(:a, lists),
        :put_segment(:a, version),
        :put_treatment(:a, version),
        :put_segment(:a, 0),
        :put_treatment(:a, 0),
      ] {
        make(edit model, change)
        expect_shown(model, usual_views)
        settle(edit model)
        expect_shown(model, usual_views)
      }
    }
  })
}

test "a change to a treatment's types reaches a scenario, with or without jobs and holds" {
  set_time_limit(2m)
  with_server(() => {
    var model = open_office()
    for change in [
      Change.put_decided(:a, each(0..=4)),
      :limit_treatment(:a, 0, :just(:b)),
      :put_segment(:a, 4),
      :limit_treatment(:a, 0, :just(:a)),
      :limit_treatment(:a, 0, :both),
      :limit_treatment(:a, 0, :both),
      :limit_treatment(:b, 0, :just(:b)),
      :put_treatment(:b, 0),
    ] {
      make(edit model, change)
      expect_shown(model, usual_views)
      settle(edit model)
      expect_shown(model, usual_views)
    }
  })
}

// ## Reading while changes are made

// One planner reads while another makes the change and then reads. The first may be shown the plan
// from before or after, but not a mix of them. The second may not be shown the earlier one. Returns
// whether the first read had ended when the change was answered.
fn race(
  edit model: Office,
  change: Change,
  view: View,
  change_after: Duration = 0s,
  read_after: Duration = 0s,
) -> Bool {
  before = copy model
  expected = model.apply(change)
  ((status, changed_at, afterwards), (meanwhile, read_at)) = tasks.all(
    () => {
      wait(change_after)
      (change.send(admin()).status(), Clock.monotonic(), admin().get(view.path()))
    },
    () => {
      wait(read_after)
      (admin().get(view.path()), Clock.monotonic())
    },
  )

  expect status == expected and model.allows(view, afterwards)
  expect before.allows(view, meanwhile) or model.allows(view, meanwhile)
  read_at < changed_at
}

fn each_view() -> View {
  each(View.summary(:a), :comparison, :work(:a, 0), :conditions(:a))
}

test "a change between any two of a reader's statements doesn't mix two plans" {
  set_time_limit(2m)
  with_server(() => {
    var model = open_office()
    view = each_view()
    set_peer("sql", :slow(round_trip))
    var lead = 0
    loop {
      change = Change.put_segment(:a, (lead + 1) % 2)
      was_read_first =
        race(edit model, change, view, round_trip * lead, read_after: round_trip * 12)
      settle(edit model)
      if was_read_first { break }
      lead += 1
    }

    expect lead > 10  // So the first changes came ahead of the read.
    expect_shown(model, usual_views)
  })
}

// The second version of the segment is too good for its job, so each change blocks the scenario or
// frees it.
test "a change between any two of a reader's statements doesn't show conflicts that have ended" {
  set_time_limit(2m)
  with_server(() => {
    var model = open_office()
    (view, phase) = (each(View.summary(:a), :work(:a, 0)), each(0, 1))
    make(edit model, :put_decided(:a, 1))
    settle(edit model)
    set_peer("sql", :slow(round_trip))
    var was_read_first = List<Bool>()
    for lead in 0..30 {
      change = Change.put_segment(:a, (lead + phase) % 2 * 2)
      was_read_first.push(
        race(edit model, change, view, round_trip * lead, read_after: round_trip * 12)
      )
      settle(edit model)
    }

    // So the changes span the read. An early one can still end after it, on a new connection.
    expect was_read_first.count(was => not was) >= 10 and was_read_first.last() == true
    expect_shown(model, usual_views)
  })
}

// The job starts this long after a change to the inventory.
const quiet_time = 2s

// Interrupts the job for scenario a after each of its statements in turn. `prepare` has to end with
// a change to the inventory. Both steps get a version, which alternates so that each round changes
// something. Left alone, the scenario `ends_as` that status.
fn sweep_job(
  edit model: Office,
  ends_as: Str,
  prepare: fn(edit Office, Version),
  interrupt: fn(edit Office, Version),
) {
  set_peer("sql", :slow(round_trip))
  var statuses = Set<Text>()
  for lead in -20..30 {
    version: Version = (lead + 1).floor_mod(2)
    prepare(edit model, version)
    wait(quiet_time + round_trip * lead)
    statuses.add(saved_status("a"))
    interrupt(edit model, version)
  }

  expect statuses == Set.of(["waiting", "running", Text(ends_as)])  // So the rounds span the job.
}

test "a scenario that's freed between any two of the job's statements isn't left blocked" {
  set_time_limit(2m)
  with_server(() => {
    var opened = open_office()
    freeing = each(Change.put_treatment(:a, 1), :put_decided(:a, 1))
    sweep_job(
      edit opened,
      ends_as: "blocked",
      prepare: (model, version) => {
        for change in [Change.put_decided(:a, 3), :put_treatment(:a, 0), :put_curve(:a, version)] {
          make(edit model, change)
        }
      },
      interrupt: (model, _) => {
        make(edit model, freeing)
        wait(1s)  // The first job has ended by now.
        expect_shown(model, [:summary(:a)])
        settle(edit model)
        expect status_of("a") == "ready"
      },
    )
  })
}

type Interruption = segment | budgets | new_scenario

test "a change between any two of the job's statements doesn't leave its plan to be shown" {
  set_time_limit(2m)
  with_server(() => {
    var opened = open_office()
    kind = each(Interruption.all)
    sweep_job(
      edit opened,
      ends_as: "ready",
      prepare: (model, version) => { make(edit model, :put_curve(:a, version)) },
      interrupt: (model, version) => {
        if kind == :new_scenario { make(edit model, :delete_scenario(:a)) }
        make(
          edit model,
          if kind == :segment { :put_segment(:a, version) } else { :put_scenario(:a, version) },
        )

        wait(1s)  // The first job has ended by now.
        expect_shown(model, [:comparison, :work(:a, 0)])
        settle(edit model)
        expect_shown(model, [:comparison])
      },
    )
  })
}

test "a restore between any two of the job's statements doesn't leave its plan to be shown" {
  set_time_limit(2m)
  with_server(() => {
    var opened = open_office()
    first = back_up(opened)
    make(edit opened, :put_segment(:a, 2))
    second = back_up(opened)
    sweep_job(
      edit opened,
      ends_as: "ready",
      prepare: (model, _) => {
        restore(edit model, first)
        make(edit model, :put_segment(:a, 1))
      },
      interrupt: (model, _) => {
        restore(edit model, second)  // A count of revisions would be back at the job's.
        settle(edit model)
        expect_shown(model, [:work(:a, 0), :comparison])
      },
    )
  })
}

test "in any order, nobody reads a plan that a change has ended" {
  set_time_limit(5m)
  with_server(() => {
    var model = open_office()
    view = each_view()
    change = each(
      Change.put_segment(:a, 1),
      :put_scenario(:a, 1),
      :put_decided(:a, 2),
      :limit_treatment(:a, 0, :just(:b)),
      :delete_scenario(:a),
    )
    _ = simulate(only: [], () => race(edit model, change, view))
    settle(edit model)
    expect_shown(model, [view])
  })
}

test "whatever fails during a change, the plan that's shown is for what was saved" {
  set_time_limit(5m)
  with_server(() => {
    var model = open_office()
    before = copy model
    change = Change.put_segment(:a, 1)
    model.apply(change)
    was_answered = simulate(() => {
      reply = change.send(admin())
      wait(3s)  // The job runs in this time.
      reply.end is :status(204)
    })

    is_saved = admin().get("/segments/a").int_at("area_m2") == 50
    expect is_saved or not was_answered
    if not is_saved { model = before }
    expect_shown(model, usual_views)
    for slot in Slot.all { await_plan(slot.name) }
    model.settle()
    expect_shown(model, usual_views)
  })
}
