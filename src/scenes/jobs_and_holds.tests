// Scenarios with committed jobs and holds, and the conflicts that block them.
import json
import keys
import random
import server/scenarios { wait }
import ../decided { Holds, Jobs }
import ../main { with_server }
import ../names
import ../pavement { years }
import ../samples { all_years, funded, hold, job }
import ./helpers/example { add_inventory, overlay, scenario, untreated_score }
import ./helpers/planned {
  add_scenario, all_work, conflicts_of, save, score_of, settled, sheet_at, status_of,
}
import ./helpers/running { admin, departments_work, server_keys, write_directly }

with scenarios
with Keys, keys.KeyChecks = server_keys()

const oak_avenue: Str = `{"pavement_type":"asphalt","area_m2":100,"condition":70,"age":5}`
const patch: Str = `{"cost_per_m2":5,"min_condition":50,"max_condition":70,"reset_age":5}`

// Main St and Oak Ave.
fn add_two_streets() {
  add_inventory(admin())
  expect admin().put("/segments/Oak%20Ave", oak_avenue).status() == 204
}

fn promised() -> Text { scenario(funded([1]), [job("Oak Ave", 1, "overlay")]) }

// With no work, Oak Ave stays 10 points above Main St.
const two_streets_untreated = 2 * untreated_score + 100 * 10 * years

// Whatever is decided, the plan is compared with having no work at all, not even the jobs.
fn expect_score(name: Str, score: Int) {
  shown = settled(name)
  expect shown.int_at("plan.score") == score
  expect shown.int_at("plan.untreated_score") == two_streets_untreated
}

// ## Plans

test "a committed job takes its year's money, and leaves other scenarios alone" {
  with_server(() => {
    add_two_streets()
    add_scenario("free", scenario(funded([1])))
    free = settled("free")
    expect_score("free", 106_700)
    expect free.json_at("plan.years.0.committed") == "0.00"
    expect sheet_at("/scenarios/free/years/1/work.csv")
      == ["Main St|asphalt|100|overlay|2000.00|60|95|no"]

    expect save("promised", promised()) == "waiting" and status_of("free") == "ready"
    expect_score("promised", 96_700)
    expect all_work("promised") == ["1 Oak Ave overlay"]
    shown = settled("promised")
    expect shown.int_at("plan.upper_bound") == 96_700
    expect shown.contains(`"year":1,"spent":2000.00,"committed":2000.00,`)
    expect admin()
      .get("/scenarios/promised/years/1/work.csv").body
      .ends_with(",condition_after,committed\r\nOak Ave,asphalt,100,overlay,2000.00,70,95,yes\r\n")
    expect settled("free").body == free.body
  })
}

test "holds move work, and a change to them ends the plan unless it's only to their order" {
  with_server(() => {
    add_two_streets()
    add_scenario("dig", scenario(funded([1, 3])))
    expect_score("dig", 135_800)
    expect all_work("dig") == ["1 Main St overlay", "3 Oak Ave overlay"]

    (early, late) = (hold("Main St", 1, 2), hold("Main St", 2, 3))
    expect save("dig", scenario(funded([1, 3]), holds: [early])) == "waiting"
    expect_score("dig", 133_800)
    expect all_work("dig") == ["1 Oak Ave overlay", "3 Main St overlay"]

    expect save("dig", scenario(funded([1, 3]), holds: [early, late])) == "waiting"
    expect_score("dig", 103_100)
    expect all_work("dig") == ["3 Oak Ave overlay"]
    expect save("dig", scenario(funded([1, 3]), holds: [late, early])) == "ready"
  })
}

test "a hold that repeats another is a change, and both are shown" {
  with_server(() => {
    add_inventory(admin())
    early = hold("Main St", 1, 2)
    add_scenario("dig", scenario(funded(all_years), holds: [early]))
    expect score_of("dig") == 80_600
    expect all_work("dig") == ["3 Main St overlay", "7 Main St overlay"]
    expect save("dig", scenario(funded(all_years), holds: [early])) == "ready"

    expect save("dig", scenario(funded(all_years), holds: [early, early])) == "waiting"
    expect json.decode<Holds>(settled("dig").json_at("holds")) == [early, early]
    expect score_of("dig") == 80_600
  })
}

test "work is added before a job only if the job stays in range" {
  with_server(() => {
    add_two_streets()
    add_scenario(
      "wait",
      scenario(funded([1, 3]), [job("Main St", 3, "overlay")], [hold("Oak Ave", 1, 10)]),
    )
    expect_score("wait", 111_100)
    expect all_work("wait") == ["3 Main St overlay"]

    expect admin().put("/treatments/patch", patch).status() == 204
    expect_score("wait", 113_100)
    expect settled("wait").contains(`"year":1,"spent":500.00,"committed":0.00,`)
    expect sheet_at("/scenarios/wait/years/1/work.csv")
      == ["Main St|asphalt|100|patch|500.00|60|70|no"]
    expect sheet_at("/scenarios/wait/years/3/work.csv")
      == ["Main St|asphalt|100|overlay|2000.00|54|95|yes"]
  })
}

test "a job that gains nothing is done, but one that does harm blocks its scenario" {
  with_server(() => {
    add_two_streets()
    expect admin().put("/treatments/patch", patch).status() == 204
    add_scenario("token", scenario(funded([1], 500.00), [job("Oak Ave", 1, "patch")]))
    expect_score("token", two_streets_untreated)
    expect settled("token").json_at("plan.years.0.spent") == "500.00"
    expect sheet_at("/scenarios/token/years/1/work.csv")
      == ["Oak Ave|asphalt|100|patch|500.00|70|70|yes"]

    expect admin().put("/treatments/patch", patch.replace(":5}", ":6}")).status() == 204
    expect conflicts_of("token") == `[{"reason":"worse_than_no_work","segment":"Oak Ave"}]`
  })
}

// A copy of an older build, which was still running, would save such a plan.
test "a plan that ignores its scenario's lists isn't shown" {
  with_server(() => {
    add_two_streets()
    add_scenario("free", scenario(funded([1])))
    _ = save("decided", each(promised(), scenario(funded([1]), holds: [hold("Main St", 1, 1)])))
    wait(5s)
    write_directly("update plan set contents = (select contents from plan where scenario_id = 1)")
    for path in ["", "/years/1/work.csv", "/conditions.csv"] {
      expect admin().get("/scenarios/decided{path}").status() == 500
    }
  })
}

// ## Conflicts

test "a scenario whose job is out of range is blocked, though added work could have rescued it" {
  with_server(() => {
    add_two_streets()
    add_scenario("free", scenario(funded([1])))
    late = scenario(funded(all_years), [job("Main St", 4, "overlay")])
    expect save("late", late) == "waiting"
    expect conflicts_of("late")
      == `[{"reason":"out_of_range","segment":"Main St","year":4,"condition":36}]`
    for file in ["years/4/work.csv", "conditions.csv"] {
      refusal = admin().get("/scenarios/late/{file}")
      expect refusal.status() == 409 and refusal.text_at("code") == "plan_not_ready"
    }

    both = admin().get("/comparison?scenario=free&scenario=late")
    expect both.status() == 200 and both.text_at("scenarios.0.status") == "ready"
    blocked = json.object()
      .put("name", "late")
      .put("budgets", funded(all_years))
      .put("status", "blocked")
      .finish()
    expect both.json_at("scenarios.1") == blocked
    expect admin().get("/scenarios").json_at("items.1") == blocked
    expect save("late", late) == "blocked" and status_of("late") == "blocked"
  })
}

test "a scenario shows its conflicts in order, and its lists in a form that can be saved again" {
  with_server(() => {
    add_two_streets()
    jobs: Jobs = [
      job("Oak Ave", 5, "seal"),
      job("Main St", 2, "overlay"),
      job("Oak Ave", 1, "overlay"),
      job("Main St", 1, "overlay"),
    ]

    _ = save("muddle", scenario(funded(all_years), jobs, [hold("Elm St", 1, 1)]))
    expect conflicts_of("muddle")
      == `[{"reason":"unknown_segment","segment":"Elm St"},`
        + `{"reason":"out_of_range","segment":"Main St","year":2,"condition":90},`
        + `{"reason":"unknown_treatment","segment":"Oak Ave","year":5},`
        + `{"reason":"over_budget","year":1,"cost":4000.00}]`

    shown = settled("muddle")
    expect shown.json_at("committed.0") == `{"segment":"Main St","year":1,"treatment":"overlay"}`
    expect shown.json_at("holds") == `[{"segment":"Elm St","from_year":1,"to_year":1}]`
    members = ["budgets", "committed", "holds"].map(name => "\"{name}\":{shown.json_at(name)}")
    expect save("muddle", "\{{members.join(",")}}") == "blocked"
  })
}

test "a change to the inventory blocks a scenario or frees it, without its being saved again" {
  with_server(() => {
    add_two_streets()
    add_scenario("promised", promised())
    expect admin().put("/treatments/overlay", overlay.replace("20.00", "20.01")).status() == 204
    expect conflicts_of("promised") == `[{"reason":"over_budget","year":1,"cost":2001.00}]`
    expect admin().put("/treatments/overlay", overlay).status() == 204
    expect admin().get("/scenarios/promised").json_at("conflicts") == "[]"
    expect_score("promised", 96_700)

    expect admin().delete("/segments/Oak%20Ave").status() == 204
    expect conflicts_of("promised") == `[{"reason":"unknown_segment","segment":"Oak Ave"}]`
    expect admin().put("/segments/Oak%20Ave", oak_avenue).status() == 204
    expect_score("promised", 96_700)
  })
}

// ## Lists that are refused

test "lists that make no sense are refused, and nothing is saved" {
  set_time_limit(2m)
  with_server(() => {
    add_two_streets()
    add_scenario("promised", promised())
    before = departments_work()
    oak = job("Oak Ave", 1, "overlay")
    held = scenario(funded([1]), holds: [hold("Main St", 3, 4)])
    jobs = List.filled_by(10_000, number => job("{number}", 1, "overlay"))
    for body in [
      promised().replace(`"year":1`, `"year":0`),
      promised().replace(`"year":1`, `"year":11`),
      promised().replace("Oak Ave", ".."),
      promised().replace("overlay", ""),
      held.replace(`"to_year":4`, `"to_year":2`),
      held.replace(`"to_year":4`, `"to_year":11`),
      held.replace(`"from_year":3`, `"from_year":0`),
      held.replace("Main St", "a".repeat(101)),
      scenario(funded([1]), [oak, oak]),
      scenario(funded([1]), [oak, job("Oak Ave", 1, "patch")]),
      scenario(funded([1]), [oak], [hold("Oak Ave", 1, 4)]),
      scenario(funded([1]), jobs)
        .replace(`"committed":[`, `"committed":[` + json.encode(oak) + ","),
      scenario(funded([1]), holds: List.filled(10_000, hold("A", 1, 1)))
        .replace(`"holds":[`, `"holds":[` + json.encode(hold("B", 1, 1)) + ","),
    ] {
      for name in ["promised", "new"] {
        expect admin().put("/scenarios/{name}", body).status() == 400
      }
    }

    expect departments_work() == before
    expect_score("promised", 96_700)

    // Lists that are left out become empty.
    expect save("promised", json.object().put("budgets", funded([1])).finish()) == "waiting"
    expect_score("promised", 106_700)
    expect settled("promised").body.ends_with(`"committed":[],"holds":[],"conflicts":[]}`)
  })
}

test "a refusal of lists that clash names the segment and the year" {
  with_server(() => {
    add_two_streets()
    (main_job, oak) = (job("Main St", 1, "overlay"), job("Oak Ave", 7, "overlay"))
    for (body, code) in [
      (scenario(funded(all_years), [main_job, oak, oak]), "duplicate_job"),
      (scenario(funded(all_years), [main_job, oak], [hold("Oak Ave", 6, 8)]), "job_within_hold"),
    ] {
      refusal = admin().put("/scenarios/clash", body)
      expect refusal.status() == 400 and refusal.text_at("code") == code
      expect refusal.text_at("error").contains("Oak Ave") and refusal.text_at("error").contains("7")
      expect admin().get("/scenarios/clash").status() == 404
    }
  })
}

// None has a digit or is part of another, and some are special in JSON or in a template.
const odd_names: List<names.Name> = ["Elm St", `"A" \ B`, "\{year}", "\{segment}", "\u{1f6e3}"]

test "however lists clash, the refusal names a segment and a year that are at fault" (seed: u32) {
  var rng = random.new(seed)
  jobs = List.filled_by(rng.between(1, 8), _ => {
    job(odd_names[rng.below(odd_names.size)], rng.between(1, years), "overlay")
  })

  holds = List.filled_by(rng.below(4), _ => {
    from = rng.between(1, years)
    hold(odd_names[rng.below(odd_names.size)], from, rng.between(from, years))
  })

  twice = jobs.filter(one => jobs.count(other => other == one) > 1)
  held = jobs.filter(one => holds.any(closed => {
    closed.segment == one.segment and closed.from_year <= one.year <= closed.to_year
  }))

  with_server(() => {
    reply = admin().put("/scenarios/drawn", scenario(funded(all_years), jobs, holds))
    expect reply.status() == if twice.is_empty() and held.is_empty() { 200 } else { 400 }
    if reply.status() == 200 { return }

    (code, words) = (reply.text_at("code"), reply.text_at("error"))
    expect code is "duplicate_job" | "job_within_hold"
    at_fault = if code == "duplicate_job" { twice } else { held }
    expect at_fault.any(one => {
      odd_names.filter(name => words.contains(name)) == [one.segment]
        and words.words().filter_map(word => word.to_int()) == [one.year]
    })
  })
}
