// What is shown of a plan: its figures, comparisons and CSV files.
import json
import keys
import server/scenarios
import ../main { with_server }
import ../samples { all_years, funded }
import ../summary { Summary }
import ./helpers/example {
  add_inventory, batch, curve, overlaid_score, scenario, seal, untreated_score,
}
import ./helpers/planned { add_scenario, await_plan, score_of, sheet_at }
import ./helpers/running { admin, server_keys }

with scenarios
with Keys, keys.KeyChecks = server_keys()

test "scenarios are compared side by side, in the order asked for" {
  with_server(() => {
    add_inventory(admin())
    add_scenario("full", scenario(funded([1])))
    add_scenario("lean", scenario(funded([1], 1_999.99)))
    both = admin().get("/comparison?scenario=lean&scenario=full")
    expect both.int_at("scenarios.0.plan.score") == untreated_score
    expect both.json_at("scenarios.1") == admin()
      .get("/scenarios/full").body
      .replace(`,"committed":[],"holds":[],"conflicts":[]`, "")

    plan = json.decode<Summary>(both.json_at("scenarios.1.plan"))
    expect plan.score == overlaid_score and plan.upper_bound == overlaid_score
    expect plan.untreated_score == untreated_score and plan.mean_condition == 64.70
    expect both.json_at("scenarios.1.plan.years.0")
      == `{"year":1,"spent":2000.00,"committed":0.00,"segments_treated":1,"mean_condition":95.00}`
    expect both.json_at("scenarios.1.plan.years.9")
      == `{"year":10,"spent":0.00,"committed":0.00,"segments_treated":0,"mean_condition":30.00}`

    expect admin().get("/scenarios").text_at("items.1.name") == "lean"
    expect admin().get("/comparison?scenario=lean&scenario=none").status() == 404
    expect admin().get("/comparison").status() == 400
  })
}

test "a segment that's left alone falls to 0, and no further" {
  with_server(() => {
    add_inventory(admin())
    expect admin().put("/curves/asphalt", curve(samples.long_asphalt().conditions)).status() == 204
    add_scenario("base", scenario(funded([])))
    expect score_of("base") == 100 * (60 + 52 + 44 + 36 + 28 + 20 + 12 + 5 + 0 + 0)
  })
}

test "an empty inventory has a plan, with no mean condition" {
  with_server(() => {
    add_scenario("base", scenario(funded([1], 5.00)))
    shown = admin().get("/scenarios/base")
    expect shown.int_at("plan.score") == 0 and not shown.contains("mean_condition")
  })
}

// ## Downloads

test "each year's work is downloaded, and so are the conditions" {
  with_server(() => {
    add_inventory(admin())
    _ = admin().put("/treatments/seal", seal)
    add_scenario("a%2Fb", `{"budgets":[2000,0,0,0,0,250,0,0,0,0]}`)
    expect sheet_at("/scenarios/a%2Fb/years/1/work.csv")
      == ["Main St|asphalt|100|overlay|2000.00|60|95|no"]
    expect sheet_at("/scenarios/a%2Fb/years/2/work.csv").is_empty()
    expect sheet_at("/scenarios/a%2Fb/conditions.csv")
      == ["Main St|100|95|90|84|78|70|62|54|46|38|30"]
    for year in [0, 11] {
      expect admin().get("/scenarios/a%2Fb/years/{year}/work.csv").status() == 404
    }

    // A year earlier, the road is still good enough to seal.
    add_scenario("a%2Fb", `{"budgets":[2000,0,0,0,250,0,0,0,0,0]}`)
    expect sheet_at("/scenarios/a%2Fb/years/5/work.csv")
      == ["Main St|asphalt|100|seal|250.00|70|90|no"]
    expect sheet_at("/scenarios/a%2Fb/conditions.csv")
      == ["Main St|100|95|90|84|78|90|84|78|70|62|54"]
  })
}

test "outdated work isn't downloaded, and a spreadsheet can't run a name" {
  with_server(() => {
    add_inventory(admin())
    add_scenario("base", scenario(funded([1], 4_000.00)))
    _ = admin().post("/segments", batch([`=1+1,"x"`]))
    expect admin().get("/scenarios/base/years/1/work.csv").text_at("code") == "plan_not_ready"
    expect admin().get("/scenarios/base/conditions.csv").status() == 409
    await_plan("base")
    expect sheet_at("/scenarios/base/years/1/work.csv")[0].starts_with(`'=1+1,"x"|`)
  })
}

test "a name that looks like a date has one ' before it, and other names are left alone" {
  marked: List<Text> = ["MAR12", "SEP-1", "May 5", "Dec 2020", "12-Mar", "june 3", "3-4", "00417"]
  plain: List<Text> = ["March", "May St", "Market 12", "CR12", "5th Ave", "104"]
  with_server(() => {
    add_inventory(admin())
    expect admin().delete("/segments/Main%20St").status() == 204
    expect admin().post("/segments", batch(marked + plain)).status() == 204
    add_scenario("base", scenario(funded(all_years, 1_000_000.00)))
    for file in ["years/1/work.csv", "conditions.csv"] {
      written = sheet_at("/scenarios/base/{file}").map(row => Text(row.cut('|').0))
      expect written.sorted() == (marked.map(name => "'{name}") + plain).sorted()
    }

    listed = admin().get("/segments")
    saved = List.filled_by(listed.int_at("items.size"), at => listed.text_at("items.{at}.name"))
    expect saved.sorted() == (marked + plain).sorted()
  })
}
