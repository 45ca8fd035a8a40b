// What is shown of a plan: its figures, comparisons and CSV files.
import json
import keys
import server/scenarios
import ../main { with_server }
import ../names
import ../plans { Budgets }
import ../samples { all_years, funded }
import ../summary { Summary }
import ./helpers/example {
  add_inventory, batch, curve, overlaid_score, scenario, seal, untreated_score,
}
import ./helpers/planned { add_scenario, all_work, await_plan, score_of, settled, sheet_at }
import ./helpers/running { admin, server_keys }

with scenarios
with Keys, keys.KeyChecks = server_keys()

test "scenarios are compared side by side, in the order asked for" {
  with_server(() => {
    add_inventory(admin())
    add_scenario("full", scenario(funded([1])))
    add_scenario("lean", scenario(funded([1], 1_999.99)))
    both = admin().get("/comparison?scenario=lean&scenario=full")
    expect both.int_at("scenarios.0.plan.score") == untreated_score
    expect both.json_at("scenarios.1") == admin()
      .get("/scenarios/full").body
      .replace(`,"committed":[],"holds":[],"conflicts":[]`, "")

    plan = json.decode<Summary>(both.json_at("scenarios.1.plan"))
    expect plan.score == overlaid_score and plan.upper_bound == overlaid_score
    expect plan.untreated_score == untreated_score and plan.mean_condition == 64.70
    expect both.json_at("scenarios.1.plan.years.0")
      == `{"year":1,"spent":2000.00,"committed":0.00,"segments_treated":1,"mean_condition":95.00}`
    expect both.json_at("scenarios.1.plan.years.9")
      == `{"year":10,"spent":0.00,"committed":0.00,"segments_treated":0,"mean_condition":30.00}`

    expect admin().get("/scenarios").text_at("items.1.name") == "lean"
    expect admin().get("/comparison?scenario=lean&scenario=none").status() == 404
    expect admin().get("/comparison").status() == 400
  })
}

test "a comparison names up to 100 scenarios, which may repeat" {
  with_server(() => {
    add_inventory(admin())
    add_scenario("a%2Fb", scenario(funded(all_years)))
    twice = admin().get("/comparison?scenario=a%2Fb&scenario=a%2Fb")
    expect twice.int_at("scenarios.size") == 2
    for at in 0..2 {
      expect twice.text_at("scenarios.{at}.name") == "a/b"
      expect twice.int_at("scenarios.{at}.plan.score") == 87_900
    }

    for (count, status) in [(100, 200), (101, 400)] {
      query = List.filled(count, Text("scenario=a%2Fb")).join("&")
      expect admin().get("/comparison?{query}").status() == status
    }
  })
}

test "a plan may lower a segment's condition, to bring it into another treatment's range" {
  with_server(() => {
    add_inventory(admin())
    old_street = `{"pavement_type":"asphalt","area_m2":100,"condition":80,"age":10}`
    cheap_seal = `{"cost_per_m2":1,"min_condition":70,"max_condition":90,"reset_age":6}`
    expect admin().put("/segments/Main%20St", old_street).status() == 204
    expect admin().put("/treatments/seal", cheap_seal).status() == 204
    add_scenario("full", scenario(funded(all_years)))
    expect score_of("full") == 85_100 and settled("full").int_at("plan.untreated_score") == 80_000
    expect sheet_at("/scenarios/full/years/1/work.csv")
      == ["Main St|asphalt|100|seal|100.00|80|62|no"]
    expect all_work("full").filter(work => work.ends_with("overlay"))
      == ["2 Main St overlay", "6 Main St overlay", "10 Main St overlay"]
  })
}

test "a segment that's left alone falls to 0, and no further" {
  with_server(() => {
    add_inventory(admin())
    expect admin().put("/curves/asphalt", curve(samples.long_asphalt().conditions)).status() == 204
    add_scenario("base", scenario(funded([])))
    expect score_of("base") == 100 * (60 + 52 + 44 + 36 + 28 + 20 + 12 + 5 + 0 + 0)
  })
}

test "an empty inventory has a plan, with no mean condition" {
  with_server(() => {
    add_scenario("base", scenario(funded([1], 5.00)))
    shown = admin().get("/scenarios/base")
    expect shown.int_at("plan.score") == 0 and not shown.contains("mean_condition")
  })
}

// ## Downloads

test "each year's work is downloaded, and so are the conditions" {
  with_server(() => {
    add_inventory(admin())
    _ = admin().put("/treatments/seal", seal)
    add_scenario("a%2Fb", `{"budgets":[2000,0,0,0,0,250,0,0,0,0]}`)
    expect sheet_at("/scenarios/a%2Fb/years/1/work.csv")
      == ["Main St|asphalt|100|overlay|2000.00|60|95|no"]
    expect sheet_at("/scenarios/a%2Fb/years/2/work.csv").is_empty()
    expect sheet_at("/scenarios/a%2Fb/conditions.csv")
      == ["Main St|100|95|90|84|78|70|62|54|46|38|30"]
    for year in [0, 11] {
      expect admin().get("/scenarios/a%2Fb/years/{year}/work.csv").status() == 404
    }

    // A year earlier, the road is still good enough to seal.
    add_scenario("a%2Fb", `{"budgets":[2000,0,0,0,250,0,0,0,0,0]}`)
    expect sheet_at("/scenarios/a%2Fb/years/5/work.csv")
      == ["Main St|asphalt|100|seal|250.00|70|90|no"]
    expect sheet_at("/scenarios/a%2Fb/conditions.csv")
      == ["Main St|100|95|90|84|78|90|84|78|70|62|54"]
  })
}

test "outdated work isn't downloaded, and a spreadsheet can't run a name" {
  with_server(() => {
    add_inventory(admin())
    add_scenario("base", scenario(funded([1], 4_000.00)))
    _ = admin().post("/segments", batch([`=1+1,"x"`]))
    expect admin().get("/scenarios/base/years/1/work.csv").text_at("code") == "plan_not_ready"
    expect admin().get("/scenarios/base/conditions.csv").status() == 409
    await_plan("base")
    expect sheet_at("/scenarios/base/years/1/work.csv")[0].starts_with(`'=1+1,"x"|`)
  })
}

// Segments with these names have these `cells` in both files, and keep their names in the
// inventory.
fn expect_written_as(names: [Text], cells: [Text], budgets: Budgets) {
  with_server(() => {
    add_inventory(admin())
    expect admin().delete("/segments/Main%20St").status() == 204
    expect admin().post("/segments", batch(names)).status() == 204
    add_scenario("base", scenario(budgets))
    for file in ["years/1/work.csv", "conditions.csv"] {
      written = sheet_at("/scenarios/base/{file}").map(row => Text(row.cut('|').0))
      expect written.sorted() == cells.sorted()
    }

    listed = admin().get("/segments")
    saved = List.filled_by(listed.int_at("items.size"), at => listed.text_at("items.{at}.name"))
    expect saved.sorted() == names.sorted()
  })
}

test "a name that looks like a date has one ' before it, and other names are left alone" {
  marked: List<Text> = ["MAR12", "SEP-1", "May 5", "Dec 2020", "12-Mar", "june 3", "3-4", "00417"]
  plain: List<Text> = ["March", "May St", "Market 12", "CR12", "5th Ave", "104"]
  cells = marked.map(name => "'{name}") + plain
  expect_written_as(marked + plain, cells, funded(all_years, 1_000_000.00))
}

test "a name that a spreadsheet would change gets a ', even if it has one of its own" {
  expect_written_as(
    ["true", "1E5", "'MAR12", "'=1", "a,=1", "Sept 5", "'Main"],
    ["'true", "'1E5", "''MAR12", "''=1", "a,'=1", "Sept 5", "'Main"],
    funded([1], 1_000_000.00),
  )
}
