// Treatments that are only for some pavement types.
import json
import keys
import sql
import tasks
import server/scenarios { Reply, set_peer, wait }
import ../main { with_server }
import ../samples { funded, job }
import ./helpers/example { add_inventory, asphalt, curve, main_street, overlay, scenario, seal }
import ./helpers/planned {
  add_scenario, all_work, await_plan, conflicts_of, score_of, settled, sheet_at, status_of,
}
import ./helpers/running {
  admin, departments_work, restart, round_trip, server_keys, write_directly,
}

with scenarios
with Keys, keys.KeyChecks = server_keys()

const concrete = curve([100, 98, 96, 94, 92, 90, 88, 86, 84, 82, 80])
const dock_road: Str = `{"pavement_type":"concrete","area_m2":100,"condition":50,"age":5}`
const grind: Str = `{"cost_per_m2":10,"min_condition":40,"max_condition":70,"reset_age":5}`

// `types` is JSON.
fn put_limited(name: Str, body: Str, types: Str) -> Reply {
  admin().put("/treatments/{name}", "\{\"pavement_types\":{types},{body[1..]}")
}

fn limit(name: Str, body: Str, types: [Text]) {
  expect put_limited(name, body, json.encode(types)).status() == 204
}

// Main St and Dock Rd, with money for one overlay or for two.
fn add_two_pavements() {
  add_inventory(admin())
  expect admin().put("/curves/concrete", concrete).status() == 204
  expect admin().put("/segments/Dock%20Rd", dock_road).status() == 204
  add_scenario("lean", scenario(funded([1])))
  add_scenario("ample", scenario(funded([1], 4_000.00)))
}

// The plan is the best possible, and all of its work is in the first year.
fn expect_best(name: Str, work: [Text], spent: Str, score: Int, untreated: Int = 75_000) {
  shown = settled(name)
  expect shown.int_at("plan.score") == score and shown.int_at("plan.upper_bound") == score
  expect shown.int_at("plan.untreated_score") == untreated
  expect shown.json_at("plan.years.0.spent") == spent
  expect all_work(name).sorted() == work.map(each => "1 {each}")
}

fn expect_overlays_anywhere() {
  expect_best("lean", ["Dock Rd overlay"], "2000.00", 121_000)
  expect_best("ample", ["Dock Rd overlay", "Main St overlay"], "4000.00", 153_700)
}

fn expect_concrete_is_ground() {
  expect_best("lean", ["Dock Rd grind"], "1000.00", 115_000)
  expect_best("ample", ["Dock Rd grind", "Main St overlay"], "3000.00", 147_700)
}

// ## Plans

test "plans follow each change to a treatment's types, or to a segment's" {
  set_time_limit(2m)
  with_server(() => {
    add_two_pavements()
    expect_overlays_anywhere()
    unlimited = `{"name":"overlay",` + overlay[1..]
    expect admin().get("/treatments").json_at("items.0") == unlimited

    limit("overlay", overlay, ["asphalt"])
    expect status_of("lean") == "waiting" and status_of("ample") == "waiting"
    for name in ["lean", "ample"] { expect_best(name, ["Main St overlay"], "2000.00", 107_700) }

    limit("grind", grind, ["concrete"])
    expect_concrete_is_ground()
    expect sheet_at("/scenarios/lean/years/1/work.csv")
      == ["Dock Rd|concrete|100|grind|1000.00|50|90|no"]

    expect admin().put("/segments/Dock%20Rd", dock_road.replace("concrete", "asphalt")).status()
      == 204
    expect_best("ample", ["Dock Rd overlay", "Main St overlay"], "4000.00", 129_400, 54_000)
    expect_best("lean", ["Dock Rd overlay"], "2000.00", 96_700, 54_000)
    refusal = admin().delete("/curves/concrete")
    expect refusal.status() == 409 and refusal.text_at("code") == "curve_in_use"
    expect admin().put("/segments/Dock%20Rd", dock_road).status() == 204
    expect_concrete_is_ground()

    limit("overlay", overlay, ["concrete", "asphalt", "concrete"])
    expect admin().get("/treatments").json_at("items.1.pavement_types") == `["asphalt","concrete"]`
    expect_overlays_anywhere()
    limit("overlay", overlay, ["asphalt", "concrete"])
    expect status_of("lean") == "ready" and status_of("ample") == "ready"

    limit("overlay", overlay, ["asphalt"])
    restart()
    expect admin().get("/treatments").json_at("items.1.pavement_types") == `["asphalt"]`
    expect_concrete_is_ground()
    expect admin().put("/treatments/overlay", overlay).status() == 204
    expect admin().get("/treatments").json_at("items.1") == unlimited
    expect_overlays_anywhere()
  })
}

test "a treatment that lists every curve isn't for one that's added later" {
  with_server(() => {
    add_inventory(admin())
    limit("overlay", overlay, ["asphalt"])
    add_scenario("ample", scenario(funded([1], 4_000.00)))
    expect score_of("ample") == 64_700

    expect admin().put("/curves/gravel", asphalt).status() == 204
    expect admin().put("/segments/Pit%20Rd", main_street.replace("asphalt", "gravel")).status()
      == 204
    await_plan("ample")
    expect score_of("ample") == 96_700 and all_work("ample") == ["1 Main St overlay"]

    expect admin().put("/treatments/overlay", overlay).status() == 204
    await_plan("ample")
    expect score_of("ample") == 129_400
  })
}

test "a job that its treatment is no longer for blocks its scenario, and isn't dropped" {
  with_server(() => {
    add_two_pavements()
    add_scenario("promised", scenario(funded([1]), [job("Dock Rd", 1, "overlay")]))
    wrong_type = `[{"reason":"wrong_pavement_type","segment":"Dock Rd","year":1}]`
    limit("overlay", overlay, ["asphalt"])
    expect conflicts_of("promised") == wrong_type
    expect admin().get("/scenarios/promised/years/1/work.csv").status() == 409
    expect_best("lean", ["Main St overlay"], "2000.00", 107_700)

    as_asphalt = dock_road.replace("concrete", "asphalt")
    expect admin().put("/segments/Dock%20Rd", as_asphalt).status() == 204
    expect_best("promised", ["Dock Rd overlay"], "2000.00", 96_700, 54_000)
    expect admin().put("/segments/Dock%20Rd", dock_road).status() == 204
    expect conflicts_of("promised") == wrong_type

    expect admin().put("/treatments/overlay", overlay).status() == 204
    expect_best("promised", ["Dock Rd overlay"], "2000.00", 121_000)
  })
}

// A copy of an older build, which was still running, would save such a plan.
test "a plan that ignores a treatment's types isn't shown" {
  with_server(() => {
    add_two_pavements()
    write_directly("create table earlier as select * from plan")
    limit("overlay", overlay, ["asphalt"])
    wait(5s)
    write_directly(
      "update plan set contents = (select contents from earlier where scenario_id = plan.scenario_id)"
    )
    for path in [
      "/scenarios/lean", "/scenarios/lean/years/1/work.csv", "/scenarios/lean/conditions.csv",
      "/comparison?scenario=ample",
    ] {
      expect admin().get(path).status() == 500
    }
  })
}

// ## The lists

test "a list of types that makes no sense is refused, and nothing is saved" {
  with_server(() => {
    add_two_pavements()
    limit("overlay", overlay, ["asphalt"])
    limit("grind", grind, ["concrete"])
    expect_concrete_is_ground()
    before = departments_work()
    too_many = json.encode(List.filled(51, Text("concrete")))
    for name in ["grind", "new"] {
      for types in ["[]", `[""]`, `"concrete"`, too_many, "null", "[null]", "[1]", `[".."]`] {
        refusal = put_limited(name, seal, types)
        expect refusal.status() == 400 and not refusal.contains("unknown_pavement_type")
      }

      for types in [`["concrete","gravel"]`, `["Concrete"]`] {
        refusal = put_limited(name, seal, types)
        expect refusal.status() == 400 and refusal.text_at("code") == "unknown_pavement_type"
      }
    }

    limit("grind", grind, List.filled(50, Text("concrete")))
    expect departments_work() == before
    expect_concrete_is_ground()
  })
}

// Some of these are special in the text of a Postgres array, and UTF-16 would swap the last two.
test "types are shown in order of code point, and each keeps its curve until it's unlisted" {
  with_server(() => {
    types: List<Text> = [
      " ",
      `"a",b`,
      "AC/PCC",
      "NULL",
      "Z",
      `\`,
      "a",
      "\{}",
      "\u{ff21}",
      "\u{1f6e3}",
    ]
    paths = types.map(name => "/curves/{name.percent_encode()}")
    for path in paths { expect admin().put(path, concrete).status() == 204 }
    limit("grind", grind, types.reversed())
    expect json.decode<List<Text>>(admin().get("/treatments").json_at("items.0.pavement_types"))
      == types
    for path in paths {
      expect admin().delete(path).text_at("code") == "curve_in_use"
    }

    limit("grind", grind, types[..1])
    for path in paths[1..] { expect admin().delete(path).status() == 204 }
    expect admin().delete("/treatments/grind").status() == 204
    expect admin().delete(paths[0]).status() == 204
  })
}

test "when a curve is listed and deleted at once, just one of those happens" {
  set_time_limit(2m)
  with_server(() => {
    expect admin().put("/curves/concrete", concrete).status() == 204
    set_peer("sql", :slow(round_trip))
    statuses = simulate(
      only: [],
      () => tasks.all(
        () => put_limited("grind", grind, `["concrete"]`).status(),
        () => admin().delete("/curves/concrete").status(),
      ),
    )

    is_listed = admin().get("/treatments").int_at("items.size") == 1
    expect statuses == if is_listed { (204, 409) } else { (400, 204) }
    expect admin().get("/curves").contains("concrete") == is_listed
  })
}

test "the database refuses a listed type that has no curve" {
  with_server(() => {
    expect admin().put("/curves/concrete", concrete).status() == 204
    limit("grind", grind, ["concrete"])
    refused: List<Sql> = [
      "delete from curve",
      "update curve set pavement_type = 'gravel'",
      "update treatment set pavement_types = array['concrete', 'gravel']",
      "update treatment set pavement_types = array['concrete', null]",
      "update treatment set pavement_types = array[]::text[]",
    ]

    for statement in refused { expect write_directly(statement) fails _ }

    write_directly("update treatment set pavement_types = null")
    write_directly("delete from curve")
  })
}
