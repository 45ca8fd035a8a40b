// Curves, treatments and segments: what can be saved, under which names, and how many.
import keys
import sql
import tasks
import server/scenarios
import server/test_db
import ../inventory
import ../main { with_saved_rows, with_server }
import ../samples { funded }
import ./helpers/example {
  add_inventory, asphalt, batch, main_street, overlaid_score, overlay, scenario, seal,
}
import ./helpers/people { add_planner }
import ./helpers/planned { add_scenario, score_of }
import ./helpers/running { admin, server_keys, write_directly }

with scenarios
with Keys, keys.KeyChecks = server_keys()

test "planners share an inventory, whose items can be replaced and deleted" {
  with_server(() => {
    (ann, bo) = (add_planner("ann"), add_planner("bo"))
    add_inventory(ann)
    expect bo.put("/treatments/overlay", seal).status() == 204
    expect ann.get("/treatments").json_at("items")
      == `[{"name":"overlay","cost_per_m2":2.50,"min_condition":70,"max_condition":85,"reset_age":2}]`
    expect bo.get("/curves").int_at("items.0.conditions.1") == 95
    expect bo.get("/segments/Main%20St").int_at("area_m2") == 100

    expect bo.delete("/curves/asphalt").text_at("code") == "curve_in_use"
    for path in ["/segments/Main%20St", "/treatments/overlay", "/curves/asphalt"] {
      expect bo.delete(path).status() == 204 and bo.delete(path).status() == 404
    }
  })
}

test "a curve stays between 0 and 100, and never rises" {
  with_server(() => {
    for conditions in ["[]", "[101]", "[5,-1]", "[80,90]", "[{"9,".repeat(101)}9]"] {
      expect admin().put("/curves/asphalt", "\{\"conditions\":{conditions}}").status() == 400
    }

    expect admin().put("/curves/AC%2FPCC", `{"conditions":[100,100,0]}`).status() == 204
    expect test_db.rows("select pavement_type from curve") == [[some("AC/PCC")]]
  })
}

test "treatments and segments that make no sense are refused" {
  with_server(() => {
    add_inventory(admin())
    for (good, bad) in [
      ("2.50", "-1"),
      ("2.50", "2.505"),
      ("70", "86"),
      ("85", "101"),
      (":2}", ":-1}"),
    ] {
      expect admin().put("/treatments/seal", seal.replace(good, bad)).status() == 400
    }

    for (good, bad) in [
      ("100", "0"),
      ("60", "101"),
      ("60", "-1"),
      (":5", ":101"),
      ("asphalt", "dirt"),
    ] {
      expect admin().put("/segments/new", main_street.replace(good, bad)).status() == 400
    }

    expect admin().put("/segments/a%0Ab", main_street).status() == 400
    expect admin().get("/segments").int_at("items.size") == 1
  })
}

test "a batch of segments is saved whole or not at all, and is listed in pages" {
  with_server(() => {
    add_inventory(admin())
    expect admin().post("/segments", batch(["A", "A"])).text_at("code") == "duplicate_name"
    expect admin().post("/segments", batch(["A", ".."])).status() == 400
    expect admin().post("/segments", batch(["B", "C", "Main St"])).status() == 204

    first = admin().get("/segments?limit=2")
    expect first.text_at("items.0.name") == "B"
    expect admin().get("/segments?after={first.text_at("next")}").text_at("items.0.name")
      == "Main St"
  })
}

// ## Names

test "a name may have 100 characters, however many bytes they take" {
  with_server(() => {
    longest = "%F0%9F%9B%A3".repeat(100)
    expect admin().put("/treatments/{longest}", seal).status() == 204
    expect admin().put("/treatments/{longest}a", seal).text_at("code") == "bad_name"
  })
}

test "an import can't add a segment that nobody could delete" {
  with_server(() => {
    add_inventory(admin())
    expect admin().delete("/segments/Elm%20St%2F.").text_at("code") == "odd_path"
    expect admin().post("/segments", batch(["Elm St/."])).status() == 400
  })
}

// An import and a path take the same names, and a segment that either adds can be shown and
// deleted.
fn expect_reachable_or_refused(name: Text) {
  path = "/segments/{name.percent_encode()}"
  is_imported = admin().post("/segments", batch([copy name])).status() == 204
  if is_imported {
    expect admin().get(path).text_at("name") == name and admin().delete(path).status() == 204
  }

  expect (admin().put(path, main_street).status() == 204) == is_imported
}

test "a short name of the characters that paths treat specially is reachable, or refused" {
  set_time_limit(2m)
  with_server(() => {
    add_inventory(admin())
    pieces = ["", "a", ".", "/", "\\", ";", "%2e", "\u{fffd}"]
    first = each(pieces)
    for second in pieces {
      for third in pieces { expect_reachable_or_refused("{first}{second}{third}") }
    }
  })
}

test "any name is reachable, or refused" (name: Text) {
  with_server(() => {
    add_inventory(admin())
    expect_reachable_or_refused(name)
  })
}

test "a segment that was saved under a name that's now refused is still listed and planned" {
  with_server(() => {
    add_inventory(admin())
    write_directly("insert into segment values ('Elm St/.', 'asphalt', 100, 60, 5)")
    add_scenario("base", scenario(funded([1], 4_000.00)))
    expect admin().get("/segments").text_at("items.0.name") == "Elm St/."
    expect score_of("base") == 2 * overlaid_score
  })
}

// ## Quotas

test "planners who add treatments at once can't pass the quota" {
  with_server(() => {
    for number in 2..inventory.max_treatments { _ = admin().put("/treatments/{number}", seal) }
    statuses = tasks.map_index(5, i => admin().put("/treatments/new{i}", seal).status())
    expect statuses.sorted() == [204, 204, 409, 409, 409]
    expect admin().put("/treatments/2", overlay).status() == 204
  })
}

// Other planners' changes would have to wait while its rows were written and rolled back.
test "an import that could never fit is refused without any rows being written" {
  set_time_limit(2m)
  with_server(() => {
    add_inventory(admin())
    write_directly("alter table segment add constraint no_writes check (false) not valid")
    too_many = batch(List.filled_by(50_001, number => "{number}"))
    expect admin().post("/segments", too_many).text_at("code") == "over_quota"
  })
}

test "curves and scenarios stop at their quotas, and can still be replaced" {
  full: List<Sql> = [
    "insert into curve select n, array[9] from generate_series(2, 50) n",
    "insert into scenario (name, budgets, status, due_at) select n, array_fill(0, array[10]), 'failed', null from generate_series(2, 100) n",
  ]

  with_saved_rows(full, () => {
    for (kind, body, saved) in [
      ("curves", asphalt, 204),
      ("scenarios", scenario(funded([1], 5.00)), 200),
    ] {
      expect admin().put("/{kind}/last", body).status() == saved
      expect admin().put("/{kind}/extra", body).text_at("code") == "over_quota"
      expect admin().delete("/{kind}/extra").status() == 404
      expect admin().put("/{kind}/2", body).status() == saved
    }
  })
}
