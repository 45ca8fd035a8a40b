// Saves scenarios, waits for their plans, and reads them back.
import csv
import server/scenarios { Reply, becomes_true }
import server/test_db
import ../../pavement { years }
import ./running { admin }

// Returns the status that saving it is answered with.
pub fn save(name: Str, body: Str) -> Text {
  admin().put("/scenarios/{name}", body).text_at("status")
}

pub fn add_scenario(name: Str, body: Str) {
  expect admin().put("/scenarios/{name}", body).status() == 200
  await_plan(name)
}

pub fn status_of(name: Str) -> Text { admin().get("/scenarios/{name}").text_at("status") }

// This reads the table, so it takes none of the server's time.
pub fn saved_status(name: Str) -> Text {
  test_db.rows("select status from scenario where name = {name}")[0][0] else panic("it's not null")
}

pub fn await_plan(name: Str) { expect becomes_true(2m, () => status_of(name) == "ready") }

pub fn settled(name: Str) -> Reply {
  expect becomes_true(2m, () => status_of(name) == "ready" or status_of(name) == "blocked")
  admin().get("/scenarios/{name}")
}

pub fn score_of(name: Str) -> Int { admin().get("/scenarios/{name}").int_at("plan.score") }

pub fn conflicts_of(name: Str) -> Text {
  shown = settled(name)
  expect shown.text_at("status") == "blocked" and not shown.contains(`"plan"`)
  shown.json_at("conflicts")
}

// The rows after the header, each with its cells joined by "|".
pub fn sheet_at(path: Str) -> List<Text> {
  reply = admin().get(path)
  expect reply.header("content-type") == "text/csv; charset=utf-8"
  csv.rows(reply.body, ',')[1..].map(cells => cells.join("|"))
}

// Each is a year, a segment and a treatment.
pub fn all_work(name: Str) -> List<Text> {
  var work = List<Text>()
  for year in 1..=years {
    for line in sheet_at("/scenarios/{name}/years/{year}/work.csv") {
      cells = line.split('|').list()
      work.push("{year} {cells[0]} {cells[3]}")
    }
  }

  work
}
