// A plan's work and conditions, as CSV.
import csv
import error
import serving
import server/db { Tx }
import server/http { SignedIn, WithSlashes }
import server/sheets
import server/verbs { Verbs }
import ./access { Caller }
import ./budgeting
import ./names
import ./pavement { Money, Year, YearNumber, years }
import ./plans { Plan }
import ./saved_plans

pub fn add_routes(edit router: http.Router<Caller>) {
  router.with(http.Options { cpu: 10s }, heavy => {
    heavy.query("GET /scenarios/:name*/years/:year/work.csv", download_work)
    heavy.query("GET /scenarios/:name*/conditions.csv", download_conditions)
  })
}

fn ready_plan(edit tx: Tx, name: WithSlashes) -> Plan {
  scenario = budgeting.find(edit tx, names.from_path(name))
  solution = saved_plans.load(edit tx, scenario.id, scenario.budgets)
    else fail error.conflict("this scenario's plan isn't ready", code: "plan_not_ready")
  solution.plan
}

fn download_work(
  _: SignedIn<Caller>,
  edit tx: Tx,
  name: WithSlashes,
  year: YearNumber,
) -> http.Response {
  plan = ready_plan(edit tx, name)
  sheets.download("work-year-{year}.csv", serving.yielding(() => work_sheet(plan, year - 1)))
}

fn work_sheet(plan: Plan, year: Year) -> csv.Writer {
  var sheet = csv.Writer.for_people(',', [:words, :words, :general, :words])
  sheet.write_row([
    "segment", "pavement_type", "area_m2", "treatment", "cost", "condition_before",
    "condition_after", "committed",
  ])
  for entry in plan.entries {
    treatment = entry.schedule[year] else continue
    projection = entry.segment.project(entry.schedule)
    sheet.write_row([
      entry.segment.name,
      entry.segment.curve.pavement_type,
      "{entry.segment.area_m2}",
      treatment.name,
      Money.units(entry.cents_in(year)).text(),
      "{projection.before[year]}",
      "{projection.after[year]}",
      if entry.segment.committed[year] is none { "no" } else { "yes" },
    ])
  }

  sheet
}

fn download_conditions(_: SignedIn<Caller>, edit tx: Tx, name: WithSlashes) -> http.Response {
  plan = ready_plan(edit tx, name)
  sheets.download("conditions.csv", serving.yielding(() => conditions_sheet(plan)))
}

// Every segment's condition in every year, from which anyone can work out the score.
fn conditions_sheet(plan: Plan) -> csv.Writer {
  var sheet = csv.Writer.for_people(',', [:words])
  sheet.write_cell("segment")
  sheet.write_cell("area_m2")
  for year in 1..=years { sheet.write_cell("year_{year}") }
  sheet.end_row()

  for entry in plan.entries {
    sheet.write_cell(entry.segment.name)
    sheet.write_cell("{entry.segment.area_m2}")
    for condition in entry.segment.project(entry.schedule).after { sheet.write_cell("{condition}") }
    sheet.end_row()
  }

  sheet
}
