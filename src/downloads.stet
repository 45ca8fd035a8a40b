// A plan's work and conditions, as CSV.
import csv
import error
import serving
import unicode
import server/db { Tx }
import server/http { SignedIn, WithSlashes }
import server/sheets
import server/verbs { Verbs }
import ./access { Caller }
import ./budgeting
import ./names
import ./pavement { Money, Year, YearNumber, years }
import ./plans { Plan }
import ./saved_plans

pub fn add_routes(edit router: http.Router<Caller>) {
  router.with(http.Options { cpu: 10s }, heavy => {
    heavy.query("GET /scenarios/:name*/years/:year/work.csv", download_work)
    heavy.query("GET /scenarios/:name*/conditions.csv", download_conditions)
  })
}

fn ready_plan(edit tx: Tx, name: WithSlashes) -> Plan {
  scenario = budgeting.find(edit tx, names.from_path(name))
  solution = saved_plans.load(edit tx, scenario.id, scenario.budgets)
    else fail error.conflict("this scenario's plan isn't ready", code: "plan_not_ready")
  solution.plan
}

fn download_work(
  _: SignedIn<Caller>,
  edit tx: Tx,
  name: WithSlashes,
  year: YearNumber,
) -> http.Response {
  plan = ready_plan(edit tx, name)
  sheets.download("work-year-{year}.csv", serving.yielding(() => work_sheet(plan, year - 1)))
}

fn work_sheet(plan: Plan, year: Year) -> csv.Writer {
  var sheet = csv.Writer.for_people(',')
  sheet.write_row([
    "segment", "pavement_type", "area_m2", "treatment", "cost", "condition_before",
    "condition_after", "committed",
  ])
  for entry in plan.entries {
    treatment = entry.schedule[year] else continue
    projection = entry.segment.project(entry.schedule)
    write_row(edit sheet, name_columns: [0, 1, 3], [
      entry.segment.name,
      entry.segment.curve.pavement_type,
      "{entry.segment.area_m2}",
      treatment.name,
      Money.units(entry.cents_in(year)).text(),
      "{projection.before[year]}",
      "{projection.after[year]}",
      if entry.segment.committed[year] is none { "no" } else { "yes" },
    ])
  }

  sheet
}

fn download_conditions(_: SignedIn<Caller>, edit tx: Tx, name: WithSlashes) -> http.Response {
  plan = ready_plan(edit tx, name)
  sheets.download("conditions.csv", serving.yielding(() => conditions_sheet(plan)))
}

// Every segment's condition in every year, from which anyone can work out the score.
fn conditions_sheet(plan: Plan) -> csv.Writer {
  var sheet = csv.Writer.for_people(',')
  sheet.write_cell("segment")
  sheet.write_cell("area_m2")
  for year in 1..=years { sheet.write_cell("year_{year}") }
  sheet.end_row()

  for entry in plan.entries {
    var cells: List<Text> = [entry.segment.name, "{entry.segment.area_m2}"]
    for condition in entry.segment.project(entry.schedule).after { cells.push("{condition}") }
    write_row(edit sheet, name_columns: [0], cells)
  }

  sheet
}

// The library puts a ' before words that a spreadsheet would run or take for a number, and before a
// code that has a digit. It doesn't know the months, so a name like MAR12 is passed as a code.
fn write_row(edit sheet: csv.Writer, name_columns: [Size], cells: [Text]) {
  var kinds = List.filled(cells.size, csv.ColumnFormat.general)
  for at in name_columns {
    kinds[at] = if looks_like_date(cells[at]) { :codes } else { :words }
  }

  sheet.write_row_with_nulls(cells, nulls: [], kinds)
}

const months: List<Text> = [
  "january", "february", "march", "april", "may", "june", "july", "august", "september", "october",
  "november", "december",
]

fn looks_like_date(name: Str) -> Bool {
  if not name.bytes.any(byte => byte.is_digit()) { return false }
  var letters = ""
  for c in name.chars {
    if unicode.is_letter(c) { letters.push_char(c.lower_ascii()) }
  }

  months.any(month => letters == month or letters == month[..3])
}
