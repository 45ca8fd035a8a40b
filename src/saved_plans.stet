// A plan as it's kept in the database. Only the choices are kept, and every figure is worked out
// again from them.
import error
import json { Json }
import server/db { Tx }
import ./access
import ./inventory { Network }
import ./pavement { Schedule, Treatment, years }
import ./planning/planner { Solution }
import ./plans { Budgets, Entry, Plan }

// Each year's treatment is a position in the saved plan's `treatments`.
data SavedWork { segment: Text, treatments: [Int?; years] }

// Segments that get no work are left out.
pub data SavedPlan { treatments: List<Text>, work: List<SavedWork>, upper_bound: Int }
pub SavedPlan is Json { is_saved = true }

pub fn SavedPlan.of(solution: Solution, treatments: [Frozen<Treatment>]) -> SavedPlan {
  names = treatments.map(treatment => copy treatment.name)
  var work = List<SavedWork>()
  for entry in solution.plan.entries {
    if entry.schedule.all(choice => choice is none) { continue }
    var positions: [Int?; years] = [none; years]
    for year, choice in entry.schedule {
      treatment = choice else continue
      positions[year] = names.find(treatment.name) else panic("a plan only uses these treatments")
    }

    work.push(SavedWork { segment: entry.segment.name, treatments: positions })
  }

  SavedPlan { treatments: names, work, upper_bound: solution.upper_bound }
}

// Returns the scenario's plan, unless it has none that's up to date. `tx` has to be a snapshot.
pub fn load(edit tx: Tx, scenario_id: Int, budgets: Budgets) -> Solution? {
  contents = try tx.one<Text>(
    "select contents from {access.current_plans()} where scenario_id = {scenario_id}"
  )
  saved = json.decode<SavedPlan>(contents) catch _ { fail damaged() }
  Solution { plan: saved.restore(inventory.load(edit tx), budgets), upper_bound: saved.upper_bound }
}

fn SavedPlan.restore(self, network: Network, budgets: Budgets) -> Plan {
  treatments = @treatments.map(name => {
    copy network.treatments.first_where(treatment => treatment.name == name) else fail damaged()
  })

  var schedules = Map<Text, Schedule>()
  for work in @work {
    edit schedule = schedules.get_or_insert(work.segment, pavement.no_work())
    for year, position in work.treatments {
      schedule[year] = treatments.get(position else continue) else fail damaged()
    }
  }

  entries = network.segments.map(segment => Entry {
    segment,
    schedule: schedules.swap_remove(segment.name) else pavement.no_work(),
  })

  if not schedules.is_empty() { fail damaged() }
  Plan(entries, budgets) catch _ { fail damaged() }
}

// This takes a change to the tables from outside the server.
fn damaged() -> error.Error {
  error.other("a saved plan doesn't fit the inventory or its budgets")
}
