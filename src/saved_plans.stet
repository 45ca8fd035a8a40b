// A plan as it's kept in the database. Only the choices are kept, and every figure is worked out
// again from them.
import arrays
import json { Json }
import ./pavement { Treatment, years }
import ./planning/planner { Solution }

// Each year's treatment is a position in the saved plan's `treatments`.
data SavedWork { segment: Text, treatments: [Int?; years] }

// Segments that get no work are left out.
pub data SavedPlan { treatments: List<Text>, work: List<SavedWork>, upper_bound: Int }
pub SavedPlan is Json { is_saved = true }

pub fn SavedPlan.of(solution: Solution, treatments: [Frozen<Treatment>]) -> SavedPlan {
  names = treatments.map(treatment => copy treatment.name)
  var work = List<SavedWork>()
  for entry in solution.plan.entries {
    if entry.schedule.all(choice => choice is none) { continue }
    positions = arrays.map(entry.schedule, choice => choice.map(treatment => {
      names.find(treatment.name) else panic("a plan only uses the inventory's treatments")
    }))

    work.push(SavedWork { segment: entry.segment.name, treatments: positions })
  }

  SavedPlan { treatments: names, work, upper_bound: solution.upper_bound }
}
