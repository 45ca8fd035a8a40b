// Chooses the treatments for a whole network. The same inventory and budgets always give the same
// plan, so `solve` may not read a clock or draw a fresh seed.
import ../pavement { Segment, Treatment }
import ../plans { Budgets, Entry, Plan, uses_only }
import ./drafts { Draft }
import ./finishing { has_no_waste, leaves_nothing_out }
import ./groups
import ./highways
import ./joint
import ./pricing
import ./problem { Choices, Problem }
import ./tolerances
import ./yearly

// No plan within the same budgets, jobs, holds and pavement types scores more than `upper_bound`.
pub data Solution { plan: Plan, upper_bound: Int }

// The search of a small network is cut short if a step has more states than this. That can happen
// with as few as six roads.
pub const full_width = 20_000

// The segments' committed jobs have to keep the rules by themselves. This then only fails if the
// search has a bug, and proposes work that breaks one.
pub fn solve(
  take segments: List<Segment>,
  take treatments: List<Frozen<Treatment>>,
  budgets: Budgets,
  width: Size = full_width,
) -> Solution uses nothing {
  // Whatever the search proposes, the plan is for this inventory and these budgets.
  claim if succeeds { result.plan.budgets == budgets }
  claim if succeeds {
    is_permutation(result.plan.entries.map(entry => entry.segment), old segments)
  }

  claim if succeeds {
    every entry in result.plan.entries { uses_only(entry, old treatments) }
  }

  claim if succeeds {
    every entry in result.plan.entries { has_no_waste(entry) }
  }

  claim if succeeds { leaves_nothing_out(result.plan, old treatments) }

  sort_inventory(edit segments, edit treatments)
  task = Problem(segments, treatments, budgets)
  proposal = search(task, width)
  plan = Plan(entries_for(segments, treatments, task, proposal.chosen), budgets)
  Solution { plan: finishing.top_up(plan, treatments), upper_bound: proposal.upper_bound }
}

// In this order, similar roads can share an outlook, and the cheaper treatment wins a tie. Names
// settle the rest, so that the order in which the rows were read doesn't matter.
fn sort_inventory(edit segments: List<Segment>, edit treatments: List<Frozen<Treatment>>) {
  claim is_permutation(segments, old segments) and is_permutation(treatments, old treatments)

  treatments.sort_by(treatment => (treatment.cost_per_m2.units, treatment.name[..]))
  segments.sort_by(
    segment => (
      segment.curve.pavement_type[..],
      problem.sort_key(problem.terms_of(segment, treatments)),
      segment.area_m2,
      segment.name[..],
    )
  )
}

data Proposal { chosen: List<Choices>, upper_bound: Int }

// Each step after the first keeps the work that it's given, unless it finds better.
fn search(task: Problem, width: Size) -> Proposal {
  priced = pricing.find_prices(task, tolerances.network_prices)
  var draft = yearly.share_out_repeatedly(task, priced), upper_bound = priced.upper_bound()
  highways.improve(task, priced, edit draft)
  if task.roads.size <= joint.max_roads {
    found = joint.search_exactly(task, priced, draft.score, width)
    if found.better is some(better) { draft = Draft(task, better) }
    if found.is_complete { upper_bound = draft.score }
  } else {
    good_enough = upper_bound - tolerances.negligible_part_of(upper_bound)
    groups.improve(task, edit draft, good_enough)
  }

  Proposal { chosen: draft.chosen, upper_bound }
}

// Gives each segment its jobs and the work that was chosen for it, less any that gains nothing.
fn entries_for(
  take segments: List<Segment>,
  treatments: [Frozen<Treatment>],
  task: Problem,
  chosen: [Choices],
) -> List<Entry> {
  claim result.map(entry => entry.segment) == old segments
  claim finishing.is_tidy(result, treatments)

  var entries = List<Entry>()
  for index, segment in take segments {
    var schedule = pavement.no_work()
    for year, choice in chosen[index] {
      schedule[year] = treatments[choice else task.roads[index].job_in(year) else continue]
    }

    entries.push(finishing.without_waste(Entry { segment, schedule }))
  }

  entries
}
