// A plan as it's kept in the database. Every figure that's shown is worked out again from its
// choices.
part proofs/saved_plans

import error
import json { Json }
import server/db { Tx }
import ./access
import ./budgeting
import ./inventory { Network }
import ./pavement { Schedule, Segment, Treatment, years }
import ./planning/planner { Solution }
import ./plans { Budgets, Entry, Plan, uses_only }

// Each year's treatment is a position in the saved plan's `treatments`.
data SavedWork { segment: Text, treatments: [Int?; years] }

// Segments that get no work are left out, so it takes `score` to notice work that has been lost.
// The first release didn't save that. One that changes how a score is worked out has to end the
// saved plans.
data SavedPlan {
  treatments: List<Text>,
  work: List<SavedWork>,
  upper_bound: Int,
  score: Int? = none,
}

SavedPlan is Json { is_saved = true }

pub fn encode(solution: Solution, network: Network) -> Text {
  proved require is_for(solution.plan, network)

  json.encode(SavedPlan.of(solution, network.treatments))
}

fn decode(contents: Str, network: Network, budgets: Budgets) -> Solution {
  saved = json.decode<SavedPlan>(contents) catch _ { fail damaged() }
  plan = saved.restore(network, budgets)
  if saved.score is some(score) and score != plan.score { fail damaged() }
  Solution { plan, upper_bound: saved.upper_bound }
}

// What was saved is accepted on loading, and gives each segment the same work.
pub proof fn reads_back(solution: Solution, network: Network) {
  require is_for(solution.plan, network), has_unique_names(network)
  claim if encode(solution, network) returns contents {
    is_same(decode(contents, network, solution.plan.budgets), solution)
  }
}

// Returns the scenario's plan, unless it has none that's up to date. `tx` has to be a snapshot.
pub fn load(edit tx: Tx, scenario_id: Int, budgets: Budgets) -> Solution? {
  contents = try tx.one<Text>(
    "select contents from {access.current_plans()} where scenario_id = {scenario_id}"
  )
  verdict = try budgeting.judge(edit tx, scenario_id, budgets)
  :possible(network) = verdict else fail damaged()
  decode(contents, network, budgets)
}

fn SavedPlan.of(solution: Solution, treatments: [Frozen<Treatment>]) -> SavedPlan {
  claim result.upper_bound == solution.upper_bound and result.score == solution.plan.score
  claim lists_names(result.treatments, treatments)
  claim if treatments.all_distinct(treatment => treatment.name)
      and every entry in solution.plan.entries { uses_only(entry, treatments) } {
    records(result.work, solution.plan.entries, treatments)
  }

  names = treatments.map(treatment => copy treatment.name)
  var work = List<SavedWork>()
  for entry in solution.plan.entries {
    if entry.schedule.all(choice => choice is none) { continue }
    work.push(SavedWork.of(entry, treatments))
  }

  SavedPlan {
    treatments: names,
    work,
    upper_bound: solution.upper_bound,
    score: solution.plan.score,
  }
}

fn SavedWork.of(entry: Entry, treatments: [Frozen<Treatment>]) -> SavedWork {
  claim if treatments.all_distinct(treatment => treatment.name) and uses_only(entry, treatments) {
    stands_for(result, entry, treatments)
  }

  var positions: [Int?; years] = [none; years]
  for year, choice in entry.schedule {
    chosen = choice else continue
    positions[year] = treatments.find_where(treatment => treatment.name == chosen.name)
      else panic("a plan only uses these treatments")
  }

  SavedWork { segment: entry.segment.name, treatments: positions }
}

fn SavedPlan.restore(self, network: Network, budgets: Budgets) -> Plan {
  claim every plan: Plan {
    if holds(self, plan, network) and plan.budgets == budgets {
      succeeds and is_permutation(result.entries, plan.entries) and result.score == plan.score
    }
  }

  treatments = find_treatments(@treatments, network.treatments)
  entries = find_entries(@work, network.segments, treatments)
  prove every plan: Plan {
    if holds(self, plan, network) and plan.budgets == budgets {
      is_permutation(entries, plan.entries) and plans.keeps_rules(entries, budgets)
    }
  } by {
    same_work(@work, plan.entries, entries, network)
  }

  Plan(entries, budgets) catch _ { fail damaged() }
}

fn find_treatments(names: [Text], known: [Frozen<Treatment>]) -> List<Frozen<Treatment>> {
  claim if lists_names(names, known) and known.all_distinct(treatment => treatment.name) {
    succeeds and identical(result, known)
  }

  names.map(name => copy known.first_where(treatment => treatment.name == name) else fail damaged())
}

fn find_entries(
  saved: [SavedWork],
  segments: [Segment],
  treatments: [Frozen<Treatment>],
) -> List<Entry> {
  claim succeeds == every work in saved {
    fits(work, treatments) and any segment in segments { segment.name == work.segment }
  }

  claim if succeeds {
    result.size == segments.size
      and every at in 0..segments.size { identical(result[at].segment, segments[at]) }
  }

  claim if succeeds and segments.all_distinct(segment => segment.name) {
    every entry in result { comes_from(entry, saved, treatments) }
  }

  var schedules = Map<Text, Schedule>()
  for at, work in saved {
    invariant every done in saved[..at] { fits(done, treatments) and schedules.has(done.segment) }
    invariant every name, schedule in schedules {
      any done in saved[..at] {
        done.segment == name and has_schedule(done, schedule, treatments)
      }
    }

    schedules[work.segment] = work.schedule(treatments)
  }

  spec all_schedules = schedules
  var entries = List<Entry>()
  for at, segment in segments {
    invariant entries.size == at
    invariant every name: Text {
      schedules.get(name)
        == if segments[..at].any(done => done.name == name) {
          none
        } else {
          all_schedules.get(name)
        }
    }

    entries.push(Entry {
      segment,
      schedule: schedules.swap_remove(segment.name) else pavement.no_work(),
    })
  }

  if not schedules.is_empty() { fail damaged() }
  entries
}

fn SavedWork.schedule(self, treatments: [Frozen<Treatment>]) -> Schedule {
  claim succeeds == fits(self, treatments)
  claim if succeeds { has_schedule(self, result, treatments) }

  var schedule = pavement.no_work()
  for year, position in @treatments {
    schedule[year] = treatments.get(position else continue) else fail damaged()
  }

  schedule
}

// This takes a change to the tables from outside the server.
fn damaged() -> error.Error {
  error.other("a saved plan doesn't fit the inventory or its scenario")
}

// ## The round trip, as claims state it

spec fn is_same(loaded: Solution, saved: Solution) -> Bool {
  is_permutation(loaded.plan.entries, saved.plan.entries)
    and loaded.plan.score == saved.plan.score
    and loaded.upper_bound == saved.upper_bound
}

// The tables' primary keys see to this.
spec fn has_unique_names(network: Network) -> Bool {
  network.segments.all_distinct(segment => segment.name)
    and network.treatments.all_distinct(treatment => treatment.name)
}

spec fn is_for(plan: Plan, network: Network) -> Bool {
  is_permutation(plan.entries.map(entry => entry.segment), network.segments)
    and every entry in plan.entries { uses_only(entry, network.treatments) }
}
