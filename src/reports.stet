// The routes that show plans, alone or side by side.
import error
import format { Flat }
import json { Json }
import server/cached
import server/db { Tx }
import server/http { SignedIn, WithSlashes }
import server/verbs { Verbs }
import ./access { Caller }
import ./budgeting { Scenario, Status }
import ./conflicts { Conflict }
import ./decided { Decided }
import ./names { Name }
import ./plans { Budgets }
import ./revisions { Stamped }
import ./saved_plans
import ./summary { Summary }

pub fn add_routes(edit router: http.Router<Caller>) {
  // These project the whole inventory.
  router.with(http.Options { cpu: 60s, time_limit: 2m }, heavy => {
    heavy.query("GET /scenarios/:name*", show)
    heavy.query("GET /comparison", compare)
  })
}

// The cache keeps each owner's entries apart. Everyone here shares the same data, so there's just
// one owner, and any name would do.
const only_owner: Text = "department"

// Both caches have the scenario's stamp in their key, so an entry never has to be ended.
data PlanSummary is Json { scenario: Stamped }

PlanSummary is cached.Question<Text> {
  name = "plan_summaries"
  ttl = 24h
  ends_at_changes = false

  fn answer(self, _: Text, edit tx: Tx) -> Summary {
    solution = saved_plans.load(edit tx, @scenario.id, @scenario.budgets)
      else fail error.other("a scenario that's ready has no plan")
    Summary.of(solution.plan, solution.upper_bound)
  }
}

// These are worked out again too, so they're only ever those that the scenario has now.
data Conflicts is Json { scenario: Stamped }

Conflicts is cached.Question<Text> {
  name = "conflicts"
  ttl = 24h
  ends_at_changes = false

  fn answer(self, _: Text, edit tx: Tx) -> List<Conflict> {
    :blocked(found) = error.found(budgeting.judge(edit tx, @scenario.id, @scenario.budgets))
      else fail error.other("a scenario that's blocked has no conflicts")
    found
  }
}

data Report is Json { name: Text, budgets: Budgets, status: Status, plan: Summary? }

fn report(edit tx: Tx, scenario: Scenario) -> Report {
  plan = if scenario.status == :ready {
    some(cached.get(edit tx, only_owner, PlanSummary { scenario: scenario.stamped() }))
  } else {
    none
  }

  Report { name: scenario.name, budgets: scenario.budgets, status: scenario.status, plan }
}

data FullReport is Json { report: Flat<Report>, lists: Flat<Decided>, conflicts: List<Conflict> }

fn show(_: SignedIn<Caller>, edit tx: Tx, name: WithSlashes) -> FullReport {
  scenario = budgeting.find(edit tx, names.from_path(name))
  FullReport {
    report: Flat(report(edit tx, scenario)),
    lists: Flat(error.found(budgeting.lists_of(edit tx, scenario.id))),
    conflicts: if scenario.status == :blocked {
      cached.get(edit tx, only_owner, Conflicts { scenario: scenario.stamped() })
    } else {
      []
    },
  }
}

data Compared is http.Query { scenario: List<Name> = [] }
data Comparison is Json { scenarios: List<Report> }

// They're read at one moment, so all of the plans shown are for the same inventory.
fn compare(_: SignedIn<Caller>, edit tx: Tx, wanted: Compared) -> Comparison {
  if not (1 <= wanted.scenario.size <= budgeting.max_scenarios) {
    fail error.bad_request("name 1 to 100 scenarios, as in ?scenario=a&scenario=b")
  }

  Comparison {
    scenarios: wanted.scenario.map(name => report(edit tx, budgeting.find(edit tx, name))),
  }
}
