// Makes plans in the background. Any copy of the server may take a scenario that's due, and if that
// copy dies, another starts it again.
import cores
import error
import sql { Row }
import tasks
import server/db { Tx }
import server/jobs
import server/jobs_sql
import ./access
import ./budgeting
import ./planning/planner
import ./plans { Budgets }
import ./saved_plans

// A restart uses up an attempt too.
pub const max_attempts = 5

pub fn run() {
  options = jobs.Options {
    max_concurrent: 2,
    try_timeout: 2h,
    limits: tasks.Limits { cpu: :total(1h) },
  }

  jobs_sql.run_due(
    "plans",
    () => access.once_restored(access.scenarios_for_job()).where("due_at is not null"),
    "due_at",
    once_per: "revision",
    begin,
    job => Outcome { stamp: job.value.stamp, ending: make_plan(job.value) },
    save,
    options,
  )
}

data Wanted is Row { id: Int, revision: Int, budgets: Budgets, attempts: Int }

// `stamp` is the scenario's as the attempt began.
data Attempt { id: Int, budgets: Budgets, stamp: Text }

type Ending = planned(contents: Text) | blocked | stopped
data Outcome { stamp: Text, ending: Ending }

fn begin(edit tx: Tx, wanted: Wanted, _was_cut_short: Bool) -> Attempt? {
  rows = access.scenarios_for_job()
  if wanted.attempts >= max_attempts {
    tx.execute("update {rows} set status = 'failed', due_at = null where id = {wanted.id}")
    return none
  }

  tx.execute("update {rows} set status = 'running', attempts = attempts + 1 where id = {wanted.id}")
  Attempt {
    id: wanted.id,
    budgets: wanted.budgets,
    stamp: try budgeting.stamp_of(edit tx, wanted.id),
  }
}

// A restore can undo a change, so the stamp has to be the same both here and in `save`.
fn make_plan(wanted: Attempt) -> Ending {
  verdict = db.snapshot(tx => {
    if budgeting.stamp_of(edit tx, wanted.id) != wanted.stamp { return none }
    budgeting.judge(edit tx, wanted.id, wanted.budgets)
  }) else return :stopped

  :possible(network) = verdict else return :blocked
  contents = tasks.cancel_when(
    () => cores.compute(() => {
      solution = planner.solve(
        copy network.segments,
        copy network.treatments,
        wanted.budgets,
      ) catch broken {
        fail error.other("the planner's work broke a rule: {broken}")
      }

      saved_plans.encode(solution, network)
    }),
    () => wait_until_outdated(wanted),
  )

  :planned(contents else return :stopped)
}

// This only saves time, so it carries on if the database can't be asked.
fn wait_until_outdated(wanted: Attempt) {
  while tasks.sleep(2s) is :woke {
    stamp = db.snapshot(tx => budgeting.stamp_of(edit tx, wanted.id)) catch _ { continue }
    if stamp != wanted.stamp { return }
  }
}

fn save(edit tx: Tx, found: Wanted?, outcome: Outcome) {
  scenario = found else return

  // If it still needs a plan, it's still due.
  if budgeting.stamp_of(edit tx, scenario.id) != outcome.stamp { return }
  status: budgeting.Status = match outcome.ending {
    :planned(contents) => {
      tx.execute("""
        insert into {access.plans_for_job()} (scenario_id, revision, contents)
        values ({scenario.id}, {scenario.revision}, {contents})
        on conflict (scenario_id) do update set revision = excluded.revision, contents = excluded.contents
        """)
      :ready
    }
    :blocked => :blocked
    :stopped => fail error.unavailable("the plan was stopped before it was done")
  }

  tx.execute(
    "update {access.scenarios_for_job()} set status = {status}, due_at = null where id = {scenario.id}"
  )
}
