// Makes plans in the background. Any copy of the server may take a scenario that's due, and if that
// copy dies, another starts it again.
import cores
import error
import sql { Row }
import tasks
import server/db { Tx }
import server/jobs
import server/jobs_sql
import ./access
import ./budgeting
import ./planning/planner
import ./plans { Budgets }
import ./revisions { Stamped }
import ./saved_plans

// A restart uses up an attempt too.
pub const max_attempts = 5

pub fn run() {
  options = jobs.Options {
    max_concurrent: 2,
    try_timeout: 2h,
    limits: tasks.Limits { cpu: :total(1h) },
  }

  jobs_sql.run_due(
    "plans",
    () => revisions.once_restored(access.scenarios_for_job()).where("due_at is not null"),
    "due_at",
    once_per: "revision",
    begin,
    job => Outcome { scenario: job.value, ending: make_plan(job.value) },
    save,
    options,
  )
}

// The row of a scenario that's due to be planned. Its plan is saved under its revision.
data Due is Row { id: Int, revision: Int, budgets: Budgets, attempts: Int }

type Ending = planned(contents: Text) | blocked | stopped
data Outcome { scenario: Stamped, ending: Ending }

fn begin(edit tx: Tx, due: Due, _was_cut_short: Bool) -> Stamped? {
  rows = access.scenarios_for_job()
  if due.attempts >= max_attempts {
    tx.execute("update {rows} set status = 'failed', due_at = null where id = {due.id}")
    return none
  }

  tx.execute("update {rows} set status = 'running', attempts = attempts + 1 where id = {due.id}")
  Stamped { id: due.id, budgets: due.budgets, stamp: try revisions.stamp_of(edit tx, due.id) }
}

// A restore can undo a change, so the scenario has to be current both here and in `save`.
fn make_plan(scenario: Stamped) -> Ending {
  verdict = db.snapshot(tx => {
    if not scenario.is_current(edit tx) { return none }
    budgeting.judge(edit tx, scenario.id, scenario.budgets)
  }) else return :stopped

  :possible(network) = verdict else return :blocked
  contents = tasks.cancel_when(
    () => cores.compute(() => {
      solution = planner.solve(
        copy network.segments,
        copy network.treatments,
        scenario.budgets,
      ) catch broken {
        fail error.other("the planner's work broke a rule: {broken}")
      }

      saved_plans.encode(solution, network)
    }),
    () => wait_until_outdated(scenario),
  )

  :planned(contents else return :stopped)
}

// This only saves time, so it carries on if the database can't be asked.
fn wait_until_outdated(scenario: Stamped) {
  while tasks.sleep(2s) is :woke {
    is_current = db.snapshot(tx => scenario.is_current(edit tx)) catch _ { continue }
    if not is_current { return }
  }
}

fn save(edit tx: Tx, found: Due?, outcome: Outcome) {
  due = found else return

  // If it still needs a plan, it's still due.
  if not outcome.scenario.is_current(edit tx) { return }
  status: budgeting.Status = match outcome.ending {
    :planned(contents) => {
      tx.execute("""
        insert into {access.plans_for_job()} (scenario_id, revision, contents)
        values ({due.id}, {due.revision}, {contents})
        on conflict (scenario_id) do update set revision = excluded.revision, contents = excluded.contents
        """)
      :ready
    }
    :blocked => :blocked
    :stopped => fail error.unavailable("the plan was stopped before it was done")
  }

  tx.execute(
    "update {access.scenarios_for_job()} set status = {status}, due_at = null where id = {due.id}"
  )
}
