// Budget scenarios: their routes, and how other modules read and judge one. Saving one asks for its
// plan, which plan_job.stet makes.
import error
import json { Json }
import sql { Row }
import server/db { Page, Tx }
import server/http { SignedIn, WithSlashes }
import server/owned
import server/verbs { Verbs }
import ./access { Caller }
import ./conflicts { Verdict }
import ./decided { Decided }
import ./inventory
import ./names
import ./plans { Budgets }
import ./revisions { Stamped }

pub const max_scenarios = 100

pub fn add_routes(edit router: http.Router<Caller>) {
  router.read("GET /scenarios", list)
  router.change("DELETE /scenarios/:name*", delete)

  // Both lists fit, even with the longest names and every character escaped.
  router.with(http.Options { max_body: 64 << 20, cpu: 10s }, large => {
    large.with_errors(show_clash, group => group.change("PUT /scenarios/:name*", put))
  })
}

pub type Status = waiting | running | ready | blocked | failed
pub Status is Json
pub Status is Row

// A scenario's lists can take megabytes, so they're only read where they're needed.
pub data Scenario is Row { id: Int, name: Text, budgets: Budgets, status: Status, stamp: Text }

pub fn Scenario.stamped(self) -> Stamped { Stamped { id: @id, budgets: @budgets, stamp: @stamp } }

data Listed is Json, Row { name: Text, budgets: Budgets, status: Status }

fn list(_: SignedIn<Caller>, paging: owned.Wanted<100>) -> Page<Listed> {
  db.page<Listed>(revisions.with_stamps(), "name", paging.page())
}

data ScenarioBody is Json {
  budgets: Budgets,
  committed: decided.Jobs = [],
  holds: decided.Holds = [],
}

data Saved is Json { status: Status }

// Saving the same budgets and lists keeps the plan, or tries again for one that failed.
fn put(caller: SignedIn<Caller>, edit tx: Tx, name: WithSlashes, body: ScenarioBody) -> Saved {
  key = names.from_path(name)
  lists = Decided { committed: body.committed, holds: body.holds }.sorted()
  _ = lists.by_segment() catch clash { fail refusal(clash) }

  rows = access.scenarios_to_change(edit tx, caller)
  if tx.one<Scenario>("select * from {revisions.with_stamps()} where name = {key}") is some(saved) {
    if saved.budgets == body.budgets
        and saved.status != :failed
        and lists_of(edit tx, saved.id) == lists {
      return Saved { status: saved.status }
    }

    tx.execute("""
      update {rows}
      set budgets = {body.budgets}::numeric[], decided = {json.AsText(lists)}, {revisions.plan_again(after: 0s)}
      where id = {saved.id}
      """)
  } else {
    tx.execute("""
      insert into {rows} (name, budgets, decided, revision)
      values ({key}, {body.budgets}::numeric[], {json.AsText(lists)}, {revisions.new_revision})
      """)
    inventory.check_quota(edit tx, access.scenarios(), max_scenarios)
  }

  Saved { status: :waiting }
}

// An error's own message may be logged, so the segment's name goes in a sentence beside it.
fn refusal(clash: decided.Clash) -> error.Error {
  (job, refused) = match clash {
    :two_jobs_in_a_year(job) =>
      (job, error.bad_request("has two jobs in year {job.year}", code: "duplicate_job"))
    :job_within_a_hold(job) => (
      job,
      error.bad_request("has a job within a hold in year {job.year}", code: "job_within_hold"),
    )
  }

  error.with_sentence(refused, `the segment {segment}`, [("segment", job.segment)])
}

// Any other refusal is left to the server's usual format, which this one matches.
fn show_clash(_: http.Request, refused: error.Error) -> http.Response {
  (sentence, values) = refused.sentence() else fail refused
  [("segment", name)] = values else fail refused
  words = "{sentence.replace(`{segment}`, name)} {refused.public_message()}"
  http.json(
    refused.status,
    json.object().put("error", words).put("code", refused.client_code()).finish(),
  )
}

fn delete(caller: SignedIn<Caller>, edit tx: Tx, name: WithSlashes) {
  rows = access.scenarios_to_change(edit tx, caller)
  tx.must_change("delete from {rows} where name = {names.from_path(name)}")
}

pub fn find(edit tx: Tx, name: Str) -> Scenario {
  error.found(tx.one<Scenario>("select * from {revisions.with_stamps()} where name = {name}"))
}

// Returns none if the scenario has been deleted.
pub fn lists_of(edit tx: Tx, id: Int) -> Decided? {
  saved =
    try tx.one<json.AsText<Decided>>("select decided from {access.scenarios()} where id = {id}")
  saved.value
}

// Judges the scenario against the inventory, unless it has been deleted. `tx` has to be a snapshot.
pub fn judge(edit tx: Tx, id: Int, budgets: Budgets) -> Verdict? {
  lists = try lists_of(edit tx, id)
  network = inventory.load(edit tx)
  conflicts.judge(lists, network, budgets) catch _ {
    fail error.other("a scenario's saved lists clash")
  }
}
