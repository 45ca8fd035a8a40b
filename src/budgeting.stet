// The routes for budget scenarios. Saving one asks for its plan, which plan_job.stet makes.
import error
import json { Json }
import sql { Row }
import server/db { Page, Tx }
import server/http { SignedIn, WithSlashes }
import server/owned
import server/verbs { Verbs }
import ./access { Caller }
import ./inventory
import ./names
import ./plans { Budgets }

pub const max_scenarios = 100

pub fn add_routes(edit router: http.Router<Caller>) {
  router.read("GET /scenarios", list)
  router.change("PUT /scenarios/:name*", put)
  router.change("DELETE /scenarios/:name*", delete)
}

pub type Status = waiting | running | ready | failed
pub Status is Json
pub Status is Row

pub data Scenario is Row { id: Int, name: Text, budgets: Budgets, revision: Int, status: Status }

data Listed is Json, Row { name: Text, budgets: Budgets, status: Status }

fn list(_: SignedIn<Caller>, paging: owned.Wanted<100>) -> Page<Listed> {
  db.page<Listed>(access.scenarios(), "name", paging.page())
}

data ScenarioBody is Json { budgets: Budgets }
data Saved is Json { status: Status }

// Saving the same budgets keeps the plan, or tries again for one that failed.
fn put(caller: SignedIn<Caller>, edit tx: Tx, name: WithSlashes, body: ScenarioBody) -> Saved {
  key = names.from_path(name)
  rows = access.scenarios_to_change(edit tx, caller)
  if tx.one<Scenario>("select * from {rows} where name = {key}") is some(saved) {
    if saved.budgets == body.budgets and saved.status != :failed {
      return Saved { status: saved.status }
    }

    tx.execute(
      "update {rows} set budgets = {body.budgets}::numeric[], {access.plan_again(after: 0s)} where id = {saved.id}"
    )
  } else {
    tx.execute("insert into {rows} (name, budgets) values ({key}, {body.budgets}::numeric[])")
    inventory.check_quota(edit tx, access.scenarios(), max_scenarios)
  }

  Saved { status: :waiting }
}

fn delete(caller: SignedIn<Caller>, edit tx: Tx, name: WithSlashes) {
  rows = access.scenarios_to_change(edit tx, caller)
  tx.must_change("delete from {rows} where name = {names.from_path(name)}")
}

pub fn find(edit tx: Tx, name: Str) -> Scenario {
  error.found(tx.one<Scenario>("select * from {access.scenarios()} where name = {name}"))
}
