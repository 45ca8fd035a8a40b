// Says whether a result, which is a plan, its figures or a list of conflicts, is still current.
//
// A scenario's *revision* goes up with every change to it or to the inventory. That's enough for a
// result that's kept in the database, since a restore brings back the result and the revision
// together. So a saved plan goes by it, and so does the job's record of what it has begun.
//
// A result that's kept outside the database, in the cache or by a job that's under way, outlives a
// restore. So it goes by the scenario's *stamp*, which is its revision and its table's identity.
// pg_restore replaces the table, and that tells apart even the backups of earlier releases, whose
// revisions were only counted.
//
// While a restore is under way, nothing is current, so nothing is worked out or changed.
import error
import json { Json }
import sql
import server/db { Tx }
import ./access { Plans, Scenarios }
import ./budgeting { Scenario }
import ./plans { Budgets }

// ## Revisions

// A restore winds back anything that's counted, so that an id and a revision would come round again
// for other data. So a revision is the time of its change, in microseconds.
pub const new_revision: Sql = "(extract(epoch from now()) * 1000000)::bigint"

// Ends a scenario's plan, and asks for a new one.
pub fn plan_again(after: Duration) -> sql.Assign<Scenarios, sql.Everyone> {
  "revision = greatest(revision + 1, {new_revision}), status = 'waiting', attempts = 0, due_at = now() + {after}"
}

// A saved plan counts only while it has its scenario's revision.
pub fn plan_is_current() -> sql.Where<Plans> {
  "(scenario_id, revision) in (select s.id, s.revision from {access.scenarios()} s)"
}

// ## Stamps

// Every scenario, with its stamp.
pub fn with_stamps() -> sql.Rows<Scenario> {
  """
    select id, name, budgets, status, concat_ws(' ', revision, to_regclass('scenario')::oid) as stamp
    from {access.scenarios()}
    """
}

// A scenario at one moment. What's worked out for it is good for as long as it has this stamp.
pub data Stamped is Json { id: Int, budgets: Budgets, stamp: Text }

// Returns none if the scenario has been deleted.
pub fn stamp_of(edit tx: Tx, id: Int) -> Text? {
  tx.one<Text>("select stamp from {with_stamps()} where id = {id}")
}

pub fn Stamped.is_current(self, edit tx: Tx) -> Bool { stamp_of(edit tx, @id) == @stamp }

// ## Restores

// pg_restore fills the tables one by one, and gives each its primary key once it's full. Until then
// a plan or a conflict could be worked out from half an inventory, and would outlast the restore.
// So this has no rows until the restore has got that far.
pub fn once_restored<T: sql.Named>(
  take rows: sql.Writable<T, sql.Everyone>,
) -> sql.Writable<T, sql.Everyone> {
  rows.where("""
    not exists (
      select 1 from unnest(array['curve', 'treatment', 'segment', 'scenario', 'plan']) filled
      where to_regclass(filled || '_pkey') is null)
    """)
}

pub type Lock {}

// Fails during a restore. It finds out by asking for the department's one row, which it can `lock`
// in the same statement.
pub fn check_restored(edit tx: Tx, lock: sql.Fragment<Lock> = "") {
  if tx.all<Int>("select id from {once_restored(access.department())} {lock}").is_empty() {
    fail error.unavailable("a backup is being restored")
  }
}
