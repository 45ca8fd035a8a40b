// Does the same to the server and to its model, and compares what they show.
import server/scenarios { wait }
import server/test_db
import ./office { Change, Office, Slot, View }
import ./running { admin, write_directly }

pub fn open_office() -> Office {
  var model = Office {}
  for slot in Slot.all { make(edit model, :put_curve(slot, 0)) }
  for slot in Slot.all { make(edit model, :put_treatment(slot, 0)) }
  make(edit model, :import_segments(0))
  for slot in Slot.all { make(edit model, :put_scenario(slot, Int(slot))) }
  settle(edit model)
  model
}

pub fn make(edit model: Office, change: Change) {
  expect change.send(admin()).status() == model.apply(change)
}

// This doesn't ask for the plans, so their summaries aren't cached yet.
pub fn settle(edit model: Office) {
  wait(5s)
  model.settle()
}

pub const usual_views: List<View> = [
  :summary(:a),
  :comparison,
  :work(:a, 0),
  :work(:b, 2),
  :conditions(:b),
]

pub fn expect_shown(model: Office, views: [View]) {
  for view in views { expect model.allows(view, admin().get(view.path())) }
}

// This stands in for pg_dump and pg_restore, which test/restore.py runs.
pub data Backup { model: Office, rows: Text }

pub fn back_up(model: Office) -> Backup {
  write_directly("""
    create or replace function restore(rows jsonb) returns void language plpgsql as $$
    declare name text;
    begin
      delete from scenario; delete from segment; delete from treatment; delete from curve;
      foreach name in array array['curve', 'treatment', 'segment', 'scenario', 'plan'] loop
        execute format('insert into %I select * from jsonb_populate_recordset(null::%1$I, $1)', name) using rows -> name;
      end loop;
      perform setval('scenario_id_seq', (rows -> 'last_id')::bigint);
    end $$
    """)
  rows = test_db.rows("""
    select jsonb_build_object(
      'curve', array(select curve from curve), 'treatment', array(select treatment from treatment),
      'segment', array(select segment from segment), 'scenario', array(select scenario from scenario),
      'plan', array(select plan from plan), 'last_id', (select last_value from scenario_id_seq))
    """)
  Backup { model, rows: rows[0][0] else panic("it's an object") }
}

pub fn restore(edit model: Office, backup: Backup) {
  write_directly("select restore({backup.rows}::text::jsonb)")
  model = copy backup.model
}
