// The tables.
import server/cached
import server/db
import server/db_rules
import server/idempotency_sql
import server/jobs_sql

pub type Migrations {}

// At startup the server runs any of these that it hasn't run before. To change a table, add a step
// at the end, and never edit one that has run.
pub Migrations is db.Schema {
  steps = [
    // Another app has another id, so neither starts on the other's database. Only change it if you
    // copy this project to begin a new app.
    db.app_id("a527596d35ad0102"),
    idempotency_sql.create_table,
    jobs_sql.create_calls_table,
    db.step(
      "create_account",
      """
        create table account (
          id bigserial primary key,
          name text not null,
          role text not null,
          token_hash bytea unique);
        insert into account (name, role) values ('admin', 'staff')
        """,
    ),
    db.step(
      "create_curve",
      """
        create table curve (
          pavement_type text primary key,
          conditions int[] not null check (0 <= all (conditions) and 100 >= all (conditions)))
        """,
    ),
    db.step(
      "create_department",
      "create table department (id int primary key); insert into department values (1)",
    ),
    db.step(
      "create_treatment",
      """
        create table treatment (
          name text primary key,
          cost_per_m2 numeric(9, 2) not null check (cost_per_m2 >= 0),
          min_condition int not null,
          max_condition int not null,
          reset_age int not null check (reset_age >= 0),
          check (0 <= min_condition and min_condition <= max_condition and max_condition <= 100))
        """,
    ),
    db.step(
      "create_segment",
      """
        create table segment (
          name text primary key,
          pavement_type text not null references curve,
          area_m2 int not null check (area_m2 > 0),
          condition int not null check (condition between 0 and 100),
          age int not null check (age >= 0));
        create index segment_by_pavement_type on segment (pavement_type)
        """,
    ),
    // revisions.stet says what a revision is.
    db.step(
      "create_scenario",
      """
        create table scenario (
          id bigserial primary key,
          name text not null unique,
          budgets numeric(15, 2)[] not null check (cardinality(budgets) = 10 and 0 <= all (budgets)),
          revision bigint not null default 1,
          status text not null default 'waiting',
          attempts int not null default 0,
          due_at timestamptz default now());
        create index scenario_due on scenario (due_at, id) where due_at is not null;
        create table plan (
          scenario_id bigint primary key references scenario on delete cascade,
          revision bigint not null,
          contents text not null)
        """,
    ),
    cached.create_table,
    // A write that broke this would leave an old plan, or a cached summary, looking current.
    db_rules.on_update(
      "new_budgets_get_a_new_revision",
      "scenario",
      "new.revision > old.revision or (new.revision = old.revision and new.budgets = old.budgets)",
    ),
    // This has the committed jobs and the holds. An older build would plan as if there were none.
    db.step(
      "add_scenario_decided",
      "alter table scenario add column decided text not null default '\{}'",
    ).block_rollback(),
    db_rules.on_update(
      "new_decisions_get_a_new_revision",
      "scenario",
      "new.revision > old.revision or new.decided = old.decided",
    ),
    // Null means every type. An older build would plan as if no treatment had a list.
    db.step(
      "add_treatment_pavement_types",
      "alter table treatment add column pavement_types text[] check (cardinality(pavement_types) > 0)",
    ).block_rollback(),
    db_rules.always(
      "listed_pavement_types_have_curves",
      "treatment",
      "pavement_types is null or pavement_types <@ array(select curve.pavement_type from curve)",
    ),
  ]
}
