// The routes for the inventory: curves, treatments and segments.
import error
import json { Json }
import sql { Row }
import server/db { Page, Tx }
import server/http { SignedIn, WithSlashes }
import server/owned
import server/row
import server/verbs { Verbs }
import ./access { Caller }
import ./names { Name }
import ./pavement { Age, Area, Condition, ConditionsByAge, Curve, Segment, Treatment, UnitCost }
import ./revisions

// These keep the time that a plan takes to minutes.
pub const max_curves = 50
pub const max_treatments = 25
pub const max_segments = 50_000

pub fn add_routes(edit router: http.Router<Caller>) {
  router.read("GET /curves", list_curves)
  router.change("PUT /curves/:pavement_type*", put_curve)
  router.change("DELETE /curves/:pavement_type*", delete_curve)

  router.read("GET /treatments", list_treatments)
  router.change("PUT /treatments/:name*", put_treatment)
  router.change("DELETE /treatments/:name*", delete_treatment)

  router.read("GET /segments", list_segments)
  router.query("GET /segments/:name*", show_segment)
  router.change("PUT /segments/:name*", put_segment)
  router.change("DELETE /segments/:name*", delete_segment)

  // A whole inventory fits, even with the longest names, if they're sent as UTF-8 and not escaped.
  router.with(http.Options { max_body: 64 << 20, cpu: 10s }, large => {
    large.change("POST /segments", put_segments)
  })
}

type Paging = owned.Wanted<1_000>

// Call this after a write. If it fails, the write is rolled back.
pub fn check_quota<T: sql.Named>(edit tx: Tx, rows: sql.Rows<T>, most: Int) {
  if row.required(tx.one<Int>("select count(*) from {rows}")) > most { fail over_quota(most) }
}

fn over_quota(most: Int) -> error.Error {
  error.conflict("there can be at most {most} of these", code: "over_quota")
}

fn check_deleted(count: Int) {
  if count == 0 { fail error.not_found() }
}

// ## Curves

data CurveBody is Json { conditions: ConditionsByAge }

fn list_curves(_: SignedIn<Caller>, paging: Paging) -> Page<Curve> {
  db.page<Curve>(access.curves(), "pavement_type", paging.page())
}

fn put_curve(caller: SignedIn<Caller>, edit tx: Tx, pavement_type: WithSlashes, body: CurveBody) {
  name = names.from_path(pavement_type)
  access.change_inventory(edit tx, caller, (same, tables) => same.execute_and_count("""
    insert into {tables.curves} (pavement_type, conditions) values ({name}, {body.conditions}::int[])
    on conflict (pavement_type) do update set conditions = excluded.conditions
    where curve.conditions <> excluded.conditions
    """))
  check_quota(edit tx, access.curves(), max_curves)
}

fn delete_curve(caller: SignedIn<Caller>, edit tx: Tx, pavement_type: WithSlashes) {
  name = names.from_path(pavement_type)
  check_deleted(access.change_inventory(edit tx, caller, (same, tables) => {
    users =
      same.all<Text>("select name from {tables.segments} where pavement_type = {name} limit 1")
    if not users.is_empty() {
      fail error.conflict("a segment has this curve", code: "curve_in_use")
    }

    listers = same.all<Text>(
      "select name from {tables.treatments} where {name} = any (pavement_types) limit 1"
    )
    if not listers.is_empty() {
      fail error.conflict("a treatment lists this curve", code: "curve_in_use")
    }

    same.execute_and_count("delete from {tables.curves} where pavement_type = {name}")
  }))
}

// Call this within `change_inventory`, so that no curve is deleted before the commit.
fn check_curves(edit tx: Tx, pavement_types: [Name]) {
  known = Set.of(tx.all<Text>("select pavement_type from {access.curves()}"))
  if pavement_types.find_where(name => not known.has(name)) is some(at) {
    fail error.bad_request(
      "the pavement type at position {at} has no curve",
      code: "unknown_pavement_type",
    )
  }
}

// ## Treatments

type PavementTypes = List<Name> where 1 <= it.size <= max_curves

data TreatmentBody {
  cost_per_m2: UnitCost,
  min_condition: Condition,
  max_condition: Condition,
  reset_age: Age,
  pavement_types: PavementTypes? = none,
} where min_condition <= max_condition, "min_condition can't be above max_condition"

// Only leaving the list out lifts a limit.
TreatmentBody is Json { null_is_none = false }

fn list_treatments(_: SignedIn<Caller>, paging: Paging) -> Page<Treatment> {
  db.page<Treatment>(access.treatments(), "name", paging.page())
}

fn put_treatment(caller: SignedIn<Caller>, edit tx: Tx, name: WithSlashes, body: TreatmentBody) {
  key = names.from_path(name)
  listed = body.pavement_types else []

  // Lists that differ only in their order or their repeats come out equal.
  types = Set.of(listed).keys().sorted()
  access.change_inventory(edit tx, caller, (same, tables) => {
    check_curves(edit same, listed)
    same.execute_and_count("""
      insert into {tables.treatments} (name, cost_per_m2, min_condition, max_condition, reset_age, pavement_types)
      values ({key}, {body.cost_per_m2}, {body.min_condition}, {body.max_condition}, {body.reset_age},
        nullif({types}::text[], '\{}'))
      on conflict (name) do update
      set cost_per_m2 = excluded.cost_per_m2, min_condition = excluded.min_condition,
        max_condition = excluded.max_condition, reset_age = excluded.reset_age,
        pavement_types = excluded.pavement_types
      where treatment.* is distinct from excluded.*
      """)
  })

  check_quota(edit tx, access.treatments(), max_treatments)
}

fn delete_treatment(caller: SignedIn<Caller>, edit tx: Tx, name: WithSlashes) {
  key = names.from_path(name)
  check_deleted(access.change_inventory(edit tx, caller, (same, tables) => {
    same.execute_and_count("delete from {tables.treatments} where name = {key}")
  }))
}

// ## Segments

data SegmentBody is Json { pavement_type: Name, area_m2: Area, condition: Condition, age: Age }

data NewSegment is Json, Row {
  name: Name,
  pavement_type: Name,
  area_m2: Area,
  condition: Condition,
  age: Age,
}

data SegmentBatch is Json { segments: List<NewSegment> }

// A saved name may be older than the rules for names, and mustn't stop the inventory being read.
data SegmentRow is Json, Row {
  name: Text,
  pavement_type: Text,
  area_m2: Area,
  condition: Condition,
  age: Age,
}

fn list_segments(_: SignedIn<Caller>, paging: Paging) -> Page<SegmentRow> {
  db.page<SegmentRow>(access.segments(), "name", paging.page())
}

fn show_segment(_: SignedIn<Caller>, edit tx: Tx, name: WithSlashes) -> SegmentRow {
  error.found(
    tx.one<SegmentRow>("select * from {access.segments()} where name = {names.from_path(name)}")
  )
}

fn put_segment(caller: SignedIn<Caller>, edit tx: Tx, name: WithSlashes, take body: SegmentBody) {
  SegmentBody { pavement_type, area_m2, condition, age } = take body
  save_segments(edit tx, caller, [
    NewSegment { name: names.from_path(name), pavement_type, area_m2, condition, age },
  ])
}

// Adds or replaces these segments, and leaves the others.
fn put_segments(caller: SignedIn<Caller>, edit tx: Tx, batch: SegmentBatch) {
  if batch.segments.size > max_segments { fail over_quota(max_segments) }
  if Set.of(batch.segments.map(segment => copy segment.name)).size < batch.segments.size {
    fail error.bad_request("two segments have the same name", code: "duplicate_name")
  }

  save_segments(edit tx, caller, batch.segments)
}

fn save_segments(edit tx: Tx, caller: SignedIn<Caller>, segments: [NewSegment]) {
  // Every other change waits for this one.
  proved require segments.size <= max_segments

  access.change_inventory(edit tx, caller, (same, tables) => {
    check_curves(edit same, segments.map(segment => copy segment.pavement_type))
    same.insert_all(tables.segments, segments, on_conflict: """
      (name) do update
      set pavement_type = excluded.pavement_type, area_m2 = excluded.area_m2,
        condition = excluded.condition, age = excluded.age
      where segment.* is distinct from excluded.*
      """)
  })

  check_quota(edit tx, access.segments(), max_segments)
}

fn delete_segment(caller: SignedIn<Caller>, edit tx: Tx, name: WithSlashes) {
  key = names.from_path(name)
  check_deleted(access.change_inventory(edit tx, caller, (same, tables) => {
    same.execute_and_count("delete from {tables.segments} where name = {key}")
  }))
}

// ## The whole inventory

// Both lists are in order of name.
pub data Network { segments: List<Segment>, treatments: List<Frozen<Treatment>> }

// `tx` has to be a snapshot, so that the three tables agree.
pub fn load(edit tx: Tx) -> Network {
  revisions.check_restored(edit tx)
  var curves = Map<Text, Frozen<Curve>>()
  for curve in tx.all<Curve>("select * from {access.curves()}") {
    curves[curve.pavement_type] = Frozen.of(curve)
  }

  treatments = tx.all<Treatment>("select * from {access.treatments()} order by name")
  rows = tx.all<SegmentRow>("select * from {access.segments()} order by name")
  segments = rows.map(each => Segment {
    name: each.name,
    area_m2: each.area_m2,
    condition: each.condition,
    age: each.age,
    curve: curves.get(each.pavement_type) else panic("a foreign key keeps each segment's curve"),
  })

  Network { segments, treatments: treatments.map(treatment => Frozen.of(treatment)) }
}
