// Pavement, and how its condition changes over the years. Years count from 0 here, and from 1 in
// the API.

import json { Json }
import sql { Row }

pub const years = 10
pub const max_age = 100

pub type Year = Int where 0 <= it < years
pub type YearNumber = Int where 1 <= it <= years
pub type Condition = Int where 0 <= it <= 100
pub type Age = Int where 0 <= it <= max_age
pub type Area = Int where 1 <= it <= 10_000_000
pub type Money = Decimal(2)
pub type UnitCost = Money where 0 <= it <= 1_000_000

// A pavement type's condition at each age, from new.
pub type ConditionsByAge = List<Condition>
  where 1 <= it.size <= max_age + 1 and never_rises(it),
    "must have 1 to 101 conditions, which never rise"

fn never_rises(conditions: [Condition]) -> Bool {
  every age in 1..conditions.size { conditions[age] <= conditions[age - 1] }
}

pub data Curve is Json, Row { pavement_type: Text, conditions: ConditionsByAge }

// Past its last point, a curve stays level.
pub fn Curve.at(self, age: Size) -> Condition {
  claim result == curve_at(self, age)

  @conditions[min(age, @conditions.size - 1)]
}

pub data Treatment is Json, Row {
  name: Text,
  cost_per_m2: UnitCost,
  min_condition: Condition,
  max_condition: Condition,
  reset_age: Age,
  pavement_types: List<Text>? = none,  // With no list, it's for every type.
}

pub fn Treatment.is_for(self, pavement_type: Text) -> Bool {
  (@pavement_types else return true).has(pavement_type)
}

pub fn Treatment.is_allowed_at(self, condition: Condition) -> Bool {
  @min_condition <= condition <= @max_condition
}

// `committed` and `is_held` are what the scenario that's being planned has decided for it: the jobs
// that have to be done, and the years that can't have any work.
pub data Segment {
  name: Text,
  area_m2: Area,
  condition: Condition,
  age: Age,
  curve: Frozen<Curve>,
  committed: Schedule = [none; years],
  is_held: [Bool; years] = [false; years],
}

pub fn Segment.cents_for(self, treatment: Treatment) -> Int {
  @area_m2 * treatment.cost_per_m2.units
}

pub fn Segment.committed_cents_in(self, year: Year) -> Int {
  @cents_for(@committed[year] else return 0)
}

// A measured condition is seldom on the curve, so it falls from where it is, at the curve's pace.
pub fn Segment.untreated_in(self, year: Year) -> Condition {
  claim result == untreated_condition(self, year)

  max(@condition - (@curve.at(@age) - @curve.at(@age + year)), 0)
}

// One segment's treatment in each year, if it has one.
pub type Schedule = [Frozen<Treatment>?; years]

pub fn no_work() -> Schedule { [none; years] }

// Work is done as a year opens. So `before` decides what's allowed, and `after` counts for the
// year.
pub data Projection { before: [Condition; years], after: [Condition; years] }

pub fn Segment.project(self, schedule: Schedule) -> Projection {
  claim every year in 0..years {
    result.before[year] == condition_before(self, schedule, year)
      and result.after[year] == condition_in(self, schedule, year)
  }

  claim never panics  // So no condition is ever outside its type's range.

  // A treatment takes effect in its own year.
  claim every year in 0..years {
    if schedule[year] is some(treatment) {
      result.after[year] == curve_at(@curve, treatment.reset_age)
    } else {
      result.after[year] == result.before[year]
    }
  }

  var before: [Condition; years] = [0; years], after: [Condition; years] = [0; years]
  var age: Int? = none  // Its age on the curve, once it has been treated.
  for year in 0..years {
    invariant match latest_work(schedule, year) {
      some((treated_in, reset_age)) => age is some(now) and now == reset_age + year - treated_in
      none => age is none
    }

    before[year] = if age is some(treated) { @curve.at(treated) } else { @untreated_in(year) }
    after[year] = before[year]
    if schedule[year] is some(treatment) {
      age = treatment.reset_age
      after[year] = @curve.at(treatment.reset_age)
    }

    age = age.map(treated => treated + 1)
  }

  Projection { before, after }
}

// ## The rules, as claims state them

pub spec fn curve_at(curve: Curve, age: Int) -> Int {
  if 0 <= age < curve.conditions.size {
    curve.conditions[age]
  } else {
    curve.conditions[curve.conditions.size - 1]
  }
}

pub spec fn is_meant_for(treatment: Treatment, segment: Segment) -> Bool {
  if treatment.pavement_types is some(listed) {
    any name in listed { name == segment.curve.pavement_type }
  }
}

pub spec fn untreated_condition(segment: Segment, year: Int) -> Int {
  lost = curve_at(segment.curve, segment.age) - curve_at(segment.curve, segment.age + year)
  max(segment.condition - lost, 0)
}

// The year and the reset age of the last treatment before the year `end`.
spec fn latest_work(schedule: Schedule, end: Int) -> (Int, Int)? {
  claim if result is some((year, reset_age)) { 0 <= year < end and 0 <= reset_age <= max_age }

  if not (0 < end <= years) { return none }
  treatment = schedule[end - 1] else return latest_work(schedule, end - 1)
  (end - 1, treatment.reset_age)
}

// The condition in `year`, counting only the work before the year `end`.
spec fn condition_given(segment: Segment, schedule: Schedule, year: Int, end: Int) -> Int {
  match latest_work(schedule, end) {
    some((treated_in, reset_age)) => curve_at(segment.curve, reset_age + year - treated_in)
    none => untreated_condition(segment, year)
  }
}

pub spec fn condition_before(segment: Segment, schedule: Schedule, year: Int) -> Int {
  condition_given(segment, schedule, year, year)
}

pub spec fn condition_in(segment: Segment, schedule: Schedule, year: Int) -> Int {
  condition_given(segment, schedule, year, year + 1)
}

// A road never gets better by itself.
pub proof fn only_work_raises_condition(segment: Segment, schedule: Schedule, year: Year) {
  require year > 0
  claim condition_before(segment, schedule, year) <= condition_in(segment, schedule, year - 1)
}
