// Curves, treatments, segments and budgets for the other tests.
import random
import ./decided { Hold, Job }
import ./names { Name }
import ./pavement {
  Age, Area, Condition, ConditionsByAge, Curve, Schedule, Segment, Treatment, UnitCost, Year,
  YearNumber, years,
}
import ./plans { Budget, Budgets }

// README.md's curve.
pub const asphalt_conditions: ConditionsByAge = [100, 95, 90, 84, 78, 70, 62, 54, 46, 38, 30]

// This goes on falling for three more years, so that a road that's left alone can reach 0.
pub fn long_asphalt() -> Frozen<Curve> {
  Frozen.of(Curve { pavement_type: "asphalt", conditions: asphalt_conditions + [22, 15, 10] })
}

pub fn road(area_m2: Area, condition: Condition, age: Age) -> Segment {
  Segment { name: "road", area_m2, condition, age, curve: long_asphalt() }
}

pub fn on_curve(conditions: ConditionsByAge, segments: [Segment]) -> List<Segment> {
  curve = Frozen.of(Curve { pavement_type: "asphalt", conditions })
  segments.map(segment => Segment { ..segment, curve })
}

pub fn alike_streets(count: Size, condition: Condition) -> List<Segment> {
  on_curve(asphalt_conditions, List.filled(count, road(100, condition, 5)))
}

pub fn held(take segment: Segment, from: Year, to: Year) -> Segment {
  for year in from..=to { segment.is_held[year] = true }
  segment
}

pub fn promised(take segment: Segment, year: Year, job: Frozen<Treatment>) -> Segment {
  segment.committed[year] = job
  segment
}

pub fn treatment(
  name: Str,
  cost_per_m2: UnitCost,
  min_condition: Condition,
  max_condition: Condition,
  reset_age: Age,
) -> Frozen<Treatment> {
  Frozen.of(Treatment { name, cost_per_m2, min_condition, max_condition, reset_age })
}

pub fn seal() -> Frozen<Treatment> { treatment("seal", 2.50, 70, 85, 2) }
pub fn overlay() -> Frozen<Treatment> { treatment("overlay", 20.00, 40, 70, 1) }
pub fn rebuild() -> Frozen<Treatment> { treatment("rebuild", 80.00, 0, 45, 0) }

pub fn only_for(pavement_types: List<Text>, work: Frozen<Treatment>) -> Frozen<Treatment> {
  Frozen.of(Treatment { ..work, pavement_types })
}

pub fn schedule(work: [(Year, Frozen<Treatment>)]) -> Schedule {
  var result = pavement.no_work()
  for (year, chosen) in work { result[year] = chosen }
  result
}

pub fn job(segment: Name, year: YearNumber, work: Name) -> Job {
  Job { segment, year, treatment: work }
}

pub fn hold(segment: Name, from_year: YearNumber, to_year: YearNumber) -> Hold {
  Hold { segment, from_year, to_year }
}

pub fn usual_treatments() -> List<Frozen<Treatment>> { [seal(), overlay(), rebuild()] }

// Roads of two pavement types, of all ages and sizes, whose conditions are near their curves.
pub fn county(size: Size, seed: Int) -> List<Segment> {
  concrete = Frozen.of(Curve {
    pavement_type: "concrete",
    conditions: List.filled_by(35, age => 100 - age - age * age / 20),
  })

  var rng = random.new(seed), segments = List<Segment>()
  for number in 0..size {
    curve = if rng.chance(0.7) { long_asphalt() } else { concrete }
    age = rng.below(curve.conditions.size)
    condition = (curve.at(age) + rng.between(-10, 10)).clamp(0, 100)
    area_m2 = rng.between(200, 5_000)
    segments.push(Segment { name: "road {number}", area_m2, condition, age, curve })
  }

  segments
}

// These count from 1, as the API's do.
pub const all_years: List<YearNumber> = List.filled_by(years, year => year + 1)

// The other years have no money. The default pays for one overlay of 100 square metres.
pub fn funded(funded_years: [YearNumber], amount: Budget = 2_000.00) -> Budgets {
  var budgets: Budgets = [0.00; years]
  for year in funded_years { budgets[year - 1] = amount }
  budgets
}
