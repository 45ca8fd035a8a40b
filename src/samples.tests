// Curves, treatments and segments for the other tests.
import ./pavement { Age, Area, Condition, Curve, Schedule, Segment, Treatment, UnitCost, Year }

pub fn asphalt() -> Frozen<Curve> {
  Frozen.of(Curve {
    pavement_type: "asphalt",
    conditions: [100, 95, 90, 84, 78, 70, 62, 54, 46, 38, 30, 22, 15, 10],
  })
}

pub fn road(area_m2: Area, condition: Condition, age: Age) -> Segment {
  Segment { name: "road", area_m2, condition, age, curve: asphalt() }
}

pub fn treatment(
  name: Str,
  cost_per_m2: UnitCost,
  min_condition: Condition,
  max_condition: Condition,
  reset_age: Age,
) -> Frozen<Treatment> {
  Frozen.of(Treatment { name, cost_per_m2, min_condition, max_condition, reset_age })
}

pub fn seal() -> Frozen<Treatment> { treatment("seal", 2.50, 70, 85, 2) }
pub fn overlay() -> Frozen<Treatment> { treatment("overlay", 20.00, 40, 70, 1) }
pub fn rebuild() -> Frozen<Treatment> { treatment("rebuild", 80.00, 0, 45, 0) }

pub fn schedule(work: [(Year, Frozen<Treatment>)]) -> Schedule {
  var result = pavement.no_work()
  for (year, chosen) in work { result[year] = chosen }
  result
}
