// A planning problem, cut down to what the searches need.
import arrays
import ../pavement { Age, Area, Condition, Curve, Segment, Treatment, Year, years }
import ../plans { Budgets }

// A position in the problem's treatments, or none for no work.
pub type Choice = Size?
pub type Choices = [Choice; years]
pub type Cents = [Int; years]

// What's already decided for a road in one year. Work can only be added in a year that's open.
pub type Term = open | held
pub type Terms = [Term; years]

pub fn terms_of(segment: Segment) -> Terms {
  arrays.map(segment.is_held, is_held => if is_held { Term.held } else { :open })
}

// Sorting by this brings equal terms together.
pub fn sort_key(terms: Terms) -> [Int; years] {
  arrays.map(terms, term => match term {
    :open => 0
    :held => 1
  })
}

// `idle` has its conditions if it gets no more work. `curve` is a position in the problem's curves.
pub data Road { area: Area, curve: Size, idle: [Condition; years], terms: Terms }

pub data Problem {
  roads: List<Road>,
  curves: List<Frozen<Curve>>,
  treatments: List<Frozen<Treatment>>,
  budgets: Cents,
  first_year: Year = 0,  // Earlier years are settled.
}

pub fn Problem.new(
  segments: [Segment],
  treatments: [Frozen<Treatment>],
  budgets: Budgets,
) -> Problem {
  var curves = List<Frozen<Curve>>(), roads = List<Road>()
  for segment in segments {
    known = curves.find(segment.curve)
    if known is none { curves.push(segment.curve) }
    roads.push(Road {
      area: segment.area_m2,
      curve: known else (curves.size - 1),
      idle: segment.project(pavement.no_work()).after,
      terms: terms_of(segment),
    })
  }

  var cents = [0; years]
  for year, budget in budgets { cents[year] = budget.units }
  Problem { roads, curves, treatments, budgets: cents }
}

pub fn Problem.cost(self, road: Road, choice: Choice) -> Int {
  road.area * @treatments[choice else return 0].cost_per_m2.units
}

// The age a year later. Ages past a curve's last point are all alike, so they count as that one.
pub fn next_age(curve: Curve, age: Age) -> Age { min(age + 1, curve.conditions.size - 1) }

pub fn Problem.score(self, chosen: [Choices]) -> Int {
  var total = 0
  for index, road in @roads {
    var treated = road
    for year, choice in chosen[index] { treated = @after(treated, year, choice) }
    total += road.area * treated.idle.sum()
  }

  total
}

// The road as it would go on after this choice.
pub fn Problem.after(self, road: Road, year: Year, choice: Choice) -> Road {
  reset_age = @treatments[choice else return road].reset_age
  var idle = road.idle
  for later in year..years {
    idle[later] = @curves[road.curve].at(reset_age + later - year)
  }

  Road { ..road, idle }
}
