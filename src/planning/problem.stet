// A planning problem, cut down to what the searches need.
import ../pavement { Age, Area, Condition, Curve, Segment, Treatment, Year, years }
import ../plans { Budgets }

// The work that's added in a year, as a position in the problem's treatments. A road's jobs are
// done without being chosen.
pub type Choice = Size?
pub type Choices = [Choice; years]

// An amount for each year.
pub type Cents = [Int; years]

pub fn plus(cents: Cents, more: Cents) -> Cents {
  var total = cents
  for year in 0..years { total[year] += more[year] }
  total
}

pub fn minus(cents: Cents, less: Cents) -> Cents {
  var rest = cents
  for year in 0..years { rest[year] -= less[year] }
  rest
}

// What's already decided for a road in one year. Work can only be added in a year that's open. A
// job has a position in the problem's treatments.
pub type Term = open | held | job(u8)
pub type Terms = [Term; years]

pub fn terms_of(segment: Segment, treatments: [Frozen<Treatment>]) -> Terms {
  var terms: Terms = [:open; years]
  for year, job in segment.committed {
    if segment.is_held[year] { terms[year] = :held }
    at = treatments.find(job else continue) else panic("a job uses one of the treatments")
    terms[year] = :job(u8(at))
  }

  terms
}

// Sorting by this brings equal terms together.
pub fn sort_key(terms: Terms) -> [Int; years] {
  var key = [0; years]
  for year, term in terms {
    key[year] = match term {
      :open => 0
      :held => 1
      :job(treatment) => 2 + Int(treatment)
    }
  }

  key
}

// `idle` has its conditions if it gets no more work, not even its jobs. `curve` is a position in
// the problem's curves.
pub data Road { area: Area, curve: Size, idle: [Condition; years], terms: Terms }

pub fn Road.job_in(self, year: Year) -> Size? {
  if @terms[year] is :job(treatment) { treatment } else { none }
}

// The year and the treatment of its first job after `year`.
pub fn Road.job_after(self, year: Year) -> (Year, Size)? {
  for later in year + 1..years {
    if @job_in(later) is some(treatment) { return (later, treatment) }
  }

  none
}

// If no work is added, every job is in range. The searches rely on that, and keep it true.
pub data Problem {
  roads: List<Road>,
  curves: List<Frozen<Curve>>,
  treatments: List<Frozen<Treatment>>,
  suitable: List<List<Size>>,  // For each curve, the treatments that are for its pavement type.
  budgets: Cents,              // What's left once the jobs are paid for.
  first_year: Year = 0,        // Earlier years are settled.
}

pub fn Problem.new(
  segments: [Segment],
  treatments: [Frozen<Treatment>],
  budgets: Budgets,
) -> Problem {
  var curves = List<Frozen<Curve>>(), roads = List<Road>()
  for segment in segments {
    known = curves.find(segment.curve)
    if known is none { curves.push(segment.curve) }
    roads.push(Road {
      area: segment.area_m2,
      curve: known else (curves.size - 1),
      idle: segment.project(pavement.no_work()).after,
      terms: terms_of(segment, treatments),
    })
  }

  positions: List<Size> = List.filled_by(treatments.size, at => at)
  suitable = curves.map(curve => positions.filter(at => treatments[at].is_for(curve.pavement_type)))

  var cents = [0; years]
  for year, budget in budgets {
    cents[year] = budget.units - segments.sum(segment => segment.committed_cents_in(year))
  }

  Problem { roads, curves, treatments, suitable, budgets: cents }
}

pub fn Problem.cost(self, road: Road, choice: Choice) -> Int {
  road.area * @treatments[choice else return 0].cost_per_m2.units
}

// Some of the roads, with budgets of their own.
pub fn Problem.only(self, members: [Size], budgets: Cents) -> Problem {
  Problem {
    roads: members.map(index => @roads[index]),
    curves: copy @curves,
    treatments: copy @treatments,
    suitable: copy @suitable,
    budgets,
  }
}

// The positions of the roads that `is_wanted` picks.
pub fn Problem.positions(self, is_wanted: fn(Size) -> Bool) -> List<Size> {
  everyone: List<Size> = List.filled_by(@roads.size, index => index)
  everyone.filter(is_wanted)
}

pub fn Problem.spending(self, chosen: [Choices]) -> Cents {
  var cents = [0; years]
  for index, road in @roads {
    for year, choice in chosen[index] { cents[year] += @cost(road, choice) }
  }

  cents
}

pub fn Problem.unspent(self, chosen: [Choices]) -> Cents { minus(@budgets, @spending(chosen)) }

// The age a year later. Ages past a curve's last point are all alike, so they count as that one.
pub fn next_age(curve: Curve, age: Age) -> Age { min(age + 1, curve.conditions.size - 1) }

pub fn Problem.score(self, chosen: [Choices]) -> Int {
  var total = 0
  for index, road in @roads {
    var treated = road
    for year, choice in chosen[index] { treated = @after(treated, year, choice) }
    total += road.area * treated.idle.sum()
  }

  total
}

// The road as it would go on after this choice, or after the year's job.
pub fn Problem.after(self, road: Road, year: Year, choice: Choice) -> Road {
  reset_age = @treatments[choice else road.job_in(year) else return road].reset_age
  var idle = road.idle
  for later in year..years {
    idle[later] = @curves[road.curve].at(reset_age + later - year)
  }

  Road { ..road, idle }
}
