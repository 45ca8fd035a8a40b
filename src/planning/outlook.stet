// Dynamic programming for one road. Here money has a price in each year in place of a limit, so the
// road's best schedule doesn't depend on the other roads. A schedule's *worth* is the sum of its
// conditions less the price of what it spends, for each square metre.
import ../pavement { Age, Area, Condition, Curve, Year, years }
import ./problem { Choice, Choices, Problem, Road, Terms, next_age }

// How many points of score a cent is worth in each year.
pub type Prices = [F64; years]

// The best choice in a year, and the worth of that year and the rest. That's minus infinity if a
// job is bound to be out of range.
pub data Step { choice: Choice, worth: F64 }

// A step for each year, and then one for the end of the horizon.
pub type Steps = [Step; years + 1]

const nothing_left = Step { choice: none, worth: 0.0 }

// A treatment that's for the road's pavement type and that the year's budget could pay for, and the
// worth of applying it.
pub data Offer { treatment: Size, min_condition: Condition, max_condition: Condition, worth: F64 }

// `by_age` has the steps of the later years.
fn Offer.new(
  task: Problem,
  curve: Curve,
  by_age: [Steps],
  year: Year,
  index: Size,
  price: F64,
) -> Offer {
  treatment = task.treatments[index]
  later = by_age[next_age(curve, treatment.reset_age)][year + 1].worth
  Offer {
    treatment: index,
    min_condition: treatment.min_condition,
    max_condition: treatment.max_condition,
    worth: F64(curve.at(treatment.reset_age)) - price * F64(treatment.cost_per_m2.units) + later,
  }
}

pub fn Offer.is_open_at(self, condition: Condition) -> Bool {
  @min_condition <= condition <= @max_condition
}

// Once it's been treated, a road's future depends only on its curve, its terms, and which
// treatments are within the budgets at its size. So most roads on a curve can share this table.
pub type Outlook {
  curve: Size,
  terms: Terms,
  min_area: Int,
  max_area: Int,
  pub readonly offers: List<List<Offer>>,  // by year
  pub readonly jobs: [Offer?; years],  // These are already paid for, and can't be turned down.
  pub readonly by_age: List<Steps>,  // Only the ages that a treated road can have are filled in.
}

pub fn Outlook.new(task: Problem, prices: Prices, road: Road) -> Outlook {
  curve = task.curves[road.curve]
  var offers = List.filled(years, List<Offer>()), max_area = Int.max_value()
  oldest_reset = task.treatments.max_by(treatment => treatment.reset_age)?.reset_age else 0
  var by_age =
    List.filled(min(curve.conditions.size, oldest_reset + years + 1), [nothing_left; years + 1])
  var jobs: [Offer?; years] = [none; years]
  for year in reverse task.first_year..years {
    for index in task.suitable[road.curve] {
      cents = task.treatments[index].cost_per_m2.units
      if road.terms[year] != :open or road.area * cents > task.budgets[year] { continue }
      if cents > 0 { max_area = min(max_area, task.budgets[year] / cents) }
      offers[year].push(Offer(task, curve, by_age, year, index, prices[year]))
    }

    jobs[year] = road.job_in(year).map(index => Offer(task, curve, by_age, year, index, 0.0))

    for age, condition in curve.conditions.first_items(oldest_reset + year - task.first_year + 1) {
      later = by_age[next_age(curve, age)][year + 1].worth
      by_age[age][year] = best_step(jobs[year], offers[year], condition, later)
    }
  }

  Outlook {
    curve: road.curve,
    terms: road.terms,
    min_area: road.area,
    max_area,
    offers,
    jobs,
    by_age,
  }
}

// `later` is the worth of the following years if the road is left alone, which wins a tie.
fn best_step(job: Offer?, offers: [Offer], condition: Condition, later: F64) -> Step {
  if job is some(due) {
    return Step {
      choice: none,
      worth: if due.is_open_at(condition) { due.worth } else { -F64.infinity() },
    }
  }

  var best = Step { choice: none, worth: F64(condition) + later }
  for offer in offers {
    if offer.worth > best.worth and offer.is_open_at(condition) {
      best = Step { choice: offer.treatment, worth: offer.worth }
    }
  }

  best
}

// The road's best step in each year, supposing that it has had no more work by then.
pub fn Outlook.idle_steps(self, task: Problem, road: Road) -> Steps {
  var steps = [nothing_left; years + 1]
  for year in reverse task.first_year..years {
    steps[year] = best_step(@jobs[year], @offers[year], road.idle[year], steps[year + 1].worth)
  }

  steps
}

pub fn Outlook.best_choices(self, task: Problem, idle_steps: Steps) -> Choices {
  curve = task.curves[@curve]
  var choices: Choices = [none; years], age: Age? = none
  for year in task.first_year..years {
    choices[year] = if age is some(now) {
      @by_age[now][year].choice
    } else {
      idle_steps[year].choice
    }

    if (choices[year] else @jobs[year]?.treatment) is some(index) {
      age = task.treatments[index].reset_age
    }

    age = age.map(now => next_age(curve, now))
  }

  choices
}

fn Outlook.suits(self, road: Road) -> Bool {
  road.curve == @curve and road.terms == @terms and @min_area <= road.area <= @max_area
}

// Visits each road with its outlook. It's quickest if they're sorted by curve, terms and then area.
pub fn each_road(task: Problem, prices: Prices, visit: fn(Size, Road, Outlook)) {
  var outlook = Outlook(task, prices, task.roads.first() else return)
  for index, road in task.roads {
    if not outlook.suits(road) { outlook = Outlook(task, prices, road) }
    visit(index, road, outlook)
  }
}
