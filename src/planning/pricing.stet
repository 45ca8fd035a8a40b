// Finds the yearly prices at which the roads, each planned alone, together spend about what the
// budgets hold. This is Lagrangian relaxation.
import ../pavement { years }
import ./ellipsoid { Ellipsoid }
import ./outlook { Prices }
import ./problem { Cents, Problem }

// No plan within the budgets scores more than `bound` over the years that aren't settled. That
// holds at any prices, and the best prices are those that make it lowest.
pub data Priced { prices: Prices, bound: F64 }

// The share of a bound by which the floats' errors could have lowered it.
const float_error = 1e-10

// Scores are whole numbers, so the bound rounds down.
pub fn Priced.upper_bound(self) -> Int {
  (@bound * (1.0 + float_error)).floor().to_int() else panic("a bound is about as large as a score")
}

const max_rounds = 4_000

// `tolerance` is how far the bound may be from its lowest, as a share of itself. With `to_spend`,
// the roads have only that much, but any work that the budgets could pay for still counts.
pub fn find_prices(task: Problem, tolerance: F64, to_spend: Cents? = none) -> Priced {
  cents = to_spend else task.budgets
  var best = at_prices(task, cents, [0.0; years])

  // The search is over what each open year's whole budget is worth, so that budgets of any size are
  // on one scale. A bound includes those amounts, so they add up to less than this first one.
  open = years - task.first_year
  scales = List.filled_by(open, at => F64(max(cents[task.first_year + at], 1)))
  var region = Ellipsoid.ball(List.filled(open, best.bound / 20.0), best.bound)
  for _ in 0..max_rounds {
    if region.center.find_where(worth => worth < 0.0) is some(negative) {
      slope = List.filled_by(open, at => if at == negative { -1.0 } else { 0.0 })
      if region.cut(slope, -region.center[negative]) <= 0.0 { break }
      continue
    }

    var prices = [0.0; years]
    for at in 0..open {
      prices[task.first_year + at] = region.center[at] / scales[at]
    }

    (bound, demand) = bound_and_demand(task, cents, prices)
    if bound < best.bound { best = Priced { prices, bound } }

    slope = List.filled_by(open, at => {
      (F64(cents[task.first_year + at]) - demand[task.first_year + at]) / scales[at]
    })

    if region.cut(slope, bound - best.bound) <= tolerance * best.bound { break }
  }

  best
}

pub fn at_prices(task: Problem, cents: Cents, prices: Prices) -> Priced {
  Priced { prices, bound: bound_and_demand(task, cents, prices).0 }
}

// The demand is what the roads would spend in each year at these prices.
fn bound_and_demand(task: Problem, cents: Cents, prices: Prices) -> (F64, [F64; years]) {
  var bound = 0.0, demand = [0.0; years]
  for year in task.first_year..years { bound += prices[year] * F64(cents[year]) }
  outlook.each_road(task, prices, (_, road, ahead) => {
    steps = ahead.idle_steps(task, road)
    bound += F64(road.area) * steps[task.first_year].worth
    for year, choice in ahead.best_choices(task, steps) {
      demand[year] += F64(task.cost(road, choice))
    }
  })

  (bound, demand)
}
