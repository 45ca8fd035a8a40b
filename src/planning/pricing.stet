// Finds the yearly prices at which the roads, each planned alone, together spend about what the
// budgets hold. This is Lagrangian relaxation.
import ../pavement { years }
import ./outlook { Prices }
import ./problem { Problem }

// No plan within the budgets scores more than `bound` over the years that aren't settled. That
// holds at any prices, and the best prices are those that make it lowest.
pub data Priced { prices: Prices, bound: F64 }

// A usual treatment gains some hundreds of points for some thousands of cents.
pub const first_guess: Prices = [0.1; years]

// A round multiplies each price by up to e to the power of its step, which shrinks from first to
// last.
pub data Pace { rounds: Int, first_step: F64, last_step: F64 = 0.005 }

pub const from_afar = Pace { rounds: 300, first_step: 1.5 }
pub const from_nearby = Pace { rounds: 60, first_step: 0.2 }

pub fn find_prices(task: Problem, start: Prices, pace: Pace) -> Priced {
  shrink = (pace.last_step / pace.first_step).pow(1.0 / F64(pace.rounds))
  var prices = start, step = pace.first_step
  var best = Priced { prices, bound: F64.infinity() }
  for _ in 0..pace.rounds {
    (bound, demand) = bound_and_demand(task, prices)
    if bound < best.bound { best = Priced { prices, bound } }
    for year in task.first_year..years {
      budget = F64(task.budgets[year])
      if demand[year] == budget { continue }
      prices[year] *= (step * (demand[year] - budget) / max(demand[year], budget)).exp()
    }

    step *= shrink
  }

  best
}

// The demand is what the roads would spend in each year at these prices.
fn bound_and_demand(task: Problem, prices: Prices) -> (F64, [F64; years]) {
  var bound = 0.0, demand = [0.0; years]
  for year in task.first_year..years { bound += prices[year] * F64(task.budgets[year]) }
  outlook.each_road(task, prices, (_, road, ahead) => {
    steps = ahead.idle_steps(task, road)
    bound += F64(road.area) * steps[task.first_year].worth
    for year, choice in ahead.best_choices(task, steps) {
      demand[year] += F64(task.cost(road, choice))
    }
  })

  (bound, demand)
}
