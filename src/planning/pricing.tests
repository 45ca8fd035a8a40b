import ../pavement { Segment }
import ../samples { overlay, rebuild, road, seal }
import ./outlook { Outlook }
import ./problem { Choices }
import ../plans

fn one_road(budget: plans.Budget) -> Problem {
  Problem([road(100, 60, 5)], [seal(), overlay(), rebuild()], [budget; years])
}

fn best_at(task: Problem, prices: Prices) -> Choices {
  ahead = Outlook(task, prices, task.roads[0])
  ahead.best_choices(task, ahead.idle_steps(task, task.roads[0]))
}

test "free money buys all the work that helps, and dear money buys none" {
  task = one_road(1_000_000.00)
  expect best_at(task, [0.0; years]) == [1, none, 0, 0, 0, 0, 0, 0, 0, 0]
  expect best_at(task, [10.0; years]) == [none; years]
}

test "work moves to the year in which money is cheap" {
  var prices = [10.0; years]
  prices[2] = 0.01
  expect best_at(one_road(1_000_000.00), prices)
    == [none, none, 1, none, none, none, none, none, none, none]
}

test "work that no year's budget could pay for is left out of the bound" {
  untreated = 100 * (60 + 52 + 44 + 36 + 28 + 20 + 12 + 5 + 0 + 0)
  bound = find_prices(one_road(1_999.99), 0.000_001).bound
  expect (bound - F64(untreated)).abs() < 0.01
}

test "roads that share an outlook get the bound that they'd get apart" {
  held = Segment { ..road(10, 60, 5), is_held: [true; years] }
  segments = [
    road(10, 60, 5),
    road(50, 30, 9),
    road(100, 60, 5),
    road(101, 60, 5),
    road(20, 9, 9),
    held,
    road(10, 60, 5),
  ]
  task = Problem(segments, [seal(), overlay(), rebuild()], [2_000.00; years])
  apart = task.roads.map(
    each => at_prices(Problem { ..task, roads: [each] }, task.budgets, [0.0; years]).bound
  )
  expect at_prices(task, task.budgets, [0.0; years]).bound == apart.sum()
}
