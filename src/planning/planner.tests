import ../pavement { Money }
import ../samples { county, overlay, road, schedule, seal, treatment, usual_treatments }

test "with no money, no treatments or no segments, no work is planned" {
  untreated = 100 * (60 + 52 + 44 + 36 + 28 + 20 + 12 + 5)
  expect solve([road(100, 60, 5)], usual_treatments(), [0.00; years]).plan.score == untreated
  expect solve([road(100, 60, 5)], [], [9_000.00; years]).plan.score == untreated
  expect solve([], usual_treatments(), [9_000.00; years]).upper_bound == 0
}

test "money isn't saved up for work that no one year can pay for" {
  expect solve([road(100, 60, 5)], [overlay()], [1_999.99; years]).plan.spent_cents == [0; years]
  expect solve([road(100, 60, 5)], [overlay()], [2_000.00; years]).plan.spent_cents.has(200_000)
}

test "a free treatment needs no budget" {
  sweep = treatment("sweep", 0.00, 0, 100, 0)
  expect solve([road(3, 50, 7)], [sweep], [0.00; years]).plan.score == 3 * 100 * years
}

test "work that adds nothing is dropped" {
  repaint = treatment("repaint", 1.00, 0, 100, 2)  // The overlaid road is that age by then.
  entry = Entry { segment: road(1, 60, 5), schedule: schedule([(0, overlay()), (1, repaint)]) }
  expect without_waste(entry).schedule == schedule([(0, overlay())])
}

test "a county's plan is within half a percent of the bound" {
  budget = Money.units(each(50, 300, 1_000) * 2_600 * 300)
  solution = solve(county(300, 1), usual_treatments(), [budget; years])
  expect solution.upper_bound * 995 / 1_000 <= solution.plan.score <= solution.upper_bound
}
