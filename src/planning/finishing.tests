import random
import ../pavement { Money, Segment }
import ../samples { alike_streets, all_years, funded, held, overlay, road, schedule, treatment }
import ./drawn { Drawn, draw_network, random_curve }
import ./models { ModelRoad, expect_no_waste, expect_nothing_left_out }
import ./planner { solve }

// ## Waste

test "work that adds nothing is dropped" {
  repaint = treatment("repaint", 1.00, 0, 100, 2)  // The overlaid road is that age by then.
  entry = Entry { segment: road(1, 60, 5), schedule: schedule([(0, overlay()), (1, repaint)]) }
  expect without_waste(entry).schedule == schedule([(0, overlay())])
}

// The search seldom proposes waste, so this draws the work itself.
test "whatever work is proposed, none that could be dropped is kept" (seed: u32) {
  var rng = random.new(seed), work = pavement.no_work()
  segment = Segment { ..road(1, rng.below(101), rng.below(8)), curve: random_curve(edit rng, "a") }
  model = ModelRoad.of(segment)
  for year in 0..years {
    low = rng.below(60)
    work[year] = treatment("work", 1.00, low, rng.between(low, 100), rng.below(8))
    if model.score_with(work) is none { work[year] = none }
  }

  kept = without_waste(Entry { segment, schedule: work })
  expect_no_waste(kept)
  expect (model.score_with(kept.schedule) else -1) >= (model.score_with(work) else 0)
}

// ## Money that's left over

test "alike streets aren't left untreated while their money lapses" {
  set_time_limit(120s)
  plan = solve(alike_streets(16, 60), [overlay()], funded([1, 2, 3], 12_000.00)).plan
  expect plan.score == 1_079_600 and plan.spent_cents[..3] == [800_000, 1_200_000, 1_200_000]

  expect solve(alike_streets(12, 70), [overlay()], funded([1, 2, 3, 4, 5], 7_000.00)).plan.score
    >= 882_900
  expect solve(alike_streets(18, 70), [overlay()], funded([1, 2, 3, 4], 11_000.00)).plan.score
    >= 1_252_600
}

test "money does lapse in a year when every street is held" {
  streets = alike_streets(16, 60).map(street => held(street, 0, 0))
  plan = solve(streets, [overlay()], funded([1, 2, 3], 12_000.00)).plan
  expect plan.score == 948_800 and plan.spent_cents[..3] == [0, 1_200_000, 1_200_000]
}

// A narrow search leaves more out, as the full one does in a harder network.
test "no plan leaves out a treatment that its unspent money would pay for" (seed: u32) {
  set_time_limit(120s)
  var rng = random.new(seed)
  var network = draw_network(edit rng, rng.between(1, 4), funded_years: rng.between(2, 6))
  copies = rng.between(1, 5)
  network.segments = network.segments.flat_map(segment => List.filled(copies, segment))
  if rng.chance(0.5) {
    network = Drawn {
      segments: alike_streets(rng.between(8, 17), rng.between(55, 75)),
      treatments: [overlay()],
      budgets: funded(all_years[..rng.between(2, 5)], Money.units(100_000 * rng.between(4, 14))),
    }
  }

  if rng.chance(0.3) { network.limit_types(edit rng) }
  if rng.chance(0.3) { network.decide(edit rng) }
  plan = network.solve(width: rng.between(1, 20)).plan
  expect_nothing_left_out(plan, network.treatments)
  for entry in plan.entries { expect_no_waste(entry) }
}
