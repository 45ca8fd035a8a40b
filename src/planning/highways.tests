import random
import ../pavement { Money, Segment }
import ../plans { Entry }
import ../samples { all_years, funded, on_curve, overlay, road, usual_treatments }
import ./drawn { draw_network, expect_honest, expect_order_is_ignored }
import ./models { best_with_one_overlay }
import ./planner { solve }

// This curve stays high for long, and then falls fast.
fn on_steep_curve(segments: [Segment]) -> List<Segment> {
  on_curve([100, 99, 97, 94, 90, 85, 78, 70, 60, 48, 35, 22, 10, 0], segments)
}

fn among_highways(streets: List<Segment>) -> List<Segment> {
  highways = [road(43_000, 71, 3), road(19_000, 62, 6), road(36_000, 79, 6), road(34_000, 46, 4)]
  on_steep_curve(highways + streets)
}

test "more money doesn't ruin a plan for highways among alike streets" {
  set_time_limit(120s)
  segments = among_highways(List.filled(200, road(100, 90, 10)))
  plan = solve(segments, [overlay()], funded([1, 2, 3], each(1_100_000.00, 1_200_000.00))).plan
  expect plan.entries.sum(entry => Entry.as_committed(entry.segment).score()) == 50_297_000
  expect plan.score >= 120_329_000
}

test "more money doesn't ruin a plan for highways among varied streets" {
  set_time_limit(120s)
  segments = among_highways(List.filled_by(200, n => road(50 + n, 85 + n % 10, 10)))
  plan = solve(segments, [overlay()], funded([1, 2, 3], each(1_100_000.00, 1_200_000.00))).plan
  expect plan.entries.sum(entry => Entry.as_committed(entry.segment).score()) == 56_272_300
  expect plan.score >= 126_644_108
}

// The streets' states swamp a search of the whole network. This scores 99,397,000 with 714,000.
test "more money doesn't ruin a plan for highways among a few streets" {
  set_time_limit(120s)
  highways = [road(16_000, 58, 4), road(26_000, 58, 3), road(30_000, 66, 2), road(10_000, 54, 8)]
  too_large = [road(43_000, 46, 3), road(41_000, 42, 2)]
  segments = on_steep_curve(highways[..] + too_large + List.filled(10, road(3_000, 65, 10)))
  expect solve(segments, [overlay()], funded([1, 2, 3], 779_000.00)).plan.score >= 99_397_000
}

// Rebuilding one of these streets would take a quarter of a budget, so they count as highways too.
test "the largest highways are planned well among many lesser ones" {
  set_time_limit(120s)
  highways = [road(46_000, 61, 2), road(43_000, 83, 7), road(16_000, 53, 5), road(16_000, 42, 4)]
  segments = highways + List.filled(13, road(3_000, 59, 4))
  expect solve(segments, usual_treatments(), funded([1, 2, 3], 965_000.00)).plan.score
    >= 110_000_000
}

// So many streets are priced by a sample.
test "highways among thousands of streets are planned as well as among hundreds" {
  set_time_limit(120s)
  segments = among_highways(List.filled(2_000, road(10, 90, 10)))
  expect solve(segments, [overlay()], funded([1, 2, 3], 1_200_000.00)).plan.score >= 120_552_000
}

// The true best never falls as the budgets rise, so more money can't lose 1% either. An overlaid
// road is out of the overlay's range until the money has ended.
test "a few highways among streets get within 1% of the true best" (seed: u32) {
  set_time_limit(240s)
  var rng = random.new(seed)
  highways = List.filled_by(rng.between(3, 5), _ => {
    road(1_000 * rng.between(15, 45), rng.between(45, 80), rng.between(3, 7))
  })

  count = if rng.chance(0.3) { rng.between(5, 13) } else { rng.between(100, 300) }
  streets = List.filled(count, road(100, rng.between(60, 90), rng.between(5, 10)))
  segments = if rng.chance(0.5) { on_steep_curve(highways + streets) } else { highways + streets }
  budgets = funded(all_years[..rng.between(3, 4)], Money.units(1_000_000 * rng.between(90, 140)))
  best = best_with_one_overlay(
    segments[..highways.size],
    segments[highways.size..],
    budgets.map(budget => budget.units),
  )

  solution = solve(segments, [overlay()], budgets)
  expect_honest(solution, best)
  expect 100 * solution.plan.score >= 99 * best
}

// Planning the highways again mustn't lose sight of any rule, or of the order of the rows.
test "highways among streets keep their jobs, holds and types, in any order" (seed: u32) {
  set_time_limit(240s)
  var rng = random.new(seed)
  var network = draw_network(edit rng, joint.max_roads + rng.between(1, 8), funded_years: 3)
  for edit segment in network.segments[rng.between(2, 5)..] {
    segment.area_m2 = max(segment.area_m2 / 30, 1)
  }

  if rng.chance(0.5) { network.limit_types(edit rng) }
  if rng.chance(0.5) { network.decide(edit rng) }
  expect_order_is_ignored(network, edit rng)
}
