import random
import ../pavement { Curve, Money, years }
import ../samples {
  county, funded, held, only_for, overlay, promised, road, schedule, seal, treatment,
  usual_treatments,
}
import ./drawn { Drawn, Limits, draw_network, expect_honest, expect_order_is_ignored, random_curve }
import ./models { best_by_roads, best_by_years, best_of_all, expect_no_waste }

// ## Any network

test "with no money, no treatments or no segments, no work is planned" {
  untreated = 100 * (60 + 52 + 44 + 36 + 28 + 20 + 12 + 5)
  expect solve([road(100, 60, 5)], usual_treatments(), [0.00; years]).plan.score == untreated
  expect solve([road(100, 60, 5)], [], [9_000.00; years]).plan.score == untreated
  expect solve([], usual_treatments(), [9_000.00; years]).upper_bound == 0
}

test "money isn't saved up for work that no one year can pay for" {
  expect solve([road(100, 60, 5)], [overlay()], [1_999.99; years]).plan.spent_cents == [0; years]
  expect solve([road(100, 60, 5)], [overlay()], [2_000.00; years]).plan.spent_cents.has(200_000)
}

test "a free treatment needs no budget" {
  sweep = treatment("sweep", 0.00, 0, 100, 0)
  expect solve([road(3, 50, 7)], [sweep], [0.00; years]).plan.score == 3 * 100 * years
}

// A plan can't be made unless it keeps the rules, so this fails if the search ever breaks one.
test "odd curves, treatments and budgets still get a plan, with no waste" (seed: u32) {
  var rng = random.new(seed), treatments = List<Frozen<Treatment>>()
  curves = [random_curve(edit rng, "a"), random_curve(edit rng, "b")]
  segments = List.filled_by(rng.between(15, 20), _ => Segment {
    name: "road",
    area_m2: rng.between(1, Int(10).pow(rng.below(8))),
    condition: rng.below(101),
    age: rng.below(12),
    curve: curves[rng.below(2)],
  })

  for _ in 0..2 {
    (cost, low) = (Money.units(rng.below(Int(10).pow(rng.below(9)))), rng.below(60))
    treatments.push(treatment("work", cost, low, rng.between(low, 100), rng.below(6)))
  }

  var budgets: Budgets = [0.00; years]
  for year in 0..years {
    budgets[year] = Money.units(rng.below(Int(10).pow(rng.below(15))))
  }

  solution = solve(segments, treatments, budgets)
  expect solution.plan.score <= solution.upper_bound
  for entry in solution.plan.entries { expect_no_waste(entry) }
}

// Databases differ in how they sort names, so the order of the rows mustn't decide a tie.
test "the same inventory and scenario give the same plan, in any order" (seed: u32) {
  set_time_limit(120s)
  var rng = random.new(seed)
  var network = draw_network(edit rng, if rng.chance(0.1) { 17 } else { rng.between(2, 6) })
  network.add_limits(each(Limits.nothing, :decisions), edit rng)
  expect_order_is_ignored(network, edit rng)
}

// ## How good a plan is

test "a small network gets the best plan, where the best buy for each cent would block it" {
  // The worst road gains most for each square metre, but the other two use the whole budget.
  segments = [road(60, 40, 9), road(50, 45, 9), road(50, 45, 9)]
  solution = solve(segments, [overlay()], funded([1]))
  expect solution.plan.spent_cents[0] == 200_000 and solution.upper_bound == solution.plan.score
}

// Sealing gains more for each cent, but any of it leaves too little for the highway.
test "many small jobs don't block a large one that gains far more" {
  highway = road(12_000, 10, 13)
  budgets = funded([1], 960_000.00)
  plan = solve(List.filled(20, road(100, 80, 4)) + [highway], usual_treatments(), budgets).plan
  expect plan.spent_cents[0] == 96_000_000
  expect plan.score == 12_000 * 717 + 20 * 100 * 445
}

// Sharing out the budgets by year alone leaves this one 4% short.
test "a network that's too large to search whole is improved in groups" {
  set_time_limit(480s)
  solution = solve(county(30, 1), usual_treatments(), [234_000.00; years])
  expect solution.upper_bound * 99 / 100 <= solution.plan.score <= solution.upper_bound
}

test "a county's plan is within half a percent of the bound" {
  set_time_limit(480s)
  budget = Money.units(each(50, 300, 1_000) * 2_600 * 300)
  solution = solve(county(300, 1), usual_treatments(), [budget; years])
  expect solution.upper_bound * 995 / 1_000 <= solution.plan.score <= solution.upper_bound
}

// ## The true best, and the bound

// Four years have money, so that the model can try everything.
test "a small network's score is the best that any schedule reaches" (seed: u32) {
  var rng = random.new(seed), segments = List<Segment>(), treatments = List<Frozen<Treatment>>()
  curves = [random_curve(edit rng, "a"), random_curve(edit rng, "b")]
  for _ in 0..rng.between(1, 3) {
    (area_m2, condition, age) = (rng.between(1, 9), rng.below(101), rng.below(8))
    segments.push(Segment { name: "road", area_m2, condition, age, curve: curves[rng.below(2)] })
  }

  for _ in 0..rng.between(1, 3) {
    (cost, low) = (Money.units(rng.between(1, 5)), rng.below(60))
    treatments.push(treatment("work", cost, low, rng.between(low, 100), rng.below(6)))
  }

  var budgets: Budgets = [0.00; years]
  for _ in 0..4 { budgets[rng.below(years)] = Money.units(rng.below(30)) }

  network = Drawn { segments, treatments, budgets }
  best = best_of_all(network)
  solution = solve(segments, treatments, budgets)
  expect solution.plan.score == best and solution.upper_bound == best

  // The tests of larger networks rely on this quicker model.
  expect best_by_years(network) == best and best_by_roads(network) == best

  // A large network relies on the prices' bound, and on searches that begin from a poor plan.
  task = Problem(segments, treatments, budgets)
  priced = pricing.find_prices(task, 0.001)
  expect priced.upper_bound() >= best
  expect joint.search_exactly(task, priced, -1, full_width).better.map(chosen => task.score(chosen))
    == best
}

test "four segments with money in every year get the best plan within their limits" (seed: u32) {
  var rng = random.new(seed)
  var network = draw_network(edit rng, 4)
  network.add_limits(each(Limits.all), edit rng)
  best = best_by_years(network)
  solution = network.solve()
  expect solution.plan.score == best and solution.upper_bound == best

  // So narrow a search is cut short, as a larger network's is at the full width.
  expect_honest(network.solve(width: rng.between(1, 4)), best)

  // A large network relies on the prices' bound.
  task = Problem(network.segments, network.treatments, network.budgets)
  expect pricing.find_prices(task, 0.001).upper_bound() >= best
}

// Up to `joint.max_roads`, a search of the whole network is cut short. More are searched in groups.
table Larger | fewest: Size        | most: Size          | funded_years: Size | limits: Limits {
  cut_short  | 5                   | joint.max_roads     | 3                  | :nothing
  in_groups  | joint.max_roads + 1 | joint.max_roads + 8 | 2                  | :nothing
  decided    | 5                   | joint.max_roads + 8 | 2                  | :decisions
  typed      | 5                   | joint.max_roads + 8 | 2                  | :types
}

test "no plan beats the bound of a larger network" (seed: u32) {
  set_time_limit(120s)
  var rng = random.new(seed)
  kind = each(Larger.all)
  var network = draw_network(edit rng, rng.between(kind.fewest, kind.most), kind.funded_years)
  network.add_limits(kind.limits, edit rng)

  // Beside a huge road, the rest gain so little that the search stops before it finds the best.
  if kind == :in_groups and rng.chance(0.5) { network.segments.push(road(10_000_000, 100, 100)) }
  solution = network.solve(width: rng.between(1, 20))
  expect_honest(solution, best_by_roads(network))
  for entry in solution.plan.entries { expect_no_waste(entry) }
}

// ## Jobs and holds

test "work waits for the end of a hold, and the bound knows that it has to" {
  solution = solve([held(road(100, 60, 5), 0, 1)], [overlay()], [2_000.00; years])
  expect solution.plan.spent_cents[..3] == [0, 0, 200_000]

  // These are too many to search whole, so the bound is from the prices.
  shut = solve(List.filled(20, held(road(100, 60, 5), 0, 2)), [overlay()], [2_000.00; years])
  expect shut.plan.spent_cents == [0; years] and shut.upper_bound == shut.plan.score
}

test "a job is paid for first, even if it gains nothing" {
  patch = treatment("patch", 5.00, 50, 70, 5)
  budgets = funded([1], each(2_000.00, 2_499.99, 2_500.00))
  segments = [promised(road(100, 70, 5), 0, patch), road(100, 60, 5)]
  plan = solve(segments, [overlay(), patch], budgets).plan
  expect plan.entries.any(entry => entry.schedule == schedule([(0, patch)]))
  expect plan.spent_cents[0] == if budgets[0] == 2_500.00 { 250_000 } else { 100_000 }
}

// With 20 roads, the network isn't searched whole.
test "work is added before and after a job, so long as the job stays in range" {
  (count, patch) = (each(1, 20), treatment("patch", 5.00, 50, 70, 5))
  budgets = funded([1, 3, 9], Money.units(count * 200_000))
  segments = List.filled(count, promised(road(100, 60, 5), 2, overlay()))
  for entry in solve(segments, [overlay(), patch], budgets).plan.entries {
    expect entry.schedule == schedule([(0, patch), (2, overlay()), (8, overlay())])
  }
}

// ## Pavement types

test "money goes to the best work that's for its pavement, even if two types have the same curve" {
  (count, curve) = (each(1, 20), samples.long_asphalt())
  chipseal = Frozen.of(Curve { ..curve, pavement_type: "chipseal" })
  segments = List.filled(count, road(100, 70, 5))
    + List.filled(count, Segment { ..road(100, 60, 5), curve: chipseal })
  budgets = funded([1], Money.units(count * 200_000))

  // With no limit, the chipseal would gain more.
  work = only_for(["asphalt"], overlay())
  solution = solve(segments, [work], budgets)
  for entry in solution.plan.entries {
    expect entry.schedule == schedule(if entry.segment.curve == curve { [(0, work)] } else { [] })
  }

  expect solution.upper_bound == solution.plan.score
}

test "a county's plan that keeps to the types is within half a percent of the bound" {
  set_time_limit(480s)
  treatments = [
    only_for(["asphalt"], seal()),
    only_for(["asphalt"], overlay()),
    only_for(["concrete"], treatment("grind", 10.00, 40, 70, 5)),
    samples.rebuild(),
  ]

  solution = solve(county(300, 1), treatments, [2_340_000.00; years])
  expect solution.upper_bound * 995 / 1_000 <= solution.plan.score <= solution.upper_bound
}

fn work_by_name(plan: Plan) -> List<List<Text?>> {
  plan.entries.map(entry => entry.schedule.map(choice => copy choice?.name))
}

test "listing every type is like having no list, and listing none in use is like deleting" (
  seed: u32,
) {
  set_time_limit(120s)
  var rng = random.new(seed)
  network = draw_network(edit rng, if rng.chance(0.1) { 17 } else { rng.between(2, 6) })
  treatments = network.treatments.map(work => only_for(["a", "b"], work))
    + [only_for(["c"], treatment("wand", 0.00, 0, 100, 0))]
  (free, limited) = (network.solve(), Drawn { ..network, treatments }.solve())
  expect work_by_name(limited.plan) == work_by_name(free.plan)
  expect limited.upper_bound == free.upper_bound
}
