import random
import ../pavement { Money, Segment }
import ../plans { Budgets, Entry, Plan }
import ../samples {
  alike_streets, funded, overlay, promised, road, seal, treatment, usual_treatments,
}
import ./drawn { Drawn, draw_network, random_curve }
import ./finishing { without_waste }
import ./models { best_by_roads }

// ## Large jobs among small ones

// Many streets and a few highways, any of which may need most of the one year's budget.
fn draw_streets_and_highways(edit rng: random.Rng) -> Drawn {
  curve = random_curve(edit rng, "a")
  highways = rng.between(1, 3)
  segments = List.filled_by(highways + rng.between(5, 20), number => Segment {
    name: "road {number}",
    area_m2: if number < highways { rng.between(30, 40) } else { 1 },
    condition: rng.below(101),
    age: rng.below(8),
    curve,
  })

  treatments = List.filled_by(3, number => {
    (cost, low) = (Money.units(rng.between(1, 3)), rng.below(60))
    treatment("work {number}", cost, low, rng.between(low, 100), rng.below(6))
  })

  var budgets: Budgets = [0.00; years]
  budgets[rng.below(years)] = Money.units(rng.between(30, 40) * rng.between(1, 3))
  Drawn { segments, treatments, budgets }
}

// Returns what the budget gains as it's first shared out, and the most that it could. In a large
// network, groups seldom hold the roads that matter, so a plan can't count on them to mend this.
fn first_and_best_gain(seed: Int) -> (Int, Int) {
  var rng = random.new(seed)
  network = draw_streets_and_highways(edit rng)
  task = Problem(network.segments, network.treatments, network.budgets)
  untreated = task.score(List.filled(task.roads.size, [none; years]))
  chosen = share_out_once(copy task, pricing.find_prices(task, 0.001).prices)
  (task.score(chosen) - untreated, best_by_roads(network) - untreated)
}

test "one year's money always gains at least half of what it could" (seed: u32) {
  (gain, most) = first_and_best_gain(seed)
  expect gain <= most <= 2 * gain
}

test "over many networks, one year's money gains 99% of what it could" {
  gains = List.filled_by(200, seed => first_and_best_gain(seed))
  expect 100 * gains.sum(pair => pair.0) >= 99 * gains.sum(pair => pair.1)
}

test "over ten years, the budgets do no worse than rebuilding one highway in each" {
  segments = List.filled(40, road(100, 80, 4)) + List.filled(years, road(12_000, 10, 13))
  task = Problem(segments, usual_treatments(), [960_000.00; years])
  var by_hand: List<Choices> = List.filled(segments.size, [none; years])
  for year in 0..years { by_hand[40 + year][year] = 2 }

  chosen = share_out_once(copy task, pricing.find_prices(task, tolerances.network_prices).prices)
  expect task.score(chosen) >= task.score(by_hand)
}

// ## Alike streets

// The searches that follow can't mend this for hundreds of streets.
test "alike streets that all waited for the same year get the money of the years before" {
  streets = alike_streets(160, 60)
  task = Problem(streets, [overlay()], funded([1, 2, 3], 120_000.00))
  chosen = share_out_repeatedly(task, pricing.find_prices(task, tolerances.network_prices)).chosen
  expect task.score(chosen) == 10_796_000
}

// ## Committed jobs

// Left alone, these roads stay at 70. After an overlay in the first year, they'd fall too far to be
// sealed in the last, unless they had another.
test "work that would put a job out of range is bought only with the work that brings it back" {
  rescues = each(0, 7, 20)
  var budgets: Budgets = [0.00; years]
  (budgets[0], budgets[5], budgets[9]) = (40_000.00, Money.units(rescues * 200_000), 5_000.00)
  task =
    Problem(List.filled(20, promised(road(100, 70, 100), 9, seal())), [seal(), overlay()], budgets)
  chosen = share_out_once(copy task, [0.0; years])
  expect chosen.count(choices => choices[0] is not none) == rescues
  expect chosen.all(choices => choices[0] == choices[5])
}

// The later searches could hide a fault in this one, by replacing its work.
test "sharing out the budgets keeps the jobs in range and paid for" (seed: u32) {
  var rng = random.new(seed)
  var network = draw_network(edit rng, rng.between(1, 12))
  network.decide(edit rng)
  task = Problem(network.segments, network.treatments, network.budgets)
  var entries = network.segments.map(segment => Entry.as_committed(segment))
  for at, choices in share_out_repeatedly(task, pricing.find_prices(task, 0.001)).chosen {
    for year, choice in choices {
      entries[at].schedule[year] = network.treatments[choice else continue]
    }

    expect entries[at].is_in_range()
    entries[at] = without_waste(copy entries[at])
  }

  _ = Plan(entries, network.budgets)
}
