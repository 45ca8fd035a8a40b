// Shares out the budgets one year at a time. Each year's money goes to the work that gains most for
// each cent, where a gain includes what the road's outlook says about the later years.
import ../pavement { years }
import ./outlook { Outlook, Prices }
import ./pricing
import ./problem { Choice, Choices, Problem, Road }

// Returns each road's choices, which are within the budgets and the treatments' ranges.
pub fn share_out(take task: Problem, first_prices: Prices) -> List<Choices> {
  var chosen: List<Choices> = List.filled(task.roads.size, [none; years]), prices = first_prices
  for year in 0..years {
    // What was bought so far isn't quite what the old prices foresaw.
    task.first_year = year
    if year > 0 { prices = pricing.find_prices(task, 0.000_1).prices }
    for index, choice in fill_budget(task, prices) {
      chosen[index][year] = choice
      task.roads[index] = task.after(task.roads[index], year, choice)
    }
  }

  chosen
}

// A move to a better treatment for a road, and what it gains for each extra cent. `gain` is what
// the whole road gains by that treatment, over having none this year.
data Upgrade { road: Size, treatment: Size, gain_per_cent: F64, gain: F64 }

// How many blocked upgrades are tried in a round, and how many rounds there can be.
const max_blocked = 16
const max_rounds = 16

// Going by gain for each cent lets a few small jobs block one that needs most of the budget. So
// this also tries buying a blocked upgrade first, for as long as that helps. Either the plain order
// or its first blocked upgrade gains at least half of the most that the budget could.
fn fill_budget(task: Problem, prices: Prices) -> List<Choice> {
  var upgrades = List<Upgrade>()
  outlook.each_road(task, prices, (index, road, ahead) => {
    upgrades.append(upgrades_for(task, prices, index, road, ahead))
  })

  upgrades.sort_by(upgrade => -upgrade.gain_per_cent)
  var best = Spending(task, [], upgrades)
  for _ in 0..max_rounds {
    last = copy best
    for blocked in last.blocked {
      tried = Spending(task, (copy last.first) + [blocked], upgrades)
      if tried.gain > best.gain { best = tried }
    }

    // It isn't worth another round for a hundredth of a percent.
    if best.gain <= last.gain * 1.000_1 { break }
  }

  best.bought.map(upgrade => upgrade?.treatment)
}

// A way to spend one year's budget.
type Spending {
  first: List<Upgrade>,
  bought: List<Upgrade?>,  // by road
  cents_left: Int,
  gain: F64 = 0.0,
  blocked: List<Upgrade> = [],  // The earliest upgrades that there wasn't enough left for.
}

// Buys what it can of `first`, and then of `rest`.
fn Spending.new(task: Problem, first: [Upgrade], rest: [Upgrade]) -> Spending {
  var spending = Spending {
    first: copy first,
    bought: List.filled(task.roads.size, none),
    cents_left: task.budgets[task.first_year],
  }

  for upgrade in first { spending.consider(task, upgrade) }
  for upgrade in rest { spending.consider(task, upgrade) }
  spending
}

fn Spending.consider(edit self, task: Problem, upgrade: Upgrade) {
  (road, held) = (task.roads[upgrade.road], @bought[upgrade.road])
  extra_gain = upgrade.gain - (held?.gain else 0.0)
  if extra_gain <= 0.0 { return }

  extra_cents = task.cost(road, upgrade.treatment) - task.cost(road, held?.treatment)
  if extra_cents <= @cents_left {
    @bought[upgrade.road] = upgrade
    @cents_left -= extra_cents
    @gain += extra_gain
  } else if @blocked.size < max_blocked {
    @blocked.push(upgrade)
  }
}

// Anything smaller is rounding error.
const least_gain = 0.000_001

// Climbs from no work to the treatment that gains most, always by the best gain for each extra
// cent.
fn upgrades_for(
  task: Problem,
  prices: Prices,
  index: Size,
  road: Road,
  ahead: Outlook,
) -> List<Upgrade> {
  year = task.first_year
  idle_points = F64(road.idle[year]) + ahead.idle_steps(task, road)[year + 1].worth
  var upgrades = List<Upgrade>(), cents = 0.0, points = idle_points
  loop {
    var best: Upgrade? = none, next_cents = cents, next_points = points
    for offer in ahead.offers[year] {
      offer_cents = F64(task.treatments[offer.treatment].cost_per_m2.units)

      // This year's budget is a real limit, so its price is given back.
      offer_points = offer.worth + prices[year] * offer_cents
      if offer_points < points + least_gain or not offer.is_open_at(road.idle[year]) { continue }
      if road.job_after(year) is some((due, job)) {
        condition = task.after(road, year, offer.treatment).idle[due]
        if not task.treatments[job].is_allowed_at(condition) { continue }
      }

      gain_per_cent = if offer_cents <= cents {
        F64.infinity()
      } else {
        (offer_points - points) / (offer_cents - cents)
      }

      if gain_per_cent > (best?.gain_per_cent else 0.0) {
        gain = F64(road.area) * (offer_points - idle_points)
        best = Upgrade { road: index, treatment: offer.treatment, gain_per_cent, gain }
        (next_cents, next_points) = (offer_cents, offer_points)
      }
    }

    upgrades.push(best else return upgrades)
    (cents, points) = (next_cents, next_points)
  }
}
