// Shares out the budgets one year at a time. Each year's money goes to the work that gains most for
// each cent, where a gain includes what the road's outlook says about the later years.
import ../pavement { years }
import ./outlook { Outlook, Prices }
import ./pricing
import ./problem { Choice, Choices, Problem, Road }

// Returns each road's choices, which are within the budgets and the treatments' ranges.
pub fn share_out(take task: Problem, first_prices: Prices) -> List<Choices> {
  var chosen: List<Choices> = List.filled(task.roads.size, [none; years]), prices = first_prices
  for year in 0..years {
    // What was bought so far isn't quite what the old prices foresaw.
    task.first_year = year
    if year > 0 { prices = pricing.find_prices(task, 0.000_1).prices }
    for index, choice in fill_budget(task, prices) {
      chosen[index][year] = choice
      task.roads[index] = task.after(task.roads[index], year, choice)
    }
  }

  chosen
}

// A move to a better treatment for a road, and what it gains for each extra cent.
data Upgrade { road: Size, treatment: Size, gain_per_cent: F64 }

fn fill_budget(task: Problem, prices: Prices) -> List<Choice> {
  var upgrades = List<Upgrade>()
  outlook.each_road(task, prices, (index, road, ahead) => {
    upgrades.append(upgrades_for(task, prices, index, road, ahead))
  })

  upgrades.sort_by(upgrade => -upgrade.gain_per_cent)
  var choices: List<Choice> = List.filled(task.roads.size, none)
  var left = task.budgets[task.first_year]
  for upgrade in upgrades {
    road = task.roads[upgrade.road]
    extra = task.cost(road, upgrade.treatment) - task.cost(road, choices[upgrade.road])
    if 0 <= extra <= left {
      choices[upgrade.road] = upgrade.treatment
      left -= extra
    }
  }

  choices
}

// Anything smaller is rounding error.
const least_gain = 0.000_001

// Climbs from no work to the treatment that gains most, always by the best gain for each extra
// cent.
fn upgrades_for(
  task: Problem,
  prices: Prices,
  index: Size,
  road: Road,
  ahead: Outlook,
) -> List<Upgrade> {
  year = task.first_year
  var upgrades = List<Upgrade>(), cents = 0.0
  var points = F64(road.idle[year]) + ahead.idle_steps(task, road)[year + 1].worth
  loop {
    var best: Upgrade? = none, next_cents = cents, next_points = points
    for offer in ahead.offers[year] {
      offer_cents = F64(task.treatments[offer.treatment].cost_per_m2.units)

      // This year's budget is a real limit, so its price is given back.
      offer_points = offer.worth + prices[year] * offer_cents
      if offer_points < points + least_gain or not offer.is_open_at(road.idle[year]) { continue }
      gain_per_cent = if offer_cents <= cents {
        F64.infinity()
      } else {
        (offer_points - points) / (offer_cents - cents)
      }

      if gain_per_cent > (best?.gain_per_cent else 0.0) {
        best = Upgrade { road: index, treatment: offer.treatment, gain_per_cent }
        (next_cents, next_points) = (offer_cents, offer_points)
      }
    }

    upgrades.push(best else return upgrades)
    (cents, points) = (next_cents, next_points)
  }
}
