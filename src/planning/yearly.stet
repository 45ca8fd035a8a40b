// Shares out the budgets one year at a time. Each year's money goes to the work that gains most for
// each cent, where a gain includes what the road's outlook says about the later years.
import ../pavement { Year, years }
import ./drafts { Draft }
import ./outlook { Outlook, Prices }
import ./pricing { Priced }
import ./problem { Cents, Choices, Problem, Road, minus, next_age, plus }
import ./tolerances { is_clearly_more, nearly_meets, negligible_part_of, working_prices }

// At the prices, alike roads can gain the same now or later. Then they all wait, and the later
// money runs out. So this goes through the years again, for the roads that got nothing and the
// money that's left, for as long as that helps.
pub fn share_out_repeatedly(task: Problem, priced: Priced) -> Draft {
  var draft = Draft(task, share_out_once(copy task, priced.prices))
  while not nearly_meets(draft.score, priced.bound) {
    passed_over = task.positions(index => draft.chosen[index].all(choice => choice is none))
    rest = draft.take_out(task, passed_over)
    more = share_out_once(copy rest.task, pricing.find_prices(rest.task, working_prices).prices)
    if rest.task.score(more) - rest.score <= negligible_part_of(draft.score) { break }
    draft.put_back(rest, more)
  }

  draft
}

// Goes through the years once. Returns each road's choices, which are within the budgets and the
// treatments' ranges.
pub fn share_out_once(take task: Problem, first_prices: Prices) -> List<Choices> {
  var chosen: List<Choices> = List.filled(task.roads.size, [none; years]), prices = first_prices
  for year in 0..years {
    // What was bought so far isn't quite what the old prices foresaw.
    task.first_year = year
    if year > 0 { prices = pricing.find_prices(task, working_prices).prices }
    for index, bought in fill_budget(task, prices) {
      task.roads[index] = task.after(task.roads[index], year, bought?.treatment)
      upgrade = bought else continue
      chosen[index][year] = upgrade.treatment

      // A job depends on this work, so from here on it's a job too.
      for (later, treatment) in upgrade.follow_up {
        chosen[index][later] = treatment
        task.roads[index].terms[later] = :job(u8(treatment))
        task.budgets[later] -= task.cost(task.roads[index], treatment)
      }
    }
  }

  chosen
}

// A move to a better treatment for a road, and what it gains for each extra cent. `gain` is what
// the whole road gains by that treatment, over having none this year. If the treatment would put
// a job out of range, it's only bought together with the `follow_up` that brings it back.
data Upgrade {
  road: Size,
  treatment: Size,
  follow_up: List<(Year, Size)>,
  gain_per_cent: F64,
  gain: F64,
}

fn Upgrade.costs(self, task: Problem) -> Cents {
  road = task.roads[@road]
  var cents = [0; years]
  cents[task.first_year] = task.cost(road, @treatment)
  for (year, treatment) in @follow_up { cents[year] += task.cost(road, treatment) }
  cents
}

// How many blocked upgrades are tried in a round, and how many rounds there can be.
const max_blocked = 16
const max_rounds = 16

// Going by gain for each cent lets a few small jobs block one that needs most of the budget. So
// this also tries buying a blocked upgrade first, for as long as that helps. Either the plain order
// or its first blocked upgrade gains at least half of the most that the budget could.
fn fill_budget(task: Problem, prices: Prices) -> List<Upgrade?> {
  var upgrades = List<Upgrade>()
  outlook.each_road(task, prices, (index, road, ahead) => {
    upgrades.append(upgrades_for(task, prices, index, road, ahead))
  })

  upgrades.sort_by(upgrade => -upgrade.gain_per_cent)
  var best = Spending(task, [], upgrades)
  for _ in 0..max_rounds {
    last = copy best
    for blocked in last.blocked {
      tried = Spending(task, (copy last.first) + [blocked], upgrades)
      if tried.gain > best.gain { best = tried }
    }

    if not is_clearly_more(best.gain, than: last.gain) { break }
  }

  take best.bought
}

// A way to spend one year's budget.
type Spending {
  first: List<Upgrade>,
  bought: List<Upgrade?>,  // by road
  cents_left: Cents,
  gain: F64 = 0.0,
  blocked: List<Upgrade> = [],  // The earliest upgrades that there wasn't enough left for.
}

// Buys what it can of `first`, and then of `rest`.
fn Spending.new(task: Problem, first: [Upgrade], rest: [Upgrade]) -> Spending {
  var spending = Spending {
    first: copy first,
    bought: List.filled(task.roads.size, none),
    cents_left: task.budgets,
  }

  for upgrade in first { spending.consider(task, upgrade) }
  for upgrade in rest { spending.consider(task, upgrade) }
  spending
}

fn Spending.consider(edit self, task: Problem, upgrade: Upgrade) {
  held = @bought[upgrade.road]
  extra_gain = upgrade.gain - (held?.gain else 0.0)
  if extra_gain <= 0.0 { return }

  var left = minus(@cents_left, upgrade.costs(task))
  if held is some(replaced) { left = plus(left, replaced.costs(task)) }
  if left.all(cents => cents >= 0) {
    @bought[upgrade.road] = upgrade
    @cents_left = left
    @gain += extra_gain
  } else if @blocked.size < max_blocked {
    @blocked.push(upgrade)
  }
}

// Anything smaller is rounding error.
const least_gain = 0.000_001

// Climbs from no work to the treatment that gains most, always by the best gain for each extra
// cent.
fn upgrades_for(
  task: Problem,
  prices: Prices,
  index: Size,
  road: Road,
  ahead: Outlook,
) -> List<Upgrade> {
  year = task.first_year
  idle_points = F64(road.idle[year]) + ahead.idle_steps(task, road)[year + 1].worth
  var upgrades = List<Upgrade>(), cents = 0.0, points = idle_points
  loop {
    var best: Upgrade? = none, next_cents = cents, next_points = points
    for offer in ahead.offers[year] {
      offer_cents = F64(task.treatments[offer.treatment].cost_per_m2.units)

      // This year's budget is a real limit, so its price is given back.
      offer_points = offer.worth + prices[year] * offer_cents
      if offer_points < points + least_gain or not offer.is_open_at(road.idle[year]) { continue }
      gain_per_cent = if offer_cents <= cents {
        F64.infinity()
      } else {
        (offer_points - points) / (offer_cents - cents)
      }

      if gain_per_cent > (best?.gain_per_cent else 0.0) {
        gain = F64(road.area) * (offer_points - idle_points)
        follow_up = follow_up_for(task, road, ahead, offer.treatment)
        best = Upgrade { road: index, treatment: offer.treatment, follow_up, gain_per_cent, gain }
        (next_cents, next_points) = (offer_cents, offer_points)
      }
    }

    upgrades.push(best else return upgrades)
    (cents, points) = (next_cents, next_points)
  }
}

// As much of the outlook's work after this year's treatment as the road's next job needs, to be in
// range. That's usually none.
fn follow_up_for(task: Problem, road: Road, ahead: Outlook, treatment: Size) -> List<(Year, Size)> {
  (due, job) = road.job_after(task.first_year) else return []
  var work = List<(Year, Size)>(), treated = task.after(road, task.first_year, treatment)
  var age = task.treatments[treatment].reset_age
  for year in task.first_year + 1..due {
    if task.treatments[job].is_allowed_at(treated.idle[due]) { break }
    age = next_age(task.curves[road.curve], age)
    next = ahead.by_age[age][year].choice else continue
    work.push((year, next))
    treated = task.after(treated, year, next)
    age = task.treatments[next].reset_age
  }

  work
}
