// Improves a plan in which a few roads each need much of a year's budget. The prices count on
// treating part of such a highway, so they can have it wait for a year in which it won't fit. Here
// the highways are searched together, and the other roads, the streets, get what they leave.
//
// That search is a guess, since it knows the streets only by their bounds at a few sets of prices.
// Each round adds the prices for the money that the last round left them, which is Benders
// decomposition. The guess is only kept if it still scores more once the streets are planned.
import ../pavement { years }
import ./drafts { Draft }
import ./joint
import ./outlook { Prices }
import ./outsiders { Outsiders }
import ./pricing { Priced }
import ./problem { Cents, Choices, Problem, Road }
import ./tolerances { nearly_meets, negligible_part_of, working_prices }
import ./yearly

const few = 6
const width = 1_000
const max_rounds = 20
const max_sample = 1_000

// `priced` is for the whole network.
pub fn improve(task: Problem, priced: Priced, edit draft: Draft) {
  var large = task.positions(index => is_highway(task, task.roads[index]))
  large.sort_by(index => -task.roads[index].area)

  // A search of many is cut short, and may then miss what's best for the largest.
  if large.size > few { replan(task, priced, large[..few], edit draft) }
  replan(task, priced, large.first_items(joint.max_roads), edit draft)
}

fn replan(task: Problem, priced: Priced, large: [Size], edit draft: Draft) {
  small = task.positions(index => not large.has(index))
  if large.is_empty() or small.is_empty() or nearly_meets(draft.score, priced.bound) { return }

  (highways, streets) = (task.only(large, task.budgets), task.only(small, task.budgets))
  left = highways.unspent(large.map(index => draft.chosen[index]))
  on_highways = choose(highways, streets, priced.prices, left, draft.score) else return

  // The highways take their money first, and the streets then have to fit in what's left.
  var tried = copy draft
  tried.put_back(draft.take_out(task, large), on_highways)
  rest = tried.take_out(task, small)
  on_streets =
    yearly.share_out_repeatedly(rest.task, pricing.find_prices(rest.task, working_prices))
  tried.put_back(rest, on_streets.chosen)

  // The streets can fall short of their bound.
  if tried.score > draft.score { draft = tried }
}

// Some work on it would fit in a year's budget, but take over a tenth of it.
fn is_highway(task: Problem, road: Road) -> Bool {
  task.suitable[road.curve].any(treatment => {
    task.budgets.any(budget => budget / 10 < task.cost(road, treatment) <= budget)
  })
}

// The highways' work that promises most with the streets' bound, if that's clearly over `score`.
// `left` is what they leave now.
fn choose(
  highways: Problem,
  streets: Problem,
  prices: Prices,
  left: Cents,
  score: Int,
) -> List<Choices>? {
  // These bounds suit the streets if they have all the money they want, the network's share, or
  // `left`.
  var outsiders = Outsiders(expected: left)
  free = [0.0; years]
  for at in [free, prices, prices_near(streets, left)] { outsiders.add_bound(streets, at) }

  priced = pricing.at_prices(highways, highways.budgets, prices)
  var best: List<Choices>? = none, to_beat = score + negligible_part_of(score)
  for _ in 0..max_rounds {
    work = joint.guess(highways, priced, outsiders, width) else break
    (own_score, unspent) = (highways.score(work), highways.unspent(work))
    if own_score + outsiders.estimate(unspent) <= to_beat { break }

    outsiders.add_bound(streets, prices_near(streets, unspent))
    promised = own_score + outsiders.estimate(unspent)
    if promised > to_beat {
      (best, to_beat) = (work, promised + negligible_part_of(promised))
      outsiders.expected = unspent
    }
  }

  best
}

// About the prices at which the streets would spend `left`. Any prices give a true bound, so a
// sample of a large network will do.
fn prices_near(streets: Problem, left: Cents) -> Prices {
  stride = streets.roads.size / max_sample + 1
  sample = streets.only(streets.positions(index => index % stride == 0), streets.budgets)
  share = F64(sample.roads.sum(road => road.area)) / F64(streets.roads.sum(road => road.area))

  // With no money at all, a price could be so high that it says nothing about having a little.
  // So each year has at least a thousandth of its budget.
  var cents = left
  for year, budget in streets.budgets {
    amount = share * F64(max(left[year], budget / 1_000))
    cents[year] = amount.floor().to_int() else panic("it's a part of the budget")
  }

  pricing.find_prices(sample, working_prices, to_spend: cents).prices
}
