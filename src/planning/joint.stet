// Dynamic programming for a few roads together, under real budgets. It decides one road in one year
// at a time. Money doesn't carry over, so all that matters about the past is each road's age and
// what's been spent this year, and of the ways to reach such a state only the best is kept.
import ../pavement { Year, years }
import ./outlook { Offer, Outlook, Steps }
import ./pricing { Priced }
import ./problem { Cents, Choice, Choices, Problem, next_age }

pub const max_roads = 16

// The age of a road that hasn't been treated.
const untreated: u8 = 255

data State { ages: [u8; max_roads], spent_this_year: Int }

// Roads outside the search, which get the money that it leaves. Each of their `bounds` is for
// having none, and rises by its prices. They're `expected` to get so much in the years not yet
// decided.
pub data Others { bounds: List<Priced> = [], expected: Cents = [0; years] }

// The most that they could score.
pub fn Others.score_with(self, cents: Cents) -> Int {
  var least: F64? = none
  for priced in @bounds {
    var bound = priced.bound
    for year, price in priced.prices { bound += price * F64(cents[year]) }
    least = min(bound, least else bound)
  }

  (least else return 0).floor().to_int() else panic("a bound is about as large as a score")
}

// A way to reach a state. No plan that begins this way scores more than `bound`. Both that and
// `score` include what any others could score with `left`.
data Partial { state: State, score: Int, spent: Int, left: Cents, bound: F64, link: Link }

// The latest choice, and the position of the partial plan that it extends.
data Link { parent: Size, choice: Choice }

// `better` has each road's choices. If the search `is_complete`, no plan beats those, or if there
// are none, the score that it was given.
pub data Found { better: List<Choices>?, is_complete: Bool }

// Looks for a plan that scores more than `to_beat`. If a step has more than `width` states, only
// the most promising are kept. With `others`, the scores and bounds are only estimates, so even a
// complete search may miss the best.
pub fn search(
  task: Problem,
  priced: Priced,
  to_beat: Int,
  width: Size,
  others: Others = Others {},
) -> Found {
  require task.roads.size <= max_roads, task.first_year == 0

  outlooks = task.roads.map(road => Outlook(task, priced.prices, road))
  idle_steps = List.filled_by(task.roads.size, at => outlooks[at].idle_steps(task, task.roads[at]))
  var partials: List<Partial> = [
    Partial {
      state: State { ages: [untreated; max_roads], spent_this_year: 0 },
      score: others.score_with(others.expected),
      spent: 0,
      left: others.expected,
      bound: priced.bound + F64(others.score_with(others.expected)),
      link: Link { parent: 0, choice: none },
    },
  ]

  var links = List<List<Link>>(), is_complete = true
  for year in 0..years {
    for at in 0..task.roads.size {
      // Scores are whole numbers, so half a point leaves room for the floats' errors.
      turn = Turn {
        year,
        at,
        price: priced.prices[year],
        least_bound: F64(to_beat) + 0.5,
        others: copy others,
      }

      partials = turn.extend(partials, task, outlooks[at], idle_steps[at])
      if partials.size > width {
        partials.sort_by(partial => -partial.bound)
        partials.truncate(width)
        is_complete = false
      }

      links.push(partials.map(partial => partial.link))
    }
  }

  best = partials.find_max_by(partial => (partial.score, -partial.spent))
  if best is some(last) and partials[last].score > to_beat {
    return Found { better: trace_back(links, last, task.roads.size), is_complete }
  }

  Found { better: none, is_complete }
}

// The decision for the road `at` in one year.
data Turn { year: Year, at: Size, price: F64, least_bound: F64, others: Others }

fn Turn.extend(
  self,
  partials: [Partial],
  task: Problem,
  ahead: Outlook,
  idle_steps: Steps,
) -> List<Partial> {
  road = task.roads[@at]
  curve = task.curves[road.curve]
  var next = Frontier {}
  for parent, partial in partials {
    age = partial.state.ages[@at]
    steps = if age == untreated { idle_steps } else { ahead.by_age[age] }
    condition = if age == untreated { road.idle[@year] } else { curve.at(age) }

    // The bound counted on the road's best step, and falls by whatever a choice gives up.
    others_bound = partial.bound - F64(road.area) * steps[@year].worth

    if ahead.jobs[@year] is some(job) {
      if job.is_open_at(condition) {
        @keep(
          edit next,
          task,
          @treat(task, partial, Link { parent, choice: none }, job, others_bound),
        )
      }

      continue
    }

    var left_alone = Partial { ..partial, link: Link { parent, choice: none } }
    var later = idle_steps[@year + 1].worth
    if age != untreated {
      left_alone.state.ages[@at] = u8(next_age(curve, age))
      later = ahead.by_age[next_age(curve, age)][@year + 1].worth
    }

    left_alone.score += road.area * condition
    left_alone.bound = others_bound + F64(road.area) * (F64(condition) + later)
    @keep(edit next, task, left_alone)

    for offer in ahead.offers[@year] {
      if not offer.is_open_at(condition) { continue }
      link = Link { parent, choice: offer.treatment }
      @keep(edit next, task, @treat(task, partial, link, offer, others_bound))
    }
  }

  take next.partials
}

// Extends a partial plan by a job, or by the work that `link` chooses.
fn Turn.treat(
  self,
  task: Problem,
  partial: Partial,
  link: Link,
  work: Offer,
  others_bound: F64,
) -> Partial {
  road = task.roads[@at]
  curve = task.curves[road.curve]
  reset_age = task.treatments[work.treatment].reset_age
  cost = task.cost(road, link.choice)
  var treated = Partial { ..partial, link }
  treated.state.ages[@at] = u8(next_age(curve, reset_age))
  treated.state.spent_this_year += cost
  treated.spent += cost
  treated.score += road.area * curve.at(reset_age)
  treated.bound = others_bound + F64(road.area) * work.worth
  treated
}

fn Turn.keep(self, edit next: Frontier, task: Problem, reached: Partial) {
  var partial = reached
  unspent = task.budgets[@year] - partial.state.spent_this_year
  if unspent < 0 { return }
  if @at == task.roads.size - 1 {
    // The year ends, and what's left of its budget is lost, or goes to the others.
    partial.left[@year] = unspent
    gain = @others.score_with(partial.left) - @others.score_with(reached.left)
    partial.score += gain
    partial.bound += F64(gain) - @price * F64(unspent)
    partial.state.spent_this_year = 0
  }

  if partial.bound >= @least_bound { next.add(partial) }
}

// The best way found to each state. Of two that score the same, that's the cheaper.
type Frontier { partials: List<Partial> = [], positions: Map<State, Size> = Map() }

fn Frontier.add(edit self, partial: Partial) {
  at = @positions.get_or_insert(partial.state, @partials.size)
  if at == @partials.size {
    @partials.push(partial)
  } else if (partial.score, -partial.spent) > (@partials[at].score, -@partials[at].spent) {
    @partials[at] = partial
  }
}

fn trace_back(links: [List<Link>], last: Size, road_count: Size) -> List<Choices> {
  var chosen: List<Choices> = List.filled(road_count, [none; years]), position = last
  for turn, of_turn in reverse links {
    chosen[turn % road_count][turn / road_count] = of_turn[position].choice
    position = of_turn[position].parent
  }

  chosen
}
