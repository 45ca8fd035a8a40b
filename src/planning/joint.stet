// Dynamic programming for a few roads together, under real budgets. It decides one road in one year
// at a time. Money doesn't carry over, so all that matters about the past is each road's age and
// what's been spent this year, and of the ways to reach such a state only the best is kept.
//
// Two searches use it. `search_exactly` knows every road that shares the money, so it can show that
// a plan is the best. `guess` also counts an estimate for roads outside it, and can show nothing.
import ../pavement { Year, years }
import ./outlook { Offer, Outlook, Steps }
import ./outsiders { Outsiders }
import ./pricing { Priced }
import ./problem { Cents, Choice, Choices, Problem, next_age }

pub const max_roads = 16

// ## The two searches

// `better` has each road's choices. If the search `is_complete`, no plan beats those, or if there
// are none, the score that it was given.
pub data Found { better: List<Choices>?, is_complete: Bool }

// Looks for a plan that scores more than `to_beat`. If a step has more than `width` states, only
// the most promising are kept, and the search isn't complete.
pub fn search_exactly(task: Problem, priced: Priced, to_beat: Int, width: Size) -> Found {
  explored = explore(task, priced, Outsiders(), to_beat, width)
  Found { better: explored.best, is_complete: not explored.was_cut_short }
}

// Returns work that looks good for the roads and the outsiders together. It may miss the best at
// any width, since two ways to reach a state can leave the outsiders different money.
pub fn guess(task: Problem, priced: Priced, outsiders: Outsiders, width: Size) -> List<Choices>? {
  // An estimate can rise as later years are decided, so a low one is no reason to give up on a
  // partial plan. No plan is rated under 0, so any beats this.
  below_any_rating = -1
  explore(task, priced, outsiders, to_beat: below_any_rating, width).best
}

// ## What they share

// The age of a road that hasn't been treated.
const untreated: u8 = 255

data State { ages: [u8; max_roads], spent_this_year: Int }

// A way to reach a state. It's *rated* by its score plus the outsiders' estimate. With no
// outsiders, its rating is a true score, and its `promise` is a true bound.
data Partial {
  state: State,
  spent: Int,
  score: Int,     // That of the searched roads, so far.
  left: Cents,    // The outsiders' money.
  estimate: Int,  // What they might score with it.
  promise: F64,   // The highest rating that it could end with, if that estimate held.
  link: Link,
}

fn Partial.rating(self) -> Int { @score + @estimate }

// Of two with the same rating, the cheaper is better.
fn Partial.rank(self) -> (Int, Int) { (@rating(), -@spent) }

// The latest choice, and the position of the partial plan that it extends.
data Link { parent: Size, choice: Choice }

// `best` is the best-rated plan that was reached, if that's over the rating to beat.
data Explored { best: List<Choices>?, was_cut_short: Bool }

fn explore(
  task: Problem,
  priced: Priced,
  outsiders: Outsiders,
  to_beat: Int,
  width: Size,
) -> Explored {
  require task.roads.size <= max_roads, task.first_year == 0

  outlooks = task.roads.map(road => Outlook(task, priced.prices, road))
  idle_steps = List.filled_by(task.roads.size, at => outlooks[at].idle_steps(task, task.roads[at]))
  estimate = outsiders.estimate(outsiders.expected)
  var partials: List<Partial> = [
    Partial {
      state: State { ages: [untreated; max_roads], spent_this_year: 0 },
      spent: 0,
      score: 0,
      left: outsiders.expected,
      estimate,
      promise: priced.bound + F64(estimate),
      link: Link { parent: 0, choice: none },
    },
  ]

  var links = List<List<Link>>(), was_cut_short = false
  for year in 0..years {
    for at in 0..task.roads.size {
      // Ratings are whole numbers, so half a point leaves room for the floats' errors.
      turn = Turn {
        year,
        at,
        price: priced.prices[year],
        least_promise: F64(to_beat) + 0.5,
        outsiders: copy outsiders,
      }

      partials = turn.extend(partials, task, outlooks[at], idle_steps[at])
      if partials.size > width {
        partials.sort_by(partial => -partial.promise)
        partials.truncate(width)
        was_cut_short = true
      }

      links.push(partials.map(partial => partial.link))
    }
  }

  best = partials.find_max_by(partial => partial.rank())
  if best is some(last) and partials[last].rating() > to_beat {
    return Explored { best: trace_back(links, last, task.roads.size), was_cut_short }
  }

  Explored { best: none, was_cut_short }
}

// The decision for the road `at` in one year.
data Turn { year: Year, at: Size, price: F64, least_promise: F64, outsiders: Outsiders }

fn Turn.extend(
  self,
  partials: [Partial],
  task: Problem,
  ahead: Outlook,
  idle_steps: Steps,
) -> List<Partial> {
  road = task.roads[@at]
  curve = task.curves[road.curve]
  var next = Frontier {}
  for parent, partial in partials {
    age = partial.state.ages[@at]
    steps = if age == untreated { idle_steps } else { ahead.by_age[age] }
    condition = if age == untreated { road.idle[@year] } else { curve.at(age) }

    // The promise counted on this road's best step. Each choice adds its own worth in place of
    // that.
    without_road = partial.promise - F64(road.area) * steps[@year].worth

    if ahead.jobs[@year] is some(job) {
      if job.is_open_at(condition) {
        @keep(
          edit next,
          task,
          @treat(task, partial, Link { parent, choice: none }, job, without_road),
        )
      }

      continue
    }

    var left_alone = Partial { ..partial, link: Link { parent, choice: none } }
    var later = idle_steps[@year + 1].worth
    if age != untreated {
      left_alone.state.ages[@at] = u8(next_age(curve, age))
      later = ahead.by_age[next_age(curve, age)][@year + 1].worth
    }

    left_alone.score += road.area * condition
    left_alone.promise = without_road + F64(road.area) * (F64(condition) + later)
    @keep(edit next, task, left_alone)

    for offer in ahead.offers[@year] {
      if not offer.is_open_at(condition) { continue }
      link = Link { parent, choice: offer.treatment }
      @keep(edit next, task, @treat(task, partial, link, offer, without_road))
    }
  }

  take next.partials
}

// Extends a partial plan by a job, or by the work that `link` chooses. `without_road` is its
// promise apart from this road's remaining years.
fn Turn.treat(
  self,
  task: Problem,
  partial: Partial,
  link: Link,
  work: Offer,
  without_road: F64,
) -> Partial {
  road = task.roads[@at]
  curve = task.curves[road.curve]
  reset_age = task.treatments[work.treatment].reset_age
  cost = task.cost(road, link.choice)
  var treated = Partial { ..partial, link }
  treated.state.ages[@at] = u8(next_age(curve, reset_age))
  treated.state.spent_this_year += cost
  treated.spent += cost
  treated.score += road.area * curve.at(reset_age)
  treated.promise = without_road + F64(road.area) * work.worth
  treated
}

fn Turn.keep(self, edit next: Frontier, task: Problem, reached: Partial) {
  var partial = reached
  unspent = task.budgets[@year] - partial.state.spent_this_year
  if unspent < 0 { return }
  if @at == task.roads.size - 1 {
    // The year ends, and what's left of its budget is lost, or goes to the outsiders.
    partial.left[@year] = unspent
    partial.estimate = @outsiders.estimate(partial.left)
    partial.promise += F64(partial.estimate - reached.estimate) - @price * F64(unspent)
    partial.state.spent_this_year = 0
  }

  if partial.promise >= @least_promise { next.add(partial) }
}

// The best way found to each state.
type Frontier { partials: List<Partial> = [], positions: Map<State, Size> = Map() }

fn Frontier.add(edit self, partial: Partial) {
  at = @positions.get_or_insert(partial.state, @partials.size)
  if at == @partials.size {
    @partials.push(partial)
  } else if partial.rank() > @partials[at].rank() {
    @partials[at] = partial
  }
}

fn trace_back(links: [List<Link>], last: Size, road_count: Size) -> List<Choices> {
  var chosen: List<Choices> = List.filled(road_count, [none; years]), position = last
  for turn, of_turn in reverse links {
    chosen[turn % road_count][turn / road_count] = of_turn[position].choice
    position = of_turn[position].parent
  }

  chosen
}
