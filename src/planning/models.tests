// Plain models of planning. They're written from the spec, and call nothing of the planner's.
import ../pavement { Money, Schedule, Segment, Treatment, Year, years }
import ../plans { Entry, Plan }
import ../samples { overlay, schedule }
import ./drawn { Drawn }

// ## One road

pub data ModelRoad {
  pavement_type: Text,
  area: Int,
  condition: Int,
  age: Int,
  curve: List<Int>,
  is_treated: Bool = false,
  lost: Int = 0,
}

pub fn ModelRoad.of(segment: Segment) -> ModelRoad {
  ModelRoad {
    pavement_type: segment.curve.pavement_type,
    area: segment.area_m2,
    condition: segment.condition,
    age: segment.age,
    curve: segment.curve.conditions.map(condition => Int(condition)),
  }
}

fn ModelRoad.may_get(self, work: Treatment) -> Bool {
  listed = work.pavement_types else return true
  listed.any(name => name == @pavement_type)
}

fn ModelRoad.curve_now(self) -> Int { @curve[min(@age, @curve.size - 1)] }

fn ModelRoad.now(self) -> Int {
  if @is_treated { @curve_now() } else { max(@condition - @lost, 0) }
}

fn ModelRoad.a_year_on(self) -> ModelRoad {
  older = ModelRoad { ..self, age: @age + 1 }
  ModelRoad { ..older, lost: @lost + @curve_now() - older.curve_now() }
}

// The road's score with this work, or none if any of it is out of range or for other pavements.
pub fn ModelRoad.score_with(self, work: Schedule) -> Int? {
  var aging = copy self, score = 0
  for choice in work {
    if choice is some(chosen) {
      if not @may_get(chosen) { return none }
      if not (chosen.min_condition <= aging.now() <= chosen.max_condition) { return none }
      aging = ModelRoad { ..aging, age: chosen.reset_age, is_treated: true }
    }

    score += aging.area * aging.now()
    aging = aging.a_year_on()
  }

  score
}

pub fn left_alone(segment: Segment) -> Int {
  ModelRoad.of(segment).score_with(pavement.no_work()) else panic("no work is out of range")
}

// The road's score with one overlay in this year, if that's in range.
fn overlaid_in(segment: Segment, year: Year) -> Int? {
  ModelRoad.of(segment).score_with(schedule([(year, overlay())]))
}

// ## Work that could be dropped or added

pub fn expect_no_waste(entry: Entry) {
  model = ModelRoad.of(entry.segment)
  score = model.score_with(entry.schedule) else panic("the work is in range")
  for year, choice in entry.schedule {
    if choice is none or entry.segment.committed[year] is not none { continue }
    var rest = copy entry.schedule
    rest[year] = none
    if model.score_with(rest) is some(reached) { expect reached < score }
  }
}

// Tries each treatment in each free year of each segment.
pub fn expect_nothing_left_out(plan: Plan, treatments: [Frozen<Treatment>]) {
  for year in 0..years {
    spent = plan.entries.sum(entry => {
      entry.segment.area_m2 * (entry.schedule[year]?.cost_per_m2.units else 0)
    })

    for entry in plan.entries {
      if entry.schedule[year] is not none or entry.segment.is_held[year] { continue }
      model = ModelRoad.of(entry.segment)
      score = model.score_with(entry.schedule) else panic("the work is in range")
      for work in treatments {
        if spent + model.area * work.cost_per_m2.units > plan.budgets[year].units { continue }
        var more = copy entry.schedule
        more[year] = work
        if model.score_with(more) is some(reached) { expect reached <= score }
      }
    }
  }
}

// ## The true best of a small network
// This model tries every schedule.

pub fn best_of_all(network: Drawn) -> Int {
  roads = network.segments.map(each => ModelRoad.of(each))
  budgets = network.budgets.map(budget => Money.units(budget.units))
  best_score(roads, network.treatments, budgets, 0, budgets[0].units)
}

// The best score from the road `at` in the first of these years on, with `left` cents for that
// year.
fn best_score(
  roads: [ModelRoad],
  treatments: [Frozen<Treatment>],
  budgets: [Money],
  at: Size,
  left: Int,
) -> Int {
  if at == roads.size {
    score = roads.sum(each => each.area * each.now())
    if budgets.size == 1 { return score }
    older = roads.map(each => each.a_year_on())
    return score + best_score(older, treatments, budgets[1..], 0, budgets[1].units)
  }

  var best = best_score(roads, treatments, budgets, at + 1, left)
  for offered in treatments {
    if not roads[at].may_get(offered) { continue }
    cost = roads[at].area * offered.cost_per_m2.units
    if cost > left or not (offered.min_condition <= roads[at].now() <= offered.max_condition) {
      continue
    }

    var treated = copy roads
    treated[at] = ModelRoad { ..roads[at], age: offered.reset_age, is_treated: true }
    best = max(best, best_score(treated, treatments, budgets, at + 1, left - cost))
  }

  best
}

// ## The true best of a larger network
// This model decides one road in one year at a time, and merges the ways to reach a position. It
// has no prices and no bounds, and drops nothing else.

// A road has an age from its first treatment until its last year has been decided.
data Position { ages: List<Int?>, cents_left: List<Int> }

// This suits a few roads, however many years have money.
pub fn best_by_years(network: Drawn) -> Int {
  size = network.segments.size
  best_in_order(network, List.filled_by(size * years, turn => (turn % size, turn / size)))
}

// This suits many roads, if few years have money.
pub fn best_by_roads(network: Drawn) -> Int {
  best_in_order(
    network,
    List.filled_by(network.segments.size * years, turn => (turn / years, turn % years)),
  )
}

fn best_in_order(network: Drawn, turns: [(Int, Int)]) -> Int {
  var untreated = network.segments.map(each => ModelRoad.of(each))
  start = Position {
    ages: List.filled(network.segments.size, none),
    cents_left: List.filled_by(years, year => {
      // The jobs are paid for first, so that no position is kept that can't afford them.
      network.budgets[year].units - network.segments.sum(
        each => each.area_m2 * (each.committed[year]?.cost_per_m2.units else 0)
      )
    }),
  }

  var scores = Map.of_pairs([(start, 0)])
  for (at, year) in turns {
    model = untreated[at]
    (last_age, job) = (model.curve.size - 1, network.segments[at].committed[year])
    var next = Map<Position, Int>()
    for position, score in scores {
      before = if position.ages[at] is some(age) { model.curve[age] } else { model.now() }
      var choices = List<(Int?, Int)>()
      if job is none { choices.push((position.ages[at], 0)) }
      for offered in network.treatments {
        if network.segments[at].is_held[year] or (job is not none and job != offered) { continue }
        if not model.may_get(offered) { continue }
        if not (offered.min_condition <= before <= offered.max_condition) { continue }
        cost = if job is none { model.area * offered.cost_per_m2.units } else { 0 }
        choices.push((min(offered.reset_age, last_age), cost))
      }

      for (age, cost) in choices {
        if cost > position.cents_left[year] { continue }
        var moved = copy position
        moved.ages[at] = if year == years - 1 {
          none
        } else {
          age.map(now => min(now + 1, last_age))
        }

        moved.cents_left[year] = if at == network.segments.size - 1 {
          0
        } else {
          moved.cents_left[year] - cost
        }

        reached = score + model.area * (age.map(now => model.curve[now]) else before)
        edit best = next.get_or_insert(moved, reached)
        best = max(best, reached)
      }
    }

    scores = next
    untreated[at] = model.a_year_on()
  }

  scores.values().max() else panic("it's always possible to add nothing")
}

// ## The true best of highways among alike streets

// The true best, if no road can have two overlays. It tries every year for each highway. Alike
// streets then take the years that gain most.
pub fn best_with_one_overlay(highways: [Segment], streets: [Segment], cents: [Int]) -> Int {
  if highways.first() is some(highway) {
    var best = left_alone(highway) + best_with_one_overlay(highways[1..], streets, cents)
    for year in 0..years {
      var left = copy cents
      left[year] -= 2_000 * highway.area_m2
      if left[year] < 0 { continue }
      score = overlaid_in(highway, year) else continue
      best = max(best, score + best_with_one_overlay(highways[1..], streets, left))
    }

    return best
  }

  untreated = left_alone(streets[0])
  var scores = List.filled(streets.size, untreated)
  for year in 0..years {
    room = cents[year] / (2_000 * streets[0].area_m2)
    if room > 0 {
      scores.append(List.filled(room, overlaid_in(streets[0], year) else continue))
    }
  }

  scores.sorted().reversed()[..streets.size].sum()
}
