// Networks that are drawn at random, and what the tests expect of any of them.
import random
import ../pavement { Condition, Curve, Money, Segment, Treatment, years }
import ../plans { Budget, Budgets }
import ../samples { held, only_for, promised, treatment }
import ./models { ModelRoad, left_alone }
import ./planner { Solution, full_width, solve }

pub data Drawn { segments: List<Segment>, treatments: List<Frozen<Treatment>>, budgets: Budgets }

pub fn random_curve(edit rng: random.Rng, name: Str) -> Frozen<Curve> {
  conditions: List<Condition> = List.filled_by(rng.between(1, 12), _ => rng.below(101))
  Frozen.of(Curve { pavement_type: name, conditions: conditions.sorted().reversed() })
}

// Areas and costs come from so few values that many tie, and some treatments are free. Their units
// are the smallest or about the largest allowed, where the floats' errors are greatest.
pub fn draw_network(edit rng: random.Rng, size: Size, funded_years: Size = years) -> Drawn {
  area_unit = if rng.chance(0.5) { 1 } else { 3_333_333 }
  cost_unit = if rng.chance(0.5) { 1 } else { 3_999_999 }
  curves = [random_curve(edit rng, "a"), random_curve(edit rng, "b")]
  segments = List.filled_by(size, number => Segment {
    name: "road {number}",
    area_m2: area_unit * rng.between(1, 3),
    condition: rng.below(101),
    age: rng.below(8),
    curve: curves[rng.below(2)],
  })

  treatments = List.filled_by(3, number => {
    (cost, low) = (Money.units(cost_unit * rng.below(4)), rng.below(60))
    treatment("work {number}", cost, low, rng.between(low, 100), rng.below(6))
  })

  var budgets: Budgets = [0.00; years]
  for year in rng.sample(List.filled_by(years, year => year), funded_years) {
    budgets[year] = Money.units(area_unit * cost_unit * rng.between(1, 7))
  }

  Drawn { segments, treatments, budgets }
}

// Holds some of the segments for some years, and commits jobs that keep the rules by themselves.
// Their cost is added to the budgets, so the same years have money to spare.
pub fn Drawn.decide(edit self, edit rng: random.Rng) {
  for edit segment in @segments {
    for _ in 0..rng.below(3) {
      from = rng.below(years)
      segment = held(copy segment, from, rng.between(from, min(from + 3, years - 1)))
    }

    model = ModelRoad.of(segment)
    untreated = left_alone(segment)
    for _ in 0..rng.below(6) {
      (year, job) = (rng.below(years), @treatments[rng.below(@treatments.size)])
      if segment.is_held[year] or segment.committed[year] is not none { continue }
      tried = promised(copy segment, year, job)
      budget = Budget.of(@budgets[year] + job.cost_per_m2 * segment.area_m2) else continue
      if model.score_with(tried.committed) is some(score) and score >= untreated {
        (segment, @budgets[year]) = (tried, budget)
      }
    }
  }
}

// The drawn segments are of the types a and b. Call this before `decide`.
pub fn Drawn.limit_types(edit self, edit rng: random.Rng) {
  lists: List<List<Text>> = [["a"], ["b"], ["a", "b"], ["b", "c"], ["c"]]
  for edit work in @treatments {
    if rng.chance(0.8) { work = only_for(lists[rng.below(lists.size)], work) }
  }
}

// What a plan has to keep to, besides its budgets. Half of those with `types` have decisions too.
pub type Limits = nothing | decisions | types

pub fn Drawn.add_limits(edit self, limits: Limits, edit rng: random.Rng) {
  match limits {
    :nothing => {}
    :decisions => @decide(edit rng)
    :types => {
      @limit_types(edit rng)
      if rng.chance(0.5) { @decide(edit rng) }
    }
  }
}

pub fn Drawn.solve(self, width: Size = full_width) -> Solution {
  solve(copy @segments, copy @treatments, @budgets, width)
}

pub fn expect_honest(solution: Solution, best: Int) {
  expect solution.plan.score <= best <= solution.upper_bound
}

pub fn expect_order_is_ignored(take network: Drawn, edit rng: random.Rng) {
  first = network.solve()
  rng.shuffle(edit network.segments)
  rng.shuffle(edit network.treatments)
  again = network.solve()
  expect again.plan.entries == first.plan.entries and again.upper_bound == first.upper_bound
}
