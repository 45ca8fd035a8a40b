// The figures by which planners compare plans.
import json { Json }
import ./pavement { Money, Year, condition_in, years }
import ./plans { Entry, Plan, untreated_score_of }

pub type Mean = Decimal(2)

// A mean is weighted by area, so an empty inventory has none.
pub data YearSummary is Json {
  year: Int,
  spent: Money,
  committed: Money,  // The part of `spent` that went on committed jobs.
  segments_treated: Int,
  mean_condition: Mean?,
}

pub data Summary is Json {
  score: Int,
  upper_bound: Int,
  untreated_score: Int,
  mean_condition: Mean?,
  years: List<YearSummary>,
}

pub fn Summary.of(plan: Plan, upper_bound: Int) -> Summary {
  claim result.score == plan.score and result.upper_bound == upper_bound
  claim result.untreated_score == plan.entries.sum(entry => untreated_score_of(entry))
  claim is_mean(result.mean_condition, plan.score, total_area(plan.entries) * years)
  claim result.years.size == years
  claim every year in 0..years {
    result.years[year].spent.units == plan.spent_cents[year] <= plan.budgets[year].units
  }

  claim every year in 0..years {
    result.years[year].committed.units == plans.committed_spending(plan.entries, year)
  }

  claim every year in 0..years {
    0 <= result.years[year].committed <= result.years[year].spent
  }

  claim every year in 0..years {
    result.years[year].year == year + 1
      and result.years[year].segments_treated
        == plan.entries.count(entry => entry.schedule[year] is not none)
  }

  claim every year in 0..years {
    is_mean(
      result.years[year].mean_condition,
      points_in(plan.entries, year),
      total_area(plan.entries),
    )
  }

  // No plan looks worse than doing nothing, and no mean is off the scale.
  claim result.untreated_score <= result.score
  claim is_on_scale(result.mean_condition)
  claim every year in 0..years { is_on_scale(result.years[year].mean_condition) }

  area = plan.entries.sum(entry => entry.segment.area_m2)
  var points = [0; years]
  for at, entry in plan.entries {
    invariant every year in 0..years { points[year] == points_in(plan.entries[..at], year) }
    invariant every year in 0..years { 0 <= points[year] <= 100 * total_area(plan.entries[..at]) }

    for year, condition in entry.segment.project(entry.schedule).after {
      points[year] += entry.segment.area_m2 * condition
    }
  }

  Summary {
    score: plan.score,
    upper_bound,
    untreated_score: plan.entries.sum(entry => entry.untreated_score()),
    mean_condition: mean(plan.score, area * years),
    years: List.filled_by(years, year => YearSummary {
      year: year + 1,
      spent: Money.units(plan.spent_cents[year]),
      committed: Money.units(plan.committed_cents_in(year)),
      segments_treated: plan.entries.count(entry => entry.schedule[year] is not none),
      mean_condition: mean(points[year], area),
    }),
  }
}

fn mean(points: Int, weight: Int) -> Mean? {
  proved require 0 <= points <= 100 * weight
  claim is_mean(result, points, weight)
  claim is_on_scale(result)

  if weight == 0 { none } else { Mean.from_ratio(points, weight, :half_up) }
}

// ## The figures, as claims state them

spec fn total_area(entries: [Entry]) -> Int { entries.sum(entry => entry.segment.area_m2) }

spec fn points_in(entries: [Entry], year: Int) -> Int {
  entries.sum(entry => entry.segment.area_m2 * condition_in(entry.segment, entry.schedule, year))
}

// It's `points / weight` to the nearest hundredth, and a half goes up.
spec fn is_mean(shown: Mean?, points: Int, weight: Int) -> Bool {
  figure = shown else return weight == 0
  (2 * figure.units - 1) * weight <= 200 * points < (2 * figure.units + 1) * weight
}

spec fn is_on_scale(shown: Mean?) -> Bool {
  if shown is some(figure) { 0 <= figure <= 100 }
}
