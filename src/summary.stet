// The figures by which planners compare plans.
import json { Json }
import ./pavement { Money, Year, years }
import ./plans { Plan }

pub type Mean = Decimal(2)

// A mean is weighted by area, so an empty inventory has none.
pub data YearSummary is Json {
  year: Int,
  spent: Money,
  segments_treated: Int,
  mean_condition: Mean?,
}

pub data Summary is Json {
  score: Int,
  upper_bound: Int,
  untreated_score: Int,
  mean_condition: Mean?,
  years: List<YearSummary>,
}

pub fn Summary.of(plan: Plan, upper_bound: Int) -> Summary {
  claim result.score == plan.score
  claim result.years.size == years
  claim every year in 0..years {
    result.years[year].spent.units == plan.spent_cents[year] <= plan.budgets[year].units
  }

  area = plan.entries.sum(entry => entry.segment.area_m2)
  var points = [0; years]
  for entry in plan.entries {
    for year, condition in entry.segment.project(entry.schedule).after {
      points[year] += entry.segment.area_m2 * condition
    }
  }

  Summary {
    score: plan.score,
    upper_bound,
    untreated_score: plan.entries.sum(entry => entry.untreated_score()),
    mean_condition: mean(plan.score, area * years),
    years: List.filled_by(years, year => YearSummary {
      year: year + 1,
      spent: Money.units(plan.spent_cents[year]),
      segments_treated: plan.entries.count(entry => entry.schedule[year] is not none),
      mean_condition: mean(points[year], area),
    }),
  }
}

fn mean(points: Int, weight: Int) -> Mean? {
  if weight == 0 { none } else { Mean.from_ratio(points, weight, :half_up) }
}
