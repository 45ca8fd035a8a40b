// The last steps of planning, which drop work that gains nothing and spend the money that's left.
// Unlike the searches they're proved, so a plan has these qualities whatever was proposed.
import ../pavement { Treatment, Year, years }
import ../plans { Entry, Plan, keeps_ranges, score_of, uses_only }
import ./problem { Cents }

// ## Waste

// Drops added work that gains nothing, as when it prepared for a treatment that then wasn't funded.
pub fn without_waste(take entry: Entry) -> Entry {
  claim has_no_waste(result)
  claim result.segment == old entry.segment
  claim every year in 0..years {
    result.schedule[year] is none or result.schedule[year] == old entry.schedule[year]
  }

  if entry.score() <= Entry.as_committed(entry.segment).score() {
    for year in 0..years {
      if entry.segment.committed[year] is none { entry.schedule[year] = none }
    }
  }

  while wasted_year(entry) is some(year) { entry.schedule[year] = none }
  entry
}

fn wasted_year(entry: Entry) -> Year? {
  claim if result is some(year) { can_drop(entry, year) } else { has_no_waste(entry) }

  for year in reverse 0..years {
    if entry.schedule[year] is none or entry.segment.committed[year] is not none { continue }
    var fewer = copy entry
    fewer.schedule[year] = none
    if fewer.score() >= entry.score() and fewer.is_in_range() { return year }
  }

  none
}

// ## Money that's left over

// Spends what the searches left on single treatments, the best buys first, until none would help.
// One may make earlier work a waste, whose money is then free too. Each round raises the score.
pub fn top_up(take plan: Plan, treatments: [Frozen<Treatment>]) -> Plan {
  proved require is_tidy(plan.entries, treatments)
  claim if succeeds {
    is_tidy(result.entries, treatments) and result.budgets == old plan.budgets
  }

  claim if succeeds { has_same_segments(result.entries, old plan.entries) }
  claim if succeeds { leaves_nothing_out(result, treatments) }

  loop {
    var unspent = [0; years]
    for year in 0..years {
      unspent[year] = plan.budgets[year].units - plan.spent_cents[year]
    }

    var wanted = List<(Size, Addition)>()
    for at, entry in plan.entries {
      invariant if wanted.is_empty() {
        every done in plan.entries[..at] { has_no_addition(done, treatments, unspent) }
      }

      wanted.push((at, best_addition(entry, treatments, unspent) else continue))
    }

    if wanted.is_empty() { return plan }
    wanted.sort_by(((_, addition)) => -F64(addition.gain) / F64(max(addition.cents, 1)))
    var entries = copy plan.entries
    for (at, addition) in wanted {
      invariant is_tidy(entries, treatments) and has_same_segments(entries, plan.entries)

      if addition.cents > unspent[addition.year] { continue }
      unspent[addition.year] -= addition.cents
      var more = copy entries[at]
      more.schedule[addition.year] = treatments[addition.treatment]
      entries[at] = without_waste(more)
    }

    plan = Plan(entries, plan.budgets)
  }
}

data Addition { year: Year, treatment: Size, cents: Int, gain: Int }

// The one treatment that would raise the entry's score most, if any would.
fn best_addition(entry: Entry, treatments: [Frozen<Treatment>], unspent: Cents) -> Addition? {
  claim if result is none { has_no_addition(entry, treatments, unspent) }

  (score, before) = (entry.score(), entry.segment.project(entry.schedule).before)
  var best: Addition? = none, more = copy entry
  for year in 0..years {
    invariant more == entry
    invariant if best is none {
      every done in 0..year {
        every treatment in treatments { not can_add(entry, done, treatment, unspent[done]) }
      }
    }

    if entry.schedule[year] is not none or entry.segment.is_held[year] { continue }
    for at, treatment in treatments {
      invariant if best is none {
        every done in treatments[..at] { not can_add(entry, year, done, unspent[year]) }
      }

      cents = entry.segment.cents_for(treatment)
      if cents > unspent[year] or not treatment.is_allowed_at(before[year]) { continue }
      more.schedule[year] = treatment
      gain = more.score() - score
      if gain > (best?.gain else 0)
          and more.is_in_range()
          and treatment.is_for(entry.segment.curve.pavement_type) {
        best = Addition { year, treatment: at, cents, gain }
      }

      more.schedule[year] = none
    }
  }

  best
}

// ## The rules, as claims state them

pub spec fn has_no_waste(entry: Entry) -> Bool {
  every year in 0..years { not can_drop(entry, year) }
}

spec fn can_drop(entry: Entry, year: Year) -> Bool {
  var rest = entry
  rest.schedule[year] = none
  entry.schedule[year] is not none
    and entry.segment.committed[year] is none
    and score_of(rest) >= score_of(entry)
    and keeps_ranges(rest)
}

// No one treatment could be added with the money that's left, keep the rules and raise the score.
pub spec fn leaves_nothing_out(plan: Plan, treatments: [Frozen<Treatment>]) -> Bool {
  every entry in plan.entries {
    every year in 0..years {
      every treatment in treatments {
        not can_add(entry, year, treatment, plan.budgets[year].units - plan.spent_cents[year])
      }
    }
  }
}

spec fn has_no_addition(entry: Entry, treatments: [Frozen<Treatment>], unspent: Cents) -> Bool {
  every year in 0..years {
    every treatment in treatments { not can_add(entry, year, treatment, unspent[year]) }
  }
}

spec fn can_add(entry: Entry, year: Year, treatment: Frozen<Treatment>, unspent: Int) -> Bool {
  var more = entry
  more.schedule[year] = treatment
  entry.schedule[year] is none
    and treatment.cost_per_m2.units * entry.segment.area_m2 <= unspent
    and score_of(more) > score_of(entry)
    and keeps_ranges(more)
    and plans.keeps_types(more)
    and plans.keeps_decisions(more)
}

pub spec fn is_tidy(entries: [Entry], treatments: [Frozen<Treatment>]) -> Bool {
  every entry in entries { uses_only(entry, treatments) and has_no_waste(entry) }
}

spec fn has_same_segments(entries: [Entry], others: [Entry]) -> Bool {
  entries.size == others.size
    and every at in 0..entries.size { entries[at].segment == others[at].segment }
}
