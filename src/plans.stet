// A plan that keeps the rules. Whatever proposes the work, this module decides whether it stands,
// and works out the figures that planners see.
import ./pavement {
  Condition, Money, Schedule, Segment, Treatment, Year, condition_before, condition_in,
  is_meant_for, untreated_condition, years,
}

pub type Budget = Money where 0 <= it <= 1_000_000_000_000
pub type Budgets = [Budget; years]

pub data Entry { segment: Segment, schedule: Schedule }

// The segment with its committed jobs, and no other work.
pub fn Entry.as_committed(segment: Segment) -> Entry {
  Entry { segment, schedule: segment.committed }
}

pub fn Entry.cents_in(self, year: Year) -> Int {
  claim result == cost_of(self, year)

  @segment.cents_for(@schedule[year] else return 0)
}

// Its part of the score, which is its area times the sum of its conditions.
pub fn Entry.score(self) -> Int {
  claim result == score_of(self)

  after = @segment.project(@schedule).after
  var points = 0
  for year in 0..years { points += after[year] }

  @segment.area_m2 * points
}

pub fn Entry.untreated_score(self) -> Int {
  claim result == untreated_score_of(self)

  var points = 0
  for year in 0..years { points += @segment.untreated_in(year) }

  @segment.area_m2 * points
}

pub fn Entry.is_in_range(self) -> Bool {
  claim result == keeps_ranges(self)

  before = @segment.project(@schedule).before
  for year in 0..years {
    if @schedule[year] is some(treatment) and not treatment.is_allowed_at(before[year]) {
      return false
    }
  }

  true
}

fn Entry.suits_pavement(self) -> Bool {
  claim result == keeps_types(self)

  for choice in @schedule {
    if choice is some(treatment) and not treatment.is_for(@segment.curve.pavement_type) {
      return false
    }
  }

  true
}

fn Entry.is_as_decided(self) -> Bool {
  claim result == keeps_decisions(self)

  for year, choice in @schedule {
    if @segment.committed[year] is not none and choice != @segment.committed[year] { return false }
    if @segment.is_held[year] and choice is not none { return false }
  }

  true
}

pub type Plan {
  pub readonly entries: List<Entry>,
  pub readonly budgets: Budgets,
  pub readonly spent_cents: [Int; years],
  pub readonly score: Int,
}
  // Each year's work is paid for from that year's budget alone.
  claim every year in 0..years { @spent_cents[year] == spending(@entries, year) }
  claim every year in 0..years { spending(@entries, year) <= @budgets[year].units }
  claim every entry in @entries { keeps_ranges(entry) }
  claim every entry in @entries { keeps_types(entry) }
  claim every entry in @entries { keeps_decisions(entry) }
  claim @score == @entries.sum(entry => score_of(entry))
  claim every entry in @entries { score_of(entry) >= untreated_score_of(entry) }

pub type BrokenRule =
  | over_budget
  | out_of_range
  | wrong_pavement_type
  | worse_than_no_work
  | not_as_decided

pub fn Plan.new(take entries: List<Entry>, budgets: Budgets) -> Plan {
  claim succeeds == keeps_rules(old entries, budgets)
  claim if succeeds {
    identical(result.entries, old entries) and result.budgets == budgets
  }

  if not entries.all(entry => entry.is_as_decided()) { fail BrokenRule.not_as_decided }
  if not entries.all(entry => entry.suits_pavement()) { fail BrokenRule.wrong_pavement_type }
  if not entries.all(entry => entry.is_in_range()) { fail BrokenRule.out_of_range }
  if entries.any(entry => entry.score() < entry.untreated_score()) {
    fail BrokenRule.worse_than_no_work
  }

  var spent_cents = [0; years]
  for year in 0..years {
    spent_cents[year] = cents_within(entries, year, budgets[year]) else fail BrokenRule.over_budget
  }

  score = entries.sum(entry => entry.score())
  Plan { entries, budgets, spent_cents, score }
}

pub fn Plan.committed_cents_in(self, year: Year) -> Int {
  claim result == committed_spending(@entries, year)
  claim 0 <= result <= @spent_cents[year]

  @entries.sum(entry => entry.segment.committed_cents_in(year))
}

// Returns the year's spending, or none if it's over the budget.
fn cents_within(entries: [Entry], year: Year, budget: Budget) -> Int? {
  claim (result is none) == (spending(entries, year) > budget.units)
  claim if result is some(cents) { cents == spending(entries, year) }

  total = entries.sum(entry => i128(entry.cents_in(year)))
  if total > budget.units { none } else { Int(total) }
}

// A plan counts on no gain, and spends nothing, on a segment that no contract could be let for.
pub proof fn counts_on_no_false_gain(plan: Plan, entry: Entry, treatments: [Frozen<Treatment>]) {
  require plan.entries.has(entry), uses_only(entry, treatments)
  require every treatment in treatments { not is_meant_for(treatment, entry.segment) }
  claim score_of(entry) == untreated_score_of(entry)
  claim every year in 0..years { entry.cents_in(year) == 0 }
}

// ## The rules, as claims state them

spec fn cost_of(entry: Entry, year: Int) -> Int {
  if not (0 <= year < years) { return 0 }
  treatment = entry.schedule[year] else return 0
  treatment.cost_per_m2.units * entry.segment.area_m2
}

spec fn spending(entries: [Entry], year: Int) -> Int { entries.sum(entry => cost_of(entry, year)) }

pub spec fn committed_spending(entries: [Entry], year: Int) -> Int {
  entries.sum(entry => cost_of(Entry { ..entry, schedule: entry.segment.committed }, year))
}

pub spec fn score_of(entry: Entry) -> Int {
  claim 0 <= result <= 100 * years * entry.segment.area_m2

  entry.segment.area_m2
    * range_list(0, years).sum(year => condition_in(entry.segment, entry.schedule, year))
}

pub spec fn untreated_score_of(entry: Entry) -> Int {
  entry.segment.area_m2 * range_list(0, years).sum(year => untreated_condition(entry.segment, year))
}

pub spec fn uses_only(entry: Entry, treatments: [Frozen<Treatment>]) -> Bool {
  every year in 0..years {
    if entry.schedule[year] is some(treatment) { treatments.has(treatment) }
  }
}

pub spec fn keeps_ranges(entry: Entry) -> Bool {
  every year in 0..years {
    if entry.schedule[year] is some(treatment) {
      treatment.min_condition
        <= condition_before(entry.segment, entry.schedule, year)
        <= treatment.max_condition
    }
  }
}

pub spec fn keeps_types(entry: Entry) -> Bool {
  every year in 0..years {
    if entry.schedule[year] is some(treatment) { is_meant_for(treatment, entry.segment) }
  }
}

// Every committed job is done in its year, and there's no work within a hold.
pub spec fn keeps_decisions(entry: Entry) -> Bool {
  every year in 0..years {
    (if entry.segment.committed[year] is some(job) { entry.schedule[year] == job })
      and if entry.segment.is_held[year] { entry.schedule[year] is none }
  }
}

pub spec fn keeps_rules(entries: [Entry], budgets: Budgets) -> Bool {
  (every year in 0..years { spending(entries, year) <= budgets[year].units })
    and every entry in entries {
      keeps_ranges(entry)
        and keeps_types(entry)
        and keeps_decisions(entry)
        and score_of(entry) >= untreated_score_of(entry)
    }
}
