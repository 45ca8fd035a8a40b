// Judges whether a scenario's jobs and holds can be kept, as if only its jobs were done.
import json { Json }
import ./decided { Calendar, Decided, is_within }
import ./inventory { Network }
import ./pavement {
  Condition, Segment, Treatment, Year, YearNumber, condition_before, is_meant_for, years,
}
import ./plans { Budgets, Entry, Plan, keeps_ranges, keeps_types, score_of, untreated_score_of }

pub type Conflict =
  | unknown_segment(OnSegment)
  | unknown_treatment(OnJob)
  | wrong_pavement_type(OnJob)
  | out_of_range(AtCondition)
  | worse_than_no_work(OnSegment)
  | over_budget(InYear)

pub Conflict is Json { tag = :member("reason") }

pub data OnSegment { segment: Text }
pub data OnJob { segment: Text, year: YearNumber }
pub data AtCondition { segment: Text, year: YearNumber, condition: Condition }
pub data InYear { year: YearNumber, cost: Total }

// The dearest jobs together cost more than a Money can hold. In JSON it looks like one.
pub data Total { cents: i128 }

pub Total is StandIn {
  fn stand_in(self) -> json.Number {
    json.Number.of("{@cents / 100}.{Int(@cents % 100).zero_pad(2)}")
      else panic("no cost is negative")
  }

  fn from_stand_in(take value: json.Number) -> Total? {
    Total { cents: i128.parse(value.source.replace(".", "")) catch _ { return none } }
  }
}

// If it's possible, the network's segments have their jobs and holds.
pub type Verdict = possible(Network) | blocked(List<Conflict>)

// This only fails if the lists clash.
pub fn judge(lists: Decided, take network: Network, budgets: Budgets) -> Verdict {
  claim if succeeds and result is :possible(marked) { carries(marked.segments, lists) }
  claim if succeeds and result is :possible(marked) {
    (every year in 0..years { cost_in(marked.segments, year) <= budgets[year].units })
      and every job in lists.committed {
        any segment in marked.segments { segment.name == job.segment and is_sound(segment) }
      }
  }

  claim if succeeds and result is :blocked(found) { not found.is_empty() }

  calendars = lists.by_segment()
  for edit segment in network.segments {
    mark(edit segment, calendars.get(segment.name) else continue, network.treatments)
  }

  prove every segment in network.segments {
    if calendars.get(segment.name) is some(calendar) {
      is_marked(segment, calendar, network.treatments)
    }
  }

  found =
    segment_conflicts(calendars, network.segments) + budget_conflicts(network.segments, budgets)
  if found.is_empty() { :possible(network) } else { :blocked(found) }
}

// A job whose treatment doesn't exist is left out.
fn mark(edit segment: Segment, calendar: Calendar, treatments: [Frozen<Treatment>]) {
  claim is_marked(segment, calendar, treatments)
  claim segment == Segment { ..old segment, committed: segment.committed, is_held: segment.is_held }

  segment.is_held = calendar.is_held
  for year, wanted in calendar.treatments {
    segment.committed[year] = copy treatments.first_where(treatment => wanted == treatment.name)
  }
}

fn segment_conflicts(calendars: Map<Text, Calendar>, segments: [Segment]) -> List<Conflict> {
  proved require every segment in segments {
    if calendars.get(segment.name) is some(calendar) { has_no_other_jobs(segment, calendar) }
  }

  claim if result.is_empty() {
    every name, calendar in calendars { has_no_problem(name, calendar, segments) }
  }

  claim every conflict in result {
    any name, calendar in calendars { is_problem_of(conflict, name, calendar, segments) }
  }

  var positions = Map<Text, Size>()
  for at, segment in segments {
    invariant every name, position in positions {
      position < at and segments[position].name == name
    }

    invariant every done in segments[..at] {
      positions.has(done.name) or not calendars.has(done.name)
    }

    if calendars.has(segment.name) { positions[segment.name] = at }
  }

  names = calendars.keys().sorted()
  var found = List<Conflict>()
  for at, name in names {
    invariant if found.is_empty() {
      every done in names[..at] { has_no_problem(done, calendars[done], segments) }
    }

    if positions.get(name) is some(position) {
      found.push(first_problem(segments[position], calendars[name]) else continue)
    } else {
      found.push(:unknown_segment(OnSegment { segment: name }))
    }
  }

  found
}

fn first_problem(segment: Segment, calendar: Calendar) -> Conflict? {
  proved require has_no_other_jobs(segment, calendar)
  claim if result is some(conflict) {
    is_first_problem(conflict, segment, calendar)
  } else {
    is_fine_before(segment, calendar, years) and is_sound(segment)
  }

  before = segment.project(segment.committed).before
  for year in 0..years {
    if calendar.treatments[year] is none { continue }
    job = segment.committed[year]
      else return :unknown_treatment(OnJob { segment: segment.name, year: year + 1 })
    if not job.is_for(segment.curve.pavement_type) {
      return :wrong_pavement_type(OnJob { segment: segment.name, year: year + 1 })
    }

    if not job.is_allowed_at(before[year]) {
      return :out_of_range(AtCondition {
        segment: segment.name,
        year: year + 1,
        condition: before[year],
      })
    }
  }

  entry = Entry.as_committed(segment)
  if entry.score() >= entry.untreated_score() { return none }
  :worse_than_no_work(OnSegment { segment: segment.name })
}

fn budget_conflicts(segments: [Segment], budgets: Budgets) -> List<Conflict> {
  claim every conflict in result {
    conflict is :over_budget(over)
      and over.cost.cents == cost_in(segments, over.year - 1) > budgets[over.year - 1].units
  }

  claim every year in 0..years {
    cost_in(segments, year) <= budgets[year].units
      or any conflict in result { conflict is :over_budget(over) and over.year == year + 1 }
  }

  var found = List<Conflict>()
  for year, budget in budgets {
    cents = segments.sum(segment => i128(segment.committed_cents_in(year)))
    if cents > budget.units {
      found.push(:over_budget(InYear { year: year + 1, cost: Total { cents } }))
    }
  }

  found
}

// A plan for the segments of a possible scenario has every one of its jobs, and no work within any
// of its holds.
pub proof fn plans_keep_the_lists(plan: Plan, segments: [Segment], lists: Decided) {
  require carries(segments, lists),
    is_permutation(plan.entries.map(entry => entry.segment), segments)
  claim every job in lists.committed {
    any entry in plan.entries {
      entry.segment.name == job.segment and entry.schedule[job.year - 1]?.name == job.treatment
    }
  }

  claim every hold in lists.holds {
    every entry in plan.entries {
      every year in 0..years {
        if is_within(hold, entry.segment.name, year + 1) { entry.schedule[year] is none }
      }
    }
  }
}

// ## The rules, as claims state them

spec fn carries(segments: [Segment], lists: Decided) -> Bool {
  (every job in lists.committed {
    any segment in segments {
      segment.name == job.segment and segment.committed[job.year - 1]?.name == job.treatment
    }
  })
    and every hold in lists.holds {
      every segment in segments {
        every year in 0..years {
          if is_within(hold, segment.name, year + 1) { segment.is_held[year] }
        }
      }
    }
}

spec fn is_marked(segment: Segment, calendar: Calendar, treatments: [Frozen<Treatment>]) -> Bool {
  segment.is_held == calendar.is_held and every year in 0..years {
    if segment.committed[year] is some(job) {
      treatments.has(job) and calendar.treatments[year] == job.name
    } else {
      every treatment in treatments { calendar.treatments[year] != treatment.name }
    }
  }
}

spec fn has_no_other_jobs(segment: Segment, calendar: Calendar) -> Bool {
  every year in 0..years {
    if calendar.treatments[year] is none { segment.committed[year] is none }
  }
}

// Its jobs alone keep a plan's rules.
spec fn is_sound(segment: Segment) -> Bool {
  entry = Entry { segment, schedule: segment.committed }
  keeps_ranges(entry) and keeps_types(entry) and score_of(entry) >= untreated_score_of(entry)
}

// Its jobs before the year `end` have treatments that exist, are for its type and are in range.
spec fn is_fine_before(segment: Segment, calendar: Calendar, end: Int) -> Bool {
  every year in 0..years {
    if year < end and calendar.treatments[year] is not none {
      segment.committed[year] is some(job)
        and is_meant_for(job, segment)
        and job.min_condition
          <= condition_before(segment, segment.committed, year)
          <= job.max_condition
    }
  }
}

spec fn is_first_problem(conflict: Conflict, segment: Segment, calendar: Calendar) -> Bool {
  match conflict {
    :unknown_treatment(on) => on.segment == segment.name
      and is_fine_before(segment, calendar, on.year - 1)
      and calendar.treatments[on.year - 1] is not none
      and segment.committed[on.year - 1] is none
    :wrong_pavement_type(on) => on.segment == segment.name
      and is_fine_before(segment, calendar, on.year - 1)
      and segment.committed[on.year - 1] is some(job)
      and not is_meant_for(job, segment)
    :out_of_range(at) => at.segment == segment.name
      and is_fine_before(segment, calendar, at.year - 1)
      and at.condition == condition_before(segment, segment.committed, at.year - 1)
      and segment.committed[at.year - 1] is some(job)
      and is_meant_for(job, segment)
      and not (job.min_condition <= at.condition <= job.max_condition)
    :worse_than_no_work(on) => on.segment == segment.name
      and is_fine_before(segment, calendar, years)
      and not is_sound(segment)
    :unknown_segment(_) | :over_budget(_) => false
  }
}

spec fn is_problem_of(
  conflict: Conflict,
  name: Text,
  calendar: Calendar,
  segments: [Segment],
) -> Bool {
  if conflict is :unknown_segment(on) {
    on.segment == name and every segment in segments { segment.name != name }
  } else {
    any segment in segments {
      segment.name == name and is_first_problem(conflict, segment, calendar)
    }
  }
}

spec fn has_no_problem(name: Text, calendar: Calendar, segments: [Segment]) -> Bool {
  any segment in segments {
    segment.name == name and is_fine_before(segment, calendar, years) and is_sound(segment)
  }
}

spec fn cost_in(segments: [Segment], year: Year) -> Int {
  segments.sum(segment => segment.area_m2 * (segment.committed[year]?.cost_per_m2.units else 0))
}
