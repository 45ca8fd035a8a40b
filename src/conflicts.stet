// Judges whether a scenario's jobs and holds can be kept, as if only its jobs were done.
import json { Json }
import ./decided { Calendar, Decided }
import ./inventory { Network }
import ./pavement { Condition, Segment, Treatment, YearNumber, years }
import ./plans { Budgets, Entry }

pub type Conflict =
  | unknown_segment(OnSegment)
  | unknown_treatment(OnJob)
  | out_of_range(AtCondition)
  | worse_than_no_work(OnSegment)
  | over_budget(InYear)

pub Conflict is Json { tag = :member("reason") }

pub data OnSegment { segment: Text }
pub data OnJob { segment: Text, year: YearNumber }
pub data AtCondition { segment: Text, year: YearNumber, condition: Condition }
pub data InYear { year: YearNumber, cost: Total }

// The dearest jobs together cost more than a Money can hold. In JSON it looks like one.
pub data Total { cents: i128 }

pub Total is StandIn {
  fn stand_in(self) -> json.Number {
    json.Number.of("{@cents / 100}.{Int(@cents % 100).zero_pad(2)}")
      else panic("no cost is negative")
  }

  fn from_stand_in(take value: json.Number) -> Total? {
    Total { cents: i128.parse(value.source.replace(".", "")) catch _ { return none } }
  }
}

// If it's possible, the network's segments have their jobs and holds.
pub type Verdict = possible(Network) | blocked(List<Conflict>)

// This only fails if the lists clash.
pub fn judge(lists: Decided, take network: Network, budgets: Budgets) -> Verdict {
  calendars = lists.by_segment()
  for edit segment in network.segments {
    mark(edit segment, calendars.get(segment.name) else continue, network.treatments)
  }

  found =
    segment_conflicts(calendars, network.segments) + budget_conflicts(network.segments, budgets)
  if found.is_empty() { :possible(network) } else { :blocked(found) }
}

// A job whose treatment doesn't exist is left out.
fn mark(edit segment: Segment, calendar: Calendar, treatments: [Frozen<Treatment>]) {
  segment.is_held = calendar.is_held
  for year, wanted in calendar.treatments {
    segment.committed[year] = copy treatments.first_where(treatment => wanted == treatment.name)
  }
}

fn segment_conflicts(calendars: Map<Text, Calendar>, segments: [Segment]) -> List<Conflict> {
  var positions = Map<Text, Size>()
  for at, segment in segments {
    if calendars.has(segment.name) { positions[segment.name] = at }
  }

  calendars.keys().sorted().filter_map(name => {
    at = positions.get(name) else return Conflict.unknown_segment(OnSegment { segment: name })
    first_problem(segments[at], calendars[name])
  })
}

fn first_problem(segment: Segment, calendar: Calendar) -> Conflict? {
  before = segment.project(segment.committed).before
  for year in 0..years {
    if calendar.treatments[year] is none { continue }
    job = segment.committed[year]
      else return :unknown_treatment(OnJob { segment: segment.name, year: year + 1 })
    if not job.is_allowed_at(before[year]) {
      return :out_of_range(AtCondition {
        segment: segment.name,
        year: year + 1,
        condition: before[year],
      })
    }
  }

  entry = Entry.as_committed(segment)
  if entry.score() >= entry.untreated_score() { return none }
  :worse_than_no_work(OnSegment { segment: segment.name })
}

fn budget_conflicts(segments: [Segment], budgets: Budgets) -> List<Conflict> {
  var found = List<Conflict>()
  for year, budget in budgets {
    cents = segments.sum(segment => i128(segment.committed_cents_in(year)))
    if cents > budget.units {
      found.push(:over_budget(InYear { year: year + 1, cost: Total { cents } }))
    }
  }

  found
}
