// The work that a scenario has already decided: its committed jobs and its holds. They go by name,
// and needn't fit the inventory, which is for conflicts.stet to judge.
import json { Json }
import ./names { Name }
import ./pavement { YearNumber, years }

pub const max_entries = 10_000

pub data Job is Json { segment: Name, year: YearNumber, treatment: Name }
pub Job is Ordered

// Both ends are included.
pub data Hold is Json { segment: Name, from_year: YearNumber, to_year: YearNumber }
  where from_year <= to_year, "a hold can't end before it starts"

pub Hold is Ordered

pub type Jobs = List<Job> where it.size <= max_entries
pub type Holds = List<Hold> where it.size <= max_entries

pub data Decided { committed: Jobs = [], holds: Holds = [] }
pub Decided is Json { is_saved = true }

// Lists that differ only in their order come out equal.
pub fn Decided.sorted(self) -> Decided {
  Decided { committed: @committed.sorted(), holds: @holds.sorted() }
}

// What the lists say about one segment in each year.
pub data Calendar {
  treatments: [Text?; years] = [none; years],
  is_held: [Bool; years] = [false; years],
}

// The lists contradict each other, whatever the inventory is.
pub type Clash = two_jobs_in_a_year | job_within_a_hold

pub fn Decided.by_segment(self) -> Map<Text, Calendar> {
  var calendars = Map<Text, Calendar>()
  for hold in @holds {
    edit calendar = calendars.get_or_insert(hold.segment, Calendar {})
    for year in hold.from_year - 1..hold.to_year { calendar.is_held[year] = true }
  }

  for job in @committed {
    edit calendar = calendars.get_or_insert(job.segment, Calendar {})
    if calendar.treatments[job.year - 1] is not none { fail Clash.two_jobs_in_a_year }
    if calendar.is_held[job.year - 1] { fail Clash.job_within_a_hold }
    calendar.treatments[job.year - 1] = job.treatment
  }

  calendars
}
