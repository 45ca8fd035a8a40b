// The work that a scenario has already decided: its committed jobs and its holds. They go by name,
// and needn't fit the inventory, which is for conflicts.stet to judge.
import json { Json }
import ./names { Name }
import ./pavement { YearNumber, years }

pub const max_entries = 10_000

pub data Job is Json { segment: Name, year: YearNumber, treatment: Name }
pub Job is Ordered

// Both ends are included.
pub data Hold is Json { segment: Name, from_year: YearNumber, to_year: YearNumber }
  where from_year <= to_year, "a hold can't end before it starts"

pub Hold is Ordered

pub type Jobs = List<Job> where it.size <= max_entries
pub type Holds = List<Hold> where it.size <= max_entries

pub data Decided { committed: Jobs = [], holds: Holds = [] }
pub Decided is Json { is_saved = true }

// Lists that differ only in their order come out equal.
pub fn Decided.sorted(self) -> Decided {
  Decided { committed: @committed.sorted(), holds: @holds.sorted() }
}

// What the lists say about one segment in each year.
pub data Calendar {
  treatments: [Text?; years] = [none; years],
  is_held: [Bool; years] = [false; years],
}

// The lists contradict each other, whatever the inventory is. Each case has a job that's at fault.
pub type Clash = two_jobs_in_a_year(Job) | job_within_a_hold(Job)

pub fn Decided.by_segment(self) -> Map<Text, Calendar> {
  claim fails == clashes(@committed, @holds)
  claim if succeeds { describes(result, @committed, @holds) }
  claim if fails :two_jobs_in_a_year(job) { is_doubled(job, @committed) }
  claim if fails :job_within_a_hold(job) {
    @committed.has(job) and any hold in @holds { is_within(hold, job.segment, job.year) }
  }

  var calendars = Map<Text, Calendar>()
  for at, hold in @holds {
    invariant describes(calendars, [], @holds[..at])

    edit calendar = calendars.get_or_insert(hold.segment, Calendar {})
    for year in hold.from_year - 1..hold.to_year { calendar.is_held[year] = true }
  }

  for at, job in @committed {
    invariant describes(calendars, @committed[..at], @holds)
    invariant not clashes(@committed[..at], @holds)

    edit calendar = calendars.get_or_insert(job.segment, Calendar {})
    if calendar.treatments[job.year - 1] is not none { fail Clash.two_jobs_in_a_year(job) }
    if calendar.is_held[job.year - 1] { fail Clash.job_within_a_hold(job) }
    calendar.treatments[job.year - 1] = job.treatment
  }

  calendars
}

// ## The lists, as claims state them

pub spec fn is_within(hold: Hold, segment: Text, year: Int) -> Bool {
  hold.segment == segment and hold.from_year <= year <= hold.to_year
}

spec fn is_doubled(job: Job, jobs: [Job]) -> Bool {
  any second in 0..jobs.size {
    jobs[second] == job
      and any first in jobs[..second] { first.segment == job.segment and first.year == job.year }
  }
}

spec fn clashes(jobs: [Job], holds: [Hold]) -> Bool {
  not jobs.all_distinct(job => (job.segment, job.year)) or any job in jobs {
    any hold in holds { is_within(hold, job.segment, job.year) }
  }
}

// Nothing in the lists is lost, and nothing is made up.
pub spec fn describes(calendars: Map<Text, Calendar>, jobs: [Job], holds: [Hold]) -> Bool {
  (every job in jobs {
    calendars.get(job.segment) is some(calendar)
      and calendar.treatments[job.year - 1] == job.treatment
  })
    and (every hold in holds { calendars.has(hold.segment) })
    and every name, calendar in calendars {
      ((any job in jobs { job.segment == name }) or any hold in holds { hold.segment == name })
        and every year in 0..years {
          calendar.is_held[year] == (any hold in holds { is_within(hold, name, year + 1) })
            and if calendar.treatments[year] is some(treatment) {
              any job in jobs {
                job.segment == name and job.year == year + 1 and job.treatment == treatment
              }
            }
        }
    }
}
