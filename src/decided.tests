import ./samples { hold, job }

test "holds may overlap, and include both of their ends" {
  holds: Holds = [hold("A", 2, 4), hold("B", 10, 10), hold("A", 3, 5), hold("A", 2, 4)]
  calendars = Decided { committed: [job("A", 1, "seal"), job("A", 6, "patch")], holds }.by_segment()
  expect calendars["A"].is_held
    == [false, true, true, true, true, false, false, false, false, false]
  expect calendars["A"].treatments[0] == "seal" and calendars["A"].treatments[5] == "patch"
  expect calendars["B"].is_held.find(true) == 9 and calendars.size == 2
}

test "a segment can't have two jobs in a year, or a job within a hold" {
  twice: Jobs = [job("A", 3, "seal"), job("B", 3, "seal"), job("A", 3, each("seal", "patch"))]
  expect Decided { committed: twice }.by_segment() fails :two_jobs_in_a_year(Job {
    segment: "A",
    year: 3,
    ..,
  })

  committed: Jobs = [job("A", each(2, 3, 4), "seal")]
  expect Decided { committed, holds: [hold("A", 2, 4)] }.by_segment() fails :job_within_a_hold(Job {
    segment: "A",
    ..,
  })

  expect Decided { committed, holds: [hold("B", 2, 4)] }.by_segment().size == 2
}

test "the lists' order doesn't matter" (lists: Decided) {
  reversed = Decided { committed: lists.committed.reversed(), holds: lists.holds.reversed() }
  expect reversed.sorted() == lists.sorted()
}
