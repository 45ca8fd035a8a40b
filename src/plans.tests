import ./samples { only_for, overlay, rebuild, road, schedule, seal, treatment }

fn overlaid_in(year: Year) -> Entry {
  Entry { segment: road(100, 60, 5), schedule: schedule([(year, overlay())]) }
}

test "the score is each area times the sum of its conditions" {
  untreated = Entry { segment: road(7, 20, 6), schedule: pavement.no_work() }
  plan = Plan([overlaid_in(1), untreated], [2_000.00; years])
  expect plan.score == 100 * (60 + 95 + 90 + 84 + 78 + 70 + 62 + 54 + 46 + 38) + 7 * (20 + 12 + 4)
  expect plan.spent_cents == [0, 200_000, 0, 0, 0, 0, 0, 0, 0, 0]
}

test "a plan may not go a cent over, even if earlier years' money wasn't spent" {
  expect Plan([overlaid_in(1), overlaid_in(1)], [4_000.00; years]).spent_cents[1] == 400_000
  expect Plan([overlaid_in(1), overlaid_in(1)], [3_999.99; years]) fails :over_budget
}

test "a range is judged by the condition that earlier work has left" {
  sealed = Entry { segment: road(1, 60, 5), schedule: schedule([(0, overlay()), (2, seal())]) }
  expect Plan([sealed], [100.00; years]).spent_cents[2] == 250

  rebuilt = Entry { ..sealed, schedule: schedule([(0, overlay()), (2, rebuild())]) }
  expect Plan([rebuilt], [100.00; years]) fails :out_of_range
  expect Plan([overlaid_in(3)], [2_000.00; years]) fails :out_of_range
}

test "a treatment is refused on a pavement type that it doesn't list, even as a committed job" {
  (year, is_committed) = (each(0, 9), each(false, true))
  for (listed, is_accepted) in [
    ("asphalt", true),
    ("concrete,asphalt,gravel", true),
    ("concrete", false),
    ("Asphalt,asph,asphalt ", false),
  ] {
    types = listed.split(',').map(name => Text(name))
    work = schedule([(year, only_for(types, treatment("patch", 1.00, 0, 100, 0)))])
    var entry = Entry { segment: road(1, 60, 5), schedule: work }
    if is_committed { entry.segment.committed = work }
    if is_accepted {
      expect Plan([entry], [1.00; years]).spent_cents[year] == 100
    } else {
      expect Plan([entry], [1.00; years]) fails :wrong_pavement_type
    }
  }
}

test "work that leaves a segment worse off is refused" {
  work = schedule([(0, treatment("grind", 1.00, 0, 100, 9))])
  expect Plan(
    [Entry { segment: road(1, 100, 0), schedule: work }],
    [9.00; years],
  ) fails :worse_than_no_work
}

test "a committed job has to be done, in its year and with its treatment" {
  promised = Segment { ..road(100, 60, 5), committed: schedule([(1, overlay())]) }
  more = Entry { segment: promised, schedule: schedule([(1, overlay()), (3, seal())]) }
  expect Plan([more], [2_000.00; years]).spent_cents[..4] == [0, 200_000, 0, 25_000]
  expect Plan([more], [1_999.99; years]) fails :over_budget

  other = treatment("inlay", 20.00, 40, 70, 1)
  for work in [pavement.no_work(), schedule([(0, overlay())]), schedule([(1, other)])] {
    expect Plan([Entry { ..more, schedule: work }], [2_000.00; years]) fails :not_as_decided
  }
}

test "there's no work within a hold" {
  var entry = overlaid_in(1)
  entry.segment.is_held = [true; years]
  expect Plan([entry], [2_000.00; years]) fails :not_as_decided
  entry.segment.is_held[1] = false
  expect Plan([entry], [2_000.00; years]).spent_cents[1] == 200_000
}

test "the dearest work on the largest segments is over budget, and doesn't overflow" {
  work = schedule([(0, treatment("gold", 1_000_000.00, 0, 100, 0))])
  entries = List.filled(10_000, Entry { segment: road(10_000_000, 0, 0), schedule: work })
  expect Plan(entries, [1_000_000_000_000.00; years]) fails :over_budget
}

test "an empty inventory has an empty plan" { expect Plan([], [0.00; years]).score == 0 }
