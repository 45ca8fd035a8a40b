import ./samples { overlay, road, schedule }

test "a mean is weighted by area, and half a hundredth rounds up" {
  overlaid = Entry { segment: road(1, 60, 5), schedule: schedule([(1, overlay())]) }
  level = Entry { segment: road(7, 55, 100), schedule: pavement.no_work() }
  summary = Summary.of(Plan([overlaid, level], [20.00; years]), upper_bound: 9_999)

  expect summary.years[0].mean_condition == 55.63  // 445 / 8 is 55.625.
  expect summary.years[1].mean_condition == 60.00
  expect summary.mean_condition == 56.59  // 4,527 / 80 is 56.5875.
  expect summary.years.map(year => year.segments_treated) == [0, 1, 0, 0, 0, 0, 0, 0, 0, 0]
  expect summary.untreated_score == 257 + 7 * 550
}

test "the largest inventory's means don't overflow" {
  perfect = Entry { segment: road(10_000_000, 100, 100), schedule: pavement.no_work() }
  summary = Summary.of(Plan(List.filled(50_000, perfect), [0.00; years]), upper_bound: 0)
  expect summary.mean_condition == 100.00 and summary.years[9].mean_condition == 100.00
}
