import ./samples { overlay, rebuild, road, schedule, seal, treatment }

test "a segment that's on its curve follows it, and then stays level" {
  expect road(1, 62, 6).project(no_work()).after == [62, 54, 46, 38, 30, 22, 15, 10, 10, 10]
  expect road(1, 55, 100).project(no_work()).after == [55; 10]
}

test "a segment that's off its curve falls at the curve's pace, and stops at 0" {
  expect road(1, 100, 6).project(no_work()).after == [100, 92, 84, 76, 68, 60, 53, 48, 48, 48]
  expect road(1, 20, 6).project(no_work()).after == [20, 12, 4, 0, 0, 0, 0, 0, 0, 0]
}

test "each treatment puts the segment on its curve at the reset age" {
  projection = road(1, 60, 5).project(schedule([(1, overlay()), (4, seal())]))
  expect projection.before == [60, 52, 90, 84, 78, 84, 78, 70, 62, 54]
  expect projection.after == [60, 95, 90, 84, 90, 84, 78, 70, 62, 54]
}

test "work may fall in the first year and the last, and reset to past the curve's end" {
  work = schedule([(0, rebuild()), (9, treatment("patch", 1.00, 0, 100, 100))])
  expect road(1, 0, 30).project(work).after == [100, 95, 90, 84, 78, 70, 62, 54, 46, 10]
}

test "a treatment's range includes both of its ends" {
  expect [39, 40, 70, 71].map(condition => overlay().is_allowed_at(condition))
    == [false, true, true, false]
}
