import ./names { Name }
import ./samples { overlay, road, schedule, seal, treatment }

fn named(name: Str, take segment: Segment) -> Segment { Segment { ..segment, name } }

fn town() -> Network {
  Network {
    segments: [
      named("A", road(100, 60, 5)),
      named("B", road(9, 55, 100)),
      named("C", road(1, 60, 5)),
    ],
    treatments: [overlay(), seal()],
  }
}

const ample: Budgets = [2_000.00; years]

// This is what the first release wrote, and databases still hold.
const first_format: Str = `{"treatments":["overlay","seal"],"work":[{"segment":"C","treatments":[null,0,null,null,null,null,null,null,null,null]},{"segment":"A","treatments":[0,null,null,null,1,null,null,null,null,null]}],"upper_bound":90000}`

test "a plan that an earlier release saved is read with its work" {
  loaded = decode(first_format, town(), ample)
  expect loaded.upper_bound == 90_000
  expect loaded.plan.entries.map(entry => entry.schedule)
    == [schedule([(0, overlay()), (4, seal())]), pavement.no_work(), schedule([(1, overlay())])]
}

test "a saved plan that doesn't fit the inventory or the budgets is refused" {
  for (good, bad) in [
    (`"C"`, `"D"`),
    (`"seal"`, `"patch"`),
    ("null,1,", "null,2,"),
    ("null,1,", "null,-1,"),
    ("[0,", "[1,"),  // The road is too worn to seal.
    ("90000}", "9"),
  ] {
    expect decode(first_format.replace(good, bad), town(), ample) fails _
  }

  expect decode(first_format, town(), [1_999.99; years]) fails _
}

test "work reads back under any names" (first: Name, second: Name, year: pavement.Year) {
  other = second + if first == second { "'" } else { "" }
  work = [treatment(first, 1.00, 0, 100, 0), treatment(other, 2.00, 0, 100, 1)]
  entries = [
    Entry { segment: named(first, road(1, 9, 5)), schedule: schedule([(year, work[1])]) },
    Entry { segment: named(other, road(2, 9, 5)), schedule: schedule([(0, work[0])]) },
  ]

  network = Network { segments: entries.map(entry => entry.segment), treatments: work }
  saved = Solution { plan: Plan(entries.reversed(), ample), upper_bound: 3_000 }
  expect decode(encode(saved, network), network, ample).plan.entries == entries
}
