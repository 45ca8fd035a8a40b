import ./decided { Holds, Jobs }
import ./samples { hold, job, only_for, overlay, road, treatment }

fn town() -> Network {
  Network {
    segments: [
      Segment { ..road(100, 70, 5), name: "Oak" },
      Segment { ..road(100, 60, 5), name: "Main" },
    ],
    treatments: [
      overlay(),
      treatment("patch", 5.00, 50, 70, 5),
      treatment("grind", 0.00, 0, 100, 9),
      only_for(["asphalt", "chipseal"], treatment("inlay", 20.00, 40, 70, 1)),
      only_for(["concrete"], treatment("dowel", 20.00, 40, 70, 1)),
    ],
  }
}

// Each conflict's JSON, without its quotes and braces.
fn conflicts_in(network: Network, lists: Decided, budget: plans.Budget) -> List<Text> {
  :blocked(found) = judge(lists, copy network, [budget; years]) else return []
  expect json.decode<List<Conflict>>(json.encode(found)) == found
  found.map(conflict => json.encode(conflict).trim_chars(ascii_set("\{}")).replace(`"`, ""))
}

fn conflicts_of(committed: Jobs, holds: Holds = [], budget: plans.Budget = 9_000.00) -> List<Text> {
  conflicts_in(town(), Decided { committed, holds }, budget)
}

test "a scenario that's possible has its jobs and holds on their segments" {
  lists = Decided { committed: [job("Main", 3, "overlay")], holds: [hold("Oak", 1, 10)] }
  var marked = town()
  marked.segments[0].is_held = [true; years]
  marked.segments[1].committed[2] = overlay()
  expect judge(lists, town(), [2_000.00; years]) == :possible(marked)
  expect judge(Decided {}, town(), [0.00; years]) == :possible(town())
}

test "each segment has its first problem, in order of name, and then come the years" {
  jobs: Jobs = [
    job("Oak", 5, "seal"),
    job("Main", 9, "seal"),
    job("Main", 2, "overlay"),
    job("Main", 1, "overlay"),
    job("Oak", 1, "overlay"),
    job("ash", 1, "overlay"),
    job("Oak", 6, "overlay"),
  ]

  expect conflicts_of(jobs, [hold("Elm", 1, 1), hold("ash", 2, 2)], 1_999.99) == [
    "reason:unknown_segment,segment:Elm",
    "reason:out_of_range,segment:Main,year:2,condition:90",
    "reason:unknown_treatment,segment:Oak,year:5",
    "reason:unknown_segment,segment:ash",
    "reason:over_budget,year:1,cost:4000.00",
    "reason:over_budget,year:2,cost:2000.00",
    "reason:over_budget,year:6,cost:2000.00",
  ]
}

test "a job is judged by what the earlier jobs leave, and by no other work" {
  expect conflicts_of([job("Main", 4, "overlay")])
    == ["reason:out_of_range,segment:Main,year:4,condition:36"]
  expect conflicts_of([job("Main", 4, "overlay"), job("Main", 1, "patch")]).is_empty()
}

test "a job on the wrong pavement type is a problem in its year, before its range, and still costs" {
  expect conflicts_of([job("Main", 1, "inlay")]).is_empty()
  expect conflicts_of([job("Main", 4, "dowel")])
    == ["reason:wrong_pavement_type,segment:Main,year:4"]
  expect conflicts_of([job("Main", 4, "inlay"), job("Main", 5, "dowel")])
    == ["reason:out_of_range,segment:Main,year:4,condition:36"]
  expect conflicts_of([job("Main", 1, "dowel"), job("Main", 2, "seal")], budget: 1_999.99)
    == ["reason:wrong_pavement_type,segment:Main,year:1", "reason:over_budget,year:1,cost:2000.00"]
}

test "jobs may gain nothing, or lose in one year, but not lose over the ten" {
  expect conflicts_of([job("Oak", 1, "patch")]).is_empty()
  expect conflicts_of([job("Oak", 1, "grind")]) == ["reason:worse_than_no_work,segment:Oak"]
  expect conflicts_of([job("Oak", 1, "overlay"), job("Oak", 9, "grind")]).is_empty()
}

test "the dearest jobs on the largest segments have their exact cost" {
  segments =
    List.filled_by(10_000, number => Segment { ..road(10_000_000, 0, 0), name: "{number}" })
  network = Network { segments, treatments: [treatment("gold", 999_999.99, 0, 100, 0)] }
  lists = Decided { committed: segments.map(segment => job(segment.name, 10, "gold")) }
  expect conflicts_in(network, lists, 1_000_000_000_000.00)
    == ["reason:over_budget,year:10,cost:99999999000000000.00"]
}
