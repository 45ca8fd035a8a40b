// A model of what the department has saved, and of what it may be shown. It has no revisions, no
// job and no cache, and plans afresh each time that it's asked.
import csv
import json
import server/scenarios { Reply, TestClient }
import ../../conflicts { Verdict }
import ../../decided { Decided }
import ../../inventory { Network }
import ../../pavement { Curve, Money, Segment, Treatment }
import ../../planning/planner { Solution }
import ../../plans { Budgets }
import ../../samples { hold, job, long_asphalt, overlay, road, seal }
import ../../summary { Summary }

// There are two names for each kind of thing, so that changes often meet.
pub type Slot = a | b

// Version 0 is the plain one, and each other differs from it in one field.
pub type Version = Int where 0 <= it <= 4

// The pavement types that a treatment is saved for.
pub type Limit = just(Slot) | both

pub type Change =
  | put_curve(Slot, Version)
  | put_treatment(Slot, Version)
  | limit_treatment(Slot, Version, Limit)
  | delete_treatment(Slot)
  | put_segment(Slot, Version)
  | import_segments(Version)
  | delete_segment(Slot)
  | put_scenario(Slot, Version)
  | put_decided(Slot, Version)
  | delete_scenario(Slot)

fn curve(slot: Slot, version: Version) -> Curve {
  conditions: List<pavement.Condition> =
    long_asphalt().conditions.map(condition => max(condition - version - 5 * Int(slot), 0))
  Curve { pavement_type: slot.name, conditions }
}

fn treatment(slot: Slot, version: Version, limit: Limit?) -> Treatment {
  var work = Treatment { ..if slot == :a { overlay() } else { seal() }, name: slot.name }
  match version {
    1 => work.cost_per_m2 = 1.25
    2 => work.min_condition = 61
    3 => work.max_condition = 100
    4 => work.reset_age = 0
    else => {}
  }

  match limit else return work {
    :just(listed) => work.pavement_types = [Text(listed.name)]
    :both => work.pavement_types = ["b", "a", "b"]
  }

  work
}

fn send_treatment(planner: TestClient, work: Treatment) -> Reply {
  planner.put(
    "/treatments/{work.name}",
    json.encode(work).replace(`"name":"` + work.name + `",`, ""),
  )
}

data SegmentBody is json.Json {
  pavement_type: Slot = :a,
  area_m2: pavement.Area = 100,
  condition: pavement.Condition = 60,
  age: pavement.Age = 5,
}

fn segment(version: Version) -> SegmentBody {
  match version {
    1 => SegmentBody { area_m2: 50 }
    2 => SegmentBody { condition: 75 }
    3 => SegmentBody { age: 1 }
    4 => SegmentBody { pavement_type: :b }
    else => SegmentBody {}
  }
}

fn budgets(version: Version) -> Budgets {
  var amounts: Budgets = [2_000.00, 0.00, 2_000.00, 0.00, 250.00, 0.00, 0.00, 0.00, 0.00, 250.00]
  match version {
    1 => amounts[0] = 4_000.00
    2 => amounts[0] = 1_999.99
    3 => amounts[2] = 0.00
    4 => amounts[9] = 2_000.00
    else => {}
  }

  amounts
}

// With the plain inventory and budgets, version 3 is over budget and the rest are possible.
fn lists(version: Version) -> Decided {
  match version {
    1 => Decided { committed: [job("a", 1, "a")] }
    2 => Decided { holds: [hold("a", 1, 2)] }
    3 => Decided { committed: [job("a", 1, "a"), job("b", 1, "a")] }
    4 => Decided { committed: [job("b", 3, "a"), job("b", 5, "b")], holds: [hold("a", 3, 10)] }
    else => Decided {}
  }
}

pub fn Change.send(self, planner: TestClient) -> Reply {
  match self {
    :put_curve(slot, version) => planner.put(
      "/curves/{slot.name}",
      json.object().put("conditions", curve(slot, version).conditions).finish(),
    )
    :put_treatment(slot, version) => send_treatment(planner, treatment(slot, version, none))
    :limit_treatment(slot, version, limit) =>
      send_treatment(planner, treatment(slot, version, limit))
    :delete_treatment(slot) => planner.delete("/treatments/{slot.name}")
    :put_segment(slot, version) =>
      planner.put("/segments/{slot.name}", json.encode(segment(version)))
    :import_segments(version) => {
      fields = json.encode(segment(version))[1..]
      planner.post(
        "/segments",
        `{"segments":[{"name":"b",` + fields + `,{"name":"a",` + fields + "]}",
      )
    }
    :delete_segment(slot) => planner.delete("/segments/{slot.name}")
    :put_scenario(slot, version) =>
      planner.put("/scenarios/{slot.name}", json.object().put("budgets", budgets(version)).finish())
    :put_decided(slot, version) => planner.put(
      "/scenarios/{slot.name}",
      json.object()
        .put("budgets", budgets(0))
        .put("committed", lists(version).committed.reversed())
        .put("holds", lists(version).holds)
        .finish(),
    )
    :delete_scenario(slot) => planner.delete("/scenarios/{slot.name}")
  }
}

pub data Scenario { budgets: Version = 0, lists: Version = 0 }

// The version of each thing that's saved.
pub data Office {
  curves: Map<Slot, Version> = Map(),
  treatments: Map<Slot, (Version, Limit?)> = Map(),
  segments: Map<Slot, Version> = Map(),
  scenarios: Map<Slot, Scenario> = Map(),
  planned: Set<Slot> = Set(),  // The scenarios that have to be ready or blocked.
}

// Returns the status that the change should get.
pub fn Office.apply(edit self, change: Change) -> ignorable Int {
  before = copy self
  match change {
    :put_curve(slot, version) => @curves[slot] = version
    :put_treatment(slot, version) => @treatments[slot] = (version, none)
    :limit_treatment(slot, version, limit) => @treatments[slot] = (version, limit)
    :delete_treatment(slot) => if @treatments.swap_remove(slot) is none { return 404 }
    :put_segment(slot, version) => @segments[slot] = version
    :import_segments(version) => for slot in Slot.all { @segments[slot] = version }
    :delete_segment(slot) => if @segments.swap_remove(slot) is none { return 404 }
    :put_scenario(slot, version) => return @save(slot, Scenario { budgets: version })
    :put_decided(slot, version) => return @save(slot, Scenario { lists: version })
    :delete_scenario(slot) => {
      @planned.swap_remove(slot)
      return if @scenarios.swap_remove(slot) is none { 404 } else { 204 }
    }
  }

  if self != before { @planned.clear() }
  204
}

fn Office.save(edit self, slot: Slot, scenario: Scenario) -> Int {
  if @scenarios.get(slot) != scenario { @planned.swap_remove(slot) }
  @scenarios[slot] = scenario
  200
}

// The job has had time to make every plan.
pub fn Office.settle(edit self) { @planned = Set.of(@scenarios.keys()) }

fn Office.judge(self, scenario: Scenario) -> Verdict {
  segments = @segments.map((slot, version) => {
    body = segment(version)
    Segment {
      ..road(body.area_m2, body.condition, body.age),
      name: slot.name,
      curve: Frozen.of(curve(body.pavement_type, @curves[body.pavement_type])),
    }
  })

  treatments = @treatments.map((slot, saved) => Frozen.of(treatment(slot, saved.0, saved.1)))
  conflicts.judge(
    lists(scenario.lists),
    Network { segments, treatments },
    budgets(scenario.budgets),
  ) catch clash {
    panic("{clash}")
  }
}

// Returns none if the scenario is blocked.
fn Office.solve(self, slot: Slot) -> Solution? {
  :possible(network) = @judge(@scenarios[slot]) else return none
  planner.solve(
    copy network.segments,
    copy network.treatments,
    budgets(@scenarios[slot].budgets),
  ) catch broken {
    panic("{broken}")
  }
}

// ## What may be shown

pub type View = summary(Slot) | comparison | work(Slot, year: pavement.Year) | conditions(Slot)

pub fn View.path(self) -> Text {
  match self {
    :summary(slot) => "/scenarios/{slot.name}"
    :comparison => "/comparison?scenario=a&scenario=b"
    :work(slot, year) => "/scenarios/{slot.name}/years/{year + 1}/work.csv"
    :conditions(slot) => "/scenarios/{slot.name}/conditions.csv"
  }
}

// A reply has the plan or the conflicts for just this inventory and this scenario, or says that
// there are none yet.
pub fn Office.allows(self, view: View, reply: Reply) -> Bool {
  slots: List<Slot> = match view {
    :summary(slot) | :work(slot, _) | :conditions(slot) => [slot]
    :comparison => [:a, :b]
  }

  if not slots.all(slot => @scenarios.has(slot)) { return reply.status() == 404 }
  if reply.status() != 200 {
    return view is :work(_, _) | :conditions(_)
      and reply.status() == 409
      and (not @planned.has(slots[0]) or @solve(slots[0]) is none)
  }

  match view {
    :summary(slot) => {
      var found = List<conflicts.Conflict>()
      if reply.text_at("status") == "blocked" and @judge(@scenarios[slot]) is :blocked(now) {
        found = copy now
      }

      saved = lists(@scenarios[slot].lists)
      rest = ","
        + json.object()
          .put("committed", saved.committed)
          .put("holds", saved.holds)
          .put("conflicts", found)
          .finish()[1..]
      reply.body.strip_suffix(rest) is some(opening) and @allows_report(slot, opening + "}")
    }
    :comparison => slots.all(slot => @allows_report(slot, reply.json_at("scenarios.{Int(slot)}")))
    :work(slot, year) => rows_in(reply) == @work_rows(slot, year)
    :conditions(slot) => rows_in(reply) == @condition_rows(slot)
  }
}

fn Office.allows_report(self, slot: Slot, report: Str) -> Bool {
  opening = json.object().put("name", slot.name).put("budgets", budgets(@scenarios[slot].budgets))
  for status in ["waiting", "running"] {
    if report == (copy opening).put("status", status).finish() { return not @planned.has(slot) }
  }

  solution = @solve(slot) else return report == opening.put("status", "blocked").finish()
  report
    == opening
      .put("status", "ready")
      .put("plan", Summary.of(solution.plan, solution.upper_bound))
      .finish()
}

fn rows_in(reply: Reply) -> List<Text> {
  rows = csv.rows(reply.body, ',') catch problem { panic("{problem}") }
  rows[1..].map(cells => cells.join("|"))
}

fn Office.work_rows(self, slot: Slot, year: pavement.Year) -> List<Text>? {
  var rows = List<Text>()
  for entry in (try @solve(slot)).plan.entries {
    work = entry.schedule[year] else continue
    (area, projection) = (entry.segment.area_m2, entry.segment.project(entry.schedule))
    cost = Money.units(area * work.cost_per_m2.units)
    is_committed =
      lists(@scenarios[slot].lists).committed.has(job(entry.segment.name, year + 1, work.name))
    answer = if is_committed { "yes" } else { "no" }
    rows.push(
      "{entry.segment.name}|{entry.segment.curve.pavement_type}|{area}|{work.name}|{cost}|{projection.before[year]}|{projection.after[year]}|{answer}"
    )
  }

  rows.sorted()
}

fn Office.condition_rows(self, slot: Slot) -> List<Text>? {
  (try @solve(slot)).plan.entries
    .map(entry => {
      conditions = entry.segment.project(entry.schedule).after.map(condition => "{condition}")
      "{entry.segment.name}|{entry.segment.area_m2}|{conditions.join("|")}"
    })
    .sorted()
}
