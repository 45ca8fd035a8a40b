// The server against its model, when a change overlaps a read, the job or a failure.
import keys
import tasks
import server/scenarios { set_peer, wait }
import ../main { with_server }
import ./helpers/mirror { back_up, expect_shown, make, open_office, restore, settle, usual_views }
import ./helpers/office { Change, Office, Slot, Version, View }
import ./helpers/planned { await_plan, saved_status, status_of }
import ./helpers/running { admin, round_trip, server_keys }

with scenarios
with Keys, keys.KeyChecks = server_keys()

// ## While a plan is read

// One planner reads while another makes the change and then reads. The first may be shown the plan
// from before or after, but not a mix of them. The second may not be shown the earlier one. Returns
// whether the first read had ended when the change was answered.
fn race(
  edit model: Office,
  change: Change,
  view: View,
  change_after: Duration = 0s,
  read_after: Duration = 0s,
) -> Bool {
  before = copy model
  expected = model.apply(change)
  ((status, changed_at, afterwards), (meanwhile, read_at)) = tasks.all(
    () => {
      wait(change_after)
      (change.send(admin()).status(), Clock.monotonic(), admin().get(view.path()))
    },
    () => {
      wait(read_after)
      (admin().get(view.path()), Clock.monotonic())
    },
  )

  expect status == expected and model.allows(view, afterwards)
  expect before.allows(view, meanwhile) or model.allows(view, meanwhile)
  read_at < changed_at
}

fn each_view() -> View {
  each(View.summary(:a), :comparison, :work(:a, 0), :conditions(:a))
}

test "a change between any two of a reader's statements doesn't mix two plans" {
  set_time_limit(2m)
  with_server(() => {
    var model = open_office()
    view = each_view()
    set_peer("sql", :slow(round_trip))
    var lead = 0
    loop {
      change = Change.put_segment(:a, (lead + 1) % 2)
      was_read_first =
        race(edit model, change, view, round_trip * lead, read_after: round_trip * 12)
      settle(edit model)
      if was_read_first { break }
      lead += 1
    }

    expect lead > 10  // So the first changes came ahead of the read.
    expect_shown(model, usual_views)
  })
}

// The second version of the segment is too good for its job, so each change blocks the scenario or
// frees it.
test "a change between any two of a reader's statements doesn't show conflicts that have ended" {
  set_time_limit(2m)
  with_server(() => {
    var model = open_office()
    (view, phase) = (each(View.summary(:a), :work(:a, 0)), each(0, 1))
    make(edit model, :put_decided(:a, 1))
    settle(edit model)
    set_peer("sql", :slow(round_trip))
    var was_read_first = List<Bool>()
    for lead in 0..30 {
      change = Change.put_segment(:a, (lead + phase) % 2 * 2)
      was_read_first.push(
        race(edit model, change, view, round_trip * lead, read_after: round_trip * 12)
      )
      settle(edit model)
    }

    // So the changes span the read. An early one can still end after it, on a new connection.
    expect was_read_first.count(was => not was) >= 10 and was_read_first.last() == true
    expect_shown(model, usual_views)
  })
}

test "in any order, nobody reads a plan that a change has ended" {
  set_time_limit(5m)
  with_server(() => {
    var model = open_office()
    view = each_view()
    change = each(
      Change.put_segment(:a, 1),
      :put_scenario(:a, 1),
      :put_decided(:a, 2),
      :limit_treatment(:a, 0, :just(:b)),
      :delete_scenario(:a),
    )
    _ = simulate(only: [], () => race(edit model, change, view))
    settle(edit model)
    expect_shown(model, [view])
  })
}

// ## While a plan is made

// The job starts this long after a change to the inventory.
const quiet_time = 2s

// Interrupts the job for scenario a after each of its statements in turn. `prepare` has to end with
// a change to the inventory. Both steps get a version, which alternates so that each round changes
// something. Left alone, the scenario `ends_as` that status.
fn sweep_job(
  edit model: Office,
  ends_as: Str,
  prepare: fn(edit Office, Version),
  interrupt: fn(edit Office, Version),
) {
  set_peer("sql", :slow(round_trip))
  var statuses = Set<Text>()
  for lead in -20..30 {
    version: Version = (lead + 1).floor_mod(2)
    prepare(edit model, version)
    wait(quiet_time + round_trip * lead)
    statuses.add(saved_status("a"))
    interrupt(edit model, version)
  }

  expect statuses == Set.of(["waiting", "running", Text(ends_as)])  // So the rounds span the job.
}

type Interruption = segment | budgets | new_scenario

test "a change between any two of the job's statements doesn't leave its plan to be shown" {
  set_time_limit(2m)
  with_server(() => {
    var opened = open_office()
    kind = each(Interruption.all)
    sweep_job(
      edit opened,
      ends_as: "ready",
      prepare: (model, version) => { make(edit model, :put_curve(:a, version)) },
      interrupt: (model, version) => {
        if kind == :new_scenario { make(edit model, :delete_scenario(:a)) }
        make(
          edit model,
          if kind == :segment { :put_segment(:a, version) } else { :put_scenario(:a, version) },
        )

        wait(1s)  // The first job has ended by now.
        expect_shown(model, [:comparison, :work(:a, 0)])
        settle(edit model)
        expect_shown(model, [:comparison])
      },
    )
  })
}

test "a scenario that's freed between any two of the job's statements isn't left blocked" {
  set_time_limit(2m)
  with_server(() => {
    var opened = open_office()
    freeing = each(Change.put_treatment(:a, 1), :put_decided(:a, 1))
    sweep_job(
      edit opened,
      ends_as: "blocked",
      prepare: (model, version) => {
        for change in [Change.put_decided(:a, 3), :put_treatment(:a, 0), :put_curve(:a, version)] {
          make(edit model, change)
        }
      },
      interrupt: (model, _) => {
        make(edit model, freeing)
        wait(1s)  // The first job has ended by now.
        expect_shown(model, [:summary(:a)])
        settle(edit model)
        expect status_of("a") == "ready"
      },
    )
  })
}

test "a restore between any two of the job's statements doesn't leave its plan to be shown" {
  set_time_limit(2m)
  with_server(() => {
    var opened = open_office()
    first = back_up(opened)
    make(edit opened, :put_segment(:a, 2))
    second = back_up(opened)
    sweep_job(
      edit opened,
      ends_as: "ready",
      prepare: (model, _) => {
        restore(edit model, first)
        make(edit model, :put_segment(:a, 1))
      },
      interrupt: (model, _) => {
        restore(edit model, second)  // A count of revisions would be back at the job's.
        settle(edit model)
        expect_shown(model, [:work(:a, 0), :comparison])
      },
    )
  })
}

test "whatever fails during a change, the plan that's shown is for what was saved" {
  set_time_limit(5m)
  with_server(() => {
    var model = open_office()
    before = copy model
    change = Change.put_segment(:a, 1)
    model.apply(change)
    was_answered = simulate(() => {
      reply = change.send(admin())
      wait(3s)  // The job runs in this time.
      reply.end is :status(204)
    })

    is_saved = admin().get("/segments/a").int_at("area_m2") == 50
    expect is_saved or not was_answered
    if not is_saved { model = before }
    expect_shown(model, usual_views)
    for slot in Slot.all { await_plan(slot.name) }
    model.settle()
    expect_shown(model, usual_views)
  })
}
