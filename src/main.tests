// These tests run the real server beside an empty database, on a simulated network and clock.
import sql
import tasks
import server/access_test { Customer }
import server/scenarios { kill, set_peer, start, wait }
import server/test_db
import ./samples { funded }
import ./scenes/helpers/example { add_inventory, batch, overlaid_score, overlay, scenario }
import ./scenes/helpers/mirror {
  back_up, expect_shown, make, open_office, restore, settle, usual_views,
}
import ./scenes/helpers/office { Change, Office, Slot, Version, View }
import ./scenes/helpers/people { add_planner }
import ./scenes/helpers/planned {
  add_scenario, all_work, await_plan, save, saved_status, score_of, status_of,
}
import ./scenes/helpers/running { admin, restart, round_trip, server_keys, write_directly }

with scenarios
with Keys, KeyChecks = server_keys()

pub fn with_server(scene: fn()) { with_saved_rows([], scene) }

// The database has these rows when the server starts. An earlier release ran fewer `migrations`.
pub fn with_saved_rows(
  rows: [Sql],
  migrations: Size = database.Migrations.steps.size,
  scene: fn(),
) {
  test_db.run(main, database.Migrations.steps[..migrations], inserts: rows, scene)
}

test "the database refuses new budgets under an old revision, and a revision that goes back" {
  with_server(() => {
    add_scenario("base", scenario(funded([1], 5.00)))
    expect write_directly("update scenario set budgets[10] = 1") fails _
    write_directly(
      "update scenario set budgets[10] = 1, revision = revision + 1, status = 'waiting'"
    )
    expect write_directly("update scenario set revision = revision - 1") fails _
  })
}

test "a plan that has lost some of its work isn't shown with a lower score" {
  with_server(() => {
    add_inventory(admin())
    _ = admin().post("/segments", batch(["A"]))
    add_scenario("base", scenario(funded([1], 4_000.00)))
    write_directly("update plan set contents = (contents::jsonb #- '\{work,0}')::text")

    // The summary that was cached is still right, until a restart.
    expect score_of("base") == 2 * overlaid_score
    restart()
    for path in [
      "/scenarios/base", "/scenarios/base/years/1/work.csv", "/scenarios/base/conditions.csv",
    ] {
      expect admin().get(path).status() == 500
    }
  })
}

fn set_up_planner(name: Str) -> Customer {
  planner = add_planner(name)
  add_inventory(planner)
  _ = planner.post("/segments", batch([name]))
  _ = planner.put("/scenarios/base", scenario(funded([1])))
  wait(5s)  // Each set-up has to send the same requests, so this can't poll.
  for path in [
    "/scenarios/base/years/1/work.csv", "/scenarios/base/conditions.csv",
    "/comparison?scenario=base",
  ] {
    _ = planner.get(path)
  }

  Customer { people: [planner], staff: [admin()], staff_only: ["/accounts/*", "/tokens"] }
}

// This finds each route by itself, including any that are added later.
test "no route lets a stranger in, and only staff reach the accounts" {
  set_time_limit(5m)
  access_test.run(with_server, set_up_planner, [:shared("/*")])
}

// These are as earlier releases saved them.
const rows_with_plan: List<Sql> = [
  "insert into curve values ('asphalt', array[100, 95, 90, 84, 78, 70, 62, 54, 46, 38, 30])",
  "insert into treatment values ('overlay', 20, 40, 70, 1)",
  "insert into segment values ('Main St', 'asphalt', 100, 60, 5)",
  "insert into scenario (name, budgets, status, due_at) values ('base', array[2000, 0, 0, 0, 0, 0, 0, 0, 0, 0], 'ready', null)",
  `insert into plan values (1, 1, '{"treatments":["overlay"],"work":[{"segment":"Main St","treatments":[0,null,null,null,null,null,null,null,null,null]}],"upper_bound":64700,"score":64700}')`,
]

test "a plan that was saved before scenarios had lists stays ready" {
  with_saved_rows(rows_with_plan, migrations: 11, () => {
    expect score_of("base") == overlaid_score
    expect save("base", scenario(funded([1]))) == "ready"
    expect all_work("base") == ["1 Main St overlay"]
  })
}

test "the database refuses new lists under an old revision" {
  with_server(() => {
    add_scenario("base", scenario(funded([1], 5.00)))
    expect write_directly("update scenario set decided = '\{}'") fails _
  })
}

test "a treatment that was saved before there were types has no limit, and its plan stays ready" {
  with_saved_rows(rows_with_plan, migrations: 13, () => {
    expect admin().get("/treatments").json_at("items.0") == `{"name":"overlay",` + overlay[1..]
    expect admin().put("/treatments/overlay", overlay).status() == 204
    expect status_of("base") == "ready" and all_work("base") == ["1 Main St overlay"]
    expect test_db.rows("select revision, attempts from scenario") == [[some("1"), some("0")]]
  })
}

type Action = change(Change) | change_and_settle(Change) | pause | restart | back_up | restore
type Actions = List<Action> where it.size <= 8

// A job that a restart cut short is only started again once its lease has ended.
const job_lease = 20s

fn expect_model_is_followed(actions: [Action]) {
  with_server(() => {
    var model = open_office(), leased_until = Clock.monotonic()
    var backup = back_up(model)
    expect_shown(model, usual_views)
    for action in actions {
      match action {
        :change(change) => make(edit model, change)
        :change_and_settle(change) => {
          make(edit model, change)
          expect_shown(model, usual_views)
          settle_after(leased_until, edit model)
        }
        :pause => wait(1s)
        :back_up => backup = back_up(model)
        :restore => restore(edit model, backup)
        :restart => {
          kill()
          if model.planned.size < model.scenarios.size {
            leased_until = Clock.monotonic() + job_lease
          }

          start([])
        }
      }

      expect_shown(model, usual_views)
    }

    settle_after(leased_until, edit model)
    expect_shown(model, usual_views)
  })
}

fn settle_after(leased_until: MonotonicTime, edit model: Office) {
  wait(max(leased_until - Clock.monotonic(), 0s))
  settle(edit model)
}

test "whatever is changed, a plan that's shown is for what's saved now" (actions: Actions) {
  expect_model_is_followed(actions)
}

// If ids and revisions were only counted, each change would take them to where the other had them.
test "whatever a restore undoes, what's shown is for the changes since" (
  lost: Change,
  kept: Change,
) {
  expect_model_is_followed([:change_and_settle(lost), :restore, :change_and_settle(kept)])
}

test "a restore doesn't bring back the conflicts of a scenario that it undid" {
  expect_model_is_followed([
    :change(:put_decided(:a, 3)),
    :back_up,
    :change_and_settle(:delete_segment(:b)),
    :restore,
    :change_and_settle(:delete_segment(:a)),
  ])
}

// The restart lands while the job is running.
test "a plan for new lists is made after a restart has cut it short" {
  expect_model_is_followed([
    :change(:put_curve(:b, 1)),
    :change_and_settle(:delete_segment(:b)),
    :change(:put_decided(:a, 1)),
    :restart,
  ])
}

test "a change to any one field reaches the plans" {
  with_server(() => {
    var model = open_office()
    version = each(1, 2, 3, 4)
    for change in [
      Change.put_segment(:a, version),
      :put_treatment(:a, version),
      :put_scenario(:a, version),
      :put_curve(:a, version),
    ] {
      expect_shown(model, usual_views)
      make(edit model, change)
      expect_shown(model, usual_views)
      settle(edit model)
    }

    expect_shown(model, usual_views)
  })
}

test "a change to any one field reaches a scenario that has jobs or holds" {
  set_time_limit(2m)
  with_server(() => {
    var model = open_office()
    version = each(1, 2, 3, 4)
    for lists in 1..=4 {
      for change in [
        Change.put_decided(:a, lists),
        :put_segment(:a, version),
        :put_treatment(:a, version),
        :put_segment(:a, 0),
        :put_treatment(:a, 0),
      ] {
        make(edit model, change)
        expect_shown(model, usual_views)
        settle(edit model)
        expect_shown(model, usual_views)
      }
    }
  })
}

test "a change to a treatment's types reaches a scenario, with or without jobs and holds" {
  set_time_limit(2m)
  with_server(() => {
    var model = open_office()
    for change in [
      Change.put_decided(:a, each(0..=4)),
      :limit_treatment(:a, 0, :just(:b)),
      :put_segment(:a, 4),
      :limit_treatment(:a, 0, :just(:a)),
      :limit_treatment(:a, 0, :both),
      :limit_treatment(:a, 0, :both),
      :limit_treatment(:b, 0, :just(:b)),
      :put_treatment(:b, 0),
    ] {
      make(edit model, change)
      expect_shown(model, usual_views)
      settle(edit model)
      expect_shown(model, usual_views)
    }
  })
}

// One planner reads while another makes the change and then reads. The first may be shown the plan
// from before or after, but not a mix of them. The second may not be shown the earlier one. Returns
// whether the first read had ended when the change was answered.
fn race(
  edit model: Office,
  change: Change,
  view: View,
  change_after: Duration = 0s,
  read_after: Duration = 0s,
) -> Bool {
  before = copy model
  expected = model.apply(change)
  ((status, changed_at, afterwards), (meanwhile, read_at)) = tasks.all(
    () => {
      wait(change_after)
      (change.send(admin()).status(), Clock.monotonic(), admin().get(view.path()))
    },
    () => {
      wait(read_after)
      (admin().get(view.path()), Clock.monotonic())
    },
  )

  expect status == expected and model.allows(view, afterwards)
  expect before.allows(view, meanwhile) or model.allows(view, meanwhile)
  read_at < changed_at
}

fn each_view() -> View {
  each(View.summary(:a), :comparison, :work(:a, 0), :conditions(:a))
}

test "a change between any two of a reader's statements doesn't mix two plans" {
  set_time_limit(2m)
  with_server(() => {
    var model = open_office()
    view = each_view()
    set_peer("sql", :slow(round_trip))
    var lead = 0
    loop {
      change = Change.put_segment(:a, (lead + 1) % 2)
      was_read_first =
        race(edit model, change, view, round_trip * lead, read_after: round_trip * 12)
      settle(edit model)
      if was_read_first { break }
      lead += 1
    }

    expect lead > 10  // So the first changes came ahead of the read.
    expect_shown(model, usual_views)
  })
}

// The second version of the segment is too good for its job, so each change blocks the scenario or
// frees it.
test "a change between any two of a reader's statements doesn't show conflicts that have ended" {
  set_time_limit(2m)
  with_server(() => {
    var model = open_office()
    (view, phase) = (each(View.summary(:a), :work(:a, 0)), each(0, 1))
    make(edit model, :put_decided(:a, 1))
    settle(edit model)
    set_peer("sql", :slow(round_trip))
    var was_read_first = List<Bool>()
    for lead in 0..30 {
      change = Change.put_segment(:a, (lead + phase) % 2 * 2)
      was_read_first.push(
        race(edit model, change, view, round_trip * lead, read_after: round_trip * 12)
      )
      settle(edit model)
    }

    // So the changes span the read. An early one can still end after it, on a new connection.
    expect was_read_first.count(was => not was) >= 10 and was_read_first.last() == true
    expect_shown(model, usual_views)
  })
}

// The job starts this long after a change to the inventory.
const quiet_time = 2s

// Interrupts the job for scenario a after each of its statements in turn. `prepare` has to end with
// a change to the inventory. Both steps get a version, which alternates so that each round changes
// something. Left alone, the scenario `ends_as` that status.
fn sweep_job(
  edit model: Office,
  ends_as: Str,
  prepare: fn(edit Office, Version),
  interrupt: fn(edit Office, Version),
) {
  set_peer("sql", :slow(round_trip))
  var statuses = Set<Text>()
  for lead in -20..30 {
    version: Version = (lead + 1).floor_mod(2)
    prepare(edit model, version)
    wait(quiet_time + round_trip * lead)
    statuses.add(saved_status("a"))
    interrupt(edit model, version)
  }

  expect statuses == Set.of(["waiting", "running", Text(ends_as)])  // So the rounds span the job.
}

test "a scenario that's freed between any two of the job's statements isn't left blocked" {
  set_time_limit(2m)
  with_server(() => {
    var opened = open_office()
    freeing = each(Change.put_treatment(:a, 1), :put_decided(:a, 1))
    sweep_job(
      edit opened,
      ends_as: "blocked",
      prepare: (model, version) => {
        for change in [Change.put_decided(:a, 3), :put_treatment(:a, 0), :put_curve(:a, version)] {
          make(edit model, change)
        }
      },
      interrupt: (model, _) => {
        make(edit model, freeing)
        wait(1s)  // The first job has ended by now.
        expect_shown(model, [:summary(:a)])
        settle(edit model)
        expect status_of("a") == "ready"
      },
    )
  })
}

type Interruption = segment | budgets | new_scenario

test "a change between any two of the job's statements doesn't leave its plan to be shown" {
  set_time_limit(2m)
  with_server(() => {
    var opened = open_office()
    kind = each(Interruption.all)
    sweep_job(
      edit opened,
      ends_as: "ready",
      prepare: (model, version) => { make(edit model, :put_curve(:a, version)) },
      interrupt: (model, version) => {
        if kind == :new_scenario { make(edit model, :delete_scenario(:a)) }
        make(
          edit model,
          if kind == :segment { :put_segment(:a, version) } else { :put_scenario(:a, version) },
        )

        wait(1s)  // The first job has ended by now.
        expect_shown(model, [:comparison, :work(:a, 0)])
        settle(edit model)
        expect_shown(model, [:comparison])
      },
    )
  })
}

test "a restore between any two of the job's statements doesn't leave its plan to be shown" {
  set_time_limit(2m)
  with_server(() => {
    var opened = open_office()
    first = back_up(opened)
    make(edit opened, :put_segment(:a, 2))
    second = back_up(opened)
    sweep_job(
      edit opened,
      ends_as: "ready",
      prepare: (model, _) => {
        restore(edit model, first)
        make(edit model, :put_segment(:a, 1))
      },
      interrupt: (model, _) => {
        restore(edit model, second)  // A count of revisions would be back at the job's.
        settle(edit model)
        expect_shown(model, [:work(:a, 0), :comparison])
      },
    )
  })
}

test "in any order, nobody reads a plan that a change has ended" {
  set_time_limit(5m)
  with_server(() => {
    var model = open_office()
    view = each_view()
    change = each(
      Change.put_segment(:a, 1),
      :put_scenario(:a, 1),
      :put_decided(:a, 2),
      :limit_treatment(:a, 0, :just(:b)),
      :delete_scenario(:a),
    )
    _ = simulate(only: [], () => race(edit model, change, view))
    settle(edit model)
    expect_shown(model, [view])
  })
}

test "whatever fails during a change, the plan that's shown is for what was saved" {
  set_time_limit(5m)
  with_server(() => {
    var model = open_office()
    before = copy model
    change = Change.put_segment(:a, 1)
    model.apply(change)
    was_answered = simulate(() => {
      reply = change.send(admin())
      wait(3s)  // The job runs in this time.
      reply.end is :status(204)
    })

    is_saved = admin().get("/segments/a").int_at("area_m2") == 50
    expect is_saved or not was_answered
    if not is_saved { model = before }
    expect_shown(model, usual_views)
    for slot in Slot.all { await_plan(slot.name) }
    model.settle()
    expect_shown(model, usual_views)
  })
}
