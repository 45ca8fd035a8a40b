// The server against its model, over changes, restarts and restores that come one at a time.
import keys
import server/scenarios { kill, start, wait }
import ../main { with_server }
import ./helpers/mirror { back_up, expect_shown, make, open_office, restore, settle, usual_views }
import ./helpers/office { Change, Office }
import ./helpers/running { restart, server_keys }

with scenarios
with Keys, keys.KeyChecks = server_keys()

type Action = change(Change) | change_and_settle(Change) | pause | restart | back_up | restore
type Actions = List<Action> where it.size <= 8

// A job that a restart cut short is only started again once its lease has ended.
const job_lease = 20s

fn expect_model_is_followed(actions: [Action]) {
  with_server(() => {
    var model = open_office(), leased_until = Clock.monotonic()
    var backup = back_up(model)
    expect_shown(model, usual_views)
    for action in actions {
      match action {
        :change(change) => make(edit model, change)
        :change_and_settle(change) => {
          make(edit model, change)
          expect_shown(model, usual_views)
          settle_after(leased_until, edit model)
        }
        :pause => wait(1s)
        :back_up => backup = back_up(model)
        :restore => restore(edit model, backup)
        :restart => {
          kill()
          if model.planned.size < model.scenarios.size {
            leased_until = Clock.monotonic() + job_lease
          }

          start([])
        }
      }

      expect_shown(model, usual_views)
    }

    settle_after(leased_until, edit model)
    expect_shown(model, usual_views)
  })
}

fn settle_after(leased_until: MonotonicTime, edit model: Office) {
  wait(max(leased_until - Clock.monotonic(), 0s))
  settle(edit model)
}

// ## Changes and restarts

test "whatever is changed, a plan that's shown is for what's saved now" (actions: Actions) {
  expect_model_is_followed(actions)
}

// The restart lands while the job is running.
test "a plan for new lists is made after a restart has cut it short" {
  expect_model_is_followed([
    :change(:put_curve(:b, 1)),
    :change_and_settle(:delete_segment(:b)),
    :change(:put_decided(:a, 1)),
    :restart,
  ])
}

test "a change to any one field reaches the plans" {
  with_server(() => {
    var model = open_office()
    version = each(1, 2, 3, 4)
    for change in [
      Change.put_segment(:a, version),
      :put_treatment(:a, version),
      :put_scenario(:a, version),
      :put_curve(:a, version),
    ] {
      expect_shown(model, usual_views)
      make(edit model, change)
      expect_shown(model, usual_views)
      settle(edit model)
    }

    expect_shown(model, usual_views)
  })
}

test "a change to any one field reaches a scenario that has jobs or holds" {
  set_time_limit(2m)
  with_server(() => {
    var model = open_office()
    version = each(1, 2, 3, 4)
    for lists in 1..=4 {
      for change in [
        Change.put_decided(:a, lists),
        :put_segment(:a, version),
        :put_treatment(:a, version),
        :put_segment(:a, 0),
        :put_treatment(:a, 0),
      ] {
        make(edit model, change)
        expect_shown(model, usual_views)
        settle(edit model)
        expect_shown(model, usual_views)
      }
    }
  })
}

test "a change to a treatment's types reaches a scenario, with or without jobs and holds" {
  set_time_limit(2m)
  with_server(() => {
    var model = open_office()
    for change in [
      Change.put_decided(:a, each(0..=4)),
      :limit_treatment(:a, 0, :just(:b)),
      :put_segment(:a, 4),
      :limit_treatment(:a, 0, :just(:a)),
      :limit_treatment(:a, 0, :both),
      :limit_treatment(:a, 0, :both),
      :limit_treatment(:b, 0, :just(:b)),
      :put_treatment(:b, 0),
    ] {
      make(edit model, change)
      expect_shown(model, usual_views)
      settle(edit model)
      expect_shown(model, usual_views)
    }
  })
}

// ## Restores

// If ids and revisions were only counted, each change would take them to where the other had them.
test "whatever a restore undoes, what's shown is for the changes since" (
  lost: Change,
  kept: Change,
) {
  expect_model_is_followed([:change_and_settle(lost), :restore, :change_and_settle(kept)])
}

test "a restore doesn't bring back the conflicts of a scenario that it undid" {
  expect_model_is_followed([
    :change(:put_decided(:a, 3)),
    :back_up,
    :change_and_settle(:delete_segment(:b)),
    :restore,
    :change_and_settle(:delete_segment(:a)),
  ])
}
