// A token is ended while requests are under way, or while things fail.
import keys
import tasks
import server/scenarios { Reply, TestClient, set_peer, wait }
import server/test_db
import ../main { with_server }
import ../samples { funded }
import ./helpers/example { add_inventory, asphalt, batch, main_street, scenario, seal }
import ./helpers/people {
  add_account, add_person, add_planner, get_token, is_shut_out, listed_accounts, new_account, works,
}
import ./helpers/planned { add_scenario }
import ./helpers/running { admin, departments_work, round_trip, server_keys, with_token }

with scenarios
with Keys, keys.KeyChecks = server_keys()

// The ways to end an account's token.
type Ending = removal | replacement | all_tokens

fn Ending.send(self, id: Int) -> Reply {
  match self {
    :removal => admin().delete("/accounts/{id}")
    :replacement => admin().post("/accounts/{id}/token", "")
    :all_tokens => admin().delete("/tokens")
  }
}

test "whatever fails, a token stays ended once that has been answered, and ADMIN_TOKEN gets in" {
  set_time_limit(5m)
  with_server(() => {
    bob = add_person("bob", :staff)
    ending = each(Ending.removal, :all_tokens)
    was_answered = simulate(() => ending.send(2).end is :status(204))
    is_ended = not listed_accounts().has("2 bob staff true")
    expect is_ended or not was_answered
    expect if is_ended { is_shut_out(bob) } else { works(bob) }
  })
}

// ## A change that is under way

fn accounts_and_work() -> List<List<Text?>> {
  test_db.rows("select account::text from account order by id") + departments_work()
}

// The server signs a caller in as soon as it has the headers, and then waits for the body.
test "a change that signed in just before its token was ended is refused, and saves nothing" {
  with_server(() => {
    add_inventory(admin())
    _ = (add_planner("ann"), admin().put("/curves/unused", asphalt))
    add_scenario("base", scenario(funded([1])))
    ending = each(Ending.all)
    for (method, path, body) in [
      ("POST", "/accounts", new_account("spare", :staff)),
      ("POST", "/accounts/1/token", "\{}"),
      ("DELETE", "/accounts/2", "\{}"),
      ("DELETE", "/tokens", "\{}"),
      ("PUT", "/curves/new", asphalt),
      ("DELETE", "/curves/unused", "\{}"),
      ("PUT", "/treatments/seal", Text(seal)),
      ("DELETE", "/treatments/overlay", "\{}"),
      ("PUT", "/segments/new", Text(main_street)),
      ("POST", "/segments", batch(["A"])),
      ("DELETE", "/segments/Main%20St", "\{}"),
      ("PUT", "/scenarios/base", scenario(funded([1], 5.00))),
      ("DELETE", "/scenarios/base", "\{}"),
    ] {
      id = add_account(admin(), "bob", :staff)
      bob = get_token(admin(), id)
      (reply, when_ended) = tasks.all(
        () => bob.with_slow_body(1s).call(method, path, body),
        () => {
          wait(200ms)
          expect ending.send(id).status() < 300
          accounts_and_work()
        },
      )

      expect reply.status() == 401 and accounts_and_work() == when_ended
      expect reply.body == bob.get("/segments").body
      expect reply.header("www-authenticate").starts_with("Bearer")
    }
  })
}

fn saved_names() -> List<List<Text?>> {
  test_db.rows("select pavement_type from curve union select name from scenario order by 1")
}

test "a removal between any two of a change's statements doesn't answer before that's saved" {
  set_time_limit(2m)
  with_server(() => {
    path = each("/curves/", "/scenarios/")
    body = if path == "/curves/" { asphalt } else { scenario(funded([1], 5.00)) }
    set_peer("sql", :slow(round_trip))
    var outcomes = Set<Bool>()
    for lead in 0..16 {
      id = add_account(admin(), "ann", :planner)
      ann = get_token(admin(), id)
      (reply, when_removed) = tasks.all(
        () => {
          wait(round_trip * 8)
          ann.put("{path}{lead}", body)
        },
        () => {
          wait(round_trip * lead)
          expect admin().delete("/accounts/{id}").status() == 204
          saved_names()
        },
      )

      is_saved = when_removed.has([some("{lead}")])
      expect saved_names() == when_removed
      expect if is_saved { reply.status() < 300 } else { reply.status() == 401 }
      outcomes.add(is_saved)
    }

    expect outcomes.size == 2  // So the removals span the change.
  })
}

test "when two staff remove each other at once, just one is removed" {
  set_time_limit(2m)
  with_server(() => {
    (bob, eve) = (add_person("bob", :staff), add_person("eve", :staff))
    set_peer("sql", :slow(round_trip))
    statuses = simulate(only: [], () => {
      tasks.all(() => bob.delete("/accounts/3").status(), () => eve.delete("/accounts/2").status())
    })

    expect statuses == if works(bob) { (204, 401) } else { (401, 204) }
    expect works(bob) != works(eve)
  })
}

// ## Staff who ask for more tokens

// A member of staff asks for each account's token in turn, always with her newest, until she's
// refused. Returns all that she has had.
fn hop(take first: TestClient, ids: [Int]) -> List<TestClient> {
  var held: List<TestClient> = [first]
  for id in ids {
    reply = held[held.size - 1].post("/accounts/{id}/token", "")
    if reply.status() == 401 { break }
    held.push(with_token("account {id}", reply.text_at("token")))
  }

  held
}

// Eve, who is account 2, hops while the admin ends all tokens. Returns how many she got.
fn end_tokens_during(ids: [Int], hop_after: Duration = 0s, end_after: Duration = 0s) -> Int {
  eve = get_token(admin(), 2)
  (held, status) = tasks.all(
    () => {
      wait(hop_after)
      hop(copy eve, ids)
    },
    () => {
      wait(end_after)
      admin().delete("/tokens").status()
    },
  )

  expect status == 204 and held.all(holder => is_shut_out(holder))
  expect listed_accounts().all(line => line.ends_with("false"))
  held.size - 1
}

// Eve goes for her own token, or for those of accounts that have none: a spare and the admin's.
fn each_escape() -> List<Int> {
  for name in ["eve", "spare"] { _ = add_account(admin(), name, :staff) }
  each([2, 2], [3, 1], [1, 3])
}

test "wherever ending all tokens falls among someone's requests for more, she's left with none" {
  set_time_limit(2m)
  with_server(() => {
    ids = each_escape()
    set_peer("sql", :slow(round_trip))
    var counts = Set<Int>()
    for lead in 0..24 {
      counts.add(end_tokens_during(ids, hop_after: round_trip * 6, end_after: round_trip * lead))
    }

    expect counts == Set.of([0, 1, 2])  // So the endings span her requests.
  })
}

test "in any order, someone who is asking for tokens as all are ended is left with none" {
  set_time_limit(5m)
  with_server(() => {
    ids = each_escape()
    _ = simulate(only: [], () => end_tokens_during(ids))
  })
}
