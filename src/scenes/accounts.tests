// Accounts and their tokens. ended_tokens.tests has the requests that race with the end of a token.
import json
import keys
import server/scenarios { anonymous }
import ../main { with_server }
import ../samples { all_years, funded }
import ./helpers/example { add_inventory, asphalt, scenario }
import ./helpers/people {
  Account, add_account, add_person, add_planner, get_token, is_shut_out, listed_accounts,
  new_account, works,
}
import ./helpers/planned { add_scenario, await_plan }
import ./helpers/running { admin, departments_work, restart, server_keys }

with scenarios
with Keys, keys.KeyChecks = server_keys()

test "only staff hand out tokens, and a new token ends the last one" {
  with_server(() => {
    ann = add_planner("ann")
    expect ann.put("/curves/asphalt", asphalt).status() == 204
    expect anonymous().put("/curves/asphalt", asphalt).status() == 401
    expect ann.post("/accounts/2/token", "").status() == 403
    expect admin().post("/accounts/2/token", "").status() == 201
    expect ann.put("/curves/asphalt", asphalt).status() == 401
  })
}

test "an account needs a name of 1 to 100 characters, and a known role" {
  with_server(() => {
    for body in [
      new_account("", :planner),
      new_account("a".repeat(101), :planner),
      `{"name":"ann","role":"admin"}`,
      `{"name":"ann"}`,
    ] {
      expect admin().post("/accounts", body).status() == 400
    }

    expect listed_accounts() == ["1 admin staff false"]
    expect admin().post("/accounts", new_account("a".repeat(100), :planner)).status() == 201
  })
}

test "accounts are listed in pages by rising id, with whether each has a token" {
  with_server(() => {
    _ = (add_planner("ann"), add_person("bob", :staff))
    expect listed_accounts() == ["1 admin staff false", "2 ann planner true", "3 bob staff true"]

    for id in 4..=11 { expect add_account(admin(), "same name", :planner) == id }
    _ = get_token(admin(), 1)
    first = admin().get("/accounts?limit=9")
    expect first.json_at("items.0") == `{"id":1,"name":"admin","role":"staff","has_token":true}`
    rest = admin().get("/accounts?after={first.text_at("next")}")
    expect json.decode<List<Account>>(rest.json_at("items")).map(each => each.id) == [10, 11]
  })
}

test "removing an account ends its token for good, and leaves its work and other people's tokens" {
  with_server(() => {
    (ann, bob) = (add_planner("ann"), add_person("bob", :staff))
    add_inventory(ann)
    expect ann.put("/scenarios/full", scenario(funded([1]))).status() == 200
    await_plan("full")
    before = departments_work()

    expect bob.delete("/accounts/2").status() == 204
    expect is_shut_out(ann) and works(bob) and departments_work() == before
    restart()
    expect is_shut_out(ann) and works(bob)
    for id in ["2", "4", "0", "-1", "9223372036854775807", "ann"] {
      expect bob.delete("/accounts/{id}").status() == 404
    }
  })
}

test "staff may remove their own account but not the admin's, and an id isn't used again" {
  with_server(() => {
    bob = add_person("bob", :staff)
    as_admin = get_token(bob, 1)
    for staff in [admin(), copy bob, copy as_admin] {
      refusal = staff.delete("/accounts/1")
      expect refusal.status() == 409 and refusal.text_at("code") == "admin_account"
    }

    expect bob.delete("/accounts/2").status() == 204
    expect is_shut_out(bob) and works(as_admin)
    restart()
    expect add_account(admin(), "bob", :staff) > 2
  })
}

// Adds README.md's example, and waits for its plans.
fn add_example() {
  add_inventory(admin())
  add_scenario("full", scenario(funded(all_years)))
  add_scenario("late", scenario(funded([3])))
}

test "a planner leaves, and then a member of staff who has kept other ways in" {
  with_server(() => {
    (ann, bob) = (add_planner("ann"), add_person("bob", :staff))
    for (method, path) in [("GET", "/accounts"), ("DELETE", "/accounts/3"), ("DELETE", "/tokens")] {
      expect ann.call(method, path, "").status() == 403
      expect anonymous().call(method, path, "").status() == 401
    }

    expect works(ann) and works(bob)
    add_example()
    (work, full) = (departments_work(), admin().get("/scenarios/full").body)
    expect admin().delete("/accounts/2").status() == 204 and is_shut_out(ann)
    expect admin().delete("/accounts/2").status() == 404
    expect admin().post("/accounts/2/token", "").status() == 404

    spare_id = add_account(bob, "spare", :staff)
    (spare, as_admin) = (get_token(bob, spare_id), get_token(bob, 1))
    expect bob.delete("/accounts/3").status() == 204 and is_shut_out(bob)
    expect listed_accounts() == ["1 admin staff true", "4 spare staff true"]

    expect spare.delete("/tokens").status() == 204
    expect is_shut_out(spare) and is_shut_out(as_admin)
    restart()
    expect is_shut_out(spare) and is_shut_out(as_admin)
    expect listed_accounts() == ["1 admin staff false", "4 spare staff false"]
    expect admin().delete("/tokens").status() == 204

    renewed = get_token(admin(), spare_id)
    expect works(renewed) and is_shut_out(spare)
    expect renewed.delete("/accounts/{spare_id}").status() == 204 and is_shut_out(renewed)
    expect add_account(admin(), "new", :planner) > spare_id
    expect departments_work() == work and admin().get("/scenarios/full").body == full
  })
}

test "tokens are ended even if the request repeats an idempotency key" {
  with_server(() => {
    for name in ["ann", "bo"] {
      holder = add_planner(name)
      expect admin().with_header("idempotency-key", "same").delete("/tokens").status() == 204
      expect is_shut_out(holder)
    }
  })
}
