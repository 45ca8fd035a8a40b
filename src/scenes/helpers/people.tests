// Accounts, and clients who hold their tokens.
import json
import server/scenarios { TestClient }
import ../../access { Role }
import ./running { admin, with_token }

pub fn new_account(name: Str, role: Role) -> Text {
  json.object().text("name", name).text("role", role.name).finish()
}

pub fn add_account(staff: TestClient, name: Str, role: Role) -> Int {
  staff.post("/accounts", new_account(name, role)).int_at("id")
}

// Returns a client who has the account's new token.
pub fn get_token(staff: TestClient, id: Int) -> TestClient {
  with_token("account {id}", staff.post("/accounts/{id}/token", "").text_at("token"))
}

pub fn add_person(name: Str, role: Role) -> TestClient {
  TestClient { ..get_token(admin(), add_account(admin(), name, role)), name }
}

pub fn add_planner(name: Str) -> TestClient { add_person(name, :planner) }

pub fn works(holder: TestClient) -> Bool { holder.get("/segments").status() == 200 }

pub fn is_shut_out(holder: TestClient) -> Bool { holder.get("/segments").status() == 401 }

pub data Account is json.Json { id: Int, name: Text, role: Text, has_token: Bool }

// Each account is one line, such as "2 ann planner true". A field that's not in Account fails it.
pub fn listed_accounts() -> List<Text> {
  json.decode_strict<List<Account>>(admin().get("/accounts").json_at("items"))
    .map(each => "{each.id} {each.name} {each.role} {each.has_token}")
}
