// README.md's example, and the bodies of requests that add to it.
import json
import server/scenarios { TestClient }
import ../../decided { Holds, Jobs }
import ../../pavement
import ../../plans { Budgets }
import ../../samples

pub fn curve(conditions: pavement.ConditionsByAge) -> Text {
  json.object().put("conditions", conditions).finish()
}

pub const asphalt = curve(samples.asphalt_conditions)
pub const seal: Str = `{"cost_per_m2":2.50,"min_condition":70,"max_condition":85,"reset_age":2}`
pub const overlay: Str = `{"cost_per_m2":20.00,"min_condition":40,"max_condition":70,"reset_age":1}`
pub const main_street: Str = `{"pavement_type":"asphalt","area_m2":100,"condition":60,"age":5}`

// README.md's asphalt curve, overlay and Main St, which costs 2,000 to treat.
pub fn add_inventory(planner: TestClient) {
  expect planner.put("/curves/asphalt", asphalt).status() == 204
  expect planner.put("/treatments/overlay", overlay).status() == 204
  expect planner.put("/segments/Main%20St", main_street).status() == 204
}

// Main St's scores with no work, and with an overlay in year 1.
pub const untreated_score = 100 * (60 + 52 + 44 + 36 + 28 + 20 + 20 + 20 + 20 + 20)
pub const overlaid_score = 100 * (95 + 90 + 84 + 78 + 70 + 62 + 54 + 46 + 38 + 30)

pub fn batch(names: [Text]) -> Text {
  items = names.map(name => "\{\"name\":{json.quote(name)},{main_street[1..]}")
  "\{\"segments\":[{items.join(",")}]}"
}

pub fn scenario(budgets: Budgets, committed: Jobs = [], holds: Holds = []) -> Text {
  json.object().put("budgets", budgets).put("committed", committed).put("holds", holds).finish()
}
