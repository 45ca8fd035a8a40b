// Improves a plan by searching a few roads at a time, with the money that the others leave.
import random
import ../pavement { years }
import ./joint
import ./pricing
import ./problem { Cents, Choices, Problem, Road }

const width = 300
const tries_for_each_road = 10
const max_tries = 1_000

// Stops early if the score reaches `good_enough`.
pub fn improve(task: Problem, edit chosen: List<Choices>, good_enough: Int) {
  require task.roads.size >= joint.max_roads

  var rng = random.new(0), score = task.score(chosen), unspent = task.unspent(chosen)
  everyone: List<Size> = List.filled_by(task.roads.size, index => index)
  for _ in 0..min(tries_for_each_road * task.roads.size, max_tries) {
    if score >= good_enough { return }
    members = rng.sample(everyone, joint.max_roads)
    var budgets = unspent
    for index in members {
      add_costs(edit budgets, task, task.roads[index], chosen[index], 1)
    }

    group = task.only(members, budgets)
    to_beat = group.score(members.map(index => chosen[index]))
    better =
      joint.search(group, pricing.find_prices(group, 0.01), to_beat, width).better else continue
    score += group.score(better) - to_beat
    unspent = budgets
    for at, index in members {
      chosen[index] = better[at]
      add_costs(edit unspent, task, task.roads[index], chosen[index], -1)
    }
  }
}

fn add_costs(edit cents: Cents, task: Problem, road: Road, choices: Choices, sign: Int) {
  for year in 0..years { cents[year] += sign * task.cost(road, choices[year]) }
}
