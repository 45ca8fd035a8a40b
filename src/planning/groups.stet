// Improves a plan by searching a few roads at a time, with the money that the others leave.
import random
import ./drafts { Draft }
import ./joint
import ./pricing
import ./problem { Problem }
import ./tolerances

const width = 300
const tries_for_each_road = 10
const max_tries = 1_000

// Stops early if the score reaches `good_enough`.
pub fn improve(task: Problem, edit draft: Draft, good_enough: Int) {
  require task.roads.size >= joint.max_roads

  var rng = random.new(0)
  everyone = task.positions(_ => true)
  for _ in 0..min(tries_for_each_road * task.roads.size, max_tries) {
    if draft.score >= good_enough { return }
    group = draft.take_out(task, rng.sample(everyone, joint.max_roads))
    priced = pricing.find_prices(group.task, tolerances.group_prices)
    found = joint.search_exactly(group.task, priced, group.score, width)
    draft.put_back(group, found.better else continue)
  }
}
