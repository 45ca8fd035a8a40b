// The work that's been chosen so far. A search improves it by taking some roads out, planning them
// again, and putting them back.
import ./problem { Cents, Choices, Problem, plus }

pub type Draft {
  pub readonly chosen: List<Choices>,  // by road
  pub readonly score: Int,
  unspent: Cents,
}

pub fn Draft.new(task: Problem, take chosen: List<Choices>) -> Draft {
  (score, unspent) = (task.score(chosen), task.unspent(chosen))
  Draft { chosen, score, unspent }
}

// Some of a draft's roads, as a `task` of their own, whose budgets are all that the other roads
// leave. `score` is theirs with the work that they have now.
pub type Part { members: List<Size>, pub readonly task: Problem, pub readonly score: Int }

// `members` are positions in `whole`, which is the problem that the draft is for.
pub fn Draft.take_out(self, whole: Problem, members: [Size]) -> Part {
  current = members.map(index => @chosen[index])
  var task = whole.only(members, @unspent)
  task.budgets = plus(@unspent, task.spending(current))
  score = task.score(current)
  Part { members, task, score }
}

// Gives the part's roads this work in place of what they had. The draft mustn't have changed since
// they were taken out.
pub fn Draft.put_back(edit self, part: Part, choices: [Choices]) {
  for at, index in part.members { @chosen[index] = choices[at] }
  @score += part.task.score(choices) - part.score
  @unspent = part.task.unspent(choices)
}
