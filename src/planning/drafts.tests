import ../pavement { years }
import ../samples { alike_streets, funded, overlay }

fn overlaid_in(year: pavement.Year) -> Choices {
  var choices: Choices = [none; years]
  choices[year] = 0
  choices
}

test "a part has the money that the other roads leave, and its new work goes back in place" {
  task = Problem(alike_streets(3, 60), [overlay()], funded([1, 2], 4_000.00))
  var draft = Draft(task, [overlaid_in(0), overlaid_in(0), [none; years]])
  part = draft.take_out(task, [2, 0])
  expect part.task.budgets[..3] == [200_000, 400_000, 0] and part.score == 32_000 + 64_700

  draft.put_back(part, [overlaid_in(0), overlaid_in(1)])
  expect draft == Draft(task, [overlaid_in(1), overlaid_in(0), overlaid_in(0)])
}
