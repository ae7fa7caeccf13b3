// The deals are named by number, and so is the change that leads to each.
fn step(to: Int, across: Int) -> Step {
  Step { deal: Deal("{to}"), change: Change { name: "{across}", done: none } }
}

fn history_up_to(last: Int) -> History {
  var history = History()
  for number in 1..=last {
    history.record(Deal("{number - 1}"), step(number, number).change)
  }

  history
}

test "Undo and Redo each give the change that lies between the two deals" {
  var history = history_up_to(2)
  expect history.redo(Deal("2")) is none
  expect history.undo(Deal("2")) == step(1, 2) and history.undo(Deal("1")) == step(0, 1)
  expect history.undo(Deal("0")) is none
  expect history.redo(Deal("0")) == step(1, 1) and history.redo(Deal("1")) == step(2, 2)
  expect history.undo(Deal("2")) == step(1, 2)
}

test "the last hundred changes can be undone" {
  var history = history_up_to(101)
  for number in reverse 2..=101 {
    expect history.undo(Deal("{number}")) == step(number - 1, number)
  }

  expect not history.can_undo()
}
