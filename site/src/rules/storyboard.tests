import ./fixtures { Few, Seed, small_board }

test "an action can move, but not past one that it must follow" {
  var board = small_board()
  board.apply(:move_action(1, 2))
  expect board.actions.map(it => it.id) == [2, 3, 1]
  expect board.apply(:move_action(3, 0)) fails Refusal.out_of_order
  expect board.apply(:move_action(2, 2)) fails Refusal.out_of_order
}

test "required orders can't form a circle" {
  var board = small_board()
  pay = Action { ..board.actions[1], after: [each(2, 3)] }
  expect board.apply(:put_action(pay)) fails Refusal.out_of_order
}

test "a phrase can only be removed once no action is tied to it" {
  var board = small_board()
  expect board.apply(:remove_phrase(2)) fails Refusal.untied_action
  board.apply(:remove_action(2))
  board.apply(:remove_phrase(2))
  expect board.phrases.map(it => it.id) == [1, 3]
  expect board.actions.all(action => action.after.is_empty())
}

// The ids of all the actions that the one with `id` must follow, directly or through a chain.
fn all_required(board: Storyboard, id: Int) -> List<Int> {
  var found: List<Int> = [id]
  for action in reverse board.actions {
    if found.has(action.id) { found.extend(action.after) }
  }

  board.actions.map(it => it.id).filter(it => it != id and found.has(it))
}

test "any removals are accepted, and keep the orders among the rest" (seed: Seed, ids: List<Few>) {
  original = seed.board()
  var board = copy original
  for id in ids { board.apply(:remove_action(id)) }

  expect board.actions.size == original.actions.count(it => not ids.any(id => id == it.id))
  for action in board.actions {
    expect all_required(board, action.id)
      == all_required(original, action.id).filter(id => board.has_action(id))
  }
}

test "two phrases can't share a name, whatever its case" {
  var board = small_board()
  expect board.apply(:put_phrase(Phrase { id: 4, name: "PAY" })) fails Refusal.repeated_phrase
  board.apply(:put_phrase(Phrase { id: 2, name: "PAY" }))
  expect board.phrase_name(board.actions[1]) == "PAY"
}

test "there's an unused id, whichever are in use" (drawn: List<Int>) {
  ids = Set.of(drawn).map(id => id)
  board = Storyboard(
    ids.map(id => Phrase { id, name: "phrase {id}" }),
    ids.map(id => Action { id, name: "Action", phrase: id, length: 100, scene: :form }),
  )
  expect not ids.has(board.unused_phrase_id()) and not ids.has(board.unused_action_id())
}
