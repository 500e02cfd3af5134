import ./fixtures { small_board, timed }
import ./language { Adjustment }

// Returns the actions' names in the order that they play, and the mismatches.
fn outcome(board: Storyboard, language: Language) -> (Text, Text) {
  spoken = language.timed_phrases(board)
  placed = steps(board, language, spoken)
  found = mismatches(placed, spoken).map(it => "{it.action.name} waits for {it.required.name}")
  (running_order(placed).map(step => "{step.action.name}").join(" "), found.join(", "))
}

test "actions that are free to move follow their phrases" {
  language = timed([(6000, 8000), (0, 2000), (3000, 5000)])
  expect outcome(small_board(), language) == ("Pay Send Photo", "")
}

test "a required order outlasts reversed phrases, and is reported" {
  language = timed([(3000, 5000), (6000, 8000), (0, 2000)])
  expect outcome(small_board(), language) == ("Photo Pay Send", "Send waits for Pay")
}

test "a wait passes down a chain of required orders" {
  var board = small_board()
  board.apply(:put_action(Action { ..board.actions[1], after: [1] }))
  language = timed([(6000, 8000), (0, 2000), (3000, 5000)])
  expect outcome(board, language) == ("Photo Pay Send", "Pay waits for Photo, Send waits for Pay")
}

test "an action whose phrase has no usable timing plays last" {
  language = timed([(2000, each(2000, 1000)), (3000, 5000), (6000, 8000)])
  expect outcome(small_board(), language) == ("Pay Send Photo", "")
  expect outcome(small_board(), timed([])) == ("Photo Pay Send", "")
}

test "a delay reorders the actions of one phrase only where that's allowed" {
  var board = small_board()
  for action in small_board().actions { board.apply(:put_action(Action { ..action, phrase: 1 })) }
  var language = timed([(0, 9000)])
  language.adjustments[1] = Adjustment { delay: 5000 }
  language.adjustments[2] = Adjustment { delay: 500 }
  expect outcome(board, language) == ("Pay Send Photo", "")
}
