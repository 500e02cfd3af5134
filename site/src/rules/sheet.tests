import json
import ./fixtures { small_board, timed }

// Enters `text`, in which | parts the cells. Only "photo" and "pay" have been timed before.
fn after(text: Str, board: Storyboard = small_board()) -> Language {
  var language = timed([(0, 1000), (2000, 3000)])
  enter(
    edit language,
    board,
    text.lines().map(line => line.split('|').list().map(cell => "{cell}")),
  )
  language
}

test "a cell replaces its entry, an empty one clears it, and a missing one leaves it" {
  (row, line) = each(
    ("pay", Line { start: 2000, end: 3000, words: "Line 2" }),
    ("pay|2,5", Line { start: 2500, end: 3000, words: "Line 2" }),
    ("pay| |1:02.5", Line { end: 62_500, words: "Line 2" }),
    ("pay|4|| Pay now. ", Line { start: 4000, words: "Pay now." }),
    ("pay|5|4|", Line { start: 5000, end: 4000 }),
    ("pay||||| ", Line {}),
  )
  expect after(row).lines.get(2) == line
}

test "case and spaces don't matter beyond ASCII either" {
  board = Storyboard([Phrase { id: 1, name: "Gebühr" }], [])
  expect after("\u{a0}GEBÜHR |0.5", board).lines.get(1)?.start == 500
}

test "blank rows and bare names change nothing, even for an untimed phrase" {
  expect after(each("", "\n | ||||\n", "send", "send|||")) == timed([(0, 1000), (2000, 3000)])
}

test "the first row at fault is named, and the blank rows above it count" {
  expect after("pay|1\n\nsend|1|3601\nfee") fails BadRow { index: 2, fault: :bad_end("3601") }
  expect after("pay\nsend\n PAY \n|1") fails BadRow { index: 2, fault: :repeated_name("PAY") }
  expect after("pay|1|2|||more") fails BadRow { index: 0, fault: :beyond_words }
  expect after("|||||more") fails BadRow { index: 0, fault: :no_name }
  expect BadRow { index: 2, fault: :bad_end("3601") }.message()
    .starts_with("Nothing was changed. Pasted row 3 has “3601” for its end")
}

test "a name that two phrases share, as they may in a file, is refused" {
  saved = json.encode(small_board()).replace(`"name":"photo"`, `"name":"Pay "`)
  board = json.decode<Storyboard>(saved)
  expect after("send|4\npay|5", board) fails BadRow { index: 1, fault: :ambiguous_name("pay") }
  expect after("send|4", board).lines.get(3) == Line { start: 4000 }
}

test "a sheet of adjustments is refused at the first row whose figures lie over another action" {
  actions = small_board().actions
  expect check_actions(actions, [[" PHOTO ", "1"], ["", "1"], ["Pay"], ["Beyond", "1"]]) succeeds
  expect check_actions(actions, [[""], [" Send ", ""], ["Pay", "1"]]) fails BadRow {
    index: 1,
    fault: :other_action("Send", "Pay"),
  }
}
