import ./fixtures { small_board, timed }
import ./language { Adjustment }
import ./storyboard { Action, Change, Phrase }

fn two_languages() -> Guide {
  var guide = Guide("Test", small_board())
  expect guide.add(Language { ..timed([(0, 1000)]), code: "en" })
  expect guide.add(Language { ..timed([(0, 3000)]), code: "fr" })
  guide
}

test "a code can't be used twice, whatever its case" {
  var guide = two_languages()
  expect not guide.add(Language { code: "FR", name: "French" })
  guide.remove("fr")
  expect guide.add(Language { code: "FR", name: "French" })
}

test "what's removed from the storyboard is forgotten by every language" {
  var guide = two_languages()
  var french = guide.languages[1]
  french.adjustments[1] = Adjustment { delay: 500 }
  guide.revise(french)
  guide.change_board(:remove_action(1))
  guide.change_board(:remove_phrase(1))
  expect guide.languages.all(it => it.lines.is_empty() and it.adjustments.is_empty())
}

test "what's added doesn't inherit the stray entries that a file may have" {
  var guide = Guide("Test", small_board())
  var language = timed([(0, 1), (1, 2), (2, 3), (3, 4)])
  language.adjustments[4] = Adjustment { delay: 500 }
  expect guide.add(language)
  guide.change_board(
    each(
      Change.put_phrase(Phrase { id: 4, name: "new" }),
      Change.put_action(Action { ..guide.board.actions[0], id: 4 }),
    )
  )
  expect guide.languages == [timed([(0, 1), (1, 2), (2, 3)])]
}

test "a language is still there after its entries change, but not once another has its place" {
  earlier = two_languages()
  var guides = List.filled(5, earlier)
  guides[0].revise(Language { ..timed([(5, 6)]), code: "fr" })
  guides[0].remove("en")
  guides[1].remove("fr")
  guides[2].revise(Language { code: "fr", name: "Frisian" })
  guides[3].title = "Another"
  guides[4].change_board(:remove_action(1))
  expect guides.map(it => it.still_has("fr", earlier)) == [true, false, false, false, false]
}
