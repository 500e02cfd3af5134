import ../fixtures { small_board, timed }
import ../storyboard { Action, Change }

fn lengths(guide: Guide) -> List<Int> { guide.languages.map(it => guide.timeline_of(it).length) }

// By themselves, English lasts 7 s and French 8 s.
fn ending_together() -> Guide {
  var guide = two_languages()
  guide.end_together()
  guide
}

test "the languages end with the longest, and then at their own lengths again" {
  var guide = ending_together()
  expect guide.running_time == 8000 and lengths(guide) == [8000, 8000]
  guide.end_apart()
  expect guide == two_languages() and lengths(guide) == [7000, 8000]
}

test "lengthening, shortening, adding or removing a language leaves the others' lengths" {
  var guides = List.filled(4, ending_together())
  guides[0].revise(Language { ..timed([(0, 5000)]), code: "en" })
  guides[1].revise(Language { ..timed([(0, 1000)]), code: "fr" })
  expect guides[2].add(timed([(0, 5000)]))
  guides[3].remove("fr")
  expect guides.map(lengths) == [[10_000, 8000], [8000, 8000], [8000, 8000, 10_000], [8000]]
}

test "a change to the storyboard sets the running time again, and never turns it on" {
  (change, length) = each(
    (Change.remove_action(3), 6000),
    (Change.put_action(Action { ..small_board().actions[2], length: 5000 }), 11_000),
  )
  var together = ending_together(), apart = two_languages()
  together.change_board(change)
  apart.change_board(change)
  expect lengths(together) == [length, length] and lengths(apart) == [length - 1000, length]
}

test "the running time stays if the storyboard is saved unchanged, or there's no language" {
  var guide = ending_together()
  guide.remove("fr")
  guide.change_board(:put_action(guide.board.actions[0]))
  expect guide.running_time == 8000
  guide.remove("en")
  guide.change_board(:remove_action(3))
  expect guide.running_time == 8000
}

test "a file keeps the running time, and one without it is as it was before" {
  expect Guide.from_file(ending_together().to_file()) == ending_together()
  expect not two_languages().to_file().contains("running_time")
  old_file = `{"title":"Old","board":{"phrases":[],"actions":[]},"languages":[]}`
  expect Guide.from_file(old_file).running_time is none
}

test "a file whose running time can't be one isn't read" {
  time = each("0", "-1", "1.5", "true", "1000000000001", "9223372036854775807")
  text = json.encode(ending_together()).replace(`"running_time":8000`, "\"running_time\":{time}")
  expect Guide.from_file(text) fails :unreadable
}
