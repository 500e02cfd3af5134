import ./fixtures { Seed, mono, small_board, timed }
import ./language { Adjustment, Recording }
import ./storyboard { Action, Change, Phrase }

fn two_languages() -> Guide {
  var guide = Guide("Test", small_board())
  expect guide.add(Language { ..timed([(0, 1000)]), code: "en" })
  expect guide.add(Language { ..timed([(0, 3000)]), code: "fr" })
  guide
}

test "a code can't be used twice, whatever its case" {
  var guide = two_languages()
  expect not guide.add(Language { code: "FR", name: "French" })
  guide.remove("fr")
  expect guide.add(Language { code: "FR", name: "French" })
}

test "what's removed from the storyboard is forgotten by every language" {
  var guide = two_languages()
  var french = guide.languages[1]
  french.adjustments[1] = Adjustment { delay: 500 }
  guide.revise(french)
  guide.change_board(:remove_action(1))
  guide.change_board(:remove_phrase(1))
  expect guide.languages.all(it => it.lines.is_empty() and it.adjustments.is_empty())
}

test "what's added doesn't inherit the stray entries that a file may have" {
  var guide = Guide("Test", small_board())
  var language = timed([(0, 1), (1, 2), (2, 3), (3, 4)])
  language.adjustments[4] = Adjustment { delay: 500 }
  expect guide.add(language)
  guide.change_board(
    each(
      Change.put_phrase(Phrase { id: 4, name: "new" }),
      Change.put_action(Action { ..guide.board.actions[0], id: 4 }),
    )
  )
  expect guide.languages == [timed([(0, 1), (1, 2), (2, 3)])]
}

test "a saved guide reads back the same" (seed: Seed) {
  var guide = Guide("Test", seed.board())
  expect guide.add(seed.language())
  expect json.try_decode<Guide>(json.encode(guide)) == guide
  expect Guide.from_file(json.pretty(json.encode(guide))) == guide
}

test "the browser's copy of a guide names its recordings, and a guide file doesn't" {
  var guide = two_languages()
  recording = Recording { id: "1", name: "voice.wav", sound: mono(9) }
  guide.revise(Language { ..guide.languages[1], recording })
  expect json.try_decode<Guide>(json.encode(guide)) == guide
  expect guide.to_file() == two_languages().to_file() and not guide.to_file().contains("audio")
  expect Guide.from_file(json.encode(guide)) == two_languages()
}

test "a language is still there after its entries change, but not once another has its place" {
  earlier = two_languages()
  var guides = List.filled(5, earlier)
  guides[0].revise(Language { ..timed([(5, 6)]), code: "fr" })
  guides[0].remove("en")
  guides[1].remove("fr")
  guides[2].revise(Language { code: "fr", name: "Frisian" })
  guides[3].title = "Another"
  guides[4].change_board(:remove_action(1))
  expect guides.map(it => it.still_has("fr", earlier)) == [true, false, false, false, false]
}

test "a file that breaks a rule isn't read" {
  saved = json.encode(two_languages())
  (valid, broken) = each(
    (`"after":[]`, `"after":[3]`),
    (`"after":[]`, `"after":[4]`),
    (`"phrase":1`, `"phrase":9`),
    (`"code":"fr"`, `"code":"en"`),
    (`"length":2000`, `"length":0`),
  )
  expect json.try_decode<Guide>(saved.replace(valid, broken)) is none
}

test "a file can't have names or codes that couldn't be typed" {
  saved = json.encode(two_languages())
  (valid, broken, reason) = each(
    (`"name":"photo"`, `"name":"pay"`, BadFile.repeated_name),
    (`"name":"photo"`, `"name":" SEND "`, BadFile.repeated_name),
    (`"code":"fr"`, `"code":"EN"`, BadFile.repeated_code),
  )
  expect Guide.from_file(saved.replace(valid, broken)) fails found and found == reason
}

fn lengths(guide: Guide) -> List<Int> { guide.languages.map(it => guide.timeline_of(it).length) }

// By themselves, English lasts 7 s and French 8 s.
fn ending_together() -> Guide {
  var guide = two_languages()
  guide.end_together()
  guide
}

test "the languages end with the longest, and then at their own lengths again" {
  var guide = ending_together()
  expect guide.running_time == 8000 and lengths(guide) == [8000, 8000]
  guide.end_apart()
  expect guide == two_languages() and lengths(guide) == [7000, 8000]
}

test "lengthening, shortening, adding or removing a language leaves the others' lengths" {
  var guides = List.filled(4, ending_together())
  guides[0].revise(Language { ..timed([(0, 5000)]), code: "en" })
  guides[1].revise(Language { ..timed([(0, 1000)]), code: "fr" })
  expect guides[2].add(timed([(0, 5000)]))
  guides[3].remove("fr")
  expect guides.map(lengths) == [[10_000, 8000], [8000, 8000], [8000, 8000, 10_000], [8000]]
}

test "a change to the storyboard sets the running time again, and never turns it on" {
  (change, length) = each(
    (Change.remove_action(3), 6000),
    (Change.put_action(Action { ..small_board().actions[2], length: 5000 }), 11_000),
  )
  var together = ending_together(), apart = two_languages()
  together.change_board(change)
  apart.change_board(change)
  expect lengths(together) == [length, length] and lengths(apart) == [length - 1000, length]
}

test "the running time stays if the storyboard is saved unchanged, or there's no language" {
  var guide = ending_together()
  guide.remove("fr")
  guide.change_board(:put_action(guide.board.actions[0]))
  expect guide.running_time == 8000
  guide.remove("en")
  guide.change_board(:remove_action(3))
  expect guide.running_time == 8000
}

test "a file keeps the running time, and one without it is as it was before" {
  expect Guide.from_file(ending_together().to_file()) == ending_together()
  expect not two_languages().to_file().contains("running_time")
  old_file = `{"title":"Old","board":{"phrases":[],"actions":[]},"languages":[]}`
  expect Guide.from_file(old_file).running_time is none
}

test "a file whose running time can't be one isn't read" {
  time = each("0", "-1", "1.5", "true", "1000000000001", "9223372036854775807")
  text = json.encode(ending_together()).replace(`"running_time":8000`, "\"running_time\":{time}")
  expect Guide.from_file(text) fails :unreadable
}
