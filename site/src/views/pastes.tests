import random
import test_tabs { BrowserTab, open_tab }
import ../rules/fixtures { revised }
import ../rules/sample { card_renewal }
import ./steps { cell, enter, paste_rows, rows_of, saved_guide, saved_language }

with test_tabs

fn open_english() -> BrowserTab {
  tab = open_tab("/")
  tab.click("Edit English")
  tab
}

test "a grid that has gone hears no pastes" {
  tab = open_english()
  for name in ["Turkish", "Storyboard", "Languages", "French"] { tab.click(name) }
  expected = revised(saved_guide(tab), "fr", it => it.lines[1].start = 100)
  tab.click(cell("timings", 1, 2))
  paste_rows(tab, "timings", "0.1")
  expect saved_guide(tab) == expected
  tab.click("Undo")
  expect tab.is_disabled("Undo")
}

test "a paste with no text in it, such as a picture, clears no cell" {
  tab = open_english()
  tab.click(cell("timings", 1, 4))
  paste_rows(tab, "timings", "")
  expect tab.is_disabled("Undo")
  paste_rows(tab, "timings", "\n")
  expect rows_of(tab, "timings")[0] == "letter|0.0|2.6|"
}

fn english_words(tab: BrowserTab) -> List<Text> {
  saved_language(tab, "en").lines.values().map(line => line.words)
}

test "quotation marks in one pasted cell don't move the words of another" {
  (pasted, words) = each(
    (
      "\"Has your letter\narrived?\"\nPress \"Sign in\"\nand fill in the form.\n",
      "Has your letter\narrived?|Press \"Sign in\"|and fill in the form.",
    ),
    (
      "\"Press \"\"Renew\"\"\nnow\"\n\"Renew\" or \"Replace\"\n\"Renew\"\n5\" by 7\"\n",
      "Press \"Renew\"\nnow|\"Renew\" or \"Replace\"|Renew|5\" by 7\"",
    ),
    ("\"Renew\nsecond\n", `"Renew|second`),
  )
  tab = open_english()
  var expected = english_words(tab)
  for row, it in words.split('|').list() { expected[row] = it }
  tab.click(cell("timings", 1, 4))
  paste_rows(tab, "timings", pasted)
  expect english_words(tab) == expected
}

test "a sheet that's pasted by name may have both a cell in quotes and a bare quotation" {
  tab = open_english()
  before = english_words(tab)
  tab.click(cell("timings", 1, 1))
  paste_rows(
    tab,
    "timings",
    "letter|0|2.6|\"Has your letter\narrived?\"\nsign-in|3.4|5.2|Press \"Sign in\"\n",
  )
  expect english_words(tab) == ["Has your letter\narrived?", `Press "Sign in"`] + before[2..]
}

test "a cell in quotes that holds a tab changes nothing, and the page says which row and why" {
  (panel, column, pasted, row) = each(
    (
      "timings",
      1,
      "letter|0.1|2.6|Hello\nfee|13.4|15|\"Pay the fee\nsend|15.3|17|and send it.\"\n",
      2,
    ),
    ("timings", 2, "0.1|2.6|\"Has your letter\n3.5|5.2|arrived?\"\n", 1),
    ("adjustments", 1, "Open letter|0.5\n\n\"Fill in form|0.5\"\n", 3),
    ("adjustments", 2, "0.5\n\"0.5|\"\n", 2),
  )
  tab = open_english()
  tab.click(cell(panel, 1, column))
  paste_rows(tab, panel, pasted)
  expect tab.is_disabled("Undo")
  expect tab.is_visible(
    "Nothing was changed. Pasted row {row} has a cell in quotes that holds a tab, so its quotation marks may have run several cells together."
  )
}

// A cell has to be in quotes if it holds a line break or begins with a mark. Any other may be.
fn as_copied(words: Str, is_quoted: Bool) -> Text {
  if is_quoted or words.has('\n') or words.starts_with(`"`) {
    `"` + words.replace(`"`, `""`) + `"`
  } else {
    words
  }
}

test "whatever words a spreadsheet holds, each pasted cell goes to its own phrase, unchanged" {
  set_time_limit(2m)
  is_by_name = each(true, false)
  var rng = random.new(1)
  pieces: List<Text> = ["pay", "ödeyin", `"`, `"`, " ", "\n", "\r\n", ","]
  tab = open_english()
  var expected = english_words(tab)
  for _ in 0..20 {
    var pasted = ""
    top = rng.below(8)
    for row in top..=rng.between(top, 7) {
      words = List.filled_by(rng.below(6), _ => pieces[rng.below(pieces.size)]).join("")
      expected[row] = words.trim()
      if is_by_name { pasted.add("{card_renewal().board.phrases[row].name}|||") }
      pasted.add(as_copied(words, rng.chance(0.2)) + if rng.chance(0.5) { "\n" } else { "\r\n" })
    }

    tab.click(cell("timings", top + 1, if is_by_name { 1 } else { 4 }))
    paste_rows(tab, "timings", pasted)
    expect english_words(tab) == expected
  }
}

test "whatever is copied from a grid is pasted back the same, in another language" {
  tab = open_english()
  for row, words in ["- Hello", "=1+1", "'=1", "'Tis", `"Renew"`, `5" by 7"`, ""] {
    enter(tab, cell("timings", row + 1, 4), words)
  }

  english = rows_of(tab, "timings")
  column = each(1, 2)
  tab.click(cell("timings", 1, column))
  for key in ["ctrl+shift+end", "ctrl+c"] { tab.press(key) }
  copied = tab.copied() else panic("nothing was copied")
  tab.click("French")
  tab.click(cell("timings", 1, column))
  paste_rows(tab, "timings", copied)
  expect rows_of(tab, "timings") == english
}
