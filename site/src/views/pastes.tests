import test_tabs { BrowserTab, open_tab }
import ./steps { cell, paste_rows, rows_of, saved_guide }

with test_tabs

fn open_english() -> BrowserTab {
  tab = open_tab("/")
  tab.click("Edit English")
  tab
}

test "a grid that has gone hears no pastes" {
  tab = open_english()
  for name in ["Turkish", "Storyboard", "Languages", "French"] { tab.click(name) }
  var expected = saved_guide(tab)
  var french = copy expected.languages[2]
  french.lines[1].start = 100
  expected.revise(french)
  tab.click(cell("timings", 1, 2))
  paste_rows(tab, "timings", "0.1")
  expect saved_guide(tab) == expected
  tab.click("Undo")
  expect tab.is_disabled("Undo")
}

test "a paste with no text in it, such as a picture, clears no cell" {
  tab = open_english()
  tab.click(cell("timings", 1, 4))
  paste_rows(tab, "timings", "")
  expect tab.is_disabled("Undo")
  paste_rows(tab, "timings", "\n")
  expect rows_of(tab, "timings")[0] == "letter|0.0|2.6|"
}

fn english_words(tab: BrowserTab) -> List<Text> {
  saved_guide(tab).languages[0].lines.values().map(line => line.words)
}

test "quotation marks in one pasted cell don't move the words of another" {
  (pasted, words) = each(
    (
      "\"Has your letter\narrived?\"\nPress \"Sign in\"\nand fill in the form.\n",
      "Has your letter\narrived?|Press \"Sign in\"|and fill in the form.",
    ),
    (
      "\"Press \"\"Renew\"\"\nnow\"\n\"Renew\" or \"Replace\"\n\"Renew\"\n5\" by 7\"\n",
      "Press \"Renew\"\nnow|\"Renew\" or \"Replace\"|Renew|5\" by 7\"",
    ),
    ("\"Renew\nsecond\n", `"Renew|second`),
  )
  tab = open_english()
  var expected = english_words(tab)
  for row, it in words.split('|').list() { expected[row] = it }
  tab.click(cell("timings", 1, 4))
  paste_rows(tab, "timings", pasted)
  expect english_words(tab) == expected
}

test "a sheet that's pasted by name may have both a cell in quotes and a bare quotation" {
  tab = open_english()
  before = english_words(tab)
  tab.click(cell("timings", 1, 1))
  paste_rows(
    tab,
    "timings",
    "letter|0|2.6|\"Has your letter\narrived?\"\nsign-in|3.4|5.2|Press \"Sign in\"\n",
  )
  expect english_words(tab) == ["Has your letter\narrived?", `Press "Sign in"`] + before[2..]
}

test "a cell in quotes that holds a tab changes nothing, and the page says which row and why" {
  (panel, column, pasted, row) = each(
    (
      "timings",
      1,
      "letter|0.1|2.6|Hello\nfee|13.4|15|\"Pay the fee\nsend|15.3|17|and send it.\"\n",
      2,
    ),
    ("timings", 2, "0.1|2.6|\"Has your letter\n3.5|5.2|arrived?\"\n", 1),
    ("adjustments", 1, "Open letter|0.5\n\n\"Fill in form|0.5\"\n", 3),
    ("adjustments", 2, "0.5\n\"0.5|\"\n", 2),
  )
  tab = open_english()
  tab.click(cell(panel, 1, column))
  paste_rows(tab, panel, pasted)
  expect tab.is_disabled("Undo")
  expect tab.is_visible(
    "Nothing was changed. Pasted row {row} has a cell in quotes that holds a tab, so its quotation marks may have run several cells together."
  )
}
