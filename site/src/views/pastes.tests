import test_tabs { BrowserTab, open_tab }
import ./steps { cell, paste_rows, rows_of, saved_guide }

with test_tabs

fn open_english() -> BrowserTab {
  tab = open_tab("/")
  tab.click("Edit English")
  tab
}

test "a grid that has gone hears no pastes" {
  tab = open_english()
  for name in ["Turkish", "Storyboard", "Languages", "French"] { tab.click(name) }
  var expected = saved_guide(tab)
  var french = copy expected.languages[2]
  french.lines[1].start = 100
  expected.revise(french)
  tab.click(cell("timings", 1, 2))
  paste_rows(tab, "timings", "0.1")
  expect saved_guide(tab) == expected
  tab.click("Undo")
  expect tab.is_disabled("Undo")
}

test "a paste with no text in it, such as a picture, clears no cell" {
  tab = open_english()
  tab.click(cell("timings", 1, 4))
  paste_rows(tab, "timings", "")
  expect tab.is_disabled("Undo")
  paste_rows(tab, "timings", "\n")
  expect rows_of(tab, "timings")[0] == "letter|0.0|2.6|"
}
