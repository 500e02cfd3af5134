import test_tabs { css, open_tab }
import ./steps { begin_typing, cell, cue_of, enter, open_english }

with test_tabs

test "a new timing retimes the language, outlasts a reload, and can be undone" {
  tab = open_tab("/")
  tab.click("Edit Turkish")
  expect tab.texts(cell("timings", 4, 2)) == ["11.0"]
  enter(tab, cell("timings", 4, 2), "12,25")
  expect cue_of(tab, "Add photo") == "Add photo, 12.75 to 14.55 s"
  tab.click("Undo")
  expect cue_of(tab, "Add photo") == "Add photo, 11.5 to 13.3 s" and tab.is_disabled("Undo")
  tab.click("Redo")
  tab.reload()
  tab.click("Edit Turkish")
  expect tab.texts(cell("timings", 4, 2)) == ["12.25"]
}

test "what isn't a time is refused, with the reason" {
  tab = open_english()
  enter(tab, cell("timings", 1, 3), "soon")
  expect tab.has_text(css(".timings"), "such as 4.5 or 1:02.5")
  tab.press("escape")
  expect tab.texts(cell("timings", 1, 3)) == ["2.6"] and tab.is_disabled("Undo")
}

test "an action whose timing is cleared still plays, after the narration" {
  tab = open_english()
  enter(tab, cell("timings", 8, 2), "")
  expect tab.texts(css(".findings p")) == ["The phrase “delivery” needs a start."]
  expect cue_of(tab, "Deliver card") == "Deliver card, 17.8 to 20.4 s"
}

test "a cell that's left open goes to its own language, and not the next one" {
  tab = open_tab("/")
  tab.click("Edit Turkish")
  begin_typing(tab, cell("timings", 1, 3), "3.3")
  tab.click("English")
  expect tab.texts(cell("timings", 1, 3)) == ["2.6"]
  tab.click("Turkish")
  expect tab.texts(cell("timings", 1, 3)) == ["3.3"]
}

test "two tabs can edit different languages at once, and neither undoes the other" {
  (one, two) = (open_tab("/"), open_tab("/"))
  one.click("Edit Turkish")
  two.click("Edit English")
  begin_typing(two, cell("timings", 1, 3), "2.2")
  enter(one, cell("timings", 1, 3), "3.3")
  two.press("enter")
  expect one.texts(cell("timings", 1, 3)) == ["3.3"] and two.texts(cell("timings", 1, 3)) == ["2.2"]
  expect one.is_disabled("Undo")
  two.click("Undo")
  expect one.texts(cell("timings", 1, 3)) == ["3.3"]
}
