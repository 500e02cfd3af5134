import test_tabs { css, open_tab, role, wait }
import ./steps { cell, cue_of, enter }

with test_tabs

test "a new language shows every action before it has any timings" {
  tab = open_tab("/")
  tab.click("Languages")
  tab.click("Add language")
  tab.click("Add")
  expect tab.is_visible("Give the language a name.")
  tab.type("Name", "Japanese")
  tab.type("Code", "TR")
  tab.click("Add")
  expect tab.is_visible("Another language already has that code.")
  tab.type("Code", "ja")
  tab.click("Add")
  expect tab.is_visible("ja · 0:17.8") and tab.count(css(".lane .cue")) == 8
  expect tab.count(css(".findings .badge", text: "No timing")) == 8
}

test "a copy of a language is changed without changing the original" {
  tab = open_tab("/")
  tab.click("Languages")
  tab.click("Add language")
  tab.type("Name", "Welsh")
  tab.type("Code", "cy")
  tab.type("Start from", "A copy of English")
  tab.click("Add")
  enter(tab, cell("timings", 1, 2), "1")
  expect cue_of(tab, "Open letter") == "Open letter, 1.0 to 3.0 s"
  tab.click("English")
  expect cue_of(tab, "Open letter") == "Open letter, 0.0 to 2.0 s"
}

test "a removed language leaves the player, and Undo brings it back" {
  tab = open_tab("/")
  tab.click("Edit Turkish")
  tab.click("Remove Turkish")
  tab.click("Compare")
  expect tab.texts(css(".braid strong")) == ["English", "Arabic"]
  tab.click("Undo")
  expect tab.texts(css(".braid strong")) == ["English", "Turkish"]
}

test "a double click on Remove doesn't take a second language" {
  tab = open_tab("/")
  tab.click("Edit Turkish")
  tab.double_click("Remove Turkish")
  expect tab.count(css(".language-tabs [role=tab]")) == 11
}

test "Watch plays a language from its start, under its new name" {
  tab = open_tab("/")
  tab.click("Languages")
  tab.click("German")
  tab.click("Rename")
  tab.type("Name", "Deutsch")
  tab.click("Save")
  tab.click("Watch")
  wait(1s)
  expect tab.texts(css(".braid strong")) == ["English", "Deutsch"]
  expect tab.has_text(css(".monitor.second"), "Leading") and tab.is_visible(role(:button, "Pause"))
}
