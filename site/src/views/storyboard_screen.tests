import test_tabs { css, open_tab }
import ./steps { cell, cue_of, enter, saved_guide }

with test_tabs

test "each action is listed with its phrase, its length and what it must follow" {
  tab = open_tab("/")
  tab.click("Storyboard")
  expect tab.texts(css(".action .tie"))[2] == "On “form”, for 2.4 s"
  expect tab.is_visible("Must follow Fill in form, Add photo, Add address, Pay fee")
}

test "a phrase can be renamed, but not to nothing or to another's name" {
  tab = open_tab("/")
  tab.click("Storyboard")
  for name in [" ", "Photo"] {
    tab.type("Phrase form", name)
    tab.press("enter")
    expect tab.value("Phrase form") == "form" and tab.is_disabled("Undo")
  }

  expect tab.is_visible("There is already a phrase with that name.")
  tab.type("Phrase form", "details")
  tab.press("enter")
  expect tab.is_visible("On “details”, for 2.4 s")
}

test "a phrase stays until its action is removed, which removes that from every language" {
  tab = open_tab("/")
  tab.click("Storyboard")
  tab.click("Remove phrase fee")
  expect tab.is_visible("That would leave an action without a phrase.")
  tab.click("Remove Pay fee")
  tab.click("Remove phrase fee")
  tab.click("Compare")
  expect tab.count(css(".overview .cue")) == 84 and tab.count(css(".overview .speech")) == 84
  expect tab.count(css(".overview .badge", text: "1 mismatch")) == 1
}

test "a new phrase is untimed in every language" {
  tab = open_tab("/")
  tab.click("Storyboard")
  tab.type("New phrase", "goodbye")
  tab.click("Add phrase")
  tab.click("Compare")
  expect tab.count(css(".overview .badge", text: "1 untimed")) == 12
}

test "an action can be dragged, but not above one that it must follow" {
  tab = open_tab("/")
  tab.click("Storyboard")
  tab.drag(css("strong", text: "Sign in"), css("strong", text: "Open letter"))
  expect tab.is_visible("An action has to stay below the actions that it must follow.")
  tab.drag(css("strong", text: "Add photo"), css("strong", text: "Fill in form"))
  expect tab.texts(css(".action strong"))[..4]
    == ["Open letter", "Sign in", "Add photo", "Fill in form"]
}

test "a new title leaves the adjustments, and all else, as they were" {
  tab = open_tab("/")
  tab.click("Edit Turkish")
  enter(tab, cell("adjustments", 2, 3), "1.5")
  var expected = saved_guide(tab)
  expected.title = "Passports"
  tab.click("Storyboard")
  tab.type("Title", "Passports")
  tab.press("enter")
  tab.click("Languages")
  expect cue_of(tab, "Sign in") == "Sign in, 3.8 to 5.3 s" and saved_guide(tab) == expected
}
