import test_tabs { css, open_tab }
import ../rules/sample { card_renewal }
import ./steps { cell, cue_of, enter, paste_rows, report_labels, saved_guide }

with test_tabs

test "each action is listed with its phrase, its length and what it must follow" {
  tab = open_tab("/")
  tab.click("Storyboard")
  expect tab.texts(css(".action .tie"))[2] == "On “form”, for 2.4 s"
  expect tab.is_visible("Must follow Fill in form, Add photo, Add address, Pay fee")
}

test "a phrase can be renamed, but not to nothing or to another's name" {
  tab = open_tab("/")
  tab.click("Storyboard")
  for name in [" ", "Photo"] {
    tab.type("Phrase form", name)
    tab.press("enter")
    expect tab.value("Phrase form") == "form" and tab.is_disabled("Undo")
  }

  expect tab.is_visible("There is already a phrase with that name.")
  tab.type("Phrase form", "details")
  tab.press("enter")
  expect tab.is_visible("On “details”, for 2.4 s")
}

test "a phrase stays until its action is removed, which removes that from every language" {
  tab = open_tab("/")
  tab.click("Storyboard")
  tab.click("Remove phrase fee")
  expect tab.is_visible("That would leave an action without a phrase.")
  tab.click("Remove Pay fee")
  tab.click("Remove phrase fee")
  tab.click("Compare")
  expect tab.count(css(".overview .cue")) == 84 and tab.count(css(".overview .speech")) == 84
  expect tab.count(css(".overview .badge", text: "1 mismatch")) == 1
}

test "without Send, the card still isn't delivered before the fee is paid" {
  tab = open_tab("/")
  tab.click("Storyboard")
  tab.click("Remove Send")
  expect tab.texts(css(".action .required")).last()
    == "Must follow Fill in form, Add photo, Add address, Pay fee"
  tab.click("Languages")
  tab.click("English")
  tab.click(cell("timings", 1, 1))
  paste_rows(tab, "timings", "delivery|13.3|15\nfee|18.6|20.9")
  expect cue_of(tab, "Pay fee") == "Pay fee, 18.6 to 20.4 s"
  expect cue_of(tab, "Deliver card") == "Deliver card, 20.4 to 23.0 s"
  expect report_labels(tab) == "Mismatch"
  for _ in 0..2 { tab.click("Undo") }
  expect saved_guide(tab) == card_renewal()
}

test "an order that's taken on twice is listed once, and can be taken off" {
  tab = open_tab("/")
  tab.click("Storyboard")
  for name in ["Pay fee", "Fill in form"] { tab.click("Remove {name}") }
  expect tab.texts(css(".action .required"))[3..]
    == ["Must follow Sign in, Add photo, Add address", "Must follow Send"]
  expect saved_guide(tab).board.actions[4].after.sorted() == [2, 4, 5]
  tab.click("Edit Send")
  tab.click("Remove: Sign in")
  tab.click("Save")
  expect tab.texts(css(".action .required"))[3] == "Must follow Add photo, Add address"
}

test "a new phrase is untimed in every language" {
  tab = open_tab("/")
  tab.click("Storyboard")
  tab.type("New phrase", "goodbye")
  tab.click("Add phrase")
  tab.click("Compare")
  expect tab.count(css(".overview .badge", text: "1 untimed")) == 12
}

test "an action can be dragged, but not above one that it must follow" {
  tab = open_tab("/")
  tab.click("Storyboard")
  tab.drag(css("strong", text: "Sign in"), css("strong", text: "Open letter"))
  expect tab.is_visible("An action has to stay below the actions that it must follow.")
  tab.drag(css("strong", text: "Add photo"), css("strong", text: "Fill in form"))
  expect tab.texts(css(".action strong"))[..4]
    == ["Open letter", "Sign in", "Add photo", "Fill in form"]
}

test "a new title leaves the adjustments, and all else, as they were" {
  tab = open_tab("/")
  tab.click("Edit Turkish")
  enter(tab, cell("adjustments", 2, 3), "1.5")
  var expected = saved_guide(tab)
  expected.title = "Passports"
  tab.click("Storyboard")
  tab.type("Title", "Passports")
  tab.press("enter")
  tab.click("Languages")
  expect cue_of(tab, "Sign in") == "Sign in, 3.8 to 5.3 s" and saved_guide(tab) == expected
}
