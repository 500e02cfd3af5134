import test_tabs { css, open_tab }
import ./steps {
  add_receipt, cell, cue_of, enter, in_overview, open_english, report_labels, sample_position,
}

with test_tabs

test "shortening an action removes its pause, in that language alone" {
  tab = open_tab("/")
  var lengths = tab.texts(css(".overview .length"))
  tab.click("Edit Turkish")
  enter(tab, cell("adjustments", 2, 3), "1.5")
  expect tab.texts(cell("adjustments", 2, 4)) == ["3.8 to 5.3 s"]
  expect report_labels(tab) == "Mismatch, Pause, Reordered"
  tab.click("English")
  expect cue_of(tab, "Sign in") == "Sign in, 3.4 to 5.4 s"
  tab.click("Compare")
  lengths[sample_position("tr")] = "0:24.7"
  expect tab.texts(css(".overview .length")) == lengths
}

test "a delay moves an action into its phrase, until it's reset" {
  tab = open_tab("/")
  tab.click("Edit Turkish")
  expect tab.is_disabled("Reset")
  enter(tab, cell("adjustments", 4, 2), "0.6")
  expect tab.texts(cell("adjustments", 4, 4)) == ["12.1 to 13.9 s, then still for 3.2 s"]
  tab.click("Reset")
  expect tab.texts(cell("adjustments", 4, 4)) == ["11.5 to 13.3 s, then still for 3.8 s"]
}

test "an action is late from the moment that its phrase ends" {
  tab = open_tab("/")
  expect not tab.texts(css(".overview .badge")).any(badge => badge.ends_with(" late"))
  tab.click("Edit English")
  for (delay, label, sentence) in [
    ("2.299", "Fits", "Every action plays with its phrase, and no pause is needed."),
    ("2.3", "Late", "“Deliver card” is late by 0.0 s, starting just as “delivery” ends."),
    ("30", "Late", "“Deliver card” is late by 27.7 s, starting after “delivery” has ended."),
  ] {
    enter(tab, cell("adjustments", 8, 2), delay)
    expect report_labels(tab) == label and tab.texts(css(".findings p")) == [sentence]
  }

  expect cue_of(tab, "Deliver card") == "Deliver card, 48.6 to 51.2 s"
  tab.click("Compare")
  expect tab.texts(in_overview("en", ".badge")) == ["1 late"]
  tab.click("Export")
  expect tab.texts(css(".caution")) == ["Mismatch in French, Polish, Turkish", "Late in English"]
}

test "a delay that's over lets nothing get ahead of an action that has waited" {
  tab = open_tab("/")
  add_receipt(tab)
  tab.click("Languages")
  enter(tab, cell("adjustments", 7, 2), "1")
  expect cue_of(tab, "Pay fee") == "Pay fee, 17.1 to 18.9 s"
  expect cue_of(tab, "Send") == "Send, 18.9 to 20.9 s"
  expect cue_of(tab, "Receipt") == "Receipt, 20.9 to 21.9 s"
  expect report_labels(tab) == "Mismatch, Late, Pause, Pause, Reordered, Reordered"
  expect tab.texts(css(".findings p"))[..2] == [
    "“Send” must follow “Pay fee”, but their phrases come the other way round. It waits its turn.",
    "“Receipt” is late by 1.7 s, starting after “fee” has ended.",
  ]
}

test "an action can't be shortened to nothing" {
  tab = open_english()
  enter(tab, cell("adjustments", 1, 3), "0")
  expect tab.has_text(css(".adjustments"), "from 0.1 to 3600 seconds") and tab.is_disabled("Undo")
}
