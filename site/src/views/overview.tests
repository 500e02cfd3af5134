import test_tabs { css, open_tab }
import ./steps { in_overview }

with test_tabs

test "the report gives Turkish's mismatch, pauses and reordering" {
  tab = open_tab("/")
  expect tab.texts(css(".findings p")) == [
    "Every action plays with its phrase, and no pause is needed.",
    "“Send” must follow “Pay fee”, but their phrases come the other way round. It waits its turn.",
    "Add 0.5 s before “form”, at 5.3 s in the recording, to let “Sign in” finish.",
    "Add 0.9 s before “delivery”, at 19.5 s in the recording, to let “Send” finish.",
    "“Add address” moves ahead of “Add photo”, which is allowed.",
  ]
  expect tab.texts(in_overview("tr", ".badge")) == ["1 mismatch", "2 pauses", "1 reordered"]
  expect tab.texts(in_overview("tr", ".length")) == ["0:25.2"]
}

test "all twelve languages draw each of the eight actions once" {
  tab = open_tab("/")
  names = tab.texts(css(".strand.first .cue"))
  expect names.size == 8 and tab.count(css(".overview .cue")) == 96
  for name in names {
    expect tab.count(css(".overview li:has([data-tip^='{name},'])")) == 12
  }
}

test "choosing a language replaces the one that isn't leading" {
  tab = open_tab("/")
  tab.click("Compare Greek")
  expect tab.texts(css(".braid strong")) == ["English", "Greek"]
  tab.click("Take the lead")
  tab.click("Compare Polish")
  expect tab.texts(css(".braid strong")) == ["Polish", "Greek"]
}

test "all the timelines share one scale" {
  tab = open_tab("/")
  english = tab.bounding_box(in_overview("en", "[data-tip^='Send,']"))
  french = tab.bounding_box(in_overview("fr", "[data-tip^='Send,']"))
  expect (english.width - french.width).abs() < 1.0
}
