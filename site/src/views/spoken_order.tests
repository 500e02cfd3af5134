import test_tabs { css, open_tab }
import ./steps { cell, cue_of, open_with_turkish, report_labels, saved_guide }

test "dragging the reversed phrases back clears the mismatch" with test_tabs {
  tab = open_tab("/")
  tab.click("Edit Turkish")
  tab.drag(css(".phrase", text: "fee"), css(".phrase", text: "send"))
  expect tab.texts(css(".phrase"))[5..] == ["fee", "send", "delivery"]
  expect tab.texts(cell("timings", 7, 2)) == ["16.4"]
  expect cue_of(tab, "Send") == "Send, 16.9 to 18.9 s"
  expect report_labels(tab) == "Pause, Reordered"
}

test "phrases can't be dragged in a language that has a recording" with test_tabs {
  tab = open_with_turkish()
  for (language, can_drag) in [("Turkish", false), ("English", true)] {
    tab.click(language)
    before = saved_guide(tab)
    expect tab.has_text(css(".spoken-order"), "a language that has a recording") == not can_drag
    tab.drag(css(".phrase", text: "fee"), css(".phrase", text: "send"))
    expect (saved_guide(tab) != before) == can_drag
  }
}
