import test_tabs { css, open_tab }
import ./steps { cell, cue_of, report_labels }

test "dragging the reversed phrases back clears the mismatch" with test_tabs {
  tab = open_tab("/")
  tab.click("Edit Turkish")
  tab.drag(css(".phrase", text: "fee"), css(".phrase", text: "send"))
  expect tab.texts(css(".phrase"))[5..] == ["fee", "send", "delivery"]
  expect tab.texts(cell("timings", 7, 2)) == ["16.4"]
  expect cue_of(tab, "Send") == "Send, 16.9 to 18.9 s"
  expect report_labels(tab) == "Pause, Reordered"
}
