import test_tabs { css, open_tab, wait }
import ./views/steps { cell, enter, open_english, open_with_turkish }

with test_tabs

test "the keys do what the help says" {
  tab = open_tab("/")
  tab.press("?")
  expect tab.is_visible("Play or pause")
  tab.click("Close")
  for key in ["l", "l", "j"] { tab.press(key) }
  expect tab.is_visible("0:03.4 / 0:22.2")
  tab.press("k")
  wait(3s)
  expect tab.texts(css(".stage-title span")) == ["Fill in form", "Fill in form"]
}

test "the undo keys work from a grid" {
  tab = open_english()
  enter(tab, cell("timings", 1, 3), "3")
  tab.press("ctrl+z")
  expect tab.texts(cell("timings", 1, 3)) == ["2.6"]
  tab.press("ctrl+shift+z")
  expect tab.texts(cell("timings", 1, 3)) == ["3.0"]
}

test "leaving the player stops it" {
  tab = open_tab("/")
  tab.click("Play")
  tab.click("Storyboard")
  tab.press("k")
  wait(10s)
  tab.click("Compare")
  expect tab.is_visible("Play") and tab.texts(css(".stage-title b")) == ["1", "1"]
}

test "every screen fits a phone" {
  tab = open_tab("/")
  tab.resize(360, 740)
  for screen in ["Compare", "Storyboard", "Languages", "Export"] {
    tab.click(screen)
    expect not tab.overflows_horizontally(css("html"))
  }
}

test "clicking and typing at random breaks nothing" {
  set_time_limit(2m)
  tab = open_tab("/")
  tab.set_frame_rate(4)
  tab.click(each("Compare", "Storyboard", "Languages", "Export"))
  tab.run_random_steps(40)
}

test "nor does it with a recording, whose screens fit a phone too" {
  set_time_limit(2m)
  tab = open_with_turkish()
  tab.set_frame_rate(4)
  tab.click(each("Languages", "Watch"))
  tab.resize(360, 740)
  tab.click("Zoom in")
  expect not tab.overflows_horizontally(css("html"))
  tab.resize(1280, 800)
  tab.run_random_steps(40)
}
