import test_tabs { css, wait }
import ./listener { FakeSpeaker }
import ./steps { attach, cell, enter, open_with_turkish, voice }

with test_tabs, Speaker = FakeSpeaker {}

fn heard() -> Text { listener.heard(Speaker.loaded, Speaker.started) }

test "the leader's narration is heard with its picture, and nobody else's" {
  set_time_limit(2m)
  tab = open_with_turkish()
  tab.click("Watch")
  tab.click(each("Matched", "Own pace"))
  wait(5500ms)
  expect heard() == "nothing"
  wait(4500ms)
  expect heard() == "tr 9.5"
    and (Speaker.position() - (tab.value("Position").to_int() else 0)).abs() <= 100
  expect Speaker.play.calls.size == 1
  tab.type("Position", "21000")
  expect heard() == "tr 19.6"
  tab.click("Take the lead")
  wait(200ms)
  expect heard() == "nothing" and tab.is_visible("Pause")
}

test "the sound follows pausing, jumping and muting, and stops with its tab or its screen" {
  tab = open_with_turkish()
  tab.click("Watch")
  tab.click("Next action")
  expect heard() == "tr 3.8"
  for control in [("Pause", "Play"), ("Mute", "Mute")] {
    tab.click(control.0)
    expect heard() == "nothing"
    tab.click(control.1)
    expect heard() == "tr 3.8"
  }

  tab.hide()
  wait(5s)
  expect heard() == "nothing"
  tab.show()
  expect heard() == "tr 3.8"
  tab.click("Export")
  expect heard() == "nothing" and Speaker.loaded is none
}

test "the sound follows a change of language or lead, and an edit" {
  tab = open_with_turkish()
  tab.click("English")
  attach(tab, "en.wav", voice(184_000))
  tab.click("Turkish")
  enter(tab, cell("timings", 3, 2), "5.0")
  tab.click("Watch")
  tab.type("Position", "11500")
  expect heard() == "nothing"

  // Without the overlap, Add photo starts here. In English, it starts at 8 s.
  tab.click("Undo")
  expect heard() == "tr 11.0"
  tab.click("Take the lead")
  expect heard() == "en 8.0"
  tab.type("First language", "French")
  expect heard() == "nothing"
  tab.type("First language", "Turkish")
  expect heard() == "tr 11.0"
  for _ in 0..2 { tab.click("Undo") }
  expect heard() == "nothing" and tab.is_visible("Pause")
}

test "a recording that runs long stops with the leader's picture, while the other side goes on" {
  set_time_limit(2m)
  tab = open_with_turkish(samples: 800)
  tab.click("English")
  attach(tab, "en.wav", voice(240_000))
  tab.click("Watch")
  tab.click("Own pace")
  tab.type("Position", "20000")
  wait(2s)
  expect heard() == "en 22.0"
  wait(500ms)
  expect heard() == "nothing" and tab.is_visible("Pause")
}

test "the picture plays without a recording that the browser has lost, and the page says so" {
  Speaker.has_lost_files = true
  tab = open_with_turkish()
  tab.click("Watch")
  wait(1s)
  expect tab.has_text(css("body"), "can't read the recording for Turkish")
    and tab.is_visible("Pause")
}
