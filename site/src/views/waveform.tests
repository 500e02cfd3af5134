import test_tabs { BrowserTab, becomes_true, css, open_tab, wait }
import ../rules/studio { Studio }
import ./listener { FakeSpeaker }
import ./steps { attach, cell, enter, is_in_frame, open_with_turkish, saved_guide, voice }
import ../state/speaker { Speaker }

with test_tabs, Speaker = FakeSpeaker {}

fn heard() -> Text { listener.heard(Speaker.loaded, Speaker.started) }
fn playhead(tab: BrowserTab) -> Text { tab.texts(css(".recording .time")).join("") }

test "the waveform shows where the sound is, however it's zoomed" {
  studio = Studio {}
  tab = open_tab("/")
  tab.click("Edit Turkish")
  attach(tab, "a.wav", studio.file(concat([studio.silence(72_000), List.filled(48_000, u8(0x40))])))
  shape = css(".waveform svg:first-of-type path")
  expect becomes_true(10s, () => tab.count(shape) == 1)
  expect (tab.attribute(shape, "d") else "").starts_with(
    "M0 0{"V-1h1".repeat(450)}{"V-100h1".repeat(150)}V100"
  )

  // The last quarter is loud, and the frame now shows the last eighth.
  tab.type("Playhead", "12000")
  for _ in 0..3 { tab.click("Zoom in") }
  expect is_in_frame(tab, css(".playhead"))
  expect tab.bounding_box(css(".waveform svg:last-of-type"))
    .overlaps(tab.bounding_box(css(".frame")))
  expect (tab.attribute(shape, "d") else "").starts_with("M0 0{"V-100h1".repeat(600)}V100")
}

test "the phrases lie over it at their recorded times, with no pauses" {
  tab = open_with_turkish()
  enter(tab, cell("timings", 1, 2), "")
  lane = tab.bounding_box(css(".waveform"))
  expect not tab.bounding_box(css(".recording .ruler")).overlaps(lane)
  for (name, start, length) in [("form", 5.3, 2.3), ("delivery", 19.5, 3.3), ("letter", 3.0, 0.0)] {
    box = tab.bounding_box(css(".region", text: name))
    expect (box.x - lane.x - lane.width * start / 23.0).abs() < 1.0
    expect (box.width - lane.width * length / 23.0).abs() <= 2.0
  }
}

test "it plays as recorded, even with no finished narration, and stops at its end" {
  set_time_limit(2m)
  tab = open_with_turkish()
  enter(tab, cell("timings", 3, 2), "5.0")
  tab.type("Playhead", "5000")
  tab.click("Play")
  wait(500ms)
  expect heard() == "tr 5.5"
  tab.type("Playhead", "22500")
  expect heard() == "tr 22.5"
  wait(1s)
  expect heard() == "nothing" and playhead(tab) == "23.0 s"
  tab.click("Play")
  expect heard() == "tr 0.0"
}

test "it stops when its language, its recording or its screen goes" {
  set_time_limit(2m)
  tab = open_with_turkish()
  tab.click("English")
  attach(tab, "en.wav", voice(8000))
  tab.click("Play")
  expect heard() == "en 0.0"
  tab.click(each("Turkish", "Undo", "Compare"))
  wait(100ms)
  expect heard() == "nothing" and not tab.is_visible(css("button", text: "Pause"))
}

test "it keeps its own place, apart from Compare's, until another language is chosen" {
  tab = open_tab("/")
  tab.type("Position", "8000")
  tab.click("Edit Turkish")
  attach(tab, "tr.wav", voice(184_000))
  tab.type("Playhead", "5000")
  tab.click("Compare")
  expect tab.texts(css(".clock"))[0] == "0:08.0 / 0:22.2"
  tab.click("Languages")
  expect playhead(tab) == "5.0 s"
  for language in ["English", "Turkish"] { tab.click(language) }
  expect playhead(tab) == "0.0 s"
}

test "a drag moves the playhead, which stays in view when it's zoomed" {
  set_time_limit(2m)
  tab = open_with_turkish()
  lane = css(".waveform")
  width = tab.bounding_box(lane).width
  tab.point_at(lane, width * 0.1, 40.0)
  tab.pointer_down()
  tab.point_at(lane, width * 0.85, 40.0)
  tab.pointer_up()
  expect playhead(tab).starts_with("19.5")
  for _ in 0..4 { tab.click("Zoom in") }
  expect tab.is_disabled("Zoom in") and is_in_frame(tab, css(".playhead"))
  tab.click("Play")
  wait(2s)
  expect is_in_frame(tab, css(".playhead")) and not tab.overflows_horizontally(css("html"))
}

test "a recording that the browser has lost has no waveform, and the page says so" {
  tab = open_with_turkish(samples: 800)
  tab.store_file(saved_guide(tab).recording_keys()[0], none)
  tab.click("Compare")
  tab.click("Languages")
  expect becomes_true(
    10s,
    () => tab.is_visible("The browser can't read this recording. Attach it again."),
  )
}
