import test_tabs { BrowserTab, css, open_tab, wait }
import ../rules/fixtures { long_guide }
import ./steps { is_in_frame, store_guide }

with test_tabs

test "each lane lists its actions in its own order, and marks the one that's held back" {
  tab = open_tab("/")
  expect tab.texts(css(".strand.first .cue"))[3..5] == ["Add photo", "Add address"]
  expect tab.texts(css(".strand.second .cue"))[3..7]
    == ["Add address", "Add photo", "Pay fee", "Send"]
  expect tab.texts(css(".strand .cue:has(.held)")) == ["Send"]
}

test "a ribbon joins an action's times in the two languages" {
  tab = open_tab("/")
  photo = "M8000 0 C8000 50 11500 50 11500 100 H13300 C13300 50 9800 50 9800 0z"
  expect tab.attribute(css(".ribbon:nth-child(4)"), "d") == photo
}

test "actions, phrases and pauses are drawn to scale" {
  tab = open_tab("/")
  lane = tab.bounding_box(css(".strand.second"))
  blocks = [
    (css(".strand.second .cue", text: "Send"), 18.9, 2.0),
    (css(".strand.second .speech", text: "Portala girin"), 3.8, 1.3),
    (css(".strand.second [data-tip='Pause for 0.9 s']"), 20.0, 0.9),
    (css(".strand.second [data-tip='Still for 3.8 s']"), 11.5, 5.6),
    (css(".strand.first .cue", text: "Send"), 15.2, 2.0),
  ]
  for (target, start, length) in blocks {
    box = tab.bounding_box(target)
    expect (box.x - lane.x - lane.width * start / 25.2).abs() < 1.0
    expect (box.width - lane.width * length / 25.2).abs() < 1.0
  }
}

test "dragging along a timeline gives it the lead, and scrubs until it's let go" {
  tab = open_tab("/")
  turkish = css(".strand.second")
  width = tab.bounding_box(turkish).width
  tab.point_at(turkish, width * 0.1, 10.0)
  tab.pointer_down()
  tab.point_at(turkish, width * 0.4, 10.0)
  expect tab.texts(css(".stage-title span")) == ["Add address", "Add address"]
  tab.pointer_up()
  tab.point_at(turkish, width * 0.9, 10.0)
  expect tab.texts(css(".stage-title span")) == ["Add address", "Add address"]
  expect tab.has_text(css(".monitor.second"), "Leading")
}

test "the ruler and the playheads are on the timelines' scale" {
  tab = open_tab("/")
  tab.type("Position", "8000")
  lane = tab.bounding_box(css(".strand.second"))
  marks = [
    (css(".ruler span", text: "20 s"), 20.0),
    (css(".strand.first .playhead"), 8.0),
    (css(".strand.second .playhead"), 11.5),
  ]

  // A playhead is two pixels wide, and is centered on its time.
  for (target, time) in marks {
    expect (tab.bounding_box(target).x - lane.x - lane.width * time / 25.2).abs() < 1.5
  }
}

fn open_long_guide() -> BrowserTab {
  tab = open_tab("/")
  store_guide(tab, long_guide())
  tab
}

test "a long guide's labels show once it's zoomed, and fit" {
  tab = open_long_guide()
  labels = css(".strand.first .cue span")
  expect tab.texts(labels).is_empty() and tab.is_disabled("Zoom out")
  for _ in 0..3 { tab.click("Zoom in") }
  expect tab.texts(labels).size == 45 and not tab.overflows_horizontally(labels)
  expect tab.texts(css(".braid .ruler span"))[..3] == ["0 s", "5 s", "10 s"]
  expect not tab.overflows_horizontally(css("html"))
  tab.click("Show all")
  expect tab.texts(labels).is_empty() and is_in_frame(tab, css(".strand.first"))
}

test "the leader's playhead stays in view, and the other's does while both fit" {
  set_time_limit(2m)
  tab = open_long_guide()
  tab.set_frame_rate(4)
  (leading, following) = (css(".strand.first .playhead"), css(".strand.second .playhead"))
  tab.type("Position", "60000")
  for _ in 0..3 {
    tab.click("Zoom in")
    expect is_in_frame(tab, leading) and is_in_frame(tab, following)
  }

  tab.resize(700, 800)
  expect is_in_frame(tab, leading)
  for _ in 0..2 { tab.click("Zoom in") }
  tab.click("Play")
  for _ in 0..8 {
    wait(1s)
    expect is_in_frame(tab, leading)
  }

  tab.type("Position", "1000")
  expect is_in_frame(tab, leading) and is_in_frame(tab, following)
}

test "a drag scrubs a zoomed timeline, which stays still under it" {
  tab = open_long_guide()
  tab.type("Position", "60000")
  for _ in 0..3 { tab.click("Zoom in") }
  english = css(".strand.first")
  tab.hover(css(".braid .frame"))
  before = tab.bounding_box(english)
  second = before.width / 149.0
  tab.point_at(english, second * 62.0, 10.0)
  tab.pointer_down()
  tab.point_at(english, second * 70.05, 10.0)
  tab.pointer_up()
  expect tab.is_visible("1:10.0 / 2:15.5") and tab.bounding_box(english) == before
}
