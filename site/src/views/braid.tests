import test_tabs { css, open_tab }

with test_tabs

test "each lane lists its actions in its own order, and marks the one that's held back" {
  tab = open_tab("/")
  expect tab.texts(css(".strand.first .cue"))[3..5] == ["Add photo", "Add address"]
  expect tab.texts(css(".strand.second .cue"))[3..7]
    == ["Add address", "Add photo", "Pay fee", "Send"]
  expect tab.texts(css(".strand .cue:has(.held)")) == ["Send"]
}

test "a ribbon joins an action's times in the two languages" {
  tab = open_tab("/")
  photo = "M8000 0 C8000 50 11500 50 11500 100 H13300 C13300 50 9800 50 9800 0z"
  expect tab.attribute(css(".ribbon:nth-child(4)"), "d") == photo
}

test "actions, phrases and pauses are drawn to scale" {
  tab = open_tab("/")
  lane = tab.bounding_box(css(".strand.second"))
  blocks = [
    (css(".strand.second .cue", text: "Send"), 18.9, 2.0),
    (css(".strand.second .speech", text: "Portala girin"), 3.8, 1.3),
    (css(".strand.second [data-tip='Pause for 0.9 s']"), 20.0, 0.9),
    (css(".strand.second [data-tip='Still for 3.8 s']"), 11.5, 5.6),
    (css(".strand.first .cue", text: "Send"), 15.2, 2.0),
  ]
  for (target, start, length) in blocks {
    box = tab.bounding_box(target)
    expect (box.x - lane.x - lane.width * start / 25.2).abs() < 1.0
    expect (box.width - lane.width * length / 25.2).abs() < 1.0
  }
}

test "dragging along a timeline gives it the lead, and scrubs until it's let go" {
  tab = open_tab("/")
  turkish = css(".strand.second")
  width = tab.bounding_box(turkish).width
  tab.point_at(turkish, width * 0.1, 10.0)
  tab.pointer_down()
  tab.point_at(turkish, width * 0.4, 10.0)
  expect tab.texts(css(".stage-title span")) == ["Add address", "Add address"]
  tab.pointer_up()
  tab.point_at(turkish, width * 0.9, 10.0)
  expect tab.texts(css(".stage-title span")) == ["Add address", "Add address"]
  expect tab.has_text(css(".monitor.second"), "Leading")
}

test "the ruler and the playheads are on the timelines' scale" {
  tab = open_tab("/")
  tab.type("Position", "8000")
  lane = tab.bounding_box(css(".strand.second"))
  marks = [
    (css(".ruler span", text: "20 s"), 20.0),
    (css(".strand.first .playhead"), 8.0),
    (css(".strand.second .playhead"), 11.5),
  ]

  // A playhead is two pixels wide, and is centered on its time.
  for (target, time) in marks {
    expect (tab.bounding_box(target).x - lane.x - lane.width * time / 25.2).abs() < 1.5
  }
}
