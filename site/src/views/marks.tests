import test_tabs { BrowserTab, css, role, wait }
import ../rules/fixtures { language_in, mono, revised }
import ../rules/language { Recording }
import ../state/speaker { Speaker }
import ./downloads { exported_narration }
import ./listener { FakeSpeaker }
import ./steps { cell, enter, open_with_turkish, saved_guide, store_guide, turkish_narration }

with test_tabs, Speaker = FakeSpeaker {}

fn marked(tab: BrowserTab) -> Text { tab.texts(css(".marked")).join("") }

test "marking a phrase's start retimes the narration, as one step" {
  tab = open_with_turkish()
  tab.type("Playhead", "5450")
  tab.click(role(:radio, "form"))
  if each(true, false) { tab.click("Mark start") } else { tab.press("i") }
  expect marked(tab) == "form: 5.45 s to 7.6 s"
  expect tab.has_text(css(".findings"), "Add 0.35 s before “form”, at 5.45 s in the recording")
  expect exported_narration(tab, "Turkish").size == 44 + 200_400 * 2
  tab.click("Undo")
  expect exported_narration(tab, "Turkish") == turkish_narration()
}

test "a mark is the same as typing, even if it's the wrong way round" {
  tab = open_with_turkish()
  enter(tab, cell("timings", 4, 3), "2.01")
  typed = saved_guide(tab)
  tab.click("Undo")
  tab.click(role(:radio, "photo"))
  tab.type("Playhead", "2010")
  if each(true, false) { tab.click("Mark end") } else { tab.press_in("Playhead", "o") }
  expect saved_guide(tab) == typed and tab.texts(css(".region.chosen")) == ["photo", "photo"]
}

test "the keys play and mark while it runs, but not from a grid or another screen" {
  tab = open_with_turkish()
  tab.press("k")
  wait(500ms)
  tab.press("o")
  expect marked(tab) == "letter: 0.0 s to 0.5 s" and tab.is_visible(css("button", text: "Pause"))

  wait(100ms)
  before = saved_guide(tab)
  tab.click(cell("timings", 1, 4))
  tab.press("o")
  tab.press("escape")
  tab.click("Export")
  tab.press("o")
  expect saved_guide(tab) == before
}

test "typing on a cell that can't be edited marks nothing" {
  tab = open_with_turkish()
  before = saved_guide(tab)
  for (target, typed) in [
    (cell("timings", 2, 1), "login"),
    (cell("adjustments", 2, 1), "io"),
    (cell("adjustments", 2, 4), "io"),
  ] {
    tab.click(target)
    for key in typed.chars { tab.press("{key}") }
    expect marked(tab) == "letter: 0.0 s to 3.0 s" and saved_guide(tab) == before
  }

  tab.type("Playhead", "2500")
  tab.press_in("Playhead", "o")
  expect marked(tab) == "letter: 0.0 s to 2.5 s"
}

test "whatever is typed on a cell changes at most that row, and works no shortcut" {
  set_time_limit(3m)
  panel = each("timings", "adjustments")
  tab = open_with_turkish()
  tab.type("Playhead", "2500")
  before = saved_guide(tab)
  for column in 1..=4 {
    is_editable = tab.attribute(cell(panel, 2, column), "aria-readonly") == "false"
    tab.click(cell(panel, 2, column))
    for key in "abcdefghijklmnopqrstuvwxyzIO?1".chars {
      tab.press("{key}")
      if is_editable {
        tab.press(if key == '1' { "enter" } else { "escape" })
      }

      expect tab.count(css("dialog")) == 0 and tab.texts(css("button.play")) == ["Play"]
    }

    restored = revised(saved_guide(tab), "tr", it => {
      if is_editable and panel == "timings" { it.lines[2] = language_in(before, "tr").lines[2] }
      if is_editable and panel == "adjustments" { _ = it.adjustments.swap_remove(2) }
    })

    expect restored == before
    if is_editable { tab.press("ctrl+z") }
    expect saved_guide(tab) == before
  }
}

test "a time that couldn't be typed can't be marked" {
  tab = open_with_turkish(samples: 800)
  recording = Recording { id: "long", name: "long.wav", sound: mono(8000 * 3700) }
  guide = revised(saved_guide(tab), "tr", it => it.recording = recording)
  store_guide(tab, guide)
  tab.type("Playhead", "3600010")
  tab.click("Mark end")
  expect saved_guide(tab) == guide
    and tab.is_visible("Only a time in the first hour can be marked.")
}
