import json
import test_tabs { BrowserTab, TestFile, css, open_tab, wait }
import ../rules/sample { card_renewal }
import ../rules/studio { Studio }
import ./downloads { FeedLanguage, export_files, exported_feed, exported_narration, exported_text }
import ./steps {
  cell, choose_from_menu, enter, open_file, open_with_turkish, report_labels, saved_guide,
  store_guide, store_text,
}

with test_tabs

fn turn(tab: BrowserTab) {
  tab.click("Export")
  tab.click("End together")
}

// The running time that's shown, or "off".
fn setting(tab: BrowserTab) -> Text {
  tab.click("Export")
  shown = tab.texts(css(".ending strong"))
  expect tab.is_checked("End together") == not shown.is_empty()
  shown.first() else "off"
}

fn lengths(tab: BrowserTab) -> List<Int> { exported_feed(tab).map(it => it.length_ms) }

fn exported_language(tab: BrowserTab, code: Str) -> FeedLanguage {
  exported_feed(tab).first_where(it => it.code == code) else panic("{code} wasn't exported")
}

// When a language's last span of this kind starts and ends.
fn last_span(language: FeedLanguage, kind: Str) -> (Int, Int)? {
  span = try language.spans.last_where(it => it.kind == kind and it.name == "Deliver card")
  (span.start_ms, span.end_ms)
}

fn set_delivery(tab: BrowserTab, language: Str, length: Str) {
  tab.click("Languages")
  tab.click(language)
  enter(tab, cell("adjustments", 8, 3), length)
}

fn words_and_pauses(tab: BrowserTab) -> (List<TestFile>, List<TestFile>, List<Text>) {
  captions = export_files(tab, format: "Captions", count: 12)
  scripts = export_files(tab, format: "Narrator’s script", count: 12)
  (captions, scripts, tab.texts(css(".pauses bdi")))
}

test "every language ends with French, and only the last stills change" {
  set_time_limit(2m)
  tab = open_tab("/")
  expect setting(tab) == "off"
  (before, untouched) = (exported_text(tab, "Timings CSV").lines(), words_and_pauses(tab))
  turn(tab)
  expect setting(tab) == "27.1 s" and lengths(tab) == List.filled(12, 27_100)
  english = exported_language(tab, "en")
  expect last_span(english, "action") == (18_600, 21_200)
    and last_span(english, "still") == (21_200, 27_100)

  after = exported_text(tab, "Timings CSV").lines()
  expect after.has("en,action,Deliver card,18.6,21.2,,8")
    and after.has("en,still,Deliver card,21.2,27.1,,8")
  expect after.size == before.size and words_and_pauses(tab) == untouched
  for i, row in before {
    var cells = row.split(',').list().map(it => "{it}")
    if cells[1] == "still" and cells[2] == "Deliver card" and cells[0] != "fr" { cells[4] = "27.1" }
    expect after[i] == cells.join(",")
  }
}

test "it's for the whole guide, whichever language is chosen for export" {
  set_time_limit(2m)
  tab = open_tab("/")
  tab.click("Export")
  tab.type("Languages to export", "Turkish")
  turn(tab)
  expect lengths(tab) == [27_100]
    and last_span(exported_language(tab, "tr"), "still") == (23_500, 27_100)
  tab.click("Languages")
  tab.click("Arabic")
  expect tab.is_visible("ar · 0:27.1")
  tab.click("Compare")
  expect tab.texts(css(".overview .length")) == List.filled(12, "0:27.1")
}

test "an adjustment that was made before counts toward the longest" {
  set_time_limit(2m)
  tab = open_tab("/")
  set_delivery(tab, "English", "10")
  turn(tab)
  expect setting(tab) == "29.6 s" and lengths(tab) == List.filled(12, 29_600)
  expect last_span(exported_language(tab, "fr"), "still") == (25_400, 29_600)
}

test "a narration is padded with silence, and a long one is kept whole and doesn't count" {
  set_time_limit(2m)
  (samples, padding, total) = each((184_000, 21_600, 216_800), (240_000, 0, 251_200))
  tab = open_with_turkish(samples: samples)
  turn(tab)
  expect setting(tab) == "27.1 s"
  (studio, file) = (Studio {}, exported_narration(tab, "Turkish"))
  sound = studio.sound(samples)
  expect file.size == 44 + total * 2
    and file == studio.file(concat([
      studio.part(sound, 0, 42_400),
      studio.silence(4000),
      studio.part(sound, 42_400, 156_000),
      studio.silence(7200),
      studio.part(sound, 156_000, samples),
      studio.silence(padding),
    ]))
}

test "Compare holds English's last frame, and both sides stop together" {
  set_time_limit(2m)
  tab = open_tab("/")
  tab.set_frame_rate(5)
  turn(tab)
  tab.click("Compare")
  tab.click(each("Matched", "Own pace"))
  for (time, is_still) in [("21150", false), ("21200", true), ("27100", true)] {
    tab.type("Position", time)
    expect tab.texts(css(".monitor.first .stage-title span")) == ["Deliver card"]
    expect tab.is_visible(css(".monitor.first .stage-title small")) == is_still
  }

  tab.type("Position", "0")
  tab.click("Play")
  wait(26_500ms)
  expect tab.is_visible("Pause") and not tab.is_visible("0:27.1 / 0:27.1")
  wait(1s)
  expect tab.is_visible("Play") and tab.texts(css(".clock")) == List.filled(2, "0:27.1 / 0:27.1")
}

test "the setting outlasts a reload, and each turn is one step to undo" {
  tab = open_tab("/")
  at_first = exported_text(tab, "Timings JSON")
  turn(tab)
  tab.reload()
  expect setting(tab) == "27.1 s"
  turn(tab)
  expect setting(tab) == "off" and exported_language(tab, "en").length_ms == 22_200
  expect exported_text(tab, "Timings JSON") == at_first and saved_guide(tab) == card_renewal()
  tab.click("Undo")
  expect setting(tab) == "27.1 s"
    and exported_language(tab, "en").length_ms == 27_100
    and tab.is_disabled("Undo")
  tab.click("Redo")
  expect setting(tab) == "off"
}

test "the setting counts as work, and is kept in a guide file" {
  tab = open_tab("/")
  turn(tab)
  for item in ["Save the guide to a file", "Load the sample"] { choose_from_menu(tab, item) }

  expect tab.texts(css("dialog h2")) == ["Replace “Renew your ID card”?"]
  tab.click("Replace")
  expect setting(tab) == "off"
  open_file(tab, tab.downloads()[0].body)
  expect setting(tab) == "27.1 s"
}

test "another tab follows the switch, and a turn that's refused doesn't show" {
  (tab, other) = (open_tab("/"), open_tab("/"))
  turn(other)
  expect setting(tab) == "27.1 s"
  var theirs = saved_guide(tab)
  theirs.title = "Theirs"
  store_guide(tab, theirs, is_heard: false)
  turn(tab)
  expect setting(tab) == "27.1 s" and saved_guide(tab) == theirs
}

test "every screen can draw the latest running time that a file may have" {
  set_time_limit(2m)
  tab = open_with_turkish()
  turn(tab)
  text = json.encode(saved_guide(tab))
  store_text(tab, text.replace(`"running_time":27100`, `"running_time":1000000000000`))
  expect setting(tab) == "1000000000.0 s"
  tab.click("Languages")
  expect tab.has_text(css(".findings"), "larger than 200 MB")
  tab.click("Compare")
  tab.type("Position", "900000000000")
  expect tab.texts(css(".stage-title span")) == ["Deliver card", "Deliver card"]
}

test "a language that grows past the running time alters no other, and is reported" {
  set_time_limit(2m)
  tab = open_tab("/")
  turn(tab)
  others = exported_feed(tab).filter(it => it.code != "en")
  expect not tab.is_visible(css(".ending button"))
  set_delivery(tab, "English", "7.5")
  expect report_labels(tab) == "Fits"
  set_delivery(tab, "English", "10")
  expect tab.texts(css(".findings p")) == ["It runs 2.5 s past the running time of 27.1 s."]
  expect setting(tab) == "27.1 s" and exported_language(tab, "en").length_ms == 29_600
  expect exported_feed(tab).filter(it => it.code != "en") == others
  expect tab.texts(css(".caution")).has("Runs over in English")

  tab.click("End all at 29.6 s")
  expect setting(tab) == "29.6 s" and lengths(tab) == List.filled(12, 29_600)
  expect tab.count(css(".caution")) == 1 and not tab.is_visible(css(".ending button"))
  tab.click("Undo")
  expect setting(tab) == "27.1 s" and exported_language(tab, "en").length_ms == 29_600
}

test "removing the longest language alters no other, and Export offers the shorter time" {
  set_time_limit(2m)
  tab = open_tab("/")
  set_delivery(tab, "English", "10")
  turn(tab)
  tab.click("Languages")
  tab.click("Remove English")
  expect setting(tab) == "29.6 s" and lengths(tab) == List.filled(11, 29_600)
  tab.click("End all at 27.1 s")
  expect lengths(tab) == List.filled(11, 27_100)
}

test "the languages still end together after a change to the storyboard, which is one step" {
  tab = open_tab("/")
  turn(tab)
  tab.click("Storyboard")
  tab.click("Edit Deliver card")
  tab.type("Seconds", "10")
  tab.click("Save")
  expect setting(tab) == "33.8 s" and lengths(tab) == List.filled(12, 33_800)
  tab.click("Undo")
  expect setting(tab) == "27.1 s" and saved_guide(tab).board == card_renewal().board
}

test "the undo keys work from the switch" {
  tab = open_tab("/")
  turn(tab)
  tab.press_in("End together", "ctrl+z")
  expect setting(tab) == "off"
}
