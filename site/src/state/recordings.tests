import json
import test_tabs { BrowserTab, becomes_true, css, open_tab, wait }
import ../views/downloads { exported_narration }
import ../views/steps {
  attach, cell, enter, open_with_turkish, saved_guide, saved_text, store_text, voice,
}

with test_tabs

fn only_key(tab: BrowserTab) -> Text {
  [key] = saved_guide(tab).recording_keys() else panic("the guide has one recording")
  key
}

fn is_dropped(tab: BrowserTab, key: Str) -> Bool {
  becomes_true(10s, () => tab.stored_file(key) is none)
}

fn is_kept(tab: BrowserTab, key: Str) -> Bool {
  wait(1s)
  tab.stored_file(key) is not none
}

test "a replaced recording is kept for Undo, until the page is reloaded" {
  tab = open_with_turkish(samples: 800)
  first = only_key(tab)
  attach(tab, "new.wav", voice(900))
  expect is_kept(tab, first)
  tab.reload()
  expect is_dropped(tab, first) and tab.stored_file(only_key(tab))?.body == voice(900)
}

test "an undone recording is kept for Redo, until another edit" {
  tab = open_with_turkish(samples: 800)
  key = only_key(tab)
  tab.click("Undo")
  expect is_kept(tab, key)
  enter(tab, cell("timings", 1, 2), "0.1")
  expect is_dropped(tab, key)
}

test "another tab leaves what this one's Undo needs, until it changes the guide" {
  set_time_limit(2m)
  tab = open_with_turkish(samples: 800)
  key = only_key(tab)
  if each(false, true) { tab.reload() }
  tab.click("Languages")
  tab.click("Remove Turkish")
  other = open_tab("/")
  expect is_kept(tab, key)
  other.click("Edit English")
  enter(other, cell("timings", 1, 2), "0.1")
  expect is_dropped(tab, key)
}

test "two tabs attach recordings in turn, and neither drops the other's" {
  set_time_limit(2m)
  tab = open_with_turkish(samples: 800)
  other = open_tab("/")
  other.click("Edit English")
  attach(other, "en.wav", voice(900))
  attach(tab, "tr.wav", voice(1000))
  other.reload()
  wait(1s)
  expect saved_guide(tab).recording_keys().map(key => tab.stored_file(key)?.body)
    == [some(voice(900)), some(voice(1000))]
}

test "the recordings of a guide that can't be read aren't dropped as the page opens" {
  tab = open_with_turkish(samples: 800)
  key = only_key(tab)
  tab.store_file("recording/tr/stray", voice(800))
  store_text(tab, "[{saved_text(tab) else ""}")
  tab.reload()
  expect tab.has_text(css("body"), "couldn't be read")
  expect is_dropped(tab, "recording/tr/stray") and is_kept(tab, key)
}

test "taking locks, to keep one file and to drop another, doesn't write the guide" {
  tab = open_with_turkish(samples: 800)
  key = only_key(tab)

  // The page never saves it with this layout, so even a write of the same guide would show.
  text = json.pretty(json.encode(saved_guide(tab)))
  store_text(tab, text)
  tab.store_file("recording/tr/stray", voice(800))
  tab.reload()
  expect is_dropped(tab, "recording/tr/stray") and is_kept(tab, key)
  expect saved_text(tab) == text
}

// This is spelled out, so that it doesn't follow a change to the types or to the key.
test "a guide and a recording that were saved by an earlier release still open" {
  tab = open_tab("/")
  tab.store_file("recording/tr/1", voice(8000))
  sound = `{"format":{"rate":8000,"channels":1,"bits":16},"offset":44,"samples":8000}`
  language = `{"code":"tr","name":"Turkish","lines":[],"adjustments":[],"audio":{"id":"1","name":"tr.wav","sound":`
    + sound
    + "}}"
  text = `{"title":"Old","board":{"phrases":[],"actions":[]},"languages":[` + language + "]}"
  store_text(tab, text)
  tab.reload()
  expect exported_narration(tab, "Turkish") == voice(8000)
  expect json.encode(saved_guide(tab)) == text
}
