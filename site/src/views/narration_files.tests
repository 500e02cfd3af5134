import test_tabs { becomes_true, css, open_tab }
import ../rules/studio { Studio, chunk }
import ./downloads { export_files, exported_narration }
import ./steps {
  attach, cell, enter, open_english, open_with_turkish, sample_position, saved_guide,
  turkish_narration, voice,
}

with test_tabs

test "Turkish's narration has its pauses in, and the other languages are named" {
  set_time_limit(2m)
  tab = open_with_turkish()
  tab.reload()
  expect export_files(tab) == export_files(open_tab("/", browser: "other"))
  tab.click("Narration")
  turkish = sample_position("tr")
  expect tab.texts(css(".narrations li"))[turkish..turkish + 2]
    == ["Turkish narration-tr.wav, 0:25.2", "Ukrainian None, since it has no recording."]

  file = export_files(tab)[0]
  others = saved_guide(tab).languages.filter(it => it.code != "tr").map(it => "{it.name}")
  expect becomes_true(10s, () => tab.is_visible("There's no narration in {others.join(", ")}."))
  expect others.size == 11 and tab.downloads()[1..].map(it => it.name) == ["narration-tr.wav"]
  expect file.body == turkish_narration()
  expect turkish_narration().size == 44 + 201_600 * 2

  tab.type("Languages to export", "English")
  expect tab.is_disabled("Download")
}

test "a recording that runs longer than the timeline is kept whole" {
  tab = open_with_turkish()
  attach(tab, "long.wav", voice(240_000))
  expect tab.is_visible("tr · 0:25.2")
  file = exported_narration(tab, "Turkish")
  expect file.size == 44 + 251_200 * 2 and file.ends_with(Studio {}.sound(240_000)[156_000 * 2..])
  tab.click("Undo")
  expect exported_narration(tab, "Turkish") == turkish_narration()
}

test "a studio's file keeps its format, and rounding doesn't add up" {
  set_time_limit(2m)
  studio = Studio { rate: 44_100, channels: 2, bits: 24, is_extensible: true }
  sound = studio.sound(926_100)
  tab = open_english()
  attach(tab, "en.wav", studio.file(sound, extra: chunk("bext", "odd")))
  enter(tab, cell("adjustments", 2, 3), "2.005")
  enter(tab, cell("adjustments", 4, 3), "1.905")
  expected = concat([
    studio.part(sound, 0, 238_140),
    studio.silence(220),
    studio.part(sound, 238_140, 436_590),
    studio.silence(221),
    studio.part(sound, 436_590, 926_100),
    studio.silence(979_461 - 926_541),
  ])
  expect exported_narration(tab, "English") == studio.file(expected)
}

test "each language is exported with its own recording" {
  tab = open_with_turkish()
  tab.click("English")
  attach(tab, "tr.wav", voice(184_000, speaker: 1))
  expect export_files(tab, format: "Narration", count: 2).map(it => (it.name, it.body))
    == [("narration-en.wav", voice(184_000, speaker: 1)), ("narration-tr.wav", turkish_narration())]
}

test "a recording that the browser has lost isn't exported, and the page says so" {
  tab = open_with_turkish()
  tab.store_file(
    saved_guide(tab).recording_keys()[0],
    if each(true, false) { voice(800) } else { none },
  )
  tab.click("Export")
  tab.click("Narration")
  tab.click("Download")
  expect becomes_true(10s, () => tab.has_text(css("body"), "can't read the recording for Turkish"))
  expect tab.downloads().is_empty()
}
