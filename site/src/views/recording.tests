import test_tabs { BrowserTab, css, open_tab }
import ../rules/sample
import ../rules/studio { Studio }
import ./downloads { exported_narration, exported_text }
import ./steps {
  attach, cell, enter, open_with_turkish, report_labels, saved_guide, turkish_narration, voice,
}

with test_tabs

fn about(tab: BrowserTab) -> Text { tab.texts(css(".recording .about")).join("") }

const no_recording = "Attach a WAV file to hear it, and to mark its phrases."
const turkish = "tr.wav · 0:23.0, 16-bit mono, 8,000 Hz"

test "attaching, replacing and removing are a step each, and change no timing" {
  tab = open_with_turkish()
  studio = Studio { rate: 11_025, channels: 2, bits: 24 }
  attach(tab, "new.wav", studio.file(studio.sound(11_025)))
  tab.click("Remove the recording")
  for shown in [no_recording, "new.wav · 0:01.0, 24-bit stereo, 11,025 Hz", turkish] {
    expect about(tab) == shown
    expect saved_guide(tab).to_file() == sample.card_renewal().to_file()
    tab.click("Undo")
  }

  expect about(tab) == no_recording and tab.is_disabled("Undo")
}

test "a recording outlasts a reload, and is only its own language's" {
  tab = open_with_turkish()
  tab.reload()
  tab.click("Edit Turkish")
  expect about(tab) == turkish
  expect saved_guide(tab).languages.filter(it => it.recording is not none).map(it => it.name)
    == ["Turkish"]
}

test "a language is told when its recording can't be made into a narration" {
  tab = open_with_turkish(samples: 182_400)
  expect report_labels(tab) == "Mismatch, Pause, Pause, Reordered"
  attach(tab, "short.wav", voice(182_399))
  expect tab.texts(css(".findings li"))[0]
    == "No narration No narration can be made, since “delivery” ends after the recording, which is 22.799 s long."

  attach(tab, "tr.wav", voice(184_000))
  enter(tab, cell("timings", 3, 2), "5.0")
  expect tab.is_visible("No narration can be made, since “form” overlaps “sign-in”.")
  tab.click("Compare")
  expect tab.count(css(".overview li"), showing: "narration") == 1
  expect tab.has_text(css(".overview li", showing: "Turkish"), "1 with no narration")

  tab.click("Export")
  expect tab.texts(css(".caution")).has("No narration in Turkish")
  feed = exported_text(tab, "Timings JSON")
  expect feed.lines().filter(it => it.contains("No narration")).map(it => "{it.trim()}")
    == [`"No narration can be made, since “form” overlaps “sign-in”.",`]
}

test "a file that can't be taken is refused with its reason, and changes nothing" {
  tab = open_with_turkish()
  before = saved_guide(tab)
  (floats, whole) = (Studio { bits: 32, tag: 3 }, voice(184_000))
  for (file, reason) in [
    (concat(["Merhaba!"]), "It isn't a WAV file."),
    (floats.file(floats.sound(800)), "Its samples are floats, and have to be 16- or 24-bit PCM."),
    (concat([whole[..whole.size - 1000]]), "It's cut short."),
  ] {
    attach(tab, "voice.wav", file)
    expect tab.is_visible("“voice.wav” wasn't attached. {reason}")
  }

  tab.set_storage_full(true)
  attach(tab, "voice.wav", whole)
  expect tab.has_text(css(".toasts"), "The browser couldn't store it")
  expect saved_guide(tab) == before and about(tab) == turkish
  tab.set_storage_full(false)
  expect exported_narration(tab, "Turkish") == turkish_narration()
  tab.click("Languages")
  tab.click("Undo")
  expect about(tab) == no_recording and tab.is_disabled("Undo")
}

test "a recording is refused if there's room for its file, but not for the guide that names it" {
  tab = open_tab("/")
  tab.click("Edit Turkish")
  enter(tab, cell("timings", 1, 2), "0.1")
  tab.click("Undo")

  // A name this long takes the guide past the browser's limit on texts.
  attach(tab, "x".repeat(6_000_000), voice(800))
  expect about(tab) == no_recording and saved_guide(tab) == sample.card_renewal()
  expect tab.has_text(
    css(".toasts"),
    "The recording wasn't attached. The browser couldn't store it",
  )
  expect tab.is_disabled("Undo") and tab.is_enabled("Redo")
}
