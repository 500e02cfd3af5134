import test_tabs { BoundingBox, BrowserTab, css, open_tab, wait }
import ./downloads { Span, export_files, exported_feed, exported_text, rows_apart_from }
import ./steps {
  add_receipt, attach, cell, enter, in_overview, open_english, paste_rows, report_labels, voice,
}

with test_tabs

test "the pauses are listed for every language, or for one" {
  tab = open_tab("/")
  tab.click("Export")
  expect tab.count(css(".pauses tbody tr")) == 9
  expect tab.texts(css(".caution")) == ["Mismatch in French, Polish, Turkish"]
  tab.type("Languages to export", "Turkish")
  expect tab.texts(css(".pauses bdi")).chunks(5).map(row => row.join("|")) == [
    "Turkish|5.3 s|0.5 s|ve başvuru formunu doldurun.|to let “Sign in” finish",
    "Turkish|19.5 s|0.9 s|Yeni kartınız postayla adresinize gelecek.|to let “Send” finish",
  ]
  tab.type("Languages to export", "English")
  expect tab.is_visible("No pauses are needed.") and tab.count(css(".caution")) == 0
}

test "an adjustment changes its language's exported rows, and no others" {
  tab = open_tab("/")
  before = export_files(tab)[0]
  tab.click("Languages")
  enter(tab, cell("adjustments", 2, 3), "1.5")
  after = export_files(tab)[0]
  expect tab.downloads().map(file => file.name) == ["timings-all.csv", "timings-all.csv"]

  expect before.text().contains("tr,action,Pay fee,17.1,18.9,")
  expect after.text().contains("tr,action,Pay fee,16.6,18.4,")
  others = rows_apart_from(before, "tr")
  expect rows_apart_from(after, "tr") == others
    and others.count(it => it.contains(",action,")) == 88
}

test "each language gets its own captions file" {
  tab = open_tab("/")
  expect export_files(tab, format: "Captions", count: 12).last()?.name == "captions-vi.vtt"
  wait(3s)
  expect tab.downloads().size == 12
}

test "a phrase with no words is reported, and the public gets no caption for it" {
  tab = open_english()
  enter(tab, cell("timings", 6, 4), "")
  expect report_labels(tab) == "No words"
  expect tab.texts(css(".findings p")) == ["“fee” has no words, so it gets no caption."]
  expect tab.texts(css(".lane .speech"))[5] == "[fee]"
  tab.click("Compare")
  expect tab.texts(in_overview("en", ".badge")) == ["1 with no words"]

  tab.click("Export")
  expect tab.texts(css(".caution"))
    == ["No words in English", "Mismatch in French, Polish, Turkish"]
  timings = exported_text(tab, "Captions", languages: "English")
    .lines()
    .filter(line => line.contains("-->"))
  expect timings.size == 7 and not timings.any(line => line.starts_with("00:00:13.300"))
  expect exported_text(tab, "Narrator’s script", languages: "English").contains("0:13.3  [fee]\n")
  expect exported_text(tab, "Timings JSON", languages: "English").contains("“fee” has no words")

  tab.click("Languages")
  enter(tab, cell("timings", 6, 2), "")
  expect tab.texts(css(".findings p"))[0] == "The phrase “fee” needs a start."
  expect report_labels(tab).starts_with("No timing") and not tab.is_visible("No words")
}

test "the exported timings tell two actions with one name apart" {
  tab = open_tab("/")
  tab.click("Storyboard")
  for name in ["Add photo", "Add address"] {
    tab.click("Edit {name}")
    tab.type("Name", "Upload")
    tab.click("Save")
  }

  rows = exported_text(tab, "Timings CSV", languages: "All languages").lines()
  expect rows[0] == "language,kind,name,start,end,note,id"
  expect rows.has("en,action,Upload,8.0,9.8,,4") and rows.has("en,action,Upload,9.9,12.1,,5")
  expect rows.has("tr,action,Upload,8.9,11.1,,5")

  tab.click("Storyboard")
  tab.click(css(".action:has([data-scene=photo]) [aria-label='Edit Upload']"))
  tab.type("Tied to phrase", "form")
  tab.click("Save")
  english = exported_feed(tab, languages: "English")[0]
  for span in [
    Span { kind: "action", id: 4, name: "Upload", start_ms: 7800, end_ms: 9600 },
    Span { kind: "phrase", id: 3, name: "form", start_ms: 5400, end_ms: 7200 },
    Span { kind: "pause", id: 4, name: "photo", start_ms: 8000, end_ms: 9600 },
  ] {
    expect english.spans.has(span)
  }

  expect english.report[0] == "“Upload” is late by 0.6 s, starting after “form” has ended."
}

test "a new action has one id in every language, which isn't its phrase's" {
  tab = open_tab("/")
  add_receipt(tab)
  tab.click("Languages")
  enter(tab, cell("adjustments", 7, 2), "1")
  languages = exported_feed(tab, languages: "All languages")
  expect languages.size == 12
  for language in languages {
    named = language.spans.filter(it => it.kind is "action" | "phrase")
    expect named.filter(it => it.name == "Receipt").map(it => it.id) == [9]
    expect named.filter(it => it.name == "fee").map(it => it.id) == [6]
  }
}

fn english_spans(tab: BrowserTab) -> List<Span> {
  exported_feed(tab, languages: "English")[0].spans
}

fn english_caption(tab: BrowserTab, time: Int) -> Text {
  tab.type("Position", "{time}")
  tab.texts(css(".caption"))[0]
}

test "a pause covers only the silence after a phrase that was overlapped" {
  tab = open_tab("/")
  turkish = exported_text(tab, "Timings CSV", languages: "Turkish")
  tab.click("Compare")
  tab.click("Edit English")
  enter(tab, cell("timings", 3, 2), "3.5")
  expect tab.has_text(css(".findings"), "Overlap")
  expect tab.has_text(css(".findings"), "Add 1.9 s before “form”, at 3.5 s in the recording")

  tab.click("Compare")
  expect [4000, 5100, 5300].map(time => english_caption(tab, time))
    == ["Sign in to the portal", "Sign in to the portal", "Narrator pauses for 0.2 s"]
  tab.click("Edit English")
  expect tab.attribute(css(".lane .pause"), "data-tip") == "Pause for 0.2 s"
  drawn = tab.bounding_box(css(".lane .pause"))
  for phrase in tab.bounding_boxes(css(".lane .speech")) {
    expect not phrase.overlaps(BoundingBox { ..drawn, x: drawn.x + 0.5, width: drawn.width - 1.0 })
  }

  timings = exported_text(tab, "Timings CSV", languages: "English")
  expect timings.contains("en,pause,form,5.2,5.4,") and timings.contains("en,phrase,form,5.4,9.1,")
  expect english_spans(tab).filter(it => it.name == "form") == [
    Span { kind: "pause", id: 3, name: "form", start_ms: 5200, end_ms: 5400 },
    Span { kind: "phrase", id: 3, name: "form", start_ms: 5400, end_ms: 9100 },
  ]
  expect tab.texts(css(".pauses bdi"))[1..3] == ["3.5 s", "1.9 s"]
  expect exported_text(tab, "Narrator’s script", languages: "English")
    .contains("[Pause 1.9 s longer, ")
  expect exported_text(tab, "Timings CSV", languages: "Turkish") == turkish
}

test "a pause with no silence in it is left off the timeline, and still reported" {
  tab = open_english()
  enter(tab, cell("timings", 8, 2), "17")
  expect tab.has_text(css(".findings"), "Add 0.8 s before “delivery”, at 17.0 s in the recording")
  expect tab.count(css(".lane .pause")) == 0

  tab.click("Compare")
  expect english_caption(tab, 17_400) == "before you send your application."
  timings = exported_text(tab, "Timings CSV", languages: "English")
  expect not timings.contains("en,pause,") and timings.contains("en,phrase,delivery,17.8,21.7,")
  expect english_spans(tab).filter(it => it.kind == "pause" or it.name == "delivery")
    == [Span { kind: "phrase", id: 8, name: "delivery", start_ms: 17_800, end_ms: 21_700 }]
}

test "the warnings come in one order, and leave out pauses and reorderings" {
  tab = open_tab("/")
  for control in ["Export", "End together", "Languages", "English"] { tab.click(control) }
  attach(tab, "en.wav", voice(184_000))
  tab.click(cell("timings", 1, 1))
  paste_rows(tab, "timings", "delivery||\nform|5\nfee|13.3|15|\n")
  enter(tab, cell("adjustments", 4, 2), "30")
  tab.click("Export")
  expect tab.texts(css(".caution")) == [
    "No timing in English",
    "No words in English",
    "Overlap in English",
    "No narration in English",
    "Runs over in English",
    "Mismatch in French, Polish, Turkish",
    "Late in English",
  ]
}

test "a new language's code names its file, until Undo takes it away" {
  tab = open_english()
  tab.click("Add language")
  tab.type("Name", "Brazilian")
  for code in [each("p", "pt_BR"), "pt-BR"] {
    tab.type("Code", code)
    tab.press("enter")
    expect tab.is_visible("Give it a code such as ja or pt-BR.") == (code != "pt-BR")
  }

  expect export_files(tab, languages: "Brazilian")[0].name == "timings-pt-BR.csv"
  tab.click("Undo")
  expect tab.texts(css("select option:checked")) == ["All languages"]
  expect export_files(tab)[0].name == "timings-all.csv"
}
