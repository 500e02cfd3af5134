// Downloading files from the Export screen, and reading them.
import json { Json }
import test_tabs { BrowserTab, TestFile, becomes_true }

// Waits for `count` files. A format or a choice of languages that's left out stays as Export has
// it.
pub fn export_files(
  tab: BrowserTab,
  format: Str? = none,
  languages: Str? = none,
  count: Int = 1,
) -> List<TestFile> {
  earlier = tab.downloads().size
  tab.click("Export")
  if languages is some(choice) { tab.type("Languages to export", choice) }
  if format is some(label) { tab.click(label) }
  tab.click(if count == 1 { "Download" } else { "Download {count} files" })
  expect becomes_true(10s, () => tab.downloads().size == earlier + count)
  tab.downloads()[earlier..]
}

pub fn exported_text(tab: BrowserTab, format: Str, languages: Str? = none) -> Text {
  export_files(tab, format: format, languages: languages)[0].body.utf8_lossy()
}

pub fn exported_narration(tab: BrowserTab, language: Str) -> List<u8> {
  export_files(tab, format: "Narration", languages: language)[0].body
}

// As much of the timings' JSON as the page tests read. exports.tests checks the whole of it.
data Feed is Json { languages: List<FeedLanguage> }
pub data FeedLanguage { code: Text, length_ms: Int, report: List<Text>, spans: List<Span> }
pub data Span { kind: Text, id: Int, name: Text, start_ms: Int, end_ms: Int }

pub fn exported_feed(tab: BrowserTab, languages: Str? = none) -> List<FeedLanguage> {
  text = exported_text(tab, "Timings JSON", languages: languages)
  json.try_decode<Feed>(text)?.languages else panic("the JSON can be read")
}

// The timings CSV without one language's rows.
pub fn rows_apart_from(timings: TestFile, code: Str) -> List<Text> {
  rows = timings.body.utf8_lossy()
  rows.lines().filter(row => not row.starts_with("{code},")).map(row => "{row}")
}
