// Steps and questions that several page tests share.
import json
import test_tabs { BrowserTab, becomes_true, css, open_tab }
import ../rules/fixtures { language_in }
import ../rules/guide { Guide }
import ../rules/language { Language }
import ../rules/sample { card_renewal }
import ../rules/studio { Studio }

// Rows and columns count from 1.
pub fn cell(panel: Str, row: Int, column: Int) -> Text {
  css(".{panel} tr[aria-rowindex='{row + 1}'] td:nth-child({column})")
}

pub fn begin_typing(tab: BrowserTab, target: Str, text: Str) {
  tab.double_click(target)
  tab.type(css("[role=grid] input"), text)
}

pub fn enter(tab: BrowserTab, target: Str, text: Str) {
  begin_typing(tab, target, text)
  tab.press("enter")
}

// Pastes at a grid's current cell. In `rows`, | stands for the tab between cells.
pub fn paste_rows(tab: BrowserTab, panel: Str, rows: Str) {
  tab.paste(css(".{panel} [role=grid]"), rows.replace("|", "\t"))
}

pub fn add_language(tab: BrowserTab, name: Str, code: Str, copy_of: Str? = none) {
  tab.click("Add language")
  tab.type("Name", name)
  tab.type("Code", code)
  if copy_of is some(original) { tab.type("Start from", "A copy of {original}") }
  tab.click("Add")
}

// Adds a last action, which shares Pay fee's phrase and has no required order.
pub fn add_receipt(tab: BrowserTab) {
  tab.click("Storyboard")
  tab.click("Add action")
  tab.type("Name", "Receipt")
  tab.type("Tied to phrase", "fee")
  tab.type("Seconds", "1")
  tab.click("Save")
}

// What a grid shows, with | between the cells.
pub fn rows_of(tab: BrowserTab, panel: Str) -> List<Text> {
  tab.texts(css(".{panel} tr[aria-rowindex] td")).chunks(4).map(row => row.join("|"))
}

// When the timeline that's on show plays an action, as in "Send, 18.9 to 20.9 s".
pub fn cue_of(tab: BrowserTab, name: Str) -> Text? {
  tab.attribute(css(".cue", text: name), "data-tip")
}

// Where a language comes in any list of the sample's languages, counting from 0.
pub fn sample_position(code: Str) -> Size {
  card_renewal().languages.find_where(it => it.code == code) else panic("the sample has no {code}")
}

// A part of one language's row, under "Every language".
pub fn in_overview(code: Str, selector: Str) -> Text {
  css(".overview li:nth-child({sample_position(code) + 1}) {selector}")
}

pub fn report_labels(tab: BrowserTab) -> Text { tab.texts(css(".findings .badge")).join(", ") }

pub fn saved_text(tab: BrowserTab) -> Text? { tab.stored(:local, "guide") }

pub fn saved_guide(tab: BrowserTab) -> Guide {
  text = saved_text(tab) else return card_renewal()
  json.try_decode<Guide>(text) else panic("what the page saves can be read")
}

pub fn saved_language(tab: BrowserTab, code: Str) -> Language {
  language_in(saved_guide(tab), code)
}

// These two write the saved guide as another tab would. A frozen tab doesn't hear of that.
pub fn store_text(tab: BrowserTab, text: Str, is_heard: Bool = true) {
  tab.store(:local, "guide", text, is_heard: is_heard)
}

pub fn store_guide(tab: BrowserTab, guide: Guide, is_heard: Bool = true) {
  store_text(tab, json.encode(guide), is_heard: is_heard)
}

pub fn choose_from_menu(tab: BrowserTab, item: Str) {
  tab.click("More")
  tab.click(item)
}

// Chooses a file for "Open a guide".
pub fn open_file(tab: BrowserTab, file: [u8]) {
  tab.add_file("a.json", "application/json", file)
  tab.type(css(".masthead input[type=file]"), "a.json")
}

// A recording in 16-bit mono at 8,000 Hz.
pub fn voice(samples: Int, speaker: Int = 0) -> List<u8> {
  Studio {}.file(Studio {}.sound(samples, voice: speaker))
}

// Chooses a file for the language that's being edited, and waits until it's taken or refused.
pub fn attach(tab: BrowserTab, name: Str, file: [u8]) {
  tab.add_file(name, "audio/wav", file)
  tab.type(css(".recording input[type=file]"), name)
  expect becomes_true(10s, () => not tab.is_visible("Attaching…"))
}

// Opens the sample at English, in Languages.
pub fn open_english() -> BrowserTab {
  tab = open_tab("/")
  tab.click("Edit English")
  tab
}

// Opens the sample at Turkish, and gives that a recording, which lasts 23 s unless it's told.
pub fn open_with_turkish(samples: Int = 184_000) -> BrowserTab {
  tab = open_tab("/")
  tab.click("Edit Turkish")
  attach(tab, "tr.wav", voice(samples))
  tab
}

// The finished narration for `open_with_turkish`, worked out by hand. It has pauses of 0.5 s at 5.3
// s and of 0.9 s at 19.5 s, and is padded to 25.2 s.
pub fn turkish_narration() -> List<u8> {
  studio = Studio {}
  sound = studio.sound(184_000)
  studio.file(concat([
    studio.part(sound, 0, 42_400),
    studio.silence(4000),
    studio.part(sound, 42_400, 156_000),
    studio.silence(7200),
    studio.part(sound, 156_000, 184_000),
    studio.silence(6400),
  ]))
}

// Whether a zoomed timeline has been scrolled to show all of the target.
pub fn is_in_frame(tab: BrowserTab, target: Str) -> Bool {
  (frame, box) = (tab.bounding_box(css(".frame")), tab.bounding_box(target))
  frame.x <= box.x and box.x + box.width <= frame.x + frame.width
}
