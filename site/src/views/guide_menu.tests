import json
import test_tabs { BrowserTab, css, open_tab }
import ../rules/sample
import ./steps { cell, cue_of, enter, report_labels, saved_guide }

with test_tabs

fn retitle(tab: BrowserTab, title: Str) {
  tab.click("Storyboard")
  tab.type("Title", title)
  tab.press("enter")
}

fn choose(tab: BrowserTab, item: Str) {
  tab.click("More")
  tab.click(item)
}

fn open_file(tab: BrowserTab, bytes: [u8]) {
  tab.add_file("a.json", "application/json", bytes)
  tab.type(css("input[type=file]"), "a.json")
}

fn questions(tab: BrowserTab) -> List<Text> { tab.texts(css("dialog h2")) }

test "the sample doesn't replace my guide until I say so, and I can download mine first" {
  tab = open_tab("/")
  retitle(tab, "Passports")
  choose(tab, "Load the sample")
  expect questions(tab) == ["Replace “Passports”?"]
  tab.click("Cancel")
  tab.reload()
  expect tab.texts(css("h1")) == ["Passports"]

  choose(tab, "Load the sample")
  tab.click("Download and replace")
  expect saved_guide(tab) == sample.card_renewal()
    and tab.texts(css("h1")) == ["Renew your ID card"]
  expect tab.downloads().map(file => file.name) == ["Passports.guide.json"]
  open_file(tab, tab.downloads()[0].body)
  expect questions(tab).is_empty() and tab.texts(css("h1")) == ["Passports"]
}

test "a guide that's saved to a file opens in another browser" {
  tab = open_tab("/")
  tab.click("Storyboard")
  tab.type("Title", "Passports")
  tab.click("More")
  tab.click("Save the guide to a file")
  other = open_tab("/", browser: "other")
  other.add_file("a.json", "application/json", tab.downloads()[0].body)
  other.type(css("input[type=file]"), "a.json")
  expect other.texts(css("h1")) == ["Passports"]
  other.click("Undo")
  expect other.texts(css("h1")) == ["Renew your ID card"]
}

test "a file that isn't a guide changes nothing" {
  tab = open_tab("/")
  tab.add_file("a.json", "application/json", `{"title":"Timings","languages":[]}`.bytes)
  tab.type(css("input[type=file]"), "a.json")
  expect tab.is_visible("That file isn't a guide that this page can open.")
    and tab.is_disabled("Undo")
}

test "a file that repeats a name or a code changes nothing, and the page says why" {
  (sound, broken, reason) = each(
    (`"name":"fee"`, `"name":"Letter"`, "phrases have the same name"),
    (`"code":"tr"`, `"code":"EN"`, "languages have the same code"),
  )
  tab = open_tab("/")
  text = json.encode(sample.card_renewal()).replace(sound, broken)
  tab.add_file("a.json", "application/json", text.bytes)
  tab.type(css("input[type=file]"), "a.json")
  expect tab.is_visible("That file can't be opened, since two of its {reason}.")
  expect tab.is_disabled("Undo")
}

test "such a guide isn't lost if the browser already holds it, and can be mended" {
  tab = open_tab("/")
  text = json.encode(sample.card_renewal()).replace(`"code":"tr"`, `"code":"EN"`)
  tab.store(:local, "guide", text.replace(`"name":"fee"`, `"name":"Letter"`))
  tab.reload()
  tab.click("Storyboard")
  tab.type("Phrase Letter", "fee")
  tab.press("enter")
  expect tab.stored(:local, "guide") == text
}

test "a damaged save is reported" {
  tab = open_tab("/")
  tab.store(:local, "guide", "[")
  tab.reload()
  expect tab.is_visible("The guide that was saved here couldn't be read, so this is the sample.")
}

test "a guide can be made from nothing" {
  tab = open_tab("/")
  tab.click("More")
  tab.click("Start an empty guide")
  expect tab.is_disabled("Add action")
  tab.click("Compare")
  tab.click("Add language")
  tab.type("Name", "Welsh")
  tab.type("Code", "cy")
  tab.click("Add")
  tab.click("Compare")
  expect tab.is_visible("Add an action in the storyboard to see it here.")

  tab.click("Storyboard")
  tab.type("New phrase", "hello")
  tab.click("Add phrase")
  tab.click("Add action")
  tab.type("Name", "Greet")
  tab.click("Save")
  tab.click("Languages")
  enter(tab, cell("timings", 1, 2), "1")
  enter(tab, cell("timings", 1, 3), "4")
  expect cue_of(tab, "Greet") == "Greet, 1.0 to 3.0 s" and report_labels(tab) == "No words"
  enter(tab, cell("timings", 1, 4), "Croeso")
  expect report_labels(tab) == "Fits"
}

test "a guide that the browser holds can be mended even if it repeats two names" {
  tab = open_tab("/")
  text = json.encode(sample.card_renewal())
  broken = text.replace(`"name":"fee"`, `"name":"Letter"`).replace(`"name":"send"`, `"name":"Form"`)
  tab.store(:local, "guide", broken)
  tab.click("Storyboard")
  for (repeated, own) in [("Letter", "fee"), ("Form", "send")] {
    tab.type("Phrase {repeated}", own)
    tab.press("enter")
  }

  expect tab.stored(:local, "guide") == text
}

test "a phrase can be added to a guide whose file has the largest id" {
  tab = open_tab("/")
  phrases = `[{"id":9223372036854775807,"name":"last"}]`
  text = "\{\"title\":\"Ids\",\"board\":\{\"phrases\":{phrases},\"actions\":[]},\"languages\":[]}"
  tab.add_file("a.json", "application/json", text.bytes)
  tab.type(css("input[type=file]"), "a.json")
  tab.click("Storyboard")
  tab.type("New phrase", "more")
  tab.click("Add phrase")
  expect tab.is_visible("Phrase last") and tab.is_visible("Phrase more")
}
