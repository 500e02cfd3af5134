import json
import test_tabs { BrowserTab, css, open_tab }
import ../rules/fixtures { revised }
import ../rules/language { Adjustment, Language }
import ../rules/sample
import ../rules/storyboard { Phrase, Storyboard }
import ./downloads { exported_narration }
import ./steps {
  add_language, cell, choose_from_menu, cue_of, enter, open_file, open_with_turkish, report_labels,
  saved_guide, saved_text, store_guide, store_text, turkish_narration,
}

with test_tabs

fn retitle(tab: BrowserTab, title: Str) {
  tab.click("Storyboard")
  tab.type("Title", title)
  tab.press("enter")
}

fn questions(tab: BrowserTab) -> List<Text> { tab.texts(css("dialog h2")) }

test "the sample doesn't replace my guide until I say so, and I can download mine first" {
  tab = open_tab("/")
  retitle(tab, "Passports")
  choose_from_menu(tab, "Load the sample")
  expect questions(tab) == ["Replace “Passports”?"]
  expect not tab.has_text(css("dialog"), "recordings")
  tab.click("Cancel")
  tab.reload()
  expect tab.texts(css("h1")) == ["Passports"]

  choose_from_menu(tab, "Load the sample")
  tab.click("Download and replace")
  expect saved_guide(tab) == sample.card_renewal()
    and tab.texts(css("h1")) == ["Renew your ID card"]
  expect tab.downloads().map(file => file.name) == ["Passports.guide.json"]
  open_file(tab, tab.downloads()[0].body)
  expect questions(tab).is_empty() and tab.texts(css("h1")) == ["Passports"]
}

// Every way to open another guide.
type Way = file | sample | empty

fn Way.guide(self) -> Guide {
  match self {
    :file => Guide("From a file", sample.card_renewal().board)
    :sample => sample.card_renewal()
    :empty => Guide("Untitled guide", Storyboard.empty())
  }
}

fn Way.use(self, tab: BrowserTab) {
  match self {
    :file => open_file(tab, json.encode(@guide()).bytes)
    :sample => choose_from_menu(tab, "Load the sample")
    :empty => choose_from_menu(tab, "Start an empty guide")
  }
}

// The sample and the empty guide, with one small change to each of their parts in turn.
fn guides_with_work() -> List<Guide> {
  var guides = List.filled(5, Way.sample.guide()) + List.filled(3, Way.empty.guide())
  guides[0].title = "Passports"
  guides[1] = revised(guides[1], "vi", it => it.lines[8].words.add("!"))
  guides[2] = revised(guides[2], "de", it => it.adjustments[2] = Adjustment { delay: 1 })
  guides[3].remove("el")
  guides[4].change_board(:move_action(4, 2))
  guides[5].title = "Passports"
  guides[6].change_board(:put_phrase(Phrase { id: 1, name: "hello" }))
  expect guides[7].add(Language { code: "cy", name: "Welsh" })
  guides
}

test "whatever the work and whatever would replace it, the page asks and does as it's told" {
  set_time_limit(3m)
  way = each(Way.all)
  tab = open_tab("/")
  tab.click("Storyboard")
  for count, mine in guides_with_work() {
    store_guide(tab, mine)
    for answer in ["Cancel", "Replace", "Download and replace"] {
      way.use(tab)
      expect questions(tab) == ["Replace “{mine.title}”?"] and saved_guide(tab) == mine
      expect tab.downloads().size == count
      tab.click(answer)
      if answer != "Cancel" {
        expect saved_guide(tab) == way.guide()
        tab.click("Undo")
      }

      expect questions(tab).is_empty() and saved_guide(tab) == mine and tab.is_disabled("Undo")
    }

    expect Guide.from_file(tab.downloads()[count].body.utf8_lossy()) == mine
  }
}

test "nothing is asked when there's no work to lose" {
  (first, second) = (each(Way.sample, Way.empty), each(Way.all))
  tab = open_tab("/")
  for way in [first, second] {
    way.use(tab)
    expect questions(tab).is_empty() and saved_guide(tab) == way.guide()
  }
}

test "nothing is asked about a file that's identical, or that's refused" {
  tab = open_tab("/")
  retitle(tab, "Passports")
  mine = saved_guide(tab)
  (text, news) = each(
    (json.pretty(json.encode(mine)), "That guide is already open."),
    (json.encode([1]), "That file isn't a guide that this page can open."),
  )
  open_file(tab, text.bytes)
  expect questions(tab).is_empty() and tab.is_visible(news) and saved_guide(tab) == mine
}

test "canceling leaves the screen, Undo and Redo as they were" {
  tab = open_tab("/")
  for title in ["Passports", "Visas"] { retitle(tab, title) }
  tab.click("Undo")
  tab.click("Export")
  choose_from_menu(tab, "Start an empty guide")
  if each(true, false) { tab.click("Cancel") } else { tab.press("escape") }
  expect questions(tab).is_empty() and tab.is_visible("Where narrators pause")
  tab.click("Redo")
  expect tab.texts(css("h1")) == ["Visas"]
  for _ in 0..2 { tab.click("Undo") }
  expect saved_guide(tab) == sample.card_renewal()
}

test "an answer doesn't cover work that another tab has done since the question" {
  (answer, is_heard) = (each("Replace", "Download and replace"), each(true, false))
  tab = open_tab("/")
  retitle(tab, "Passports")
  var theirs = saved_guide(tab)
  theirs.remove("el")
  choose_from_menu(tab, "Load the sample")
  store_guide(tab, theirs, is_heard: is_heard)
  tab.click(answer)
  expect saved_guide(tab) == theirs and tab.downloads().is_empty()
  expect tab.has_text(css("body"), "Nothing was changed")
}

test "a guide that's saved to a file opens in another browser" {
  tab = open_tab("/")
  tab.click("Storyboard")
  tab.type("Title", "Passports")
  choose_from_menu(tab, "Save the guide to a file")
  other = open_tab("/", browser: "other")
  open_file(other, tab.downloads()[0].body)
  expect other.texts(css("h1")) == ["Passports"]
  other.click("Undo")
  expect other.texts(css("h1")) == ["Renew your ID card"]
}

test "a file that isn't a guide changes nothing" {
  tab = open_tab("/")
  open_file(tab, `{"title":"Timings","languages":[]}`.bytes)
  expect tab.is_visible("That file isn't a guide that this page can open.")
    and tab.is_disabled("Undo")
}

test "a file that repeats a name or a code changes nothing, and the page says why" {
  (valid, broken, reason) = each(
    (`"name":"fee"`, `"name":"Letter"`, "phrases have the same name"),
    (`"code":"tr"`, `"code":"EN"`, "languages have the same code"),
  )
  tab = open_tab("/")
  text = json.encode(sample.card_renewal()).replace(valid, broken)
  open_file(tab, text.bytes)
  expect tab.is_visible("That file can't be opened, since two of its {reason}.")
  expect tab.is_disabled("Undo")
}

test "such a guide isn't lost if the browser already holds it, and can be mended" {
  tab = open_tab("/")
  text = json.encode(sample.card_renewal()).replace(`"code":"tr"`, `"code":"EN"`)
  store_text(tab, text.replace(`"name":"fee"`, `"name":"Letter"`))
  tab.reload()
  tab.click("Storyboard")
  tab.type("Phrase Letter", "fee")
  tab.press("enter")
  expect saved_text(tab) == text
}

test "the question warns if the guide's file couldn't be opened again" {
  code = each("tr", "EN")
  tab = open_tab("/")
  text = json.encode(sample.card_renewal()).replace(`"code":"tr"`, "\"code\":\"{code}\"")
  store_text(tab, text)
  retitle(tab, "Passports")
  choose_from_menu(tab, "Load the sample")
  expect tab.has_text(css("dialog"), "couldn't be opened again") == (code == "EN")
}

test "a damaged save is reported" {
  tab = open_tab("/")
  store_text(tab, "[")
  tab.reload()
  expect tab.is_visible("The guide that was saved here couldn't be read, so this is the sample.")
}

test "a guide can be made from nothing" {
  tab = open_tab("/")
  choose_from_menu(tab, "Start an empty guide")
  expect tab.is_disabled("Add action")
  tab.click("Compare")
  add_language(tab, "Welsh", "cy")
  tab.click("Compare")
  expect tab.is_visible("Add an action in the storyboard to see it here.")

  tab.click("Storyboard")
  tab.type("New phrase", "hello")
  tab.click("Add phrase")
  tab.click("Add action")
  tab.type("Name", "Greet")
  tab.click("Save")
  tab.click("Languages")
  enter(tab, cell("timings", 1, 2), "1")
  enter(tab, cell("timings", 1, 3), "4")
  expect cue_of(tab, "Greet") == "Greet, 1.0 to 3.0 s" and report_labels(tab) == "No words"
  enter(tab, cell("timings", 1, 4), "Croeso")
  expect report_labels(tab) == "Fits"
}

test "a guide that the browser holds can be mended even if it repeats two names" {
  tab = open_tab("/")
  text = json.encode(sample.card_renewal())
  broken = text.replace(`"name":"fee"`, `"name":"Letter"`).replace(`"name":"send"`, `"name":"Form"`)
  store_text(tab, broken)
  tab.click("Storyboard")
  for (repeated, own) in [("Letter", "fee"), ("Form", "send")] {
    tab.type("Phrase {repeated}", own)
    tab.press("enter")
  }

  expect saved_text(tab) == text
}

test "a phrase can be added to a guide whose file has the largest id" {
  tab = open_tab("/")
  phrases = `[{"id":9223372036854775807,"name":"last"}]`
  text = "\{\"title\":\"Ids\",\"board\":\{\"phrases\":{phrases},\"actions\":[]},\"languages\":[]}"
  open_file(tab, text.bytes)
  tab.click("Storyboard")
  tab.type("New phrase", "more")
  tab.click("Add phrase")
  expect tab.is_visible("Phrase last") and tab.is_visible("Phrase more")
}

test "a copy takes no recording, and Undo brings one back with its language or its guide" {
  tab = open_with_turkish()
  add_language(tab, "Azeri", "az", copy_of: "Turkish")
  expect tab.is_visible("az · 0:25.2") and tab.is_visible("Attach a recording")
  tab.click("Turkish")
  tab.click("Remove Turkish")
  for _ in 0..2 { tab.click("Undo") }

  choose_from_menu(tab, "Load the sample")
  expect tab.has_text(css("dialog"), "A guide file holds no recordings.")
  tab.click("Replace")
  tab.click("Turkish")
  expect tab.is_visible("Attach a recording") and saved_guide(tab) == sample.card_renewal()
  tab.click("Undo")
  expect exported_narration(tab, "Turkish") == turkish_narration()
}

test "a guide file neither takes a recording away nor brings one in" {
  tab = open_with_turkish(samples: 800)
  choose_from_menu(tab, "Save the guide to a file")
  expect tab.is_visible("A guide file holds no recordings, so keep your WAV files with it.")
  expect tab.downloads()[0].text() == sample.card_renewal().to_file()

  tab.click("Compare")
  open_file(tab, json.encode(saved_guide(tab)).bytes)
  tab.click("Replace")
  expect saved_guide(tab) == sample.card_renewal()
}
