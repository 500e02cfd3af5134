import test_tabs { BrowserTab, css, open_tab, role, wait }
import ../rules/language { Adjustment }
import ../rules/sample { card_renewal }
import ./steps {
  add_language, begin_typing, cell, cue_of, enter, open_english, paste_rows, rows_of,
  sample_position, saved_guide, saved_language, store_guide,
}

with test_tabs

test "a new language shows every action before it has any timings" {
  tab = open_tab("/")
  tab.click("Languages")
  tab.click("Add language")
  tab.click("Add")
  expect tab.is_visible("Give the language a name.")
  tab.type("Name", "Japanese")
  tab.type("Code", "TR")
  tab.click("Add")
  expect tab.is_visible("Another language already has that code.")
  tab.type("Code", "ja")
  tab.click("Add")
  expect tab.is_visible("ja · 0:17.8") and tab.count(css(".lane .cue")) == 8
  expect tab.count(css(".findings .badge", text: "No timing")) == 8
}

test "a copy of a language is changed without changing the original" {
  tab = open_tab("/")
  tab.click("Languages")
  add_language(tab, "Welsh", "cy", copy_of: "English")
  enter(tab, cell("timings", 1, 2), "1")
  expect cue_of(tab, "Open letter") == "Open letter, 1.0 to 3.0 s"
  tab.click("English")
  expect cue_of(tab, "Open letter") == "Open letter, 0.0 to 2.0 s"
}

test "a copy of a language takes its words and timings, and no adjustments" {
  tab = open_english()
  enter(tab, cell("adjustments", 1, 2), "0.5")
  add_language(tab, "Welsh", "cy", copy_of: "English")
  (english, welsh) = (saved_language(tab, "en"), saved_language(tab, "cy"))
  expect saved_guide(tab).languages.last() == welsh
  expect welsh.lines == english.lines
  expect welsh.adjustments.is_empty() and english.adjustments.size == 1
}

test "a removed language leaves the player, and Undo brings it back" {
  tab = open_tab("/")
  tab.click("Edit Turkish")
  tab.click("Remove Turkish")
  tab.click("Compare")
  expect tab.texts(css(".braid strong")) == ["English", "Arabic"]
  tab.click("Undo")
  expect tab.texts(css(".braid strong")) == ["English", "Turkish"]
}

test "a double click on Remove doesn't take a second language" {
  tab = open_tab("/")
  tab.click("Edit Turkish")
  tab.double_click("Remove Turkish")
  expect tab.count(css(".language-tabs [role=tab]")) == 11
}

test "Watch plays a language from its start, under its new name" {
  tab = open_tab("/")
  tab.click("Languages")
  tab.click("German")
  tab.click("Rename")
  tab.type("Name", "Deutsch")
  tab.click("Save")
  tab.click("Watch")
  wait(1s)
  expect tab.texts(css(".braid strong")) == ["English", "Deutsch"]
  expect tab.has_text(css(".monitor.second"), "Leading") and tab.is_visible(role(:button, "Pause"))
}

type Edit =
  | typed_time
  | pasted_times
  | named_row
  | typed_delay
  | pasted_adjustment
  | reset
  | drag
  | rename

// Makes an edit on the page, and the same one to `expected`.
fn make_edit(tab: BrowserTab, kind: Edit, edit expected: Language) {
  match kind {
    :typed_time => {
      enter(tab, cell("timings", 1, 2), "0.125")
      expected.lines[1].start = 125
    }
    :pasted_times => {
      tab.click(cell("timings", 8, 2))
      paste_rows(tab, "timings", "50|52")
      expected.lines[8].start = 50_000
      expected.lines[8].end = 52_000
    }
    :named_row => {
      tab.click(cell("timings", 2, 1))
      paste_rows(tab, "timings", "delivery|51")
      expected.lines[8].start = 51_000
    }
    :typed_delay => {
      enter(tab, cell("adjustments", 3, 2), "0.3")
      expected.adjustments[3] = Adjustment { delay: 300 }
    }
    :pasted_adjustment => {
      tab.click(cell("adjustments", 5, 2))
      paste_rows(tab, "adjustments", "0.2|1")
      expected.adjustments[5] = Adjustment { delay: 200, length: 1000 }
    }
    :reset => {
      tab.click("Reset")
      expected.adjustments.clear()
    }
    :drag => {
      names = tab.texts(css(".phrase"))
      tab.drag(css(".phrase", text: names[1]), css(".phrase", text: names[0]))
      expected = expected.with_phrase_moved(card_renewal().board, 1, 0) else panic("it's short")
    }
    :rename => {
      tab.click("Rename")
      tab.type("Name", "Renamed")
      tab.click("Save")
      expected.name = "Renamed"
    }
  }
}

test "each kind of edit changes the language on show, and nothing else that's saved" {
  set_time_limit(3m)

  // Every language has an adjustment, so that a stray Reset would show.
  var guide = card_renewal()
  for language in card_renewal().languages {
    guide.revise(Language {
      ..language,
      adjustments: Map.of([2], id => (id, Adjustment { delay: 100 })),
    })
  }

  tab = open_tab("/")
  store_guide(tab, guide)
  tab.click("Languages")
  var expected = copy guide.languages
  for code in ["vi", "en", "pl"] {
    position = expected.find_where(it => it.code == code) else panic("the sample has no {code}")
    tab.click(expected[position].name)
    for kind in Edit.all {
      make_edit(tab, kind, edit expected[position])
      expect saved_guide(tab).languages == expected
    }

    tab.click("Remove Renamed")
    _ = expected.remove(position)
    expect saved_guide(tab).languages == expected and saved_guide(tab).board == guide.board
  }
}

test "what's half typed doesn't follow the producer to another language" {
  tab = open_english()
  begin_typing(tab, cell(each("timings", "adjustments"), 1, 2), "0.7")
  tab.click("Turkish")
  tab.press("enter")
  expect tab.texts(css(".preview h2")) == ["Turkish"]
  others = saved_guide(tab).languages.filter(it => it.code != "en")
  expect others == card_renewal().languages.filter(it => it.code != "en")
}

test "an edit to a language that another tab removes doesn't go to its stand-in" {
  (one, two) = (open_tab("/"), open_tab("/"))
  one.click("Edit Turkish")
  if each(true, false) {
    begin_typing(one, cell("timings", 1, 2), "0.7")
  } else {
    one.click("Rename")
    one.type("Name", "Türkçe")
  }

  two.click("Edit Turkish")
  two.click("Remove Turkish")
  one.press("enter")
  expect one.texts(css(".preview h2")) == ["English"]
  expect saved_guide(one).languages == card_renewal().languages.filter(it => it.code != "tr")
}

test "two tabs that edit two languages at once both keep their work" {
  (one, two) = (open_tab("/"), open_tab("/"))
  one.click("Edit English")
  two.click("Edit Turkish")
  begin_typing(one, cell("timings", 1, 2), "0.7")
  enter(two, cell("adjustments", 1, 2), "0.4")
  one.press("enter")
  var expected = card_renewal().languages
  expected[sample_position("en")].lines[1].start = 700
  expected[sample_position("tr")].adjustments[1] = Adjustment { delay: 400 }
  expect saved_guide(one).languages == expected
}

test "a start that's being typed doesn't erase the words that another tab enters" {
  (one, two) = (open_tab("/"), open_tab("/"))
  for tab in [one, two] { tab.click("Edit English") }
  begin_typing(one, cell("timings", 1, 2), "0.7")
  enter(two, cell("timings", 1, 4), "New words")
  one.press("enter")
  expect rows_of(two, "timings")[0] == "letter|0.7|2.6|New words"
}

test "edits to any two cells of a row, made at once in two tabs, are both kept" {
  set_time_limit(2m)
  (panel, last_column) = each(("timings", 4), ("adjustments", 3))
  (one, two) = (open_tab("/"), open_tab("/"))
  for tab in [one, two] { tab.click("Edit English") }
  for mine in 2..=last_column {
    for theirs in 2..=last_column {
      if mine == theirs { continue }
      (my_entry, their_entry) = ("1.{mine}{theirs}", "2.{mine}{theirs}")
      begin_typing(one, cell(panel, 1, mine), my_entry)
      enter(two, cell(panel, 1, theirs), their_entry)
      one.press("enter")
      expect two.texts(cell(panel, 1, mine)) == [my_entry]
      expect two.texts(cell(panel, 1, theirs)) == [their_entry]
    }
  }
}
