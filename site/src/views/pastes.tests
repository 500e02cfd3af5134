import random
import test_tabs { BrowserTab, css, open_tab }
import ../rules/fixtures { revised }
import ../rules/language { Adjustment }
import ../rules/sample { card_renewal }
import ./downloads { export_files, rows_apart_from }
import ./steps {
  add_language, begin_typing, cell, cue_of, enter, open_english, paste_rows, report_labels, rows_of,
  saved_guide, saved_language, store_guide,
}

with test_tabs

// Where a paste goes.

test "rows go by name from any cell of the Phrase column, and by position from Start" {
  by_name = "send|13.3|15.8|Before you send it,\nfee|16|17.7|pay the fee."
  by_position = "16|17.7|pay the fee.\n13.3|15.8|Before you send it,"
  (row, column, pasted) = each((6, 1, by_name), (8, 1, by_name), (6, 2, by_position))
  tab = open_tab("/")
  others = rows_apart_from(export_files(tab)[0], "en")
  tab.click("Compare")
  tab.click("Edit English")
  var expected = rows_of(tab, "timings")
  expected[5] = "fee|16.0|17.7|pay the fee."
  expected[6] = "send|13.3|15.8|Before you send it,"

  tab.click(cell("timings", row, column))
  paste_rows(tab, "timings", pasted)
  expect rows_of(tab, "timings") == expected
  expect not tab.has_text(css(".timings"), "can't be edited")
  expect cue_of(tab, "Pay fee") == "Pay fee, 16.0 to 17.8 s"
  expect cue_of(tab, "Send") == "Send, 17.8 to 19.8 s"
  expect cue_of(tab, "Deliver card") == "Deliver card, 19.8 to 22.4 s"
  expect report_labels(tab) == "Mismatch, Pause"
  expect tab.has_text(css(".findings"), "Add 1.2 s before “delivery”")

  tab.click("Undo")
  expect report_labels(tab) == "Fits" and tab.is_disabled("Undo")
  tab.click("Redo")
  expect rows_apart_from(export_files(tab)[0], "en") == others
}

test "a paste starts at a block's left edge, unless a cell is being typed in" {
  tab = open_english()
  (from, key) = each((1, "shift+right"), (2, "shift+left"))
  tab.click(cell("timings", 1, from))
  tab.press(key)
  paste_rows(tab, "timings", "fee|13")
  expect tab.texts(cell("timings", 6, 2)) == ["13.0"]
    and tab.texts(cell("timings", 1, 2)) == ["0.0"]
  begin_typing(tab, cell("timings", 1, 4), "Pay the ")
  tab.paste(css("[role=grid] input"), "fee")
  tab.press("enter")
  expect tab.texts(cell("timings", 1, 4)) == ["Pay the fee"]
}

test "a grid that has gone hears no pastes" {
  tab = open_english()
  for name in ["Turkish", "Storyboard", "Languages", "French"] { tab.click(name) }
  expected = revised(saved_guide(tab), "fr", it => it.lines[1].start = 100)
  tab.click(cell("timings", 1, 2))
  paste_rows(tab, "timings", "0.1")
  expect saved_guide(tab) == expected
  tab.click("Undo")
  expect tab.is_disabled("Undo")
}

test "a sheet goes to the language on show, by the names that another tab has just given" {
  (one, two) = (open_tab("/"), open_tab("/"))
  one.click("Edit English")
  english = rows_of(one, "timings")
  one.click("Turkish")
  one.click(cell("timings", 1, 1))
  two.click("Storyboard")
  two.type("Phrase fee", "payment")
  two.press("enter")
  paste_rows(one, "timings", "payment|17")
  expect rows_of(one, "timings")[5] == "payment|17.0|18.7|yenileme ücretini ödeyin."
  one.click("English")
  expect rows_of(one, "timings") == english.map(row => row.replace("fee|", "payment|"))
}

// Timings, by position.

test "pasted timings that reverse a required order are reported, and the order holds" {
  tab = open_english()
  tab.click(cell("timings", 6, 2))
  tab.paste(css(".timings [role=grid]"), "16\t17.7\tpay the fee.\n13.3\t15.8\tBefore you send it,")
  expect cue_of(tab, "Pay fee") == "Pay fee, 16.0 to 17.8 s"
  expect cue_of(tab, "Send") == "Send, 17.8 to 19.8 s"
  expect tab.texts(css(".lane .speech"))[5..7] == ["Before you send it,", "pay the fee."]
  expect report_labels(tab) == "Mismatch, Pause"
  tab.click("Undo")
  expect report_labels(tab) == "Fits"
}

test "a paste with no text in it, such as a picture, clears no cell" {
  tab = open_english()
  tab.click(cell("timings", 1, 4))
  paste_rows(tab, "timings", "")
  expect tab.is_disabled("Undo")
  paste_rows(tab, "timings", "\n")
  expect rows_of(tab, "timings")[0] == "letter|0.0|2.6|"
}

test "a paste by position is refused whole if it doesn't fit or has a bad time" {
  (row, column, pasted, reason) = each(
    (8, 2, "19\n20", "Nothing was pasted, since it doesn't fit here."),
    (1, 4, "a|b", "Nothing was pasted, since it doesn't fit here."),
    (
      1,
      2,
      "0.5\nsoon\n5.5",
      "Nothing was changed. In sign-in, Start (s): must be a time in the first hour, such as 4.5 or 1:02.5",
    ),
  )
  tab = open_english()
  before = rows_of(tab, "timings")
  tab.click(cell("timings", row, column))
  paste_rows(tab, "timings", pasted)
  expect tab.has_text(css(".timings"), reason)
  expect rows_of(tab, "timings") == before and tab.is_disabled("Undo")
}

// Timings, by name.

test "a whole sheet in its spoken order times a new language" {
  tab = open_tab("/")
  tab.click("Edit Turkish")
  turkish = rows_of(tab, "adjustments")
  add_language(tab, "Azerbaijani", "az")
  tab.click(cell("timings", 1, 1))
  paste_rows(
    tab,
    "timings",
    """
      letter|0|3
      sign-in|3.8|5.1
      form|5.3|7.6
      address|8.4|10.8
      photo|11|13.3
      send|14.1|16.4
      fee|16.6|18.7
      delivery|19.5|22.8

      """,
  )
  expect rows_of(tab, "adjustments") == turkish  // These say when each action plays.
  expect tab.is_visible("az · 0:25.2")
  expect report_labels(tab) == "No words, ".repeat(8) + "Mismatch, Pause, Pause, Reordered"
}

test "case, spaces and blank rows don't matter, and what a sheet leaves out stays" {
  tab = open_english()
  var expected = rows_of(tab, "timings")
  expected[0] = "letter|0.5|2.6|Has your renewal letter arrived?"
  expected[7] = "delivery|19.0|21.5|Your new card comes by post."
  tab.click(cell("timings", 4, 1))
  paste_rows(tab, "timings", " Delivery |19|21.5\n\nLETTER|0.5")
  expect rows_of(tab, "timings") == expected
  expect tab.is_visible("en · 0:22.6") and report_labels(tab) == "Fits"
}

test "an empty cell of a named row clears its entry" {
  tab = open_english()
  var expected = rows_of(tab, "timings")
  expected[7] = "delivery||20.9|Your new card comes by post."
  tab.click(cell("timings", 1, 1))
  paste_rows(tab, "timings", "delivery||20.9")
  expect rows_of(tab, "timings") == expected
  expect tab.texts(css(".findings p")) == ["The phrase “delivery” needs a start."]
}

test "a sheet with a faulty row changes nothing, and the page says which and why" {
  (second, reason) = each(
    ("payment|4|5", "names “payment”, but no phrase has that name"),
    ("Letter|4|5", "names “Letter”, as an earlier row does"),
    ("|4|5", "has no name"),
    (
      "form|soon|5",
      "has “soon” for its start, which must be a time in the first hour, such as 4.5 or 1:02.5",
    ),
    ("form|4|5|words|more", "has something beyond Words"),
  )
  tab = open_english()
  before = rows_of(tab, "timings")
  tab.click(cell("timings", 1, 1))
  paste_rows(tab, "timings", "letter|0|3\n{second}")
  expect rows_of(tab, "timings") == before and tab.is_disabled("Undo")
  expect tab.is_visible("Nothing was changed. Pasted row 2 {reason}.")
}

test "a sheet that's accepted leaves no earlier complaint on show" {
  tab = open_english()
  tab.click(cell("timings", 1, 1))
  tab.press("delete")
  expect tab.has_text(css(".timings"), "can't be edited")
  paste_rows(tab, "timings", "fee|13\r\n|\r\n")
  expect tab.is_visible("Pasted 1 row by name.")
  expect not tab.has_text(css(".timings"), "can't be edited")
}

test "a sheet changes just the cells that it gives, wherever it's pasted" {
  set_time_limit(3m)
  var rng = random.new(each(0..4))
  tab = open_english()
  var expected = tab.texts(css(".timings tr[aria-rowindex] td"))
  for _ in 0..50 {
    var pasted = ""
    count = 1 + rng.below(8)
    for row in rng.sample([0, 1, 2, 3, 4, 5, 6, 7], count) {
      entries: List<Text> = ["{rng.below(256)}.5", "{rng.below(256)}.25", "Line {rng.below(256)}"]
      width = 1 + rng.below(4)
      for column in 1..width {
        expected[row * 4 + column] = if rng.chance(0.2) { "" } else { entries[column - 1] }
      }

      pasted.add("{expected[row * 4..row * 4 + width].join("|")}\n")
    }

    tab.click(cell("timings", 1 + rng.below(8), 1))
    paste_rows(tab, "timings", pasted)
    expect rows_of(tab, "timings") == expected.chunks(4).map(row => row.join("|"))
  }
}

test "a paste's notice doesn't cover the report, however far the page is scrolled" {
  tab = open_tab("/")
  tab.click("Edit Turkish")
  tab.click(cell("timings", 1, 1))
  paste_rows(tab, "timings", each("fee|17", "no such phrase|17"))
  (notice, report) =
    (tab.bounding_box(css(".toast")), tab.bounding_box(css(".panel:has(> .findings)")))
  expect notice.x >= 0.0 and notice.x + notice.width <= report.x
}

// Adjustments.

test "a pasted row that names one action doesn't adjust another" {
  tab = open_english()
  before = rows_of(tab, "adjustments")
  tab.click(cell("adjustments", 5, 1))
  paste_rows(tab, "adjustments", "Add address|0.2\nSend|0.5|1")
  expect rows_of(tab, "adjustments") == before and tab.is_disabled("Undo")
  expect tab.is_visible("Nothing was changed. Pasted row 2 names “Send”, but lies over “Pay fee”.")
}

test "adjustments with their own names, or with none, are pasted by position" {
  (column, pasted) = each((1, " PAY FEE |0.5|1\n|0.2"), (2, "0.5|1\n0.2"))
  tab = open_english()
  tab.click(cell("adjustments", 6, column))
  paste_rows(tab, "adjustments", pasted)
  expect cue_of(tab, "Pay fee") == "Pay fee, 13.8 to 14.8 s"
  expect cue_of(tab, "Send") == "Send, 15.4 to 17.4 s"
}

test "wherever a named row is pasted, it adjusts its own action or none" {
  set_time_limit(2m)
  tab = open_english()
  names = tab.texts(css(".adjustments tr[aria-rowindex] td:first-child"))
  var delays = List<Text>.filled(names.size, "0.0")
  for named, name in names {
    for clicked in 0..names.size {
      tab.click(cell("adjustments", clicked + 1, 1))
      paste_rows(tab, "adjustments", "{name}|{named}.{clicked}")
      if clicked == named { delays[named] = "{named}.{clicked}" }
      expect tab.texts(css(".adjustments tr[aria-rowindex] td:nth-child(2)")) == delays
    }
  }
}

test "one pasted delay fills the selected cells, as one step" {
  tab = open_english()
  tab.click(cell("adjustments", 1, 2))
  for _ in 0..2 { tab.press("shift+down") }
  paste_rows(tab, "adjustments", "0.2")
  expect saved_language(tab, "en").adjustments
    == Map.of([1, 2, 3], id => (id, Adjustment { delay: 200 }))
  tab.click("Undo")
  expect saved_guide(tab) == card_renewal() and tab.is_disabled("Undo")
}

test "whole rows of adjustments are taken, apart from the cells that can't be edited" {
  tab = open_english()
  tab.click(cell("adjustments", 1, 1))
  paste_rows(tab, "adjustments", "Open letter|0.2|1|9 to 10 s\nSign in|0.1|1|x\n")
  expect saved_language(tab, "en").adjustments.values()
    == [Adjustment { delay: 200, length: 1000 }, Adjustment { delay: 100, length: 1000 }]
  expect cue_of(tab, "Open letter") == "Open letter, 0.2 to 1.2 s"
  expect cue_of(tab, "Sign in") == "Sign in, 3.5 to 4.5 s"
  expect tab.is_visible("Changed 4 cells. 2 cells can't be edited.")
}

// Quotation marks and line breaks.

fn english_words(tab: BrowserTab) -> List<Text> {
  saved_language(tab, "en").lines.values().map(line => line.words)
}

test "quotation marks in one pasted cell don't move the words of another" {
  (pasted, words) = each(
    (
      "\"Has your letter\narrived?\"\nPress \"Sign in\"\nand fill in the form.\n",
      "Has your letter\narrived?|Press \"Sign in\"|and fill in the form.",
    ),
    (
      "\"Press \"\"Renew\"\"\nnow\"\n\"Renew\" or \"Replace\"\n\"Renew\"\n5\" by 7\"\n",
      "Press \"Renew\"\nnow|\"Renew\" or \"Replace\"|Renew|5\" by 7\"",
    ),
    ("\"Renew\nsecond\n", `"Renew|second`),
  )
  tab = open_english()
  var expected = english_words(tab)
  for row, it in words.split('|').list() { expected[row] = it }
  tab.click(cell("timings", 1, 4))
  paste_rows(tab, "timings", pasted)
  expect english_words(tab) == expected
}

test "a sheet that's pasted by name may have both a cell in quotes and a bare quotation" {
  tab = open_english()
  before = english_words(tab)
  tab.click(cell("timings", 1, 1))
  paste_rows(
    tab,
    "timings",
    "letter|0|2.6|\"Has your letter\narrived?\"\nsign-in|3.4|5.2|Press \"Sign in\"\n",
  )
  expect english_words(tab) == ["Has your letter\narrived?", `Press "Sign in"`] + before[2..]
}

test "only a cell in quotes loses an apostrophe, and only one that guards a formula" {
  tab = open_english()
  before = english_words(tab)
  tab.click(cell("timings", 1, 4))
  paste_rows(tab, "timings", "\"'- Hello\"\n'- Hello\n\"a,'=x\"\n\"'Tis\"\n")
  expect english_words(tab) == ["- Hello", "'- Hello", "a,=x", "'Tis"] + before[4..]
}

test "a cell in quotes that holds a tab changes nothing, and the page says which row and why" {
  (panel, column, pasted, row) = each(
    (
      "timings",
      1,
      "letter|0.1|2.6|Hello\nfee|13.4|15|\"Pay the fee\nsend|15.3|17|and send it.\"\n",
      2,
    ),
    ("timings", 2, "0.1|2.6|\"Has your letter\n3.5|5.2|arrived?\"\n", 1),
    ("adjustments", 1, "Open letter|0.5\n\n\"Fill in form|0.5\"\n", 3),
    ("adjustments", 2, "0.5\n\"0.5|\"\n", 2),
  )
  tab = open_english()
  tab.click(cell(panel, 1, column))
  paste_rows(tab, panel, pasted)
  expect tab.is_disabled("Undo")
  expect tab.is_visible(
    "Nothing was changed. Pasted row {row} has a cell in quotes that holds a tab, so its quotation marks may have run several cells together."
  )
}

// A cell has to be in quotes if it holds a line break or begins with a mark. Any other may be.
fn as_copied(words: Str, is_quoted: Bool) -> Text {
  if is_quoted or words.has('\n') or words.starts_with(`"`) {
    `"` + words.replace(`"`, `""`) + `"`
  } else {
    words
  }
}

test "whatever words a spreadsheet holds, each pasted cell goes to its own phrase, unchanged" {
  set_time_limit(2m)
  is_by_name = each(true, false)
  var rng = random.new(1)
  pieces: List<Text> = ["pay", "ödeyin", `"`, `"`, " ", "\n", "\r\n", ","]
  tab = open_english()
  var expected = english_words(tab)
  for _ in 0..20 {
    var pasted = ""
    top = rng.below(8)
    for row in top..=rng.between(top, 7) {
      words = List.filled_by(rng.below(6), _ => pieces[rng.below(pieces.size)]).join("")
      expected[row] = words.trim()
      if is_by_name { pasted.add("{card_renewal().board.phrases[row].name}|||") }
      pasted.add(as_copied(words, rng.chance(0.2)) + if rng.chance(0.5) { "\n" } else { "\r\n" })
    }

    tab.click(cell("timings", top + 1, if is_by_name { 1 } else { 4 }))
    paste_rows(tab, "timings", pasted)
    expect english_words(tab) == expected
  }
}

test "whatever is copied from a grid is pasted back the same, in another language" {
  tab = open_english()
  for row, words in ["- Hello", "=1+1", "'=1", "'Tis", `"Renew"`, `5" by 7"`, ""] {
    enter(tab, cell("timings", row + 1, 4), words)
  }

  english = rows_of(tab, "timings")
  column = each(1, 2)
  tab.click(cell("timings", 1, column))
  for key in ["ctrl+shift+end", "ctrl+c"] { tab.press(key) }
  copied = tab.copied() else panic("nothing was copied")
  tab.click("French")
  tab.click(cell("timings", 1, column))
  paste_rows(tab, "timings", copied)
  expect rows_of(tab, "timings") == english
}

test "editing words that were pasted on two lines doesn't run them together" {
  tab = open_english()
  tab.click(cell("timings", 1, 1))
  paste_rows(tab, "timings", "fee|13.3|15|\"Pay the\nrenewal fee\"")
  tab.double_click(cell("timings", 6, 4))
  for key in ["end", "!", "enter"] { tab.press(key) }
  expect saved_language(tab, "en").lines[6].words == "Pay the renewal fee!"
}

test "whatever parts two pasted words, they're still apart after an edit" {
  set_time_limit(2m)
  tab = open_english()
  for gap in [" ", "\n", "\r", "\r\n", "\n\n", " \n "] {
    tab.click(cell("timings", 1, 4))
    paste_rows(tab, "timings", "\"one{gap}two\"")
    pasted = saved_language(tab, "en").lines[1].words

    // An edit to another cell leaves even the line break.
    enter(tab, cell("timings", 1, 2), "0.{gap.bytes[0]}{gap.size}")
    expect saved_language(tab, "en").lines[1].words == pasted

    tab.double_click(cell("timings", 1, 4))
    for key in ["end", "!", "enter"] { tab.press(key) }
    expect saved_language(tab, "en").lines[1].words.words().list() == ["one", "two!"]
  }
}

test "so are words with a tab between them, as an older guide may have" {
  tab = open_tab("/")
  store_guide(tab, revised(saved_guide(tab), "en", it => it.lines[1].words = "one\ttwo"))
  tab.click("Edit English")
  enter(tab, cell("timings", 1, 2), "0.1")
  expect saved_language(tab, "en").lines[1].words == "one\ttwo"

  tab.double_click(cell("timings", 1, 4))
  for key in ["end", "!", "enter"] { tab.press(key) }
  expect saved_language(tab, "en").lines[1].words.words().list() == ["one", "two!"]
}
