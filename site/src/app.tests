import test_tabs { BrowserTab, css, open_tab, wait }
import ./views/downloads { export_files }
import ./views/steps {
  add_language, attach, cell, enter, open_english, open_file, open_with_turkish, paste_rows,
}

with test_tabs

test "README.md's example runs as it's shown" {
  tab = open_tab("/")
  tab.click("Languages")
  add_language(tab, "Dutch", "nl")
  tab.click(cell("timings", 3, 1))
  paste_rows(
    tab,
    "timings",
    """
      letter|0|2.6|Hebt u de brief ontvangen?
      sign-in|3.4|4.9|Log in op het portaal
      form|5.1|7.6|en vul het formulier in.
      photo|8|10|Voeg een recente foto toe,
      address|10.2|12.6|samen met een adresbewijs.
      send|13.3|15.3|Voordat u de aanvraag verstuurt,
      fee|15.5|17.3|betaalt u de kosten.
      delivery|20|22.5|Uw nieuwe kaart komt per post.
      """,
  )
  expect tab.is_visible("Pasted 8 rows by name.")
  expect tab.texts(css(".findings li")) == [
    "Mismatch “Send” must follow “Pay fee”, but their phrases come the other way round. It waits its turn.",
    "Pause Add 0.3 s before “form”, at 5.1 s in the recording, to let “Sign in” finish.",
  ]
  tab.click("Watch")
  expect tab.texts(css(".braid strong")) == ["English", "Dutch"]

  timings = export_files(tab, languages: "Dutch")[0].text()
  expect timings.lines().has("nl,action,Pay fee,15.8,17.6,,6")
  expect timings.lines().has("nl,action,Send,17.6,19.6,held back by a required order,7")
  for format in ["Timings JSON", "Narrator’s script", "Captions"] {
    _ = export_files(tab, format: format)
  }

  expect tab.downloads().map(file => file.name)
    == ["timings-nl.csv", "timings-nl.json", "script-nl.txt", "captions-nl.vtt"]
}

test "the keys do what the help says" {
  tab = open_tab("/")
  tab.press("?")
  expect tab.is_visible("Play or pause")
  tab.click("Close")
  for key in ["l", "l", "j"] { tab.press(key) }
  expect tab.is_visible("0:03.4 / 0:22.2")
  tab.press("k")
  wait(3s)
  expect tab.texts(css(".stage-title span")) == ["Fill in form", "Fill in form"]
}

test "the undo keys work from a grid" {
  tab = open_english()
  enter(tab, cell("timings", 1, 3), "3")
  tab.press("ctrl+z")
  expect tab.texts(cell("timings", 1, 3)) == ["2.6"]
  tab.press("ctrl+shift+z")
  expect tab.texts(cell("timings", 1, 3)) == ["3.0"]
}

test "leaving the player stops it" {
  tab = open_tab("/")
  tab.click("Play")
  tab.click("Storyboard")
  tab.press("k")
  wait(10s)
  tab.click("Compare")
  expect tab.is_visible("Play") and tab.texts(css(".stage-title b")) == ["1", "1"]
}

test "every screen fits a phone" {
  tab = open_tab("/")
  tab.resize(360, 740)
  for screen in ["Compare", "Storyboard", "Languages", "Export"] {
    tab.click(screen)
    expect not tab.overflows_horizontally(css("html"))
  }
}

test "clicking and typing at random breaks nothing" {
  set_time_limit(2m)
  tab = open_tab("/")
  tab.set_frame_rate(4)
  tab.click(each("Compare", "Storyboard", "Languages", "Export"))
  tab.run_random_steps(40)
}

test "nor does it with a recording, whose screens fit a phone too" {
  set_time_limit(2m)
  tab = open_with_turkish()
  tab.set_frame_rate(4)
  tab.click(each("Languages", "Watch"))
  tab.resize(360, 740)
  tab.click("Zoom in")
  expect not tab.overflows_horizontally(css("html"))
  tab.resize(1280, 800)
  tab.run_random_steps(40)
}

table Mistake    | seconds: Int | notice: Str {
  blank_title    | 5            | "A name can't be blank."
  needed_phrase  | 5            | "That would leave an action without a phrase."
  not_a_guide    | 5            | "That file isn't a guide that this page can open."
  past_the_hour  | 5            | "That would make the recording longer than an hour."
  unknown_phrase | 10           | "Nothing was changed. Pasted row 1 names “nope”, but no phrase has that name."
  not_a_wav      | 10           | "“a.wav” wasn't attached. It isn't a WAV file."
}

fn Mistake.make(self, tab: BrowserTab) {
  match self {
    :blank_title => {
      tab.click("Storyboard")
      tab.type("Title", " ")
      tab.press("enter")
    }
    :needed_phrase => {
      tab.click("Storyboard")
      tab.click("Remove phrase fee")
    }
    :not_a_guide => open_file(tab, "[1]")
    :past_the_hour => {
      enter(tab, cell("timings", 1, 3), "3600")
      tab.drag(css(".phrase", text: "fee"), css(".phrase", text: "send"))
    }
    :unknown_phrase => {
      tab.click(cell("timings", 1, 1))
      paste_rows(tab, "timings", "nope|1")
    }
    :not_a_wav => attach(tab, "a.wav", "hello")
  }
}

test "each refusal stays for its own time" {
  set_time_limit(2m)
  mistake = each(Mistake.all)
  tab = open_english()
  tab.set_frame_rate(4)
  mistake.make(tab)
  tab.hover(css("h1"))  // A notice stays for as long as the pointer is on it.
  wait(1s * mistake.seconds - 500ms)
  expect tab.has_text(css(".toast[data-kind=error]"), mistake.notice)
  expect tab.is_visible(mistake.notice)
  wait(1s)
  expect not tab.is_visible(mistake.notice)
}
