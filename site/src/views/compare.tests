import test_tabs { css, open_tab, wait }
import ../rules/fixtures { language_in, revised }
import ../rules/guide { Guide }
import ../rules/language { Adjustment }
import ../rules/sample { card_renewal }
import ./steps { add_language, choose_from_menu, store_guide }

with test_tabs

// Worked out by hand from the sample, these are the seconds at which the actions start.
//
//            letter  sign in  form  photo  address  pay   send  deliver  (end)
//   English  0.0     3.4      5.4   8.0    9.9      13.3  15.2  18.6     22.2
//   Turkish  0.0     3.8      5.8   11.5   8.9      17.1  18.9  20.9     25.2

test "both sides show the same action, each with its own words" {
  tab = open_tab("/")
  tab.type("Position", "8500")
  expect tab.texts(css(".stage-title span")) == ["Add photo", "Add photo"]
  expect tab.texts(css(".stage-title b")) == ["4", "5"]
  expect tab.count(css(".stage [data-scene=photo]")) == 2
  expect tab.texts(css(".caption")) == ["Add a recent photo,", "güncel bir fotoğraf ekleyin."]
  expect tab.texts(css(".clock")) == ["0:08.5 / 0:22.2", "0:12.0 / 0:25.2"]
}

test "stepping goes from one matching point to the next, backward where the order differs" {
  tab = open_tab("/")
  for _ in 0..3 { tab.click("Next action") }
  expect tab.texts(css(".clock")) == ["0:08.0 / 0:22.2", "0:11.5 / 0:25.2"]
  tab.click("Next action")
  expect tab.texts(css(".clock")) == ["0:09.9 / 0:22.2", "0:08.9 / 0:25.2"]
  tab.click("Take the lead")
  tab.click("Previous action")
  expect tab.texts(css(".clock")) == ["0:05.4 / 0:22.2", "0:05.8 / 0:25.2"]
}

test "Previous action allows for a moment's playing, and Next action stops at the ends" {
  tab = open_tab("/")
  tab.type("Position", "5500")
  tab.click("Previous action")
  expect tab.texts(css(".clock"))[0] == "0:05.4 / 0:22.2"
  tab.type("Position", "5500")
  for control in ["Play", "Previous action", "Pause"] { tab.click(control) }
  expect tab.texts(css(".clock")) == ["0:03.4 / 0:22.2", "0:03.8 / 0:25.2"]
  tab.type("Position", "18600")
  tab.click("Next action")
  expect tab.texts(css(".clock")) == ["0:22.2 / 0:22.2", "0:25.2 / 0:25.2"]
}

test "the stage says when the narrator pauses, and when the picture is still" {
  tab = open_tab("/")
  tab.type("Position", "5100")
  expect tab.texts(css(".caption")) == ["Sign in to the portal", "Narrator pauses for 0.5 s"]
  expect tab.count(css(".stage-title small")) == 0
  expect tab.texts(css(".caption .said")).is_empty()
  tab.type("Position", "2600")
  expect tab.texts(css(".caption .said")) == ["Has your renewal letter arrived?"]
  tab.type("Position", "2500")
  expect tab.texts(css(".stage-title small")) == ["Still", "Still"]
}

test "matched playback stops with the leader, and Play then starts again" {
  tab = open_tab("/")
  tab.set_frame_rate(5)
  tab.click("Play")
  wait(23s)
  expect tab.texts(css(".clock")) == ["0:22.2 / 0:22.2", "0:25.2 / 0:25.2"]
  tab.click("Play")
  wait(4500ms)
  tab.click("Pause")
  wait(10s)
  expect tab.texts(css(".stage-title span")) == ["Sign in", "Sign in"]
}

test "at their own pace they part from a matching point, and the longer one gets to finish" {
  tab = open_tab("/")
  tab.set_frame_rate(5)
  tab.click("Own pace")
  tab.type("Position", "5400")
  tab.click("Play")
  wait(4s)
  expect tab.texts(css(".stage-title span")) == ["Add photo", "Add address"]
  wait(14s)
  expect tab.is_visible("Pause") and tab.is_visible("0:22.2 / 0:22.2")
  wait(3s)
  expect tab.is_visible("Play") and tab.is_visible("0:25.2 / 0:25.2")
}

test "changing the leading language keeps the place" {
  tab = open_tab("/")
  tab.type("Position", "6000")
  tab.type("First language", "French")
  expect tab.texts(css(".stage-title span")) == ["Fill in form", "Fill in form"]

  // French names the form first, but its action has to wait for signing in.
  expect tab.texts(css(".caption"))[0] == "après vous être connecté au portail."
}

test "the picture is as far through its motion as the clock is" {
  tab = open_tab("/")
  for (time, boxes) in [("5400", 0), ("6100", 1), ("6900", 2), ("7900", 3)] {
    tab.type("Position", time)
    expect tab.count(css(".monitor.first rect.good")) == boxes
    expect tab.count(css(".monitor.second rect.good")) == boxes
  }
}

test "own pace begins at the matching point, or from the start of both" {
  tab = open_tab("/")
  tab.click("Own pace")
  tab.type("Position", "8000")
  expect tab.texts(css(".clock")) == ["0:08.0 / 0:22.2", "0:11.5 / 0:25.2"]

  // Without these, English opens with the photo and Turkish with the address.
  tab.click("Storyboard")
  for name in ["Open letter", "Sign in", "Fill in form"] {
    tab.click("Remove {name}")
    wait(1s)
  }

  tab.click("Compare")
  tab.type("Position", "0")
  expect tab.texts(css(".stage-title span")) == ["Add photo", "Add address"]
}

test "matched playback skips the follower's introduction, which Own pace plays" {
  guide = revised(card_renewal(), "tr", it => it.adjustments[1] = Adjustment { delay: 1500 })
  tab = open_tab("/")
  store_guide(tab, guide)
  expect tab.texts(css(".clock")) == ["0:00.0 / 0:22.2", "0:01.5 / 0:25.2"]
  tab.click("Own pace")
  expect tab.texts(css(".clock")) == ["0:00.0 / 0:22.2", "0:00.0 / 0:25.2"]
}

test "choosing the first language leaves the second alone, in a guide without Turkish" {
  tab = open_tab("/")
  tab.click("Edit Turkish")
  tab.click("Remove Turkish")
  tab.click("Compare")
  expect tab.texts(css(".braid strong")) == ["English", "Arabic"]
  tab.type("First language", "French")
  expect tab.texts(css(".braid strong")) == ["French", "Arabic"]
}

test "any guide opens with two languages, and a side changes only when it's chosen" {
  set_time_limit(2m)

  // The player would like English first and Turkish second. These guides have both, one or neither.
  codes = each("tr en fr", "en fr de", "fr de en", "tr fr de", "fr de tr", "fr de it")
  sample = card_renewal()
  var guide = Guide(sample.title, sample.board)
  for code in codes.words() { expect guide.add(language_in(sample, code)) }

  tab = open_tab("/")
  for side, picker in ["First language", "Second language"] {
    store_guide(tab, guide)
    tab.reload()
    var expected = tab.texts(css(".braid strong"))
    expect expected[0] != expected[1]
    for language in guide.languages {
      tab.type(picker, language.name)
      expected[side] = language.name
      expect tab.texts(css(".braid strong")) == expected
    }
  }
}

test "a second language joins the one that was watched alone" {
  tab = open_tab("/")
  choose_from_menu(tab, "Start an empty guide")
  for (name, code) in [("Welsh", "cy"), ("Irish", "ga")] {
    tab.click("Languages")
    add_language(tab, name, code)
    tab.click(if code == "cy" { "Watch" } else { "Compare" })
  }

  expect tab.texts(css(".braid strong")) == ["Welsh", "Irish"]
}
