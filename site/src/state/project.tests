import test_tabs { BrowserTab, css, open_tab }
import ../rules/storyboard { Phrase }
import ../views/steps {
  attach, cell, choose_from_menu, enter, paste_rows, saved_guide, store_guide, voice,
}

with test_tabs

// Another tab adds a phrase, and this one doesn't hear of it, as when it's frozen.
fn miss_a_change(tab: BrowserTab) -> Guide {
  var theirs = saved_guide(tab)
  id = theirs.board.unused_phrase_id()
  theirs.change_board(:put_phrase(Phrase { id, name: "theirs {id}" })) catch _ {
    panic("the name is new")
  }

  store_guide(tab, theirs, is_heard: false)
  theirs
}

test "a tab that has missed another's new phrase doesn't erase it" {
  tab = open_tab("/")
  tab.click("Storyboard")
  tab.click("Remove Send")
  tab.type("New phrase", "mine")
  _ = miss_a_change(tab)
  tab.click(each("Undo", "Add phrase"))
  expect saved_guide(tab).board.phrases.any(it => it.name == "theirs 9")
}

// Every control that saves the guide, and the screen that it's on.
table Control     | screen: Str {
  undo            | "Storyboard"
  redo            | "Storyboard"
  start_empty     | "Storyboard"
  title           | "Storyboard"
  add_phrase      | "Storyboard"
  rename_phrase   | "Storyboard"
  remove_phrase   | "Storyboard"
  add_action      | "Storyboard"
  edit_action     | "Storyboard"
  move_action     | "Storyboard"
  remove_action   | "Storyboard"
  add_language    | "Languages"
  rename_language | "Languages"
  remove_language | "Languages"
  timing          | "Languages"
  named_row       | "Languages"
  spoken_order    | "Languages"
  adjustment      | "Languages"
  reset           | "Languages"
  attach          | "Languages"
  end_together    | "Export"
}

fn submit(tab: BrowserTab, field: Str, text: Str) {
  tab.type(field, text)
  tab.press("enter")
}

fn use_control(tab: BrowserTab, control: Control) {
  match control {
    :undo => tab.click("Undo")
    :redo => tab.click("Redo")
    :start_empty => choose_from_menu(tab, "Start an empty guide")
    :title => submit(tab, "Title", "Mine")
    :add_phrase => submit(tab, "New phrase", "mine")
    :rename_phrase => submit(tab, "Phrase fee", "mine")
    :remove_phrase => tab.click("Remove phrase send")
    :add_action | :edit_action => {
      tab.click(if control == :add_action { "Add action" } else { "Edit Pay fee" })
      submit(tab, "Name", "Mine")
    }
    :move_action => tab.drag(css("strong", text: "Add photo"), css("strong", text: "Fill in form"))
    :remove_action => tab.click("Remove Pay fee")
    :add_language => steps.add_language(tab, "Welsh", "cy")
    :rename_language => {
      tab.click("Rename")
      submit(tab, "Name", "Mine")
    }
    :remove_language => tab.click("Remove Turkish")
    :timing => enter(tab, cell("timings", 1, 2), "0.7")
    :named_row => {
      tab.click(cell("timings", 1, 1))
      paste_rows(tab, "timings", "fee|17")
    }
    :spoken_order => tab.drag(css(".phrase", text: "fee"), css(".phrase", text: "send"))
    :adjustment => enter(tab, cell("adjustments", 1, 2), "0.7")
    :reset => tab.click("Reset")
    :attach => attach(tab, "tr.wav", voice(800))
    :end_together => tab.click("End together")
  }
}

test "no control saves over a guide that its tab hasn't shown, or says that it has" {
  set_time_limit(5m)
  control = each(Control.all)

  // This leaves an adjustment to reset, a phrase to remove, and steps to undo and redo.
  tab = open_tab("/")
  tab.click("Languages")
  enter(tab, cell("adjustments", 2, 2), "0.1")
  tab.click("Storyboard")
  tab.click("Remove Send")
  submit(tab, "Title", "Undone")
  tab.click("Undo")
  tab.click(control.screen)

  theirs = miss_a_change(tab)
  use_control(tab, control)
  expect saved_guide(tab) == theirs and tab.is_disabled("Undo") and tab.is_disabled("Redo")
  expect tab.is_visible(
    "Nothing was changed, since another tab had changed the guide. This tab has now caught up."
  )
  for news in ["Opened", "Removed", "Pasted", "already"] {
    expect not tab.has_text(css("body"), news)
  }
}

test "a tab that can't save isn't taken for one that has missed a change" {
  tab = open_tab("/")
  tab.click("Storyboard")
  if each(true, false) { submit(tab, "Title", "Saved") }
  tab.set_storage_full(true)
  for name in ["one", "two"] { submit(tab, "New phrase", name) }
  expect tab.is_visible("Phrase one") and tab.is_visible("Phrase two")
  expect tab.has_text(css("body"), "couldn't be saved")
  tab.click("Undo")
  expect tab.is_visible("Phrase one") and not tab.is_visible("Phrase two")
}
