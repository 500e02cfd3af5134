import test_tabs { css, open_tab, role }
import ../rules/sample { card_renewal }
import ../rules/storyboard { Action, Change }
import ./steps { cue_of, report_labels, saved_guide, store_guide }

with test_tabs

test "a new action appears once in every language, after what it must follow" {
  tab = open_tab("/")
  tab.click("Storyboard")
  tab.click("Add action")
  tab.type("Name", "Stamp")
  tab.type("Tied to phrase", "address")
  tab.type("Seconds", "1")
  tab.click("A stamp approves")
  tab.type("Must follow", "phot")
  tab.click(role(:option, "Add photo"))
  tab.click("Save")
  expect tab.count(css(".action [data-scene=approval]")) == 1
  tab.click("Compare")
  expect tab.count(css(".overview [data-tip^='Stamp,']")) == 12
  tab.click("Edit Turkish")
  expect cue_of(tab, "Stamp") == "Stamp, 13.3 to 14.3 s"
  expect tab.has_text(css(".findings"), "“Stamp” must follow “Add photo”")
}

test "dropping a required order lets a language reorder those actions" {
  tab = open_tab("/")
  tab.click("Storyboard")
  tab.click("Edit Send")
  tab.press_in("Must follow", "backspace")
  tab.click("Save")
  tab.click("Languages")
  expect cue_of(tab, "Send") == "Send, 14.6 to 16.6 s"
  expect report_labels(tab) == "Pause, Reordered, Reordered"
}

test "a half-filled dialog says what's wrong, and leaves nothing behind when it's canceled" {
  tab = open_tab("/")
  tab.click("Storyboard")
  tab.click("Add action")
  tab.click("Save")
  expect tab.is_visible("Give the action a name.")
  tab.type("Name", "Wave")
  tab.type("Seconds", "0")
  tab.click("Save")
  expect tab.is_visible("Its length must be from 0.1 to 3600 seconds.")
  tab.click("Cancel")
  expect tab.is_disabled("Undo")
  tab.click("Edit Pay fee")
  expect tab.value("Name") == "Pay fee" and tab.value("Seconds") == "1.8"
}

test "a dialog that was left open doesn't erase an action that another tab has added" {
  (one, two) = (open_tab("/"), open_tab("/"))
  for tab in [one, two] { tab.click("Storyboard") }
  one.click("Edit Deliver card")
  two.click("Remove Deliver card")
  two.click("Add action")
  two.type("Name", "Stamp")
  two.click("Save")
  one.click("Save")
  expect two.texts(css(".action strong"))[6..] == ["Send", "Stamp"]
  expect one.is_visible("Another tab has changed or removed this action. Cancel to see how.")
}

// Every kind of change that another tab can make to one action.
fn changes_to(action: Action) -> List<Change> {
  [
    :put_action(Action { ..action, name: "Renamed" }),
    :put_action(Action { ..action, phrase: 1 }),
    :put_action(Action { ..action, length: 700 }),
    :put_action(Action { ..action, scene: :calendar }),
    :put_action(Action { ..action, after: [1, 2] }),
    :move_action(action.id, 2),
    :remove_action(action.id),
  ]
}

test "whatever another tab does, Save is refused just when it would undo that" {
  set_time_limit(2m)
  (edited, other) = (card_renewal().board.actions[4], card_renewal().board.actions[3])
  tab = open_tab("/")
  tab.click("Storyboard")
  for change in changes_to(each(edited, other)) {
    var expected = card_renewal()
    store_guide(tab, expected)
    tab.click("Edit {edited.name}")
    tab.type("Seconds", "9")
    expected.change_board(change)
    store_guide(tab, expected)
    tab.click("Save")
    if expected.board.actions.has(edited) {
      expected.change_board(:put_action(Action { ..edited, length: 9000 }))
    }

    expect saved_guide(tab) == expected
    if not expected.board.actions.any(it => it.length == 9000) { tab.click("Cancel") }
  }
}
