import json
import test_tabs { BrowserTab, css, open_tab }
import ../rules/storyboard { Phrase }
import ../views/steps { saved_guide }

with test_tabs

// Another tab adds a phrase, and this one doesn't hear of it, as when it's frozen.
fn miss_a_change(tab: BrowserTab) -> Guide {
  var theirs = saved_guide(tab)
  id = theirs.board.unused_phrase_id()
  theirs.change_board(:put_phrase(Phrase { id, name: "theirs {id}" })) catch _ {
    panic("the name is new")
  }

  tab.store(:local, "guide", json.encode(theirs), is_heard: false)
  theirs
}

test "a tab that has missed another's new phrase doesn't erase it" {
  tab = open_tab("/")
  tab.click("Storyboard")
  tab.click("Remove Send")
  tab.type("New phrase", "mine")
  _ = miss_a_change(tab)
  tab.click(each("Undo", "Add phrase"))
  expect saved_guide(tab).board.phrases.any(it => it.name == "theirs 9")
}
