import ./language { Language, Line }
import ./storyboard { Action, Phrase, Storyboard }
import ./times { Time }

// Three actions of two seconds, each tied to the phrase that has its id. Send must follow Pay.
pub fn small_board() -> Storyboard {
  Storyboard(
    [
      Phrase { id: 1, name: "photo" },
      Phrase { id: 2, name: "pay" },
      Phrase { id: 3, name: "send" },
    ],
    [
      Action { id: 1, name: "Photo", phrase: 1, length: 2000, scene: :photo },
      Action { id: 2, name: "Pay", phrase: 2, length: 2000, scene: :payment },
      Action { id: 3, name: "Send", phrase: 3, length: 2000, scene: :send, after: [2] },
    ],
  ) catch _ {
    panic("the small storyboard is sound")
  }
}

// A language whose phrases 1, 2 and so on start and end at these times.
pub fn timed(spans: [(Time, Time)]) -> Language {
  var language = Language { code: "xx", name: "Test" }
  for index, (start, end) in spans {
    language.lines[index + 1] = Line { words: "Line {index + 1}", start, end }
  }

  language
}
