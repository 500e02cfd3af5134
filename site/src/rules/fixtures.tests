import ./guide { Guide }
import ./language { Adjustment, Code, Language, Line }
import ./storyboard { Action, Name, Phrase, Storyboard }
import ./times { Length, Time }
import ./wav

// Three actions of two seconds, each tied to the phrase that has its id. Send must follow Pay.
pub fn small_board() -> Storyboard {
  Storyboard(
    [
      Phrase { id: 1, name: "photo" },
      Phrase { id: 2, name: "pay" },
      Phrase { id: 3, name: "send" },
    ],
    [
      Action { id: 1, name: "Photo", phrase: 1, length: 2000, scene: :photo },
      Action { id: 2, name: "Pay", phrase: 2, length: 2000, scene: :payment },
      Action { id: 3, name: "Send", phrase: 3, length: 2000, scene: :send, after: [2] },
    ],
  ) catch _ {
    panic("the small storyboard is valid")
  }
}

// A language whose phrases 1, 2 and so on start and end at these times.
pub fn timed(spans: [(Time, Time)]) -> Language {
  var language = Language { code: "xx", name: "Test" }
  for index, (start, end) in spans {
    language.lines[index + 1] = Line { words: "Line {index + 1}", start, end }
  }

  language
}

pub fn language_in(guide: Guide, code: Str) -> Language {
  guide.languages.first_where(it => it.code == code) else panic("the guide has no {code}")
}

// The guide as it would be after a change to one language.
pub fn revised(guide: Guide, code: Str, make_change: fn(edit Language)) -> Guide {
  var language = language_in(guide, code), changed = copy guide
  make_change(edit language)
  changed.revise(language)
  changed
}

// 45 phrases with an action each. One starts every 3 s in English, and every 3.3 s in Turkish.
pub fn long_guide() -> Guide {
  board = Storyboard(
    List.filled_by(45, i => Phrase { id: i + 1, name: "phrase {i + 1}" }),
    List.filled_by(45, i => Action {
      id: i + 1,
      name: "Action {i + 1}",
      phrase: i + 1,
      length: 2000,
      scene: :form,
    }),
  ) catch _ {
    panic("the long storyboard is valid")
  }

  var guide = Guide("Long", board)
  english = timed(List.filled_by(45, i => (Time(i * 3000), Time(i * 3000 + 2500))))
  turkish = timed(List.filled_by(45, i => (Time(i * 3300), Time(i * 3300 + 2800))))
  expect guide.add(Language { ..english, code: "en", name: "English" })
  expect guide.add(Language { ..turkish, code: "tr", name: "Turkish" })
  guide
}

// The sound of a recording in 16-bit mono at 8,000 Hz.
pub fn mono(samples: Int) -> wav.Sound {
  wav.Sound { format: wav.Format { rate: 8000, channels: 1, bits: 16 }, offset: 44, samples }
}

// A generated guide. Its times are a few half seconds, so that ties and overlaps are common.
pub type Few = Int where 0 <= it <= 5
pub type Halves = Int where 0 <= it <= 24
pub data ActionSeed { phrase: Few, length: Few, after: List<Few>, delay: Few, own_length: Few? }
pub data Seed { actions: List<ActionSeed>, spans: [(Halves, Few); 6] }

pub fn Seed.board(self) -> Storyboard {
  var actions = List<Action>()
  for id, seed in @actions[..min(@actions.size, 8)] {
    actions.push(Action {
      id,
      name: "Action {id}",
      phrase: seed.phrase + 1,
      length: (seed.length + 1) * 500,
      scene: :form,
      after: seed.after.filter(required => required < id).map(required => Int(required)),
    })
  }

  phrases = List.filled_by(6, i => Phrase { id: i + 1, name: "phrase {i + 1}" })
  Storyboard(phrases, actions) catch _ { panic("a generated storyboard is valid") }
}

// A span with no length leaves its phrase untimed.
pub fn Seed.language(self) -> Language {
  var language =
    timed(@spans.map(((start, length)) => (Time(start * 500), Time((start + length) * 500))))
  for id, seed in @actions {
    length = seed.own_length.map(halves => Length((halves + 1) * 500))
    language.adjustments[id] = Adjustment { delay: seed.delay * 500, length }
  }

  language
}

// Pieces of text that mean something in one of the exported formats.
pub table Piece   | text: Str {
  word            | "pay"
  arabic          | "ادفع"
  space           | " "
  comma           | ","
  quote           | "\""
  backslash       | "\\"
  line_feed       | "\n"
  carriage_return | "\r"
  formula         | "=1+1"
  arrow           | "-->"
  tag             | "<b>"
  entity          | "&lt;"
}

// A generated guide in up to three languages, whose names and words are awkward to export.
pub data GuideSeed { first: Seed, others: [Seed?; 2], texts: [List<Piece>; 6], pace: Few }

// Most paces give times that aren't round, and the slowest runs to minutes.
fn GuideSeed.stretched(self, time: Time) -> Time {
  Time(time / 500 * [500, 1, 333, 510, 1007, 20_011][@pace])
}

fn GuideSeed.text(self, index: Int) -> Text { @texts[index % 6].map(piece => piece.text).join("") }

pub fn GuideSeed.guide(self) -> Guide {
  plain = @first.board()
  board = Storyboard(
    plain.phrases.map(it => Phrase { ..it, name: Name("{@text(it.id)}{it.name}") }),
    plain.actions.map(it => Action { ..it, name: Name("{@text(it.id)}{it.name}") }),
  ) catch _ {
    panic("a generated storyboard is valid")
  }

  var guide = Guide(Name("{@text(0)}Guide"), board)
  var seeds: List<Seed> = [@first]
  seeds.append(@others.filter_map(seed => seed))
  for index, seed in seeds {
    var language = Language {
      ..seed.language(),
      code: Code("x{index}"),
      name: Name("{@text(index)}Test {index}"),
    }

    for id in 1..=6 {
      edit line = language.lines[id]
      line.words = @text(id + index + 1)
      line.start = line.start.map(time => @stretched(time))
      line.end = line.end.map(time => @stretched(time))
    }

    expect guide.add(language)
  }

  guide
}
