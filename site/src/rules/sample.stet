// The guide that a first visit opens with. Its translations and timings are only illustrations.
import csv
import ./guide { Guide }
import ./language { Code, Language, Line }
import ./storyboard { Action, Name, Phrase, Scene, Storyboard }
import ./times { Length, Time }

const script: Str = embed "sample.csv"

data ScriptRow { code: Code, language: Name, phrase: Text, start: Time, end: Time, words: Text }
ScriptRow is csv.Csv

pub fn card_renewal() -> Guide {
  read_guide() catch _ { panic("the sample is valid") }
}

// The sample and an empty guide can be had again at any time. Any other guide is somebody's work.
pub fn holds_work(guide: Guide) -> Bool { guide != card_renewal() and guide != Guide.empty() }

fn read_guide() -> Guide {
  board = sample_board()
  var languages = Map<Text, Language>()
  for row in csv.decode<ScriptRow>(script, ',') {
    phrase = board.phrases.first_where(it => it.name == row.phrase) else panic("no such phrase")
    edit spoken = languages.get_or_insert(row.code, Language { code: row.code, name: row.language })
    spoken.lines[phrase.id] = Line { words: row.words, start: row.start, end: row.end }
  }

  var renewal = Guide(named("Renew your ID card"), board)
  for _, spoken in languages { _ = renewal.add(spoken) }

  renewal
}

fn sample_board() -> Storyboard {
  names = ["letter", "sign-in", "form", "photo", "address", "fee", "send", "delivery"]
  Storyboard(List.filled_by(names.size, i => Phrase { id: i + 1, name: named(names[i]) }), [
    tied(1, "Open letter", :letter, 2000, []),
    tied(2, "Sign in", :sign_in, 2000, [1]),
    tied(3, "Fill in form", :form, 2400, [2]),
    tied(4, "Add photo", :photo, 1800, [2]),
    tied(5, "Add address", :upload, 2200, [2]),
    tied(6, "Pay fee", :payment, 1800, [2]),
    tied(7, "Send", :send, 2000, [3, 4, 5, 6]),
    tied(8, "Deliver card", :delivery, 2600, [7]),
  ])
}

// Each action here is tied to the phrase that has its id.
fn tied(id: Int, name: Str, scene: Scene, length: Length, take after: List<Int>) -> Action {
  Action { id, name: named(name), phrase: id, length, scene, after }
}

fn named(text: Str) -> Name { Name.of(text) else panic("the sample has no blank names") }
