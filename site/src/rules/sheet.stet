// A *sheet* is pasted rows that each begin with a name. In a sheet of timings that's a phrase's,
// and its start, end and words follow. In a sheet of adjustments it's an action's.
import unicode { name_key }
import ./bad_row { BadRow, Fault }
import ./language { Language, Line }
import ./storyboard { Action, Phrase, Storyboard }
import ./times { Time }

pub fn is_blank(row: [Text]) -> Bool { row.all(cell => cell.is_blank()) }

// What a row's name is compared by, or none if it has no name.
fn key_of(row: [Text]) -> Text? {
  name = try row.first()
  if name.is_blank() { none } else { name_key(name) }
}

spec fn names(row: [Text], phrase: Phrase) -> Bool {
  row.size > 0 and not row[0].is_blank() and name_key(row[0]) == name_key(phrase.name)
}

spec fn has_valid_cells(row: [Text]) -> Bool {
  every column, cell in row {
    cell.is_blank() or column is 0 | 3 or (column is 1 | 2 and times.parse(cell) is not none)
  }
}

// A row is valid if it's blank, or if it names just one phrase, is the first to name it, and has
// nothing that can't be entered.
spec fn is_valid(board: Storyboard, rows: [List<Text>], index: Int) -> Bool {
  row = rows.get(index) else return false
  is_repeat = any phrase in board.phrases {
    any earlier in 0..index { names(row, phrase) and names(rows[earlier], phrase) }
  }

  row.all(cell => cell.is_blank())
    or (board.phrases.count(it => names(row, it)) == 1 and not is_repeat and has_valid_cells(row))
}

fn fault_in_cells(row: [Text]) -> Fault? {
  claim (result is none) == has_valid_cells(row)

  for column, cell in row {
    if cell.is_blank() { continue }
    if column == 1 and times.parse(cell) is none { return :bad_start(cell) }
    if column == 2 and times.parse(cell) is none { return :bad_end(cell) }
    if column > 3 { return :beyond_words }
  }

  none
}

fn first_bad_row(board: Storyboard, rows: [List<Text>]) -> BadRow? {
  claim every index in 0..(result?.index else rows.size) { is_valid(board, rows, index) }
  claim if result is some(bad) {
    bad.index < rows.size and not is_valid(board, rows, bad.index)
  }

  phrase_keys = board.phrases.map(phrase => name_key(phrase.name))
  row_keys = rows.map(row => key_of(row))
  for index, row in rows {
    invariant every earlier in 0..index { is_valid(board, rows, earlier) }

    if is_blank(row) { continue }
    key = row_keys[index] else return BadRow { index, fault: :no_name }
    name = row[0].trim()
    matches = phrase_keys.count(it => it == key)
    prove matches == board.phrases.count(it => names(row, it))
    if matches == 0 { return BadRow { index, fault: :unknown_name(name) } }
    if matches > 1 { return BadRow { index, fault: :ambiguous_name(name) } }
    if row_keys.find(key) != index { return BadRow { index, fault: :repeated_name(name) } }
    if fault_in_cells(row) is some(fault) { return BadRow { index, fault } }
    prove is_valid(board, rows, index)
  }

  none
}

// What a row does to its phrase's line: it sets the columns that it reaches, and leaves the rest.
spec fn is_entered(row: [Text], before: Line, now: Line) -> Bool {
  match row {
    [] | [_] => now == before
    [_, start] => gives(start, now.start) and now.end == before.end and now.words == before.words
    [_, start, end] => gives(start, now.start) and gives(end, now.end) and now.words == before.words
    [_, start, end, words, ..] =>
      gives(start, now.start) and gives(end, now.end) and now.words == words.trim()
  }
}

// A time is cleared by an empty cell, and by no other.
spec fn gives(cell: Str, time: Time?) -> Bool {
  if cell.is_blank() { time is none } else { time is not none and time == times.parse(cell) }
}

// A blank cell is read as no time, which clears the entry.
fn time_in(cell: Str) -> Time? {
  if cell.is_blank() { none } else { times.parse(cell) }
}

fn filled(line: Line, row: [Text]) -> Line {
  claim if has_valid_cells(row) { is_entered(row, line, result) }

  Line {
    start: if row.size > 1 { time_in(row[1]) } else { line.start },
    end: if row.size > 2 { time_in(row[2]) } else { line.end },
    words: if row.size > 3 { row[3].trim() } else { line.words },
  }
}

// Gives each row's entries to the phrase that it names.
pub fn enter(edit language: Language, board: Storyboard, rows: [List<Text>]) {
  // A sheet is taken whole or not at all.
  claim succeeds == every index in 0..rows.size { is_valid(board, rows, index) }
  claim if fails { identical(language, old language) }
  claim if fails bad { first_bad_row(board, rows) == bad }
  claim if succeeds {
    every phrase in board.phrases {
      every row in rows {
        if names(row, phrase) {
          is_entered(row, (old language).line(phrase), language.line(phrase))
        }
      }
    }
  }

  // Nothing changes but the phrases that it names.
  claim identical(language, Language { ..old language, lines: language.lines })
  claim every phrase in board.phrases {
    language.line(phrase) == (old language).line(phrase) or any row in rows { names(row, phrase) }
  }

  if first_bad_row(board, rows) is some(bad) { fail bad }
  row_keys = rows.map(row => key_of(row))
  for done, phrase in board.phrases {
    invariant every position, it in board.phrases {
      before = (old language).line(it)
      language.line(it)
        == if position < done and row_keys.find(name_key(it.name)) is some(found) {
          filled(before, rows[found])
        } else {
          before
        }
    }

    index = row_keys.find(name_key(phrase.name)) else continue
    line = filled(language.line(phrase), rows[index])

    // An empty line in place of a missing one would be a step to undo, with nothing to see.
    if line != language.line(phrase) { language.lines[phrase.id] = line }
  }
}

spec fn entered(language: Language, board: Storyboard, rows: [List<Text>]) -> Language
    fails BadRow {
  var revised = language
  enter(edit revised, board, rows)
  revised
}

pub proof fn row_order_makes_no_difference(
  language: Language,
  board: Storyboard,
  rows: [List<Text>],
  shuffled: [List<Text>],
) {
  require is_permutation(rows, shuffled)
  claim if entered(language, board, rows) succeeds { entered(language, board, shuffled) succeeds }
  claim if entered(language, board, rows) returns one
      and entered(language, board, shuffled) returns other {
    every phrase in board.phrases { one.line(phrase) == other.line(phrase) }
  }
}

// Actions may share a name, so a sheet of adjustments can only go by position. This refuses one
// that would put a named row's figures on an action with another name. `under` are those that it
// lies over.
pub fn check_actions(under: [Action], rows: [List<Text>]) {
  claim succeeds == every index in 0..rows.size { suits_its_action(under, rows, index) }
  claim if fails bad {
    not suits_its_action(under, rows, bad.index)
      and every index in 0..bad.index { suits_its_action(under, rows, index) }
  }

  for index, action in under {
    invariant every earlier in 0..index { suits_its_action(under, rows, earlier) }

    some([name, _, ..]) = rows.get(index) else continue
    if name.is_blank() or name_key(name) == name_key(action.name) { continue }
    fail BadRow { index, fault: :other_action(name.trim(), action.name) }
  }
}

// A row with no name may go on any action. So may a name alone, which changes nothing.
spec fn suits_its_action(under: [Action], rows: [List<Text>], index: Int) -> Bool {
  row = rows.get(index) else return true
  action = under.get(index) else return true
  row.size < 2 or row[0].is_blank() or name_key(row[0]) == name_key(action.name)
}
