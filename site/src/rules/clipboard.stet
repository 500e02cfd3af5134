// Splits pasted text into rows of cells. A spreadsheet puts only some cells in quotes, and leaves
// the marks in the others as they are, so each cell is judged by itself.
import csv
import ./bad_row { BadRow }

// A blank line is a row with one empty cell, and the last row's line break is optional.
pub fn split(text: Str) -> List<List<Text>> {
  var rows = List<List<Text>>(), row = List<Text>(), rest = text.bytes
  while not (rest.is_empty() and row.is_empty()) {
    (cell, size) = cell_in_quotes(rest) else bare_cell(rest)
    if cell.has('\t') { fail BadRow { index: rows.size, fault: :tab_in_quotes } }
    row.push(cell)
    rest = rest[size..]
    if not rest.starts_with("\t") { rows.push(replace(edit row, [])) }
    rest = rest[separator_size(rest) else panic("a cell ends at a separator")..]
  }

  rows
}

// These two return the cell that `text` begins with, and how many bytes it takes up there.
fn cell_in_quotes(text: [u8]) -> (Text, Int)? {
  if not text.starts_with(`"`) { return none }
  var closing = 1 + try text[1..].find('"')
  while text.get(closing + 1) == '"' { closing += 2 + try text[closing + 2..].find('"') }
  if separator_size(text[closing + 1..]) is none { return none }

  // The grids copy "- Hello" in quotes with a ' before it, lest a spreadsheet run it as a formula.
  (csv.unescape_formula(text[1..closing].utf8_lossy().replace(`""`, `"`)), closing + 1)
}

fn bare_cell(text: [u8]) -> (Text, Int) {
  var size = 0
  while separator_size(text[size..]) is none { size += 1 }
  (text[..size].utf8_lossy(), size)
}

// A cell ends at a tab, at a line break or at the paste's end.
fn separator_size(text: [u8]) -> Int? {
  match text {
    [] => 0
    ['\t' | '\n', ..] => 1
    ['\r', '\n', ..] => 2
    else => none
  }
}
