import extra/data_table/clipboard_text
import ./fixtures { Piece }

expect split("") == []
expect split("\n") == [[""]]
expect split("a\t\n\r\nb\rc\t") == [["a", ""], [""], ["b\rc", ""]]
expect split(`""`) == [[""]]
expect split(`"""`) == [[`"""`]]
expect split(`""Renew""`) == [[`""Renew""`]]
expect split(` "Renew"`) == [[` "Renew"`]]
expect split("\"Ödeyin\"\r\n") == [["Ödeyin"]]
expect split("'=1\t\"'=1\"\t\"'Tis\"") == [["'=1", "=1", "'Tis"]]
expect split("\"a,'=x;'=y\n'=z '=w\"") == [["a,=x;=y\n=z '=w"]]

// In one column, nothing tells a quotation over several rows from a cell with a line break.
expect split("\"Pay the fee\nand send it.\"\n") == [["Pay the fee\nand send it."]]
expect split("\"a\nb\"\n\n\"c\td\"") fails BadRow { index: 2, fault: :tab_in_quotes }

fn is_end(text: Str, at: Int) -> Bool {
  at == text.size or text[at] is '\t' | '\n' or text.bytes[at..].starts_with("\r\n")
}

// README.md's rule for splitting a paste, a character at a time. It shares no code with `split`.
fn plain_split(text: Str) -> List<List<Text>> {
  var rows: List<List<Text>> = [[]], at = 0
  while at <= text.size {
    var inside = "", next = at + 1
    while next < text.size and (text[next] != '"' or text.bytes.get(next + 1) == '"') {
      inside.push_char(Char(text[next]))
      next += if text[next] == '"' { 2 } else { 1 }
    }

    var cell = ""
    if next < text.size and text[at] == '"' and is_end(text, next + 1) {
      if inside.has('\t') { fail BadRow { index: rows.size - 1, fault: :tab_in_quotes } }
      (cell, at) = (inside, next + 1)
    }

    while not is_end(text, at) {
      cell.push_char(Char(text[at]))
      at += 1
    }

    rows[rows.size - 1].push(cell)
    if text.bytes.get(at) == '\r' { at += 1 }
    if text.bytes.get(at) == '\n' {
      if at + 1 == text.size { break }
      rows.push([])
    }

    at += 1
  }

  rows
}

test "every short paste is split as the rule says" {
  var pastes: List<Text> = [""]
  for _ in 0..7 {
    pastes = pastes.flat_map(it => ["{it}a", "{it}\"", "{it}\t", "{it}\n", "{it}\r"])
    for text in pastes {
      expected = plain_split(text) catch refusal {
        expect split(text) fails found and found == refusal
        continue
      }

      expect split(text) == expected
    }
  }
}

test "cells that a grid has copied are split as they were, and it reads them so too" (
  seeds: List<(List<Piece>, List<List<Piece>>)>,
) {
  rows = seeds.map(((first, others)) => {
    ([first] + others).map(cell => cell.map(piece => piece.text).join(""))
  })

  copied = clipboard_text.write(rows)
  expect split(copied) == rows
  if not rows.is_empty() { expect clipboard_text.read(copied) == rows }
}
