// A spreadsheet of one language's phrases.
import fields
import extra/data_table
import extra/data_table/grid
import widgets/toasts
import ../rules/language { Language, Line, on_one_line }
import ../rules/sheet
import ../rules/storyboard { Phrase }
import ../rules/times
import ../state/project
import ./entries { TimeEntry, time_entry }
import ./pastes { Pastes }

pub data Row { id: Int, phrase: Text, start: TimeEntry?, end: TimeEntry?, words: Text? }
pub Row is fields.Fields

const columns = [
  data_table.column("phrase", "Phrase", sortable: false, width: 120),
  data_table.column("start", "Start (s)", sortable: false, width: 90, numeric: true),
  data_table.column("end", "End (s)", sortable: false, width: 90, numeric: true),
  data_table.column("words", "Words", sortable: false, width: 400),
]

fn to_row(phrase: Phrase, line: Line) -> Row {
  Row {
    id: phrase.id,
    phrase: phrase.name,
    start: time_entry(line.start),
    end: time_entry(line.end),
    words: on_one_line(line.words),  // The grid's field would drop a break, and join two words.
  }
}

// Takes only the cells that were edited, since another tab may have changed the rest of the row.
fn enter_cells(edit line: Line, change: grid.Edit<Row>) {
  row = change.after
  if change.fields.has("start") { line.start = times.parse(row.start else "") }
  if change.fields.has("end") { line.end = times.parse(row.end else "") }
  if change.fields.has("words") { line.words = (row.words else "").trim() }
}

pub view Timings(language: Language) {
  live rows = project.guide.board.phrases.map(phrase => to_row(phrase, language.line(phrase)))
  live table = data_table.table(@rows, row => "{row.id}", columns, is_paged: false)
  live cursor = grid.cursor(@table, can_edit: (_, field) => field != "phrase", on.edit: save(value))

  fn save(edits: [grid.Edit<Row>]) {
    project.revise(language.code, revised => {
      for change in edits {
        enter_cells(edit revised.lines.get_or_insert(change.after.id, Line {}), change)
      }
    })
  }

  fn enter_sheet(pasted: [List<Text>]) {
    is_entered = project.revise(
      language.code,
      revised => sheet.enter(edit revised, project.guide.board, pasted),
    ) catch bad_row {
      return pastes.refuse(bad_row)
    }

    if not is_entered { return }
    count = pasted.count(row => not sheet.is_blank(row))
    toasts.show("Pasted {count.with_noun("row", "rows")} by name.")
  }

  <section class="panel timings">
    <hgroup>
      <h3>"Phrase timings"</h3>
      <p>
        "Where each phrase is in the recording. Click a cell and type, double-click to edit it, or paste rows from a spreadsheet. Rows pasted in the Phrase column go to the phrases that they name, in any order. In any other column, they fill the cells by position."
      </p>
    </hgroup>
    <grid.Grid
      table={@table}
      cursor={@cursor}
      label="Phrase timings"
      empty="Name some phrases in the storyboard first."
      style.max-height="40rem"
    />
    <Pastes cursor={@cursor} on.sheet={enter_sheet(value)}/>
  </section>
}
