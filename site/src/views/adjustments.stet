// A spreadsheet of how one language departs from the storyboard.
import fields
import extra/data_table
import extra/data_table/grid
import ../rules/edition { Edition }
import ../rules/language { Adjustment }
import ../rules/sheet
import ../rules/storyboard { Action }
import ../rules/times { seconds }
import ../state/project
import ./entries { LengthEntry, TimeEntry, length_entry, time_entry }
import ./pastes { Pastes }

pub data Row {
  id: Int,
  action: Text,
  delay: TimeEntry?,
  length: LengthEntry?,
  usual_length: Text,
  plays: Text,
}

pub Row is fields.Fields

const columns = [
  data_table.column("action", "Action", sortable: false, width: 160),
  data_table.column("delay", "Delay (s)", sortable: false, width: 100, numeric: true),
  data_table.column("length", "Length (s)", sortable: false, width: 100, numeric: true),
  data_table.column("plays", "Plays", sortable: false, width: 280),
]

fn to_row(action: Action, edition: Edition) -> Row {
  adjustment = edition.language.adjustment(action)
  position = edition.timeline.position_of(action)
  cue = edition.timeline.cues[position]
  still = edition.timeline.still_end(position) - cue.end
  ending = if still > 0 { ", then still for {seconds(still)} s" } else { "" }
  Row {
    id: action.id,
    action: action.name,
    delay: if adjustment.delay > 0 { time_entry(adjustment.delay) } else { none },
    length: length_entry(adjustment.length),
    usual_length: seconds(action.length),
    plays: "{seconds(cue.start)} to {seconds(cue.end)} s{ending}",
  }
}

// Takes only the cells that were edited, since another tab may have changed the rest of the row.
fn enter_cells(edit adjustment: Adjustment, change: grid.Edit<Row>) {
  row = change.after
  if change.fields.has("delay") { adjustment.delay = times.parse(row.delay else "") else 0 }
  if change.fields.has("length") { adjustment.length = times.parse_length(row.length else "") }
}

pub view Adjustments(edition: Edition) {
  live rows = project.guide.board.actions.map(action => to_row(action, edition))
  live table = data_table.table(@rows, row => "{row.id}", columns, is_paged: false)
  live cursor =
    grid.cursor(@table, can_edit: (_, field) => field is "delay" | "length", on.edit: save(value))

  fn save(edits: [grid.Edit<Row>]) {
    project.revise(edition.language.code, revised => {
      for change in edits {
        enter_cells(edit revised.adjustments.get_or_insert(change.after.id, Adjustment {}), change)
      }

      revised.adjustments.retain((_, adjustment) => adjustment != Adjustment {})
    })
  }

  fn enter_sheet(pasted: [List<Text>]) {
    top = @cursor.block?.top else return
    sheet.check_actions(project.guide.board.actions[top..], pasted) catch bad_row {
      return pastes.refuse(bad_row)
    }

    pastes.by_position(@cursor, pasted)
  }

  <section class="panel adjustments">
    <header>
      <hgroup>
        <h3>"Adjustments"</h3>
        <p>
          "For {edition.language.name} only. Delay an action until a word that comes late in its phrase, or shorten it to spare the narrator a pause."
        </p>
      </hgroup>
      <button
        class="small"
        disabled={edition.language.adjustments.is_empty()}
        on.click={project.revise(edition.language.code, revised => revised.adjustments.clear())}
      >
        "Reset"
      </button>
    </header>
    <grid.Grid
      table={@table}
      cursor={@cursor}
      label="Adjustments"
      empty="Add some actions in the storyboard first."
      style.max-height="40rem"
    >
      view cell(row, field) {
        match field {
          "delay" if row.delay is none => <span class="muted">"0.0"</span>
          "length" if row.length is none => <span class="muted">{row.usual_length}</span>
          "delay" | "length" => <strong class="primary">{@table.cell_text(row, field)}</strong>
          else => "{@table.cell_text(row, field)}"
        }
      }
    </grid.Grid>
    <Pastes cursor={@cursor} on.sheet={enter_sheet(value)}/>
  </section>
}
