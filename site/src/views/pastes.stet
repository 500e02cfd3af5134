// Takes a grid's pastes in its place, so that both grids split and refuse them in the same way.
import browser
import fields
import extra/data_table/clipboard_text
import extra/data_table/grid
import ../rules/bad_row { BadRow }
import ../rules/clipboard
import ../state/notices

// Draw one beside each grid. A paste that starts in the column of names is a sheet, and is given to
// `on.sheet`. Any other goes by position.
pub view Pastes<T: fields.Fields + Owned + Copy>(
  cursor: grid.cursor<T>,
  on.sheet: List<List<Text>>,
) {
  // The browser aims a paste at whatever text is highlighted, and a grid takes any that's aimed at
  // it, before an on.paste of ours would run. So this hears them all first, and goes by the focus.
  task listen {
    document.on_paste(event => hear(event), capture: true)
    await until false
  }

  fn hear(event: ClipboardEvent) {
    // A cell that's being typed in takes a paste as plain text.
    if cursor.editing is not none { return }

    if has_focus(cursor.id) {
      event.stop_propagation()
      event.prevent_default()
      cursor.cancel()  // This clears what the grid said of its last change.
      if event.clipboard_data?.get_data("text/plain") is some(text) { paste(text) }
    } else if is_aimed_at(cursor.id, event) {
      event.stop_propagation()
    }
  }

  fn paste(text: Str) {
    rows = clipboard.split(text) catch bad_row { return refuse(bad_row) }
    if cursor.block?.left == 0 { on.sheet(rows) } else { by_position(cursor, rows) }
  }
}

fn has_focus(id: HtmlName) -> Bool {
  document.get_element_by_id(id) is some(table) and table.contains(document.active_element)
}

fn is_aimed_at(id: HtmlName, event: ClipboardEvent) -> Bool {
  document.get_element_by_id(id) is some(table) and table.contains(event.target?.as<Node>())
}

// Fills the cells that the rows lie over, and takes no notice of the names in the first column. The
// grid splits text by a rule of its own, so it's given the rows as it would have copied them.
pub fn by_position<T: fields.Fields + Owned + Copy>(cursor: grid.cursor<T>, rows: [List<Text>]) {
  cursor.paste(TextEvent { text: clipboard_text.write(rows) })
}

pub fn refuse(bad_row: BadRow) { notices.show_error(bad_row.message(), :long) }
