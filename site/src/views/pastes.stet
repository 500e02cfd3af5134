// The browser aims a paste at whatever text is highlighted, and a grid takes any that's aimed at
// it, before an on.paste of ours would run. So each grid's view captures every paste on the
// document, and goes by the focus.
import browser
import fields
import extra/data_table/clipboard_text
import extra/data_table/grid
import ../rules/clipboard
import ../state/notices

// Keeps a paste from the grid's own handler, and returns its rows if the grid has the focus and
// they aren't refused. A cell that's being typed in is left to take it as text.
pub fn intercept<T: fields.Fields + Owned + Copy>(
  cursor: grid.cursor<T>,
  event: ClipboardEvent,
) -> List<List<Text>>? {
  if cursor.editing is not none { return none }
  table = try document.get_element_by_id(cursor.id)
  has_focus = table.contains(document.active_element)
  if has_focus or table.contains(event.target?.as<Node>()) { event.stop_propagation() }
  if not has_focus { return none }

  event.prevent_default()
  cursor.cancel()  // This clears what the grid said of its last change.
  text = try event.clipboard_data?.get_data("text/plain")
  clipboard.split(text) catch refusal {
    notices.show_error(refusal.message(), :long)
    return none
  }
}

pub fn starts_in_names<T: fields.Fields + Owned + Copy>(cursor: grid.cursor<T>) -> Bool {
  cursor.block?.left == 0
}

// Fills the cells that the rows lie over, and takes no notice of the names in the first column. The
// grid splits text by a rule of its own, so it's given the rows as it would have copied them.
pub fn by_position<T: fields.Fields + Owned + Copy>(cursor: grid.cursor<T>, rows: [List<Text>]) {
  cursor.paste(TextEvent { text: clipboard_text.write(rows) })
}
