// A grid pastes by position, and takes no notice of the names in its first column. Its handler runs
// before any on.paste of ours, so a view that needs those names has a listener that captures.
import browser
import fields
import extra/data_table/clipboard_text
import extra/data_table/grid
import widgets/toasts

// Returns the rows of a paste that starts in the column of names, and none for any other paste.
pub fn named_rows<T: fields.Fields + Owned + Copy>(
  cursor: grid.cursor<T>,
  event: ClipboardEvent,
) -> List<List<Text>>? {
  if cursor.block?.left != 0 or cursor.editing is not none { return none }
  clipboard_text.read(try event.clipboard_data?.get_data("text/plain"))
}

pub fn keep_from_grid<T: fields.Fields + Owned + Copy>(
  cursor: grid.cursor<T>,
  event: ClipboardEvent,
) {
  event.prevent_default()
  event.stop_propagation()
  cursor.cancel()  // This clears what the grid said of its last change.
}

pub fn show_refusal(reason: Str) {
  toasts.show("Nothing was changed. {reason}", kind: :error, duration: 10s)
}
