// The guides that Undo and Redo can bring back.
import extra/undo
import ./guide { Guide }

// `keys` takes every step that `guides` does, so that the recordings can be listed without copying
// each guide.
pub type History { guides: undo.History<Guide>, keys: undo.History<List<Text>> }

pub fn History.new(max_steps: Size) -> History {
  History {
    guides: undo.History<Guide>.new(max_steps: max_steps),
    keys: undo.History<List<Text>>.new(max_steps: max_steps),
  }
}

pub fn History.can_undo(self) -> Bool { @guides.can_undo() }
pub fn History.can_redo(self) -> Bool { @guides.can_redo() }

pub fn History.record(edit self, take before: Guide) {
  @keys.record(before.recording_keys())
  @guides.record(before)
}

pub fn History.undo(edit self, edit guide: Guide) -> Bool {
  var keys = guide.recording_keys()
  @keys.undo(edit keys)
  @guides.undo(edit guide)
}

pub fn History.redo(edit self, edit guide: Guide) -> Bool {
  var keys = guide.recording_keys()
  @keys.redo(edit keys)
  @guides.redo(edit guide)
}

pub fn History.clear(edit self) {
  @keys.clear()
  @guides.clear()
}

// The keys of the recordings that the open guide has, or that any step could bring back.
pub fn History.recording_keys(self, open: Guide) -> Set<Text> {
  var steps = copy @keys, keys = open.recording_keys(), found = Set<Text>()
  while steps.undo(edit keys) {}
  loop {
    for key in keys { found.add(key) }
    if not steps.redo(edit keys) { return found }
  }
}
