// The guide that's open. It's saved in the browser at each change, and each change can be undone.
import storage
import extra/undo
import widgets/toasts
import ../rules/edition { editions_of }
import ../rules/guide { Guide, Scope }
import ../rules/language { Language }
import ../rules/sample
import ../rules/storyboard { Change, Name }

var history = undo.History<Guide>.new(max_steps: 200)

// Once another tab has changed the guide, an undo here would erase its work.
live store = storage.slot("guide", sample.card_renewal(), on.outside_change: @history.clear())

pub live guide = @store.value
pub live editions = editions_of(@guide)
pub live is_unreadable = @store.is_unreadable
pub live can_undo = @history.can_undo()
pub live can_redo = @history.can_redo()

// Makes a change as one step. If it fails, nothing is changed.
fn change<R: Owned, E>(scope: Scope, make_change: fn(edit Guide) -> R fails E) -> R fails E {
  @store.read_again()
  before = copy @guide
  var changed = copy before
  outcome = make_change(edit changed)
  if changed != before { save(scope, before, changed) }
  outcome
}

// Every edit is saved here, so each has to prove that it stays within the part that it's for.
fn save(scope: Scope, before: Guide, changed: Guide) {
  proved require changed.differs_only_in(scope, before)

  @history.record(before)
  @store.set(changed)
}

// Changes the language that has this code, and no other, whatever `make_change` does.
pub fn revise<E>(code: Str, make_change: fn(edit Language) fails E) fails E {
  change(:language(code), whole => {
    found = whole.languages.first_where(it => it.code == code) else return
    var revised = copy found
    make_change(edit revised)
    whole.revise(Language { ..revised, code: found.code })
  })
}

pub fn remove_language(code: Str) { change(:language(code), whole => whole.remove(code)) }

// Returns false if another language has its code.
pub fn add_language(added: Language) -> Bool {
  change(:language(added.code), whole => whole.add(added))
}

pub fn retitle(title: Name) { change(:title, whole => whole.title = title) }

pub fn replace_guide(next: Guide) { change(:everything, whole => whole = next) }

// Returns false, and tells the person why, if the storyboard refuses the change.
pub fn change_board(wanted: Change) -> ignorable Bool {
  change(:board, whole => whole.change_board(wanted)) catch refusal {
    toasts.show(refusal.message, kind: :error)
    return false
  }

  true
}

pub fn undo_change() {
  var restored = copy @guide
  if @history.undo(edit restored) { @store.set(restored) }
}

pub fn redo_change() {
  var restored = copy @guide
  if @history.redo(edit restored) { @store.set(restored) }
}
