// The guide that's open. It's saved in the browser at each change, and each change can be undone.
import storage
import extra/undo
import widgets/toasts
import ../rules/edition { editions_of }
import ../rules/guide { Guide }
import ../rules/language { Language }
import ../rules/sample
import ../rules/storyboard { Change }

var history = undo.History<Guide>.new(max_steps: 200)

// Once another tab has changed the guide, an undo here would erase its work.
live store = storage.slot("guide", sample.card_renewal(), on.outside_change: @history.clear())

pub live guide = @store.value
pub live editions = editions_of(@guide)
pub live is_unreadable = @store.is_unreadable
pub live can_undo = @history.can_undo()
pub live can_redo = @history.can_redo()

// Makes a change as one step. If it fails, nothing is changed.
pub fn change<R: Owned, E>(make_change: fn(edit Guide) -> R fails E) -> R fails E {
  @store.read_again()
  var changed = copy @guide
  outcome = make_change(edit changed)
  if changed != @guide {
    @history.record(@guide)
    @store.set(changed)
  }

  outcome
}

// `make_change` is given one language, so it has no way to reach another.
pub fn revise<E>(code: Str, make_change: fn(edit Language) fails E) fails E {
  change(whole => {
    var revised = whole.languages.first_where(it => it.code == code) else return
    make_change(edit revised)
    whole.revise(revised)
  })
}

// Returns false, and tells the person why, if the storyboard refuses the change.
pub fn change_board(wanted: Change) -> ignorable Bool {
  change(whole => whole.change_board(wanted)) catch refusal {
    toasts.show(refusal.message, kind: :error)
    return false
  }

  true
}

pub fn undo_change() {
  var restored = copy @guide
  if @history.undo(edit restored) { @store.set(restored) }
}

pub fn redo_change() {
  var restored = copy @guide
  if @history.redo(edit restored) { @store.set(restored) }
}
