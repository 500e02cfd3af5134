// The guide that's open. It's saved in the browser at each change, and each change can be undone.
import storage
import ../rules/edition { editions_of }
import ../rules/guide { Guide, Scope }
import ../rules/history { History }
import ../rules/language { Language }
import ../rules/sample
import ../rules/storyboard { Change, Name }
import ./notices

const storage_key = "guide"

var history = History(200)

// Once another tab has changed the guide, an undo here would erase its work.
live store = storage.slot(storage_key, sample.card_renewal(), on.outside_change: @history.clear())

pub live guide = @store.value
pub live editions = editions_of(@guide)
pub live is_unreadable = @store.is_unreadable
pub live can_undo = @history.can_undo()
pub live can_redo = @history.can_redo()
pub live recording_keys = @history.recording_keys(@guide)

// This goes by what the browser holds, which this tab may have missed, or been unable to read.
pub fn is_named_in_storage(recording_id: Str) -> Bool {
  Storage.get(:local, storage_key) is some(text) and text.contains(recording_id)
}

// A frozen tab may miss another's change, and what's chosen from the old guide could erase it. If
// that has happened, this catches up, tells the person and returns false.
fn was_up_to_date() -> Bool {
  shown = copy @guide
  @store.read_again()
  if @guide == shown { return true }
  notices.show_error(
    "Nothing was changed, since another tab had changed the guide. This tab has now caught up.",
    :long,
  )

  false
}

// What becomes of an edit that the browser can't store. Either the page goes on with it, unsaved,
// or it's taken back and the person is given the `reason`.
pub type IfUnstored = keep | refuse(reason: Text)

// Makes a change as one step. If it fails, nothing is changed. This, and each function that calls
// it, returns false if it changed nothing because the tab was out of date or `save` refused.
fn change<E>(
  scope: Scope,
  make_change: fn(edit Guide) fails E,
  if_unstored: IfUnstored = :keep,
) -> Bool fails E {
  if not was_up_to_date() { return false }
  before = copy @guide
  var changed = copy before
  make_change(edit changed)
  changed == before or save(scope, before, changed, if_unstored)
}

// Every edit is saved here, so each has to prove that it stays within the part that it's for.
fn save(scope: Scope, before: Guide, changed: Guide, if_unstored: IfUnstored) -> Bool {
  proved require changed.differs_only_in(scope, before)

  @store.set(changed)
  if @store.has_failed and if_unstored is :refuse(reason) {
    @store.set(before)
    notices.show_error(reason, :long)
    return false
  }

  @history.record(before)
  true
}

// Changes the language that has this code, and no other, whatever `make_change` does.
pub fn revise<E>(
  code: Str,
  make_change: fn(edit Language) fails E,
  if_unstored: IfUnstored = :keep,
) -> ignorable Bool fails E {
  change(:language(code), whole => {
    found = whole.languages.first_where(it => it.code == code) else return
    var revised = copy found
    make_change(edit revised)
    whole.revise(Language { ..revised, code: found.code })
  }, if_unstored: if_unstored)
}

pub fn remove_language(code: Str) -> Bool { change(:language(code), whole => whole.remove(code)) }

pub data CodeInUse {}

pub fn add_language(added: Language) -> Bool {
  proved require added.recording is none

  change(:language(added.code), whole => if not whole.add(added) { fail CodeInUse {} })
}

pub fn retitle(title: Name) -> ignorable Bool { change(:title, whole => whole.title = title) }

pub fn set_ending(is_together: Bool) -> ignorable Bool {
  change(:ending, whole => if is_together { whole.end_together() } else { whole.end_apart() })
}

// Also returns false, and tells the person why, if the storyboard refuses the change.
pub fn change_board(wanted: Change) -> ignorable Bool {
  change(:board, whole => whole.change_board(wanted)) catch refusal {
    notices.show_error(refusal.message, :short)
    false
  }
}

// Returns false, and tells the person, if the guide isn't the one that they chose to replace.
pub fn is_still_open(going: Guide) -> Bool {
  if not was_up_to_date() { return false }
  if @guide == going { return true }
  notices.show_error(
    "Nothing was changed, since the guide had changed after you were asked about it.",
    :long,
  )
  false
}

// This isn't an edit, so it has no scope. app.stet says who may call it, and when.
pub fn replace_guide(going: Guide, next: Guide) -> Bool {
  if not is_still_open(going) { return false }
  @history.record(going)
  @store.set(next)
  true
}

pub fn undo_change() {
  if not was_up_to_date() { return }
  var restored = copy @guide
  if @history.undo(edit restored) { @store.set(restored) }
}

pub fn redo_change() {
  if not was_up_to_date() { return }
  var restored = copy @guide
  if @history.redo(edit restored) { @store.set(restored) }
}
