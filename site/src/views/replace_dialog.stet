// The question that's asked before another guide takes the place of the producer's work.
import widgets/dialog { AlertDialog }
import ../rules/guide { Guide }

pub type Answer = cancel | replace | download_first

data Question { going: Text, coming: Text, can_reopen: Bool, has_recordings: Bool }

var question: Question? = none
var answer: Answer? = none

// Shows the question in the page's one ReplaceDialog, and waits for the answer.
pub fn ask(going: Guide, next: Guide) -> Answer {
  @answer = none
  @question = Question {
    going: going.title,
    coming: next.title,
    can_reopen: can_reopen(going),
    has_recordings: not going.recording_keys().is_empty(),
  }

  await until @answer is not none
  @question = none
  @answer else panic("it has been answered")
}

// The browser may hold a guide that repeats a name or a code, which a file can't.
fn can_reopen(guide: Guide) -> Bool {
  _ = Guide.from_file(guide.to_file()) catch _ { return false }
  true
}

pub view ReplaceDialog() {
  asked = @question else return

  <AlertDialog class="replace-dialog" aria-label="Replace the guide" on.close={@answer = :cancel}>
    <form on.submit={@answer = :download_first}>
      <h2>"Replace “" <bdi>{asked.going}</bdi> "”?"</h2>
      <p>
        "“"
        <bdi>{asked.coming}</bdi>
        "” will take its place. This browser keeps only one guide, so after a reload Undo can't bring yours back."
      </p>
      if asked.has_recordings {
        <p class="alert warning" role="alert">
          "A guide file holds no recordings. If you open yours from a file, you'll have to attach them again."
        </p>
      }
      if not asked.can_reopen {
        <p class="alert warning" role="alert">
          "Your guide repeats a phrase's name or a language's code, so its file couldn't be opened again. Cancel, and mend that first."
        </p>
      }
      <footer>
        <button type="button" on.click={@answer = :cancel}>"Cancel"</button>
        <button type="button" class="danger" on.click={@answer = :replace}>"Replace"</button>
        <button class="primary">"Download and replace"</button>
      </footer>
    </form>
  </AlertDialog>
}
