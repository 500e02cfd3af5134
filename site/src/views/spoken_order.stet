import extra/sortable { Sortable }
import widgets/toasts
import ../rules/edition { Edition }
import ../state/project
import ./look { phrase_hue }

pub view SpokenOrder(edition: Edition) {
  live phrases = edition.timeline.speeches.map(speech => speech.recorded.phrase)

  fn move_phrase(move: sortable.Move<Int>) {
    project.revise(edition.language.code, revised => {
      revised = revised.with_phrase_moved(project.guide.board, move.from.index, move.to.index)
        else return toasts.show("That would make the recording longer than an hour.", kind: :error)
    })
  }

  <section class="panel spoken-order">
    <hgroup>
      <h3>"Spoken order"</h3>
      <p>"Drag a phrase to try another word order. Its timings move with it."</p>
    </hgroup>
    <Sortable
      items={@phrases}
      id={phrase => phrase.id}
      name={phrase => phrase.name}
      label="Spoken order"
      flow={:across}
      on.move={move_phrase(value)}
    >
      view row(phrase) {
        tint = phrase_hue(edition.timeline, phrase)
        <span class="phrase" class.tinted={tint is not none} style.--hue={tint else 0}>
          {phrase.name}
        </span>
      }
    </Sortable>
  </section>
}
