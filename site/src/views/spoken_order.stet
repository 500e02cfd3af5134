import extra/sortable { Sortable }
import ../rules/edition { Edition }
import ../rules/storyboard { Phrase }
import ../rules/timeline { Timeline }
import ../state/notices
import ../state/project
import ./look { phrase_hue }

pub view SpokenOrder(edition: Edition) {
  live phrases = edition.timeline.speeches.map(speech => speech.recorded.phrase)

  fn move_phrase(move: sortable.Move<Int>) {
    project.revise(edition.language.code, revised => {
      revised = revised.with_phrase_moved(project.guide.board, move.from.index, move.to.index)
        else return notices.show_error("That would make the recording longer than an hour.", :short)
    })
  }

  <section class="panel spoken-order">
    <hgroup>
      <h3>"Spoken order"</h3>
      if edition.language.recording is none {
        <p>"Drag a phrase to try another word order. Its timings move with it."</p>
      } else {
        <p>
          "Phrases can't be dragged in a language that has a recording, since their timings would no longer match it."
        </p>
      }
    </hgroup>
    if edition.language.recording is none {
      <Sortable
        items={@phrases}
        id={phrase => phrase.id}
        name={phrase => phrase.name}
        label="Spoken order"
        flow={:across}
        on.move={move_phrase(value)}
      >
        view row(phrase) {
          <PhraseName timeline={edition.timeline} phrase={phrase}/>
        }
      </Sortable>
    } else {
      <ol class="row fixed" aria-label="Spoken order">
        for phrase in @phrases key phrase.id {
          <li><PhraseName timeline={edition.timeline} phrase={phrase}/></li>
        }
      </ol>
    }
  </section>
}

view PhraseName(timeline: Timeline, phrase: Phrase) {
  tint = phrase_hue(timeline, phrase)

  <span class="phrase" class.tinted={tint is not none} style.--hue={tint else 0}>
    {phrase.name}
  </span>
}
