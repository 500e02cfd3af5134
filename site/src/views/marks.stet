// Choosing a phrase, and setting its times from the waveform's playhead.
import ../rules/language { Language }
import ../rules/times { seconds }
import ../state/marker { Edge }
import ../state/project

pub view Marks(language: Language) {
  chosen = marker.phrase else return
  line = language.line(chosen)

  // In a select, the keys that mark would choose a phrase instead.
  <fieldset class="row choices" aria-label="Phrase to mark">
    for phrase in project.guide.board.phrases key phrase.id {
      <label>
        <input
          type="radio"
          name="marked"
          checked={phrase == chosen}
          on.change={marker.choose(phrase)}
        />
        {phrase.name}
      </label>
    }
  </fieldset>
  <div class="row">
    for edge in Edge.all {
      <button data-tip="Or press {edge.key}" on.click={marker.mark(edge)}>
        "Mark {edge.name}"
      </button>
    }
    <span class="marked muted" role="status">
      <bdi>{chosen.name}</bdi>
      ": {describe(line.start, "no start")} to {describe(line.end, "no end")}"
    </span>
  </div>
}

fn describe(time: times.Time?, missing: Str) -> Text { "{seconds(time else return missing)} s" }
