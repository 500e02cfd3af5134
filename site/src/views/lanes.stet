// The rows that a timeline is drawn with. In each, `span` is the time that its width stands for.
import icons { Icon }
import ../rules/edition { Edition }
import ../rules/timeline { Timeline }
import ../rules/times { seconds }
import ./look { hue, phrase_hue }

pub fn percent(time: Int, span: Int) -> F64 { F64(time) * 100.0 / F64(span) }

view Block(start: Int, end: Int, span: Int, children: view(), ...div) {
  <div style.left="{percent(start, span)}%" style.width="{percent(end - start, span)}%" ...>
    children()
  </div>
}

pub view NarrationLane(edition: Edition, span: Int) {
  <div class="lane narration">
    for slot, speech in edition.timeline.speeches key speech.recorded.phrase.id {
      tint = phrase_hue(edition.timeline, speech.recorded.phrase)
      pause_start = edition.timeline.pause_start(slot)
      if pause_start < speech.start {
        <Block
          class="pause"
          start={pause_start}
          end={speech.start}
          span={span}
          data-tip="Pause for {seconds(speech.start - pause_start)} s"
        />
      }
      <Block
        class="speech"
        class.tinted={tint is not none}
        style.--hue={tint else 0}
        start={speech.start}
        end={speech.end}
        span={span}
        data-tip="{speech.recorded.phrase.name}: {speech.recorded.words}"
      >
        <span lang={edition.language.code} dir="auto">{speech.recorded.caption()}</span>
      </Block>
    }
  </div>
}

pub view ActionLane(timeline: Timeline, span: Int) {
  <div class="lane actions">
    for position, cue in timeline.cues key cue.action.id {
      still_end = timeline.still_end(position)
      <Block
        class="still tinted"
        style.--hue={hue(cue.action)}
        start={cue.start}
        end={still_end}
        span={span}
        data-tip="Still for {seconds(still_end - cue.end)} s"
      />
      <Block
        class="cue tinted"
        style.--hue={hue(cue.action)}
        start={cue.start}
        end={cue.end}
        span={span}
        data-tip="{cue.action.name}, {seconds(cue.start)} to {seconds(cue.end)} s"
      >
        if timeline.is_held_back(cue.action) { <Icon class="held" name={icons.lock}/> }
        <span>{cue.action.name}</span>
      </Block>
    }
  </div>
}

pub view Ruler(span: Int, zoom: Int = 1) {
  shown = span / zoom
  step = [1, 2, 5, 10, 30].first_where(it => shown <= it * 8000) else shown.ceil_div(480_000) * 60

  <div class="lane ruler" aria-hidden="true">
    // A mark at the very end would have no room for its number.
    for second in 0..(span - (shown * 4).ceil_div(100)).ceil_div(1000) by step {
      <span style.left="{percent(second * 1000, span)}%">"{second} s"</span>
    }
  </div>
}

pub view Legend() {
  <ul class="legend tinted">
    <li><i class="speech"></i>"Phrase"</li>
    <li><i class="cue"></i>"Action"</li>
    <li><i class="still"></i>"Still picture"</li>
    <li><i class="pause"></i>"Narrator pauses"</li>
    <li><Icon name={icons.lock}/>"Held back by a required order"</li>
  </ul>
}
