// What a viewer of one language sees and hears at one moment.
import ../rules/language { Language }
import ../rules/matching
import ../rules/timeline { Timeline }
import ../rules/times { seconds }
import ../rules/tracks { Cue }
import ./look { hue }
import ./scenes { Picture }

pub view Stage(language: Language, timeline: Timeline, time: Int) {
  showing = matching.cue_at(timeline, time)

  <div class="stage tinted" style.--hue={showing.map(cue => hue(cue.action)) else 250}>
    if showing is some(cue) {
      <p class="stage-title">
        <b>"{matching.position_at(timeline, time) + 1}"</b>
        <span>{cue.action.name}</span>
        if time >= cue.end { <small>"Still"</small> }
      </p>
      <Picture scene={cue.action.scene} progress={progress(cue, time)}/>
    } else {
      <p class="picture">"Add an action in the storyboard to see it here."</p>
    }
    <p class="caption"><Caption language={language} timeline={timeline} time={time}/></p>
  </div>
}

fn progress(cue: Cue, time: Int) -> F64 {
  (F64(time - cue.start) / F64(cue.end - cue.start)).clamp(0.0, 1.0)
}

// Words that have been said stay up, dimmed, so that short silences don't flicker.
view Caption(language: Language, timeline: Timeline, time: Int) {
  next = timeline.speeches.count(it => it.start <= time)

  if timeline.speeches.get(next) is some(coming) and timeline.pause_start(next) <= time {
    <span class="pausing">
      "Narrator pauses for {seconds(coming.start - timeline.pause_start(next))} s"
    </span>
  } else if timeline.speeches.get(next - 1) is some(speech) {
    <span class.said={time >= speech.end} lang={language.code} dir="auto">
      {speech.recorded.caption()}
    </span>
  }
}
