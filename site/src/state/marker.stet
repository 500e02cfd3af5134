// The playhead on the waveform of the language that's being edited, and the phrase that it marks.
import ../rules/language { Line }
import ../rules/storyboard { Phrase }
import ../rules/times { Time }
import ./navigation
import ./notices
import ./playback
import ./project

pub table Edge | key: Str {
  start        | "I"
  end          | "O"
}

pub var time = 0

pub live recording = navigation.edition?.language.recording
pub live is_shown = navigation.screen == :languages and @recording is not none
live duration = @recording?.sound.duration() else 0

pub live playback = playback.controls(
  () => @time >= @duration,
  on.advance: @time = min(@time + value, @duration),
  on.rewind: @time = 0,
)

var wanted_phrase: Int? = none

pub live phrase = project.guide.board.phrases.first_where(it => it.id == @wanted_phrase)
  else project.guide.board.phrases.first()

pub fn choose(chosen: Phrase) { @wanted_phrase = chosen.id }

pub fn mark(edge: Edge) {
  code = copy (navigation.edition else return).language.code
  id = (@phrase else return).id
  now = Time.of(@time)
    else return notices.show_error("Only a time in the first hour can be marked.", :long)
  project.revise(code, revised => {
    edit line = revised.lines.get_or_insert(id, Line {})
    if edge == :start { line.start = now } else { line.end = now }
  })
}

task start_over {
  restart on @recording

  @time = 0
  @playback.stop()
}

task stop_when_hidden {
  run while not @is_shown

  @playback.stop()
}

pub fn seek(to: Int) { @time = to }
