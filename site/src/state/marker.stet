// The playhead on the waveform of the language that's being edited, and the phrase that it marks.
import ../rules/language { Line }
import ../rules/storyboard { Phrase }
import ../rules/sync
import ../rules/times { Time }
import ./navigation
import ./notices
import ./project

pub table Edge | key: Str {
  start        | "I"
  end          | "O"
}

pub var time = 0
pub var is_playing = false

pub live recording = navigation.edition?.language.recording
pub live is_shown = navigation.screen == :languages and @recording is not none
live duration = @recording?.sound.duration() else 0

var wanted_phrase: Int? = none

pub live phrase = project.guide.board.phrases.first_where(it => it.id == @wanted_phrase)
  else project.guide.board.phrases.first()

pub fn choose(chosen: Phrase) { @wanted_phrase = chosen.id }

pub fn mark(edge: Edge) {
  code = copy (navigation.edition else return).language.code
  id = (@phrase else return).id
  now = Time.of(@time)
    else return notices.show_error("Only a time in the first hour can be marked.", :long)
  project.revise(code, revised => {
    edit line = revised.lines.get_or_insert(id, Line {})
    if edge == :start { line.start = now } else { line.end = now }
  })
}

task start_over {
  restart on @recording

  (@time, @is_playing) = (0, false)
}

task stop_when_hidden {
  run while not @is_shown

  @is_playing = false
}

pub fn seek(to: Int) { @time = to }

pub fn play_or_pause() {
  if @time >= @duration { @time = 0 }
  @is_playing = not @is_playing
}

task advance {
  run while @is_playing

  var last_frame = await Window.next_frame()
  while @time < @duration {
    frame = await Window.next_frame()
    @time = min(@time + sync.time_between(last_frame, frame), @duration)
    last_frame = frame
  }

  @is_playing = false
}
