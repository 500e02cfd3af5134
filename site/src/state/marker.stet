// The playhead on the waveform of the language that's being edited.
import ../rules/sync
import ./navigation

pub var time = 0
pub var is_playing = false

pub live audio = navigation.edition?.language.audio
pub live is_shown = navigation.screen == :languages and @audio is not none
live duration = @audio?.sound.duration() else 0

task start_over {
  restart on @audio

  (@time, @is_playing) = (0, false)
}

task stop_when_hidden {
  run while not @is_shown

  @is_playing = false
}

pub fn seek(to: Int) { @time = to }

pub fn play_or_pause() {
  if @time >= @duration { @time = 0 }
  @is_playing = not @is_playing
}

task advance {
  run while @is_playing

  var last_frame = await Window.next_frame()
  while @time < @duration {
    frame = await Window.next_frame()
    @time = min(@time + sync.time_between(last_frame, frame), @duration)
    last_frame = frame
  }

  @is_playing = false
}
