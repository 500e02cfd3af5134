// Playing and pausing, which Compare and the waveform each do with a playhead of their own.
import ../rules/frames

// While it's playing, `on.advance` is given the time that each frame took, until `is_over`. Playing
// again from the end calls `on.rewind` first.
pub helper controls(is_over: fn() -> Bool, on.advance: Int, on.rewind) {
  pub var is_playing = false

  pub fn play() { @is_playing = true }
  pub fn stop() { @is_playing = false }

  pub fn play_or_pause() {
    if is_over() { on.rewind() }
    @is_playing = not @is_playing
  }

  task run_frames {
    run while @is_playing

    var last_frame = await Window.next_frame()
    while not is_over() {
      frame = await Window.next_frame()
      on.advance(frames.time_between(last_frame, frame))
      last_frame = frame
    }

    @is_playing = false
  }
}
