// Plays a narration in step with a playhead, for as long as it's drawn. Only one may be drawn.
import tab
import ../rules/narration { Narration }
import ../rules/sync { Follower }
import ../state/recordings
import ../state/speaker { Speaker }

type Load = loading | ready | missing

pub view Soundtrack(narration: Narration, language_name: Str, time: Int, is_playing: Bool) {
  var load = Load.loading
  var follower = Follower()

  task keep_loaded {
    restart on narration

    @load = :loading
    on_exit(() => Speaker.unload())
    parts = narration.with_plain_header().parts()
    @load = if await Speaker.load(narration.key, parts) is :loaded { :ready } else { :missing }

    await until false
  }

  // A hidden tab gets no frames, so its picture stands still.
  task follow {
    run while is_playing and tab.visible and @load != :loading
    restart on narration

    if @load == :missing { return recordings.report_missing(language_name) }
    on_exit(() => Speaker.pause())
    @follower.stop()
    loop {
      seen = time
      if @follower.follow(seen, Speaker.position()) is some(from) { Speaker.play(from) }
      await until time != seen
    }
  }
}
