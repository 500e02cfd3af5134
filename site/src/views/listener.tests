// A speaker that plays on the test's clock, and can say what's being heard.
import ../rules/narration { Part }
import ../state/speaker { Speaker }

pub shared type FakeSpeaker {
  pub loaded: (Text, List<Part>)? = none,
  pub from: Int = 0,
  pub started: Moment? = none,
  pub has_lost_files: Bool = false,
}

pub FakeSpeaker is Speaker {
  fn load(edit self, key: Str, parts: [Part]) -> Speaker.load {
    expect @loaded is none
    if @has_lost_files { return :missing }
    (@loaded, @from) = ((key, parts), 0)
    :loaded
  }

  fn unload(edit self) { (@loaded, @started) = (none, none) }
  fn play(edit self, from: Int) { (@from, @started) = (from, Clock.now()) }
  fn pause(edit self) { @started = none }
  fn position(self) -> Int { @from + (Clock.now() - (@started else return @from)).ms() }
}

// Whose recording is being heard, and where, to the nearest tenth of a second, as in "tr 9.5". The
// recording has to be one that `steps.voice` made.
pub fn heard(loaded: (Text, List<Part>)?, started: Moment?) -> Text {
  (key, parts) = loaded else return "nothing"
  if started is none { return "nothing" }
  var byte = Speaker.position() * 16
  for part in parts {
    match part {
      :header(_) => {}
      :zeros(count) => byte -= count
      :stored(start, end) if 0 <= byte < end - start => {
        return "{key.split('/').list()[1]} {(F64(start - 44 + byte) / 16_000.0).to_fixed(1)}"
      }
      :stored(start, end) => byte -= end - start
    }
  }

  "nothing"
}
