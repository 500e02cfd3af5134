// The two languages that are side by side, and how far they have played.
import ../rules/edition { Edition }
import ../rules/matching { matching_time }
import ./playback
import ./project

pub table Side | label: Str {
  first        | "First"
  second       | "Second"
}

pub table Pace | label: Str {
  matched      | "Matched"
  own          | "Own pace"
}

// The languages on show. The leader plays straight through, and the other goes by it.
pub data Pair { first: Edition, second: Edition }

var codes: [Text; 2] = ["en", "tr"]
pub var leader = Side.first
pub var pace = Pace.matched
pub var is_muted = false

// Playback began at `origin` in the leader's timeline, and has run for `elapsed` since.
var origin = 0
var elapsed = 0

pub live pair = choose_pair(project.editions, @codes)

pub live playback =
  playback.controls(is_over, on.advance: @elapsed += value, on.rewind: seek(@leader, 0))

// A wanted language may not be in the guide, and then one that isn't on the other side stands in.
fn choose_pair(editions: [Edition], wanted: [Text; 2]) -> Pair? {
  first = try choose(editions, wanted[0], wanted[1])
  Pair { first, second: try choose(editions, wanted[1], first.language.code) }
}

fn choose(editions: [Edition], wanted: Str, other_side: Str) -> Edition? {
  editions.first_where(it => it.language.code == wanted)
    else editions.first_where(it => it.language.code != other_side)
    else try editions.first()
}

pub fn Pair.at(self, side: Side) -> read Edition {
  if side == :first { @first } else { @second }
}

pub fn Side.other(self) -> Side {
  if self == :first { :second } else { :first }
}

pub fn time(side: Side) -> Int {
  shown = @pair else return 0
  (leading, own) = (shown.at(@leader).timeline, shown.at(side).timeline)
  if side == @leader { return min(@origin + @elapsed, own.length) }
  if @pace == :matched { return matching_time(leading, @origin + @elapsed, own) }

  // From the very start, both play in full, even if they open with different actions.
  start = if @origin == 0 { 0 } else { matching_time(leading, @origin, own) }
  min(start + @elapsed, own.length)
}

fn is_over() -> Bool {
  shown = @pair else return true
  Side.all.all(
    side => (side != @leader and @pace == :matched) or time(side) == shown.at(side).timeline.length
  )
}

// Makes `side` the leader, and goes to a time in its timeline.
pub fn seek(side: Side, to: Int) { (@leader, @origin, @elapsed) = (side, to, 0) }

pub fn set_pace(chosen: Pace) {
  if chosen == @pace { return }
  seek(@leader, time(@leader))
  @pace = chosen
}

// Puts another language on one side, without losing the place.
pub fn show(side: Side, code: Str) {
  shown = @pair else return
  next = project.editions.first_where(it => it.language.code == code) else return
  if side == @leader and time(side) > 0 {
    seek(side, matching_time(shown.at(side).timeline, time(side), next.timeline))
  }

  // A stand-in on the other side has to stay, unless it's only there for want of a second language.
  if project.editions.size > 1 {
    @codes[Int(side.other())] = shown.at(side.other()).language.code
  }

  @codes[Int(side)] = code
}

pub fn go_to_next_action() {
  leading = (@pair else return).at(@leader).timeline
  now = time(@leader)
  seek(@leader, leading.cues.first_where(cue => cue.start > now)?.start else leading.length)
}

pub fn go_to_previous_action() {
  leading = (@pair else return).at(@leader).timeline

  // Without this allowance, a second press during playback would find the same action again.
  now = time(@leader) - if @playback.is_playing { 600 } else { 0 }
  seek(@leader, leading.cues.last_where(cue => cue.start < now)?.start else 0)
}

pub fn mute_or_unmute() { @is_muted = not @is_muted }

pub fn play_from_start(code: Str) {
  is_first = @pair is some(shown) and shown.first.language.code == code
  side: Side = if is_first { :first } else { :second }
  show(side, code)
  seek(side, 0)
  @playback.play()
}
