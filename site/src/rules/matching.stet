// Two timelines are at *matching points* when they show the same moment of the same action.
import ./timeline { Timeline }
import ./tracks { Cue }

// Returns the position of the cue that's on the stage. The first is there from the beginning,
// waiting to start, and each stays until the next one starts.
pub fn position_at(timeline: Timeline, time: Int) -> Size {
  timeline.cues.find_last_where(cue => cue.start <= time) else 0
}

pub fn cue_at(timeline: Timeline, time: Int) -> Cue? {
  claim (result is none) == timeline.cues.is_empty()
  claim every position, cue in timeline.cues {
    has_come = position == 0 or cue.start <= time
    has_gone = timeline.cues.get(position + 1) is some(next) and next.start <= time
    if has_come and not has_gone { result == cue }
  }

  timeline.cues.get(position_at(timeline, time))
}

// Returns the last time at which the cue at `position` is on the stage.
fn last_frame(timeline: Timeline, position: Size) -> Int {
  if timeline.cues.get(position + 1) is some(next) { next.start - 1 } else { timeline.length }
}

// Returns the time in `to` that matches `time` in `from`. Motion is matched with motion, and the
// still after it with the still after it.
pub fn matching_time(from: Timeline, time: Int, to: Timeline) -> Int {
  claim if cue_at(from, time) is some(cue) and to.cues.any(it => it.action.id == cue.action.id) {
    cue_at(to, result)?.action.id == cue.action.id
  }

  here = position_at(from, time)
  cue = from.cues.get(here) else return min(time, to.length)
  there = to.position_of(cue.action)
  twin = to.cues[there]
  if time < cue.end {
    return rescale(time, (cue.start, cue.end - 1), (twin.start, twin.end - 1))
  }

  last = last_frame(to, there)
  rescale(time, (cue.end, last_frame(from, here)), (min(twin.end, last), last))
}

// Returns the time that's as far through `to` as `time` is through `from`.
fn rescale(time: Int, from: (Int, Int), to: (Int, Int)) -> Int {
  require to.0 <= to.1
  claim to.0 <= result <= to.1

  if time <= from.0 { return to.0 }
  if time >= from.1 { return to.1 }
  to.0 + Int(i128(time - from.0) * (to.1 - to.0) / (from.1 - from.0))
}
