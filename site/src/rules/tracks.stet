// The two tracks of a timeline, narration and animation, and how each waits for the other.
import ./language { TimedPhrase }
import ./order { Step }
import ./storyboard { Action }

// A phrase on the timeline. `pause` is the silence that the narrator has to add just before it.
pub data Speech { recorded: TimedPhrase, start: Int, end: Int, pause: Int }

// An action on the timeline. Its last frame is held still from `end` until the next cue starts.
pub data Cue { action: Action, start: Int, end: Int } where 0 <= start < end

pub type Tracks { pub readonly speeches: List<Speech>, pub readonly cues: List<Cue> }
  // The stage shows one action at a time.
  claim every later in 0..@cues.size {
    every earlier in 0..later { @cues[earlier].end <= @cues[later].start }
  }
  claim are_moved_only_by_pauses(@speeches)
  claim every slot in 0..@speeches.size { has_shortest_pause(@speeches, slot, @cues) }

// The narrator says one phrase at a time, at the speed that it was recorded. Adding the pauses to
// the recording puts each phrase just where the timeline has it.
pub spec fn are_moved_only_by_pauses(speeches: [Speech]) -> Bool {
  every slot, it in speeches {
    (every earlier in 0..slot { speeches[earlier].end <= it.start })
      and it.end - it.start == it.recorded.end - it.recorded.start
      and it.pause >= 0
      and it.start == it.recorded.start + speeches[..slot + 1].sum(speech => speech.pause)
  }
}

// A pause ends the moment that the phrase before it does, or an action.
pub spec fn has_shortest_pause(speeches: [Speech], slot: Int, cues: [Cue]) -> Bool {
  speech = speeches.get(slot) else return false
  speech.pause == 0
    or (slot > 0 and speeches[slot - 1].end == speech.start)
    or cues.any(cue => cue.end == speech.start)
}

pub fn total_pause(speeches: [Speech]) -> Int { speeches.sum(speech => speech.pause) }

pub fn Tracks.new() -> Tracks { Tracks { speeches: [], cues: [] } }

pub fn Tracks.narration_end(self) -> Int { @speeches.last()?.end else 0 }
pub fn Tracks.animation_end(self) -> Int { @cues.last()?.end else 0 }
pub fn Tracks.end(self) -> Int { max(@narration_end(), @animation_end()) }

// The narrator pauses for as long as it takes everything so far to finish, and no longer.
fn Tracks.say(edit self, recorded: TimedPhrase) {
  unpaused = recorded.start + total_pause(@speeches)
  start = max(unpaused, @end())
  end = start + recorded.end - recorded.start
  @speeches.push(Speech { recorded, start, end, pause: start - unpaused })
}

// Goes on until `count` of the `spoken` phrases have been said, or they run out.
pub fn Tracks.narrate(edit self, spoken: [TimedPhrase], count: Int) {
  proved require @has_begun(spoken)
  claim @has_begun(spoken) and @speeches.size == max(old @speeches.size, min(count, spoken.size))
  claim @cues == old @cues
  claim every i, speech in old @speeches { @speeches[i] == speech }
  claim every slot in old @speeches.size..@speeches.size {
    @animation_end() <= @speeches[slot].start
  }

  for slot in @speeches.size..min(count, spoken.size) { @say(spoken[slot]) }
}

pub spec fn Tracks.has_begun(self, spoken: [TimedPhrase]) -> Bool {
  @speeches.size <= spoken.size and every i, speech in @speeches { speech.recorded == spoken[i] }
}

// Starts an action as soon as it's due and the stage is free.
pub fn Tracks.play(edit self, step: Step) {
  slot_start = @speeches.get(step.own_slot)?.start else @narration_end()
  start = max(slot_start + step.own_delay, @animation_end())
  @cues.push(Cue { action: step.action, start, end: start + step.length })
}
