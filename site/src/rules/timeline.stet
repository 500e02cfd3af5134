// Builds one language's timeline. It's given no other language, and nothing that it makes is saved.
import ./language { Language, TimedPhrase }
import ./order { Mismatch, Step, own_slot }
import ./storyboard { Action, Storyboard }
import ./tracks { Cue, Speech, Tracks }

part proofs/timeline

// The last picture stays up for this long after everything else has finished.
pub const closing_still = 1000

pub type Timeline {
  pub readonly speeches: List<Speech>,
  pub readonly cues: List<Cue>,
  pub readonly mismatches: List<Mismatch>,
  pub readonly length: Int,
}
  // The actions play one at a time, and the guide doesn't end before they have.
  claim every later in 0..@cues.size {
    every earlier in 0..later { @cues[earlier].end <= @cues[later].start }
  }
  claim every cue in @cues { cue.end < @length }
  claim tracks.are_moved_only_by_pauses(@speeches)
  // A pause never reaches back past the start of the phrase before it.
  claim every slot in 1..@speeches.size {
    @speeches[slot - 1].start <= @speeches[slot].start - @speeches[slot].pause
  }
  // No phrase is spoken twice.
  claim every later in 0..@speeches.size {
    every earlier in 0..later {
      @speeches[earlier].recorded.phrase.id != @speeches[later].recorded.phrase.id
    }
  }
  claim @length >= @last_end() + 1000

pub fn build(board: Storyboard, language: Language) -> Timeline {
  // Every action is shown exactly once, and in full.
  claim is_permutation(result.cues.map(cue => cue.action), board.actions)
  claim every cue in result.cues { cue.end - cue.start == language.length_of(cue.action) }

  // An action is over before any that must follow it begins.
  claim every first in result.cues {
    every second in result.cues {
      if second.action.after.has(first.action.id) { first.end <= second.start }
    }
  }

  // If their phrases are spoken the other way round, that's reported.
  claim every required in board.actions {
    every action in board.actions {
      if action.after.has(required.id)
          and is_spoken_before(language, action.phrase, required.phrase) {
        result.mismatches.has(Mismatch { action, required })
      }
    }
  }

  // A mismatch is listed just when what an action must follow depends on a later phrase.
  claim every it in result.mismatches {
    board.actions.has(it.action) and board.actions.has(it.required)
  }

  claim every rank, required in board.actions {
    every action in board.actions {
      result.mismatches.has(Mismatch { action, required })
        == (action.after.has(required.id)
          and needs_later_phrase(board, language, rank, action.phrase))
    }
  }

  // Nobody is sent to mend an action that plays with its own phrase.
  claim every cue in result.cues {
    if result.is_held_back(cue.action) {
      result.speeches.any(it => it.recorded.phrase.id == cue.action.phrase and it.end <= cue.start)
    }
  }

  // An action that's in no mismatch plays before those of every later phrase.
  claim every first in result.cues {
    every second in result.cues {
      if not result.is_held_back(first.action)
          and comes_before(board, language, first.action.phrase, second.action.phrase) {
        first.end <= second.start
      }
    }
  }

  // No timed phrase is left unsaid.
  claim every phrase in board.phrases {
    if language.timed_phrase(phrase) is some(recorded) {
      result.speeches.any(it => it.recorded == recorded)
    }
  }

  // Nothing else is said, and the phrases keep their recorded order.
  claim result.speeches.map(it => it.recorded) == language.timed_phrases(board)

  // Nobody sees an action before the narrator has begun to talk about it.
  claim every cue in result.cues {
    every speech in result.speeches {
      if speech.recorded.phrase.id == cue.action.phrase { speech.start <= cue.start }
    }
  }

  // An action starts as soon as its delay is over and the stage is free, and no sooner.
  claim every i, cue in result.cues {
    cue.start == max(
      phrase_start(result.speeches, cue.action) + language.adjustment(cue.action).delay,
      stage_free(result.cues, i),
    )
  }

  // The narrator waits for the actions, and no longer than that takes.
  claim every cue in result.cues {
    every speech in result.speeches { cue.end <= speech.start or speech.start <= cue.start }
  }

  claim every cue in result.cues {
    every slot in 1..result.speeches.size {
      if result.speeches[slot - 1].recorded.phrase.id == cue.action.phrase
          and not result.is_held_back(cue.action) {
        cue.end <= result.speeches[slot].start
      }
    }
  }

  claim every slot in 0..result.speeches.size {
    tracks.has_shortest_pause(result.speeches, slot, result.cues)
  }

  claim result.length == result.last_end() + 1000

  spoken = language.timed_phrases(board)
  steps = order.steps(board, language, spoken)
  running = order.running_order(steps)
  laid = lay_out(running, spoken)

  // The cues are the steps, and the steps are the actions, only sorted.
  prove laid.cues.map(cue => cue.action) == running.map(step => step.action)
  prove board.actions == steps.map(step => step.action)
  proof permutation_map(running, steps, step => step.action)

  // A phrase that's spoken earlier has an earlier slot, which is what `mismatches` goes by.
  proof slots_follow_phrases(board, language, spoken)
  prove every rank, required in steps {
    every step in steps {
      needs_later_phrase(board, language, rank, step.action.phrase)
        == (own_slot(step.action, spoken) < required.slot)
    }
  } by {
    chains_follow_phrases(board, language, spoken, rank)
  }

  mismatches = order.mismatches(steps, spoken)
  prove every required in steps {
    every step in steps {
      mismatches.has(Mismatch { action: step.action, required: required.action })
        == step.is_held_back_by(required, spoken)
    }
  }

  // An action that's in no mismatch stays in the slot of its own phrase.
  prove every step in steps {
    mismatches.any(it => it.action.id == step.action.id) == (step.slot != step.own_slot)
  }

  prove every step in running {
    every slot, speech in laid.speeches {
      (speech.recorded.phrase.id == step.action.phrase) == (slot == step.own_slot)
    }
  }

  prove every i, step in running {
    if step.slot != step.own_slot { laid.speeches[step.own_slot].end <= laid.cues[i].start }
  }

  Timeline {
    speeches: laid.speeches,
    cues: laid.cues,
    mismatches,
    length: laid.end() + closing_still,
  }
}

fn lay_out(steps: [Step], spoken: [TimedPhrase]) -> Tracks {
  proved require order.are_in_slot_order(steps)
  proved require every step in steps { step.own_slot <= step.slot }
  claim result.has_begun(spoken) and result.speeches.size == spoken.size
  claim result.cues.size == steps.size
  claim every i, step in steps { plays(result, i, step) }
  claim every i, step in steps { is_within_slot(result.cues[i], result.speeches, step.slot) }

  var laid = Tracks()
  for at, step in steps {
    invariant laid.has_begun(spoken) and laid.cues.size == at
    invariant laid.speeches.size
      == if at == 0 { 0 } else { min(steps[at - 1].slot + 1, spoken.size) }
    invariant every i in 0..at { plays(laid, i, steps[i]) }
    invariant every i in 0..at { is_within_slot(laid.cues[i], laid.speeches, steps[i].slot) }

    laid.narrate(spoken, step.slot + 1)
    laid.play(step)
  }

  laid.narrate(spoken, spoken.size)
  laid
}

// Keeps the last picture up until `time`, unless it's already up for longer.
pub fn Timeline.extended_to(take self, time: Int) -> Timeline {
  Timeline { ..self, length: max(@length, time) }
}

pub fn Timeline.position_of(self, action: Action) -> Size {
  @cues.find_where(cue => cue.action.id == action.id) else panic("every action has a cue")
}

// Returns when the still picture that follows the cue at `position` ends.
pub fn Timeline.still_end(self, position: Size) -> Int {
  @cues.get(position + 1)?.start else @length
}

// Whether a required order keeps the action from playing with its own phrase.
pub fn Timeline.is_held_back(self, action: Action) -> Bool {
  @mismatches.any(it => it.action.id == action.id)
}

// Returns how long after the end of its phrase a late action starts, or none if it isn't late.
pub fn Timeline.lateness(self, cue: Cue) -> Int? {
  claim (result is not none)
    == (not @is_held_back(cue.action) and any it in @speeches {
      it.recorded.phrase.id == cue.action.phrase and it.end <= cue.start
    })

  claim every it in @speeches {
    if result is some(gap) and it.recorded.phrase.id == cue.action.phrase {
      it.end + gap == cue.start
    }
  }

  speech = try @speeches.first_where(it => it.recorded.phrase.id == cue.action.phrase)
  if cue.start < speech.end or @is_held_back(cue.action) { return none }
  cue.start - speech.end
}

pub fn Timeline.pauses(self) -> List<Speech> {
  claim every speech in @speeches { result.has(speech) == (speech.pause != 0) }
  claim result.size == @speeches.count(speech => speech.pause != 0)

  @speeches.filter(speech => speech.pause > 0)
}

// Returns when the pause that's shown before the phrase in `slot` begins. It lasts until that
// phrase starts, so it may have no length.
pub fn Timeline.pause_start(self, slot: Size) -> Int {
  require slot < @speeches.size
  spec next = @speeches[slot]
  claim next.start - next.pause <= result <= next.start

  // No pause lies over a spoken phrase.
  claim every it in @speeches { it.end <= result or next.start <= it.start }

  // Of the time that's added to the recording, it leaves out only what a phrase is spoken in.
  claim every time in next.start - next.pause..result {
    any it in @speeches { it.start <= time < it.end }
  }

  speech = @speeches[slot]
  max(speech.start - speech.pause, @speeches.get(slot - 1)?.end else 0)
}

// Returns the action that the narrator pauses for before `speech`. There's none if the pause is
// only there because two phrases were given overlapping times.
pub fn Timeline.awaited_cue(self, speech: Speech) -> Cue? {
  @cues.first_where(cue => cue.end == speech.start)
}
