// The words that the claims about a timeline are written in, and the lemmas that prove them.
part of timeline

spec fn Timeline.last_end(self) -> Int {
  max(@cues.last()?.end else 0, @speeches.last()?.end else 0)
}

// Every phrase, pause and action is where the other has it. Only their lengths may differ.
pub spec fn Timeline.plays_like(self, other: Timeline) -> Bool {
  @speeches == other.speeches and @cues == other.cues and @mismatches == other.mismatches
}

// This goes by the times as they were entered, and so shares no code with `build`.
spec fn is_spoken_before(language: Language, phrase: Int, other: Int) -> Bool {
  spoken_at(language, phrase) is some(start)
    and spoken_at(language, other) is some(later)
    and start < later
}

spec fn spoken_at(language: Language, phrase: Int) -> Int? {
  line = try language.lines.get(phrase)
  if line.start is some(start) and line.end is some(end) and start < end { start } else { none }
}

// The order of all the phrases. Those that start together keep the storyboard's order, and those
// with no timing come last.
spec fn comes_before(board: Storyboard, language: Language, phrase: Int, other: Int) -> Bool {
  start = spoken_at(language, phrase) else return false
  later = spoken_at(language, other) else return true
  start < later or (start == later and board.lists_before(phrase, other))
}

// Whether the action at `rank`, or one in a chain that it must follow, is tied to a phrase that
// comes after `phrase`.
spec fn needs_later_phrase(board: Storyboard, language: Language, rank: Int, phrase: Int) -> Bool {
  decreases max(rank, 0)

  action = board.actions.get(rank) else return false
  comes_before(board, language, phrase, action.phrase) or any above in 0..rank {
    action.after.has(board.actions[above].id) and needs_later_phrase(board, language, above, phrase)
  }
}

// An action whose phrase has no timing goes by the end of the narration.
spec fn phrase_start(speeches: [Speech], action: Action) -> Int {
  slot_start(
    speeches,
    speeches.find_where(it => it.recorded.phrase.id == action.phrase) else speeches.size,
  )
}

spec fn slot_start(speeches: [Speech], slot: Int) -> Int {
  speeches.get(slot)?.start else speeches.last()?.end else 0
}

spec fn stage_free(cues: [Cue], position: Int) -> Int { cues.get(position - 1)?.end else 0 }

spec fn plays(laid: Tracks, position: Int, step: Step) -> Bool {
  cue = laid.cues.get(position) else return false
  due = slot_start(laid.speeches, step.own_slot) + step.own_delay
  cue.action == step.action
    and cue.end - cue.start == step.length
    and cue.start == max(due, stage_free(laid.cues, position))
}

// The cue plays once the phrase in `slot` has begun, and is over before the next one begins.
spec fn is_within_slot(cue: Cue, speeches: [Speech], slot: Int) -> Bool {
  every other, speech in speeches {
    if other < slot {
      speech.end <= cue.start
    } else if other == slot {
      speech.start <= cue.start
    } else {
      cue.end <= speech.start
    }
  }
}

// The rest takes the claims of `build` from slots back to the times as they were entered.

spec fn are_slots_in_order(board: Storyboard, language: Language, spoken: [TimedPhrase]) -> Bool {
  every action in board.actions {
    every other in board.actions {
      comes_before(board, language, action.phrase, other.phrase)
        == (own_slot(action, spoken) < own_slot(other, spoken))
    }
  }
}

proof fn slots_follow_phrases(board: Storyboard, language: Language, spoken: [TimedPhrase]) {
  require language.timed_phrases(board) returns _ and language.timed_phrases(board) == spoken
  claim are_slots_in_order(board, language, spoken)

  prove every action in board.actions {
    spoken_at(language, action.phrase) == spoken.get(own_slot(action, spoken))?.start
  }
}

proof fn chains_follow_phrases(
  board: Storyboard,
  language: Language,
  spoken: [TimedPhrase],
  rank: Int,
) {
  require are_slots_in_order(board, language, spoken)
  decreases max(rank, 0)
  claim every action in board.actions {
    needs_later_phrase(board, language, rank, action.phrase)
      == order.needs_later_slot(board.actions, spoken, rank, own_slot(action, spoken))
  }

  prove every above in 0..rank {
    every action in board.actions {
      needs_later_phrase(board, language, above, action.phrase)
        == order.needs_later_slot(board.actions, spoken, above, own_slot(action, spoken))
    }
  } by {
    chains_follow_phrases(board, language, spoken, above)
  }
}
