// Lemmas that take the claims of `build` from slots back to the times as they were entered.
part of timeline

spec fn are_slots_in_order(board: Storyboard, language: Language, spoken: [TimedPhrase]) -> Bool {
  every action in board.actions {
    every other in board.actions {
      comes_before(board, language, action.phrase, other.phrase)
        == (own_slot(action, spoken) < own_slot(other, spoken))
    }
  }
}

proof fn slots_follow_phrases(board: Storyboard, language: Language, spoken: [TimedPhrase]) {
  require language.timed_phrases(board) returns _ and language.timed_phrases(board) == spoken
  claim are_slots_in_order(board, language, spoken)

  prove every action in board.actions {
    spoken_at(language, action.phrase) == spoken.get(own_slot(action, spoken))?.start
  }
}

proof fn chains_follow_phrases(
  board: Storyboard,
  language: Language,
  spoken: [TimedPhrase],
  rank: Int,
) {
  require are_slots_in_order(board, language, spoken)
  decreases max(rank, 0)
  claim every action in board.actions {
    needs_later_phrase(board, language, rank, action.phrase)
      == order.needs_later_slot(board.actions, spoken, rank, own_slot(action, spoken))
  }

  prove every above in 0..rank {
    every action in board.actions {
      needs_later_phrase(board, language, above, action.phrase)
        == order.needs_later_slot(board.actions, spoken, above, own_slot(action, spoken))
    }
  } by {
    chains_follow_phrases(board, language, spoken, above)
  }
}
