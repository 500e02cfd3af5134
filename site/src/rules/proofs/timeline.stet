// Lemmas that take the claims of `build` from slots back to the times as they were entered.
part of timeline

spec fn are_slots_in_order(board: Storyboard, language: Language, recording: [Recorded]) -> Bool {
  every action in board.actions {
    every other in board.actions {
      comes_before(board, language, action.phrase, other.phrase)
        == (own_slot(action, recording) < own_slot(other, recording))
    }
  }
}

proof fn slots_follow_phrases(board: Storyboard, language: Language, recording: [Recorded]) {
  require language.recording(board) returns _ and language.recording(board) == recording
  claim are_slots_in_order(board, language, recording)

  prove every action in board.actions {
    spoken_at(language, action.phrase) == recording.get(own_slot(action, recording))?.start
  }
}

proof fn chains_follow_phrases(
  board: Storyboard,
  language: Language,
  recording: [Recorded],
  rank: Int,
) {
  require are_slots_in_order(board, language, recording)
  decreases max(rank, 0)
  claim every action in board.actions {
    needs_later_phrase(board, language, rank, action.phrase)
      == order.needs_later_slot(board.actions, recording, rank, own_slot(action, recording))
  }

  prove every above in 0..rank {
    every action in board.actions {
      needs_later_phrase(board, language, above, action.phrase)
        == order.needs_later_slot(board.actions, recording, above, own_slot(action, recording))
    }
  } by {
    chains_follow_phrases(board, language, recording, above)
  }
}
