import ./fixtures { Seed, mono, small_board, timed }
import ./language { Language, Recording }
import ./timeline

fn sentences(board: Storyboard, language: Language, kind: Kind) -> List<Text> {
  all = findings(board, Edition { language, timeline: timeline.build(board, language) })
  all.filter(it => it.kind == kind).map(it => it.text)
}

test "roomy timings in the storyboard's order have nothing to report" {
  language = timed([(0, 2000), (2000, 4000), (4000, 6000)])
  expect Kind.all.all(kind => sentences(small_board(), language, kind).is_empty())
}

test "each kind of missing timing is named" {
  var language = timed([(500, 500), (0, 1000)])
  language.lines[2].end = none
  expect sentences(small_board(), language, :untimed) == [
    "The phrase “photo” has to end after it starts.",
    "The phrase “pay” needs an end.",
    "The phrase “send” needs a start and an end.",
  ]
}

test "a long phrase overlaps all those that it covers" {
  language = timed([(0, 9000), (1000, 3000), (4000, 6000)])
  expect sentences(small_board(), language, :overlap)
    == ["“pay” starts before “photo” has ended.", "“send” starts before “photo” has ended."]
}

test "a language with a recording is told why it has no narration, and one without isn't" {
  (roomy, overlapping) = (timed([(0, 2000), (2000, 4000)]), timed([(0, 2001), (2000, 4000)]))
  (language, samples, why) = each(
    (overlapping, 32_000, "“pay” overlaps “photo”"),
    (roomy, 31_999, "“pay” ends after the recording, which is 3.999 s long"),
    (roomy, 8000, "“photo”, “pay” end after the recording, which is 1.0 s long"),
    (roomy, 100_000_000, "its file would be larger than 200 MB"),
  )
  recording = Recording { id: "1", name: "voice.wav", sound: mono(samples) }
  expect sentences(small_board(), Language { ..language, recording }, :unvoiced)
    == ["No narration can be made, since {why}."]
  expect sentences(small_board(), language, :unvoiced).is_empty()
}

test "a mismatch says whether it's a reversal, or follows from one" {
  var board = small_board()
  board.apply(:put_action(Action { ..board.actions[1], after: [1] }))
  expect sentences(board, timed([(6000, 8000), (0, 2000), (3000, 5000)]), :mismatch) == [
    "“Pay” must follow “Photo”, but their phrases come the other way round. It waits its turn.",
    "“Send” must follow “Pay”, which is itself held back. It waits its turn.",
  ]
}

test "waiting for an untimed action is a mismatch too" {
  expect sentences(small_board(), timed([(0, 2000), (0, 0), (3000, 5000)]), :mismatch)
    == ["“Send” must follow “Pay”, whose phrase has no timing. It waits its turn."]
}

test "an overlap is reported for each phrase that starts during an earlier one" (seed: Seed) {
  spoken = seed.language().timed_phrases(seed.board())
  found = sentences(seed.board(), seed.language(), :overlap)
  for slot, recorded in spoken {
    is_overlapping = spoken[..slot].any(earlier => recorded.start < earlier.end)
    expect found.any(it => it.starts_with("“{recorded.phrase.name}”")) == is_overlapping
  }
}

test "a timed action is reported as reordered just when it overtakes another" (seed: Seed) {
  built = timeline.build(seed.board(), seed.language())
  cues = built.cues.filter(cue => seed.spans[cue.action.phrase - 1].1 > 0)
  found = sentences(seed.board(), seed.language(), :reordered)
  for cue in cues {
    // A generated action's id is its position in the storyboard.
    overtakes = cues.any(other => other.action.id < cue.action.id and cue.start < other.start)
    expect found.any(it => it.starts_with("“{cue.action.name}”")) == overtakes
  }
}

test "an action is reported as late just when it misses its phrase, unless it's held back" (
  seed: Seed,
) {
  built = timeline.build(seed.board(), seed.language())
  var expected = List<Text>()
  for cue in built.cues {
    if built.mismatches.any(it => it.action == cue.action) { continue }
    for speech in built.speeches {
      (phrase, gap) = (speech.recorded.phrase, cue.start - speech.end)
      if phrase.id != cue.action.phrase or gap < 0 { continue }
      moment = if gap > 0 {
        "after “{phrase.name}” has ended"
      } else {
        "just as “{phrase.name}” ends"
      }

      expected.push("“{cue.action.name}” is late by {seconds(gap)} s, starting {moment}.")
    }
  }

  expect sentences(seed.board(), seed.language(), :late) == expected
}
