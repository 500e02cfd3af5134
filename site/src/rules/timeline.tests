import ./fixtures { Seed, small_board, timed }
import ./language { Adjustment }
import ./storyboard { Action }
import ./times { Time }

fn spans(timeline: Timeline) -> Text {
  timeline.cues.map(cue => "{cue.action.name} {cue.start}-{cue.end}").join(", ")
}

fn pause_lengths(timeline: Timeline) -> List<Int> { timeline.speeches.map(speech => speech.pause) }

test "a slow narrator gets longer stills, and not slower actions" {
  timeline = build(small_board(), timed([(500, 5000), (6000, 9000), (9000, 15_000)]))
  expect spans(timeline) == "Photo 500-2500, Pay 6000-8000, Send 9000-11000"
  expect timeline.pauses().is_empty() and timeline.length == 16_000
}

test "a quick narrator pauses, and each pause moves all that follows" {
  timeline = build(small_board(), timed([(0, 1000), (1500, 2500), (2800, 3500)]))
  expect pause_lengths(timeline) == [0, 500, 700]
  expect spans(timeline) == "Photo 0-2000, Pay 2000-4000, Send 4000-6000"
  expect timeline.awaited_cue(timeline.speeches[2])?.action.id == 2
  expect timeline.length == 7000
}

test "an action that has waited plays straight after the one that it must follow" {
  timeline = build(small_board(), timed([(6000, 8000), (3000, 5000), (0, 2000)]))
  expect spans(timeline) == "Pay 3000-5000, Send 5000-7000, Photo 7000-9000"
  expect pause_lengths(timeline) == [0, 0, 1000] and timeline.mismatches.size == 1
}

test "phrases that overlap are moved apart" {
  timeline = build(small_board(), timed([(0, 4000), (3000, 6000), (6000, 9000)]))
  expect pause_lengths(timeline) == [0, 1000, 0]
  expect timeline.awaited_cue(timeline.speeches[1]) is none
}

test "an adjustment delays an action and changes its length" {
  var language = timed([(0, 3000), (3000, 6000)])
  language.adjustments[1] = Adjustment { delay: 2500, length: 800 }
  expect spans(build(small_board(), language)) == "Photo 2500-3300, Pay 3300-5300, Send 6300-8300"
}

test "an action that has waited its turn still keeps its own delay" {
  var language = timed([(0, 2000), (6000, 8000), (3000, 5000)])
  language.adjustments[3] = Adjustment { delay: 7000 }
  expect spans(build(small_board(), language)) == "Photo 0-2000, Pay 6000-8000, Send 10000-12000"
}

test "an empty guide is only its closing still" {
  expect build(Storyboard.empty(), timed([])).length == 1000
}

test "a narrator who takes the pauses needs no more, and nothing moves" (seed: Seed) {
  first = build(seed.board(), seed.language())
  var retake = seed.language()
  for speech in first.speeches {
    edit line = retake.lines[speech.recorded.phrase.id]
    (line.start, line.end) = (Time.of(speech.start), Time.of(speech.end))
  }

  second = build(seed.board(), retake)
  expect second.pauses().is_empty() and second.cues == first.cues
}

test "the free actions of one phrase go by their delays, and then by the storyboard" (seed: Seed) {
  free = build(seed.board(), seed.language()).cues
    .map(cue => cue.action)
    .filter(it => it.after.is_empty())
  for phrase in seed.board().phrases {
    // A generated action's id is its position in the storyboard.
    ids = free.filter(it => it.phrase == phrase.id).map(it => it.id)
    expect ids == ids.sorted_by(id => (seed.actions[id].delay, id))
  }
}

// When an action is due: by its phrase, and then by its delay. An untimed phrase comes last.
fn own_turn(seed: Seed, action: Action) -> (Int, Int, Int) {
  (start, length) = seed.spans[action.phrase - 1]
  delay = seed.actions[action.id].delay
  if length == 0 { (Int.max_value(), 0, delay) } else { (start, action.phrase, delay) }
}

test "an action that waits goes with the last that it waits for, whatever its delay" (seed: Seed) {
  actions = seed.board().actions
  var turns = List<(Int, Int, Int)>()
  for action in actions {
    // A generated action's id is its position in the storyboard.
    awaited = action.after.map(id => turns[id])
    turns.push((awaited + [own_turn(seed, action)]).max() else panic("it has a turn of its own"))
  }

  played = build(seed.board(), seed.language()).cues.map(cue => cue.action)
  expect played == actions.sorted_by(action => turns[action.id])
}

test "a pause ends as soon as what it waits for does" (seed: Seed) {
  timeline = build(seed.board(), seed.language())
  for speech in timeline.pauses() {
    expect timeline.awaited_cue(speech) is not none
      or timeline.speeches.any(other => other.end == speech.start)
  }
}

test "no phrase begins in the middle of an action" (seed: Seed) {
  timeline = build(seed.board(), seed.language())
  for speech in timeline.speeches {
    expect not timeline.cues.any(cue => cue.start < speech.start < cue.end)
  }
}

test "a mismatch is reported just when an action plays under a later phrase" (seed: Seed) {
  timeline = build(seed.board(), seed.language())
  is_all_timed = timeline.speeches.size == 6
  for cue in timeline.cues {
    is_timed = timeline.speeches.any(speech => speech.recorded.phrase.id == cue.action.phrase)
    current = timeline.speeches.last_where(speech => speech.start <= cue.start)
    is_late = is_timed and current?.recorded.phrase.id != cue.action.phrase
    is_reported = timeline.mismatches.any(mismatch => mismatch.action == cue.action)

    // One that waits for an untimed action is late too, though no later phrase begins before it.
    is_after_narration =
      not is_all_timed and timeline.speeches.all(speech => speech.end <= cue.start)
    expect is_reported == is_late or (is_reported and is_timed and is_after_narration)
  }
}
