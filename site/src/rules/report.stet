// What the producer should know about one language, in sentences.
import ./edition { Edition }
import ./narration
import ./order { Mismatch }
import ./storyboard { Action, Storyboard }
import ./timeline { Timeline }
import ./times { seconds }
import ./tracks { Cue, Speech }

pub table Kind | label: Str     | one: Str            | many: Str           | tone: Literal {
  untimed      | "No timing"    | "untimed"           | "untimed"           | "danger"
  wordless     | "No words"     | "with no words"     | "with no words"     | "danger"
  overlap      | "Overlap"      | "overlap"           | "overlaps"          | "danger"
  unvoiced     | "No narration" | "with no narration" | "with no narration" | "danger"
  overrun      | "Runs over"    | "running over"      | "running over"      | "danger"
  mismatch     | "Mismatch"     | "mismatch"          | "mismatches"        | "danger"
  late         | "Late"         | "late"              | "late"              | "danger"
  pause        | "Pause"        | "pause"             | "pauses"            | "warning"
  reordered    | "Reordered"    | "reordered"         | "reordered"         | "primary"
}

pub data Finding { kind: Kind, text: Text }

pub fn findings(board: Storyboard, edition: Edition) -> List<Finding> {
  // With nothing to report, the page says that every action plays with its phrase.
  claim if result.is_empty()
      and edition.timeline.plays_like(timeline.build(board, edition.language)) {
    every cue in edition.timeline.cues {
      edition.timeline.speeches.any(
        it => it.recorded.phrase.id == cue.action.phrase and it.start <= cue.start < it.end
      )
    }
  }

  // Nor is it empty if the languages should end together, and this one ends later.
  claim if result.is_empty() and edition.running_time is some(time) {
    edition.timeline.length <= time
  }

  found =
    Kind.all.flat_map(kind => explain(board, edition, kind).map(text => Finding { kind, text }))

  // An action can only miss its phrase by being untimed, a mismatch or late, and each is reported.
  prove if found.is_empty() {
    every kind in Kind.all { explain(board, edition, kind).is_empty() }
  }

  prove if found.is_empty() {
    every phrase in board.phrases { edition.language.timed_phrase(phrase) is not none }
  }

  prove if found.is_empty() { edition.timeline.mismatches.is_empty() }
  prove if found.is_empty() {
    every cue in edition.timeline.cues { edition.timeline.lateness(cue) is none }
  }

  found
}

fn explain(board: Storyboard, edition: Edition, kind: Kind) -> List<Text> {
  timeline = edition.timeline
  match kind {
    :untimed => untimed_phrases(board, edition)
    :wordless => wordless_phrases(timeline)
    :overlap => overlaps(timeline)
    :unvoiced => if why_no_narration(edition) is some(sentence) { [sentence] } else { [] }
    :overrun => if explain_overrun(edition) is some(sentence) { [sentence] } else { [] }
    :mismatch => timeline.mismatches.map(mismatch => explain_mismatch(timeline, mismatch))
    :late => timeline.cues.filter_map(cue => explain_lateness(board, timeline, cue))
    :pause => timeline.pauses().map(speech => explain_pause(timeline, speech))
    :reordered => reorderings(board, timeline)
  }
}

fn untimed_phrases(board: Storyboard, edition: Edition) -> List<Text> {
  board.phrases.filter(phrase => edition.language.timed_phrase(phrase) is none).map(phrase => {
    line = edition.language.line(phrase)
    fault = match (line.start, line.end) {
      (none, none) => "needs a start and an end"
      (none, _) => "needs a start"
      (_, none) => "needs an end"
      else => "has to end after it starts"
    }

    "The phrase “{phrase.name}” {fault}."
  })
}

fn wordless_phrases(timeline: Timeline) -> List<Text> {
  wordless = timeline.speeches.filter(speech => not speech.recorded.has_words())
  wordless.map(speech => "“{speech.recorded.phrase.name}” has no words, so it gets no caption.")
}

fn overlaps(timeline: Timeline) -> List<Text> {
  var sentences = List<Text>()
  for slot, speech in timeline.speeches {
    earlier = timeline.speeches[..slot].last_where(it => it.recorded.end > speech.recorded.start)
      else continue
    sentences.push(
      "“{speech.recorded.phrase.name}” starts before “{earlier.recorded.phrase.name}” has ended."
    )
  }

  sentences
}

// A language that has no recording isn't at fault.
fn why_no_narration(edition: Edition) -> Text? {
  _ = narration.finished(edition) catch obstacle {
    if obstacle is not :no_recording {
      return "No narration can be made, since {reason(obstacle)}."
    }
  }

  none
}

// Says why there's no narration, in words that can follow "since".
pub fn reason(obstacle: narration.Obstacle) -> Text {
  match obstacle {
    :no_recording => "it has no recording"
    :overlap(earlier, later) => "“{later.name}” overlaps “{earlier.name}”"
    :past_end(phrases, duration) => {
      names = phrases.map(it => "“{it.name}”").join(", ")
      verb = if phrases.size == 1 { "ends" } else { "end" }
      "{names} {verb} after the recording, which is {seconds(duration)} s long"
    }
    :too_large => "its file would be larger than 200 MB"
  }
}

fn explain_overrun(edition: Edition) -> Text? {
  time = try edition.running_time
  over = edition.timeline.length - time
  if over <= 0 { return none }
  "It runs {seconds(over)} s past the running time of {seconds(time)} s."
}

fn spoken_at(timeline: Timeline, action: Action) -> Int? {
  timeline.speeches.first_where(speech => speech.recorded.phrase.id == action.phrase)?.start
}

fn explain_mismatch(timeline: Timeline, mismatch: Mismatch) -> Text {
  cause = match (spoken_at(timeline, mismatch.action), spoken_at(timeline, mismatch.required)) {
    (_, none) => "whose phrase has no timing"
    (some(own), some(required)) if own < required => "but their phrases come the other way round"
    else => "which is itself held back"
  }

  "“{mismatch.action.name}” must follow “{mismatch.required.name}”, {cause}. It waits its turn."
}

fn explain_lateness(board: Storyboard, timeline: Timeline, cue: Cue) -> Text? {
  gap = try timeline.lateness(cue)
  phrase = board.phrase_name(cue.action)
  moment = if gap == 0 { "just as “{phrase}” ends" } else { "after “{phrase}” has ended" }
  "“{cue.action.name}” is late by {seconds(gap)} s, starting {moment}."
}

// Says what a pause is for, in words that can follow "Pause".
pub fn pause_reason(timeline: Timeline, speech: Speech) -> Text {
  cue = timeline.awaited_cue(speech) else return "to finish the phrase before"
  "to let “{cue.action.name}” finish"
}

fn explain_pause(timeline: Timeline, speech: Speech) -> Text {
  place =
    "before “{speech.recorded.phrase.name}”, at {seconds(speech.recorded.start)} s in the recording"
  "Add {seconds(speech.pause)} s {place}, {pause_reason(timeline, speech)}."
}

// Overtaking an untimed action isn't worth a mention, since all the timed ones do that.
fn reorderings(board: Storyboard, timeline: Timeline) -> List<Text> {
  timed = timeline.cues.map(cue => cue.action).filter(it => spoken_at(timeline, it) is not none)
  var sentences = List<Text>()
  for position, action in timed {
    above = board.actions[..board.actions.find(action) else panic("every cue is in the storyboard")]
    overtaken = timed[position + 1..].first_where(it => above.has(it)) else continue
    sentences.push("“{action.name}” moves ahead of “{overtaken.name}”, which is allowed.")
  }

  sentences
}
