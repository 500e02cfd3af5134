// A language has its own words and timings for the phrases, and its own adjustments to the actions.
import json { Json }
import ./storyboard { Action, Name, Phrase, Storyboard }
import ./times { Length, Time }
import ./wav

// A language tag, such as "pt-BR". It also names the language's files.
pub type Code = Text where is_code(it), "must be a tag such as pt or pt-BR"

fn is_code(text: Str) -> Bool {
  text.size >= 2 and text.bytes.all(byte => byte is 'a'..='z' | 'A'..='Z' | '0'..='9' | '-')
}

// A phrase's words, and where they are in the recording. The times are kept as they were entered,
// even if one is missing or they're the wrong way round, so that they can be typed one at a time.
pub data Line { words: Text = "", start: Time? = none, end: Time? = none }

// `delay` is how far into its phrase an action may start, and `length` replaces the storyboard's.
pub data Adjustment { delay: Time = 0, length: Length? = none }

// A WAV file that was attached. The browser keeps the file apart from the guide, and never changes
// it.
pub data Recording { id: Text, name: Text, sound: wav.Sound }

pub const recording_prefix = "recording/"

// The key that the file is kept under. It has the language's code, so that no other can find it.
pub fn Recording.key(self, code: Code) -> Text { "{recording_prefix}{code}/{@id}" }

// `lines` is keyed by a phrase's id, and `adjustments` by an action's.
pub data Language {
  key code: Code,
  name: Name,
  lines: Map<Int, Line> = Map(),
  adjustments: Map<Int, Adjustment> = Map(),
  recording: Recording? = none,
}

// Saved guides call a recording "audio", and have to go on opening.
pub Language is Json { recording as "audio" }

// A phrase whose times can be used.
pub data TimedPhrase { phrase: Phrase, words: Text, start: Time, end: Time } where start < end

// Claims and code both read a language through these four, so each has a claim of its own.
pub fn Language.line(self, phrase: Phrase) -> Line {
  claim if @lines.has(phrase.id) {
    result == @lines[phrase.id]
  } else {
    result.words.is_empty() and result.start is none and result.end is none
  }

  @lines.get(phrase.id) else Line {}
}

pub fn Language.adjustment(self, action: Action) -> Adjustment {
  claim result.delay == (@adjustments.get(action.id)?.delay else 0)
  claim result.length == @adjustments.get(action.id)?.length

  @adjustments.get(action.id) else Adjustment {}
}

pub fn Language.length_of(self, action: Action) -> Length {
  claim result == (@adjustments.get(action.id)?.length else action.length)

  @adjustment(action).length else action.length
}

pub fn Language.timed_phrase(self, phrase: Phrase) -> TimedPhrase? {
  claim match result {
    some(it) => it.phrase == phrase
      and @line(phrase) == Line { words: it.words, start: it.start, end: it.end }
    none =>
      not (@line(phrase).start is some(start) and @line(phrase).end is some(end) and start < end)
  }

  line = @line(phrase)
  (start, end) = (try line.start, try line.end)
  if start >= end { return none }
  TimedPhrase { phrase, words: line.words, start, end }
}

// Returns the timed phrases in the order that they're spoken.
pub fn Language.timed_phrases(self, board: Storyboard) -> List<TimedPhrase> {
  claim every phrase in board.phrases {
    if @timed_phrase(phrase) is some(it) { result.has(it) }
  }

  claim every it in result {
    board.phrases.has(it.phrase) and @timed_phrase(it.phrase) == it
  }

  claim every later in 0..result.size {
    every earlier in 0..later {
      result[earlier].start <= result[later].start
        and result[earlier].phrase.id != result[later].phrase.id
    }
  }

  claim every later in 0..result.size {
    every earlier in 0..later {
      result[earlier].start < result[later].start
        or board.lists_before(result[earlier].phrase.id, result[later].phrase.id)
    }
  }

  timed = board.phrases.filter_map(phrase => @timed_phrase(phrase))
  prove every later in 0..timed.size {
    every earlier in 0..later {
      board.lists_before(timed[earlier].phrase.id, timed[later].phrase.id)
    }
  }

  timed.sorted_by(recorded => recorded.start)
}

pub fn TimedPhrase.has_words(self) -> Bool { not @words.is_blank() }

// Until its words have been entered, the producer and the narrator see a phrase by its name. The
// public mustn't, so this isn't for the captions file.
pub fn TimedPhrase.caption(self) -> Text {
  if @has_words() { @words } else { "[{@phrase.name}]" }
}

// Pasted words may have line breaks, which some places can't take.
pub fn on_one_line(words: Str) -> Text { words.replace("\r", " ").replace("\n", " ") }

// Moves a phrase to another position in the spoken order, and retimes the phrases to suit. Each
// phrase keeps its length, and the silences between phrases stay in their order. Returns none if
// they would then run past the hour, which takes phrases that overlapped.
pub fn Language.with_phrase_moved(self, board: Storyboard, from: Size, to: Size) -> Language? {
  claim if result is some(moved) { is_only_retimed(self, moved) }

  // The phrases that aren't timed keep even their times.
  claim if result is some(moved) {
    every phrase in board.phrases {
      if @timed_phrase(phrase) is none { moved.line(phrase) == @line(phrase) }
    }
  }

  // The timed ones are spoken one at a time, in the order that was asked for.
  claim if result is some(moved) {
    every i, first in @timed_phrases(board) {
      every j, second in @timed_phrases(board) {
        if moved_slot(i, from, to) < moved_slot(j, from, to) {
          ends_before(moved.line(first.phrase), moved.line(second.phrase))
        }
      }
    }
  }

  before = @timed_phrases(board)
  var after = copy before
  moving = after.remove(from)
  after.insert(to, moving)
  prove every i, it in before { after[moved_slot(i, from, to)] == it }
  prove every it in after { @timed_phrase(it.phrase) == it }
  prove every later in 0..after.size {
    every earlier in 0..later { after[earlier].phrase.id != after[later].phrase.id }
  }

  var revised = copy self, end = 0
  for slot, recorded in after {
    invariant is_only_retimed(self, revised)
    invariant every phrase in board.phrases {
      if @timed_phrase(phrase) is none { revised.line(phrase) == @line(phrase) }
    }

    invariant every done in 0..slot {
      revised.line(after[done].phrase).end is some(it) and it <= end
    }

    invariant every later in 0..slot {
      every earlier in 0..later {
        ends_before(revised.line(after[earlier].phrase), revised.line(after[later].phrase))
      }
    }

    silence = before[slot].start - if slot == 0 { 0 } else { before[slot - 1].end }
    start = end + max(silence, 0)
    end = start + recorded.end - recorded.start
    revised.lines[recorded.phrase.id] = Line {
      words: recorded.words,
      start: try Time.of(start),
      end: try Time.of(end),
    }
  }

  revised
}

// Nothing differs but when phrases start. Each has the words and the length that it had.
spec fn is_only_retimed(before: Language, now: Language) -> Bool {
  identical(now, Language { ..before, lines: now.lines }) and every id: Int {
    now.lines.get(id)?.words == before.lines.get(id)?.words
      and duration(now.lines.get(id)) == duration(before.lines.get(id))
  }
}

spec fn duration(line: Line?) -> Int? {
  if line is some(Line { start: some(start), end: some(end), .. }) { end - start } else { none }
}

spec fn ends_before(line: Line, next: Line) -> Bool {
  line.end is some(end) and next.start is some(start) and end <= start
}

spec fn moved_slot(slot: Int, from: Int, to: Int) -> Int {
  if slot == from { return to }
  if from < slot <= to { return slot - 1 }
  if to <= slot < from { slot + 1 } else { slot }
}
