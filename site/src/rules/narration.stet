// Plans a language's finished narration, which is its recording with the timeline's pauses put in.
import ./edition { Edition }
import ./language { Language, Recording }
import ./storyboard { Phrase }
import ./tracks { Speech }
import ./wav

part proofs/narration

pub const max_file_size = 200_000_000

// The recording's samples from `from` up to `to`, which begin at sample `at` of the narration.
pub data Run { from: Int, to: Int, at: Int }

pub fn Run.end(self) -> Int { @at + @to - @from }

// `length` samples, which are silent wherever no run lies. `key` names the recording's file.
pub type Narration {
  pub readonly key: Text,
  pub readonly sound: wav.Sound,
  pub readonly runs: List<Run>,
  pub readonly length: Int,
}
  // It has every sample of the recording once, and in order.
  claim are_in_order(@runs)
  claim @runs.last() is some(last) and last.to == @sound.samples and last.end() <= @length

// Why a language has no finished narration.
pub type Obstacle =
  | no_recording
  | overlap(earlier: Phrase, later: Phrase)
  | past_end(phrases: List<Phrase>, duration: Int)
  | too_large

pub fn finished(edition: Edition) -> Narration {
  claim if succeeds { result.is_made_from(edition.language) }

  // No silence falls inside a phrase, and each starts within a sample of its time on the timeline.
  claim if succeeds {
    every speech in edition.timeline.speeches {
      any run in result.runs { holds(run, speech, result.sound.format.rate) }
    }
  }

  // Silence goes in only where the timeline has a pause, and puts that phrase exactly at its time.
  claim if succeeds {
    every i in 1..result.runs.size {
      any speech in edition.timeline.speeches {
        begins_after_pause(result.runs[i], speech, result.sound.format.rate)
      }
    }
  }

  // It ends with the timeline, unless the recording runs longer.
  claim if succeeds { result.length == full_length(edition, result.sound) }

  claim succeeds
    == (edition.language.recording is some(recording)
      and fits(edition.timeline.speeches, recording.sound)
      and recording.sound.format.file_size(full_length(edition, recording.sound)) <= 200_000_000)

  recording = edition.language.recording else fail Obstacle.no_recording
  (format, samples) = (recording.sound.format, recording.sound.samples)
  speeches = edition.timeline.speeches
  for slot in 1..speeches.size {
    (earlier, later) = (speeches[slot - 1].recorded, speeches[slot].recorded)
    if later.start < earlier.end { fail Obstacle.overlap(earlier.phrase, later.phrase) }
  }

  unheard = speeches.filter(it => format.sample_at(it.recorded.end) > samples)
  if not unheard.is_empty() {
    fail Obstacle.past_end(unheard.map(it => it.recorded.phrase), recording.sound.duration())
  }

  runs = cut_at_pauses(recording.sound, speeches)
  length = max(runs[runs.size - 1].end(), format.sample_at(edition.timeline.length))
  if format.file_size(length) > max_file_size { fail Obstacle.too_large }
  Narration { key: recording.key(edition.language.code), sound: recording.sound, runs, length }
}

pub fn if_finished(edition: Edition) -> Narration? {
  claim if result is some(it) { it.is_made_from(edition.language) }

  finished(edition) catch _ { return none }
}

// The recording just as it is, with no pauses.
pub fn as_recorded(language: Language) -> Narration? {
  claim (result is none) == (language.recording is none)
  claim if result is some(it) { it.is_made_from(language) and it.length == it.sound.samples }

  recording = try language.recording
  samples = recording.sound.samples
  Narration {
    key: recording.key(language.code),
    sound: recording.sound,
    runs: [Run { from: 0, to: samples, at: 0 }],
    length: samples,
  }
}

// Each run is placed by its own phrase's time on the timeline, so rounding never adds up.
fn cut_at_pauses(sound: wav.Sound, speeches: [Speech]) -> List<Run> {
  spec rate = sound.format.rate
  proved require tracks.are_moved_only_by_pauses(speeches) and fits(speeches, sound)
  claim are_in_order(result)
  claim result.last() is some(last)
    and last.to == sound.samples
    and last.at - last.from == added_silence(speeches, rate)
  claim every speech in speeches {
    any run in result { holds(run, speech, rate) }
  }

  claim every i in 1..result.size {
    any speech in speeches { begins_after_pause(result[i], speech, rate) }
  }

  var runs = List<Run>(), from = 0, at = 0
  for slot, speech in speeches {
    spec paused = speeches[..slot].sum(it => it.pause)
    spec said = if slot == 0 { 0 } else { sample(speeches[slot - 1].recorded.end, rate) }

    invariant paused >= 0 and 0 <= at - from - sample(paused, rate) <= 1
    invariant 0 <= from <= said
    invariant if runs.last() is some(last) {
      last.to == from and last.at + last.to - last.from <= at
    } else {
      from == 0 and at == 0
    }

    invariant every done in 0..slot {
      (any run in runs { holds(run, speeches[done], rate) })
        or holds(Run { from, to: said, at }, speeches[done], rate)
    }

    invariant runs.is_empty()
      or any it in speeches { begins_after_pause(Run { from, to: from, at }, it, rate) }

    proof rounding_loses_under_a_sample(speech.recorded.start, paused, rate)
    prove speech.start == speech.recorded.start + paused + speech.pause
    prove said <= sample(speech.recorded.start, rate) <= sample(speech.recorded.end, rate)
    if speech.pause == 0 { continue }
    cut = sound.format.sample_at(speech.recorded.start)
    runs.push(Run { from, to: cut, at })
    (from, at) = (cut, sound.format.sample_at(speech.start))
  }

  runs.push(Run { from, to: sound.samples, at })
  runs
}

// This is rounded down to the millisecond.
pub fn Narration.duration(self) -> Int { @length * 1000 / @sound.format.rate }

// The same samples, for the browser to play. Chromium takes an extensible header's valid bits for
// the size of a sample, and nothing in that header is needed to play mono or stereo.
pub fn Narration.with_plain_header(self) -> Narration {
  format = wav.Format { ..@sound.format, extension: none }
  Narration { ..self, sound: wav.Sound { ..@sound, format } }
}

// A part of a narration's file. A `stored` one is these bytes of the recording's file.
pub type Part = header(List<u8>) | stored(start: Int, end: Int) | zeros(count: Int)

pub fn Narration.parts(self) -> List<Part> {
  claim result.size == 2 * @runs.size + 2 and result[0] is :header(_)
  claim every i, run in @runs { @places(result, 2 * i + 2, run) }
  claim result.last() is some(:zeros(count)) and count >= 0
  claim result.sum(size_of) == @sound.format.file_size(@length)

  (format, size) = (@sound.format, @sound.format.sample_size())
  header = format.header(@length)
  var parts: List<Part> = [:header(header)], done = 0
  for at, run in @runs {
    invariant parts.size == 2 * at + 1 and parts[0] is :header(bytes) and bytes.size == header.size
    invariant done == if at == 0 { 0 } else { @runs[at - 1].end() }
    invariant parts.sum(size_of) == header.size + done * size
    invariant every i in 0..at { @places(parts, 2 * i + 2, @runs[i]) }

    parts.push(:zeros((run.at - done) * size))
    parts.push(:stored(@sound.offset + run.from * size, @sound.offset + run.to * size))
    done = run.end()
  }

  parts.push(:zeros(format.file_size(@length) - header.size - done * size))
  parts
}
