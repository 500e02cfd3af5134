// Plans a language's finished narration, which is its recording with the timeline's pauses put in.
import ./edition { Edition }
import ./language { Audio, Language }
import ./storyboard { Phrase }
import ./tracks { Speech }
import ./wav

pub const max_file_size = 200_000_000

// The recording's samples from `from` up to `to`, which begin at sample `at` of the narration.
pub data Run { from: Int, to: Int, at: Int }

pub fn Run.end(self) -> Int { @at + @to - @from }

// `length` samples, which are silent wherever no run lies. `key` names the recording's file.
pub type Narration {
  pub readonly key: Text,
  pub readonly sound: wav.Sound,
  pub readonly runs: List<Run>,
  pub readonly length: Int,
}
  // It has every sample of the recording once, and in order.
  claim are_in_order(@runs)
  claim @runs.last() is some(last) and last.to == @sound.samples and last.end() <= @length

// Each run goes on from where the one before left off, and doesn't lie over it.
spec fn are_in_order(runs: [Run]) -> Bool {
  every i, run in runs {
    run.from <= run.to
      and if i == 0 {
        run.from == 0 and run.at == 0
      } else {
        run.from == runs[i - 1].to and run.at >= runs[i - 1].at + runs[i - 1].to - runs[i - 1].from
      }
  }
}

// Why a language has no finished narration.
pub type Obstacle =
  | no_recording
  | overlap(earlier: Phrase, later: Phrase)
  | past_end(phrases: List<Phrase>, duration: Int)
  | too_large

pub fn finished(edition: Edition) -> Narration {
  audio = edition.language.audio else fail Obstacle.no_recording
  (format, samples) = (audio.sound.format, audio.sound.samples)
  speeches = edition.timeline.speeches
  for slot in 1..speeches.size {
    (earlier, later) = (speeches[slot - 1].recorded, speeches[slot].recorded)
    if later.start < earlier.end { fail Obstacle.overlap(earlier.phrase, later.phrase) }
  }

  unheard = speeches.filter(it => format.sample_at(it.recorded.end) > samples)
  if not unheard.is_empty() {
    fail Obstacle.past_end(unheard.map(it => it.recorded.phrase), audio.sound.duration())
  }

  runs = cut_at_pauses(audio.sound, speeches)
  length = max(runs[runs.size - 1].end(), format.sample_at(edition.timeline.length))
  if format.file_size(length) > max_file_size { fail Obstacle.too_large }
  Narration { key: audio.key(edition.language.code), sound: audio.sound, runs, length }
}

pub fn if_finished(edition: Edition) -> Narration? {
  finished(edition) catch _ { return none }
}

// The recording just as it is, with no pauses.
pub fn as_recorded(language: Language) -> Narration? {
  audio = try language.audio
  samples = audio.sound.samples
  Narration {
    key: audio.key(language.code),
    sound: audio.sound,
    runs: [Run { from: 0, to: samples, at: 0 }],
    length: samples,
  }
}

// Each run is placed by its own phrase's time on the timeline, so rounding never adds up.
fn cut_at_pauses(sound: wav.Sound, speeches: [Speech]) -> List<Run> {
  var runs = List<Run>(), from = 0, at = 0
  for speech in speeches {
    if speech.pause == 0 { continue }
    cut = sound.format.sample_at(speech.recorded.start)
    runs.push(Run { from, to: cut, at })
    (from, at) = (cut, sound.format.sample_at(speech.start))
  }

  runs.push(Run { from, to: sound.samples, at })
  runs
}

// This is rounded down to the millisecond.
pub fn Narration.duration(self) -> Int { @length * 1000 / @sound.format.rate }

// A part of a narration's file. A `stored` one is these bytes of the recording's file.
pub type Part = header(List<u8>) | stored(start: Int, end: Int) | zeros(count: Int)

pub fn Narration.parts(self) -> List<Part> {
  (format, size) = (@sound.format, @sound.format.sample_size())
  header = format.header(@length)
  var parts: List<Part> = [:header(header)], done = 0
  for run in @runs {
    parts.push(:zeros((run.at - done) * size))
    parts.push(:stored(@sound.offset + run.from * size, @sound.offset + run.to * size))
    done = run.end()
  }

  parts.push(:zeros(format.file_size(@length) - header.size - done * size))
  parts
}
