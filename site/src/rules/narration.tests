import ./fixtures { Seed, mono, small_board, timed }
import ./language { Adjustment, Language, Line }
import ./storyboard { Storyboard }
import ./studio { Studio, StudioSeed, chunk }
import ./timeline
import ./times { Length, Time }

fn voiced(board: Storyboard, language: Language, sound: wav.Sound) -> Edition {
  Edition {
    language: Language { ..language, recording: Recording { id: "1", name: "voice.wav", sound } },
    timeline: timeline.build(board, language),
  }
}

fn assembled(narration: Narration, file: [u8]) -> List<u8> {
  var bytes = List<u8>()
  for part in narration.parts() {
    match part {
      :header(header) => bytes.extend(header)
      :stored(start, end) => bytes.extend(file[start..end])
      :zeros(count) => bytes.grow_by(count, 0)
    }
  }

  bytes
}

// README.md's rule for a finished narration, a sample at a time. It shares no code with `finished`.
fn plain_narration(studio: Studio, sound: [u8], built: timeline.Timeline) -> List<u8> {
  size = studio.sample_size()
  var out = List<u8>()
  for sample, bytes in sound.chunks(size) {
    for speech in built.speeches {
      if speech.pause > 0 and speech.recorded.start * studio.rate / 1000 == sample {
        while out.size < speech.start * studio.rate / 1000 * size { out.push(0) }
      }
    }

    out.extend(bytes)
  }

  while out.size < built.length * studio.rate / 1000 * size { out.push(0) }
  out
}

type Brief = Int where 0 <= it <= 40

test "a narration's file is what a plain editor would make" (
  seed: StudioSeed,
  gaps: [Brief; 3],
  lengths: [Brief; 3],
  slots: [Bool; 3],
  spare: Brief,
) {
  // The phrases come in any order. Short actions keep the files small, and still need pauses.
  var language = timed([]), end = 0
  for id in [1, 2, 3].sorted_by(id => slots[id - 1]) {
    start = end + gaps[id - 1] * 3
    end = start + 1 + lengths[id - 1] * 3
    language.lines[id] = Line { start: Time(start), end: Time(end) }
    language.adjustments[id] = Adjustment { length: Length(100 + spare) }
  }

  studio = seed.studio()
  sound = studio.sound((end + spare * spare) * studio.rate / 1000)
  file = studio.file(sound, extra: chunk("iXML", "odd"))
  edition = voiced(small_board(), language, wav.read(file))
  expect assembled(finished(edition), file)
    == studio.file(plain_narration(studio, sound, edition.timeline))
}

test "there's a narration unless phrases overlap or outlast the recording" (
  seed: Seed,
  length: u8,
) {
  spoken = seed.language().timed_phrases(seed.board())
  samples = 1 + Int(length % 32) * 4000
  edition = voiced(seed.board(), seed.language(), mono(samples))
  if spoken.any(a => spoken.any(b => a != b and a.start <= b.start < a.end)) {
    expect finished(edition) fails :overlap(_, _)
  } else if spoken.any(it => it.end * 8 > samples) {
    expect finished(edition) fails :past_end(_, _)
  } else {
    expect finished(edition).length >= edition.timeline.length * 8
  }
}

test "a phrase's end is rounded down to a sample too" {
  format = wav.Format { rate: 44_100, channels: 1, bits: 16 }
  language = timed([(0, 5)])
  expect finished(voiced(small_board(), language, wav.Sound { ..mono(220), format })) succeeds
  expect finished(voiced(small_board(), language, wav.Sound {
    ..mono(219),
    format,
  })) fails :past_end(_, 4)
}

test "a narration's file may be 200 MB, and no more" {
  // The pause before the second phrase is a second, or 8,000 samples.
  language = timed([(0, 1000), (1000, 3000)])
  most = (200_000_000 - 44) / 2
  expect finished(voiced(small_board(), language, mono(most - 8000))).length == most
  expect finished(voiced(small_board(), language, mono(most - 7999))) fails :too_large
}

test "the silence up to a running time counts toward the 200 MB" {
  own = voiced(small_board(), timed([(0, 1000)]), mono(8000))
  most = (200_000_000 - 44) / 16
  expect finished(Edition { ..own, timeline: own.timeline.extended_to(most) }).length == most * 8
  expect finished(Edition { ..own, timeline: own.timeline.extended_to(most + 1) }) fails :too_large
}
