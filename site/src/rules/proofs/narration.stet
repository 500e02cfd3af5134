// The words that the claims about a narration are written in.
part of narration

// Each run goes on from where the one before left off, and doesn't lie over it.
spec fn are_in_order(runs: [Run]) -> Bool {
  every i, run in runs {
    run.from <= run.to
      and if i == 0 {
        run.from == 0 and run.at == 0
      } else {
        run.from == runs[i - 1].to and run.at >= runs[i - 1].at + runs[i - 1].to - runs[i - 1].from
      }
  }
}

spec fn Narration.is_made_from(self, language: Language) -> Bool {
  language.recording is some(recording)
    and @sound == recording.sound
    and @key == "recording/{language.code}/{recording.id}"
}

// The claims do their own rounding, and so share no code with `finished`.
spec fn sample(time: Int, rate: Int) -> Int { time * rate / 1000 }

spec fn holds(run: Run, speech: Speech, rate: Int) -> Bool {
  first = sample(speech.recorded.start, rate)
  run.from <= first
    and sample(speech.recorded.end, rate) <= run.to
    and -1 <= run.at + first - run.from - sample(speech.start, rate) <= 1
}

spec fn begins_after_pause(run: Run, speech: Speech, rate: Int) -> Bool {
  speech.pause > 0
    and run.from == sample(speech.recorded.start, rate)
    and run.at == sample(speech.start, rate)
}

// No two phrases overlap, and none ends after the recording.
spec fn fits(speeches: [Speech], sound: wav.Sound) -> Bool {
  every later, speech in speeches {
    sample(speech.recorded.end, sound.format.rate) <= sound.samples
      and every earlier in 0..later { speeches[earlier].recorded.end <= speech.recorded.start }
  }
}

// How many samples of silence come before the phrase that follows the last pause.
spec fn added_silence(speeches: [Speech], rate: Int) -> Int {
  decreases speeches.size

  last = speeches.last() else return 0
  if last.pause == 0 { return added_silence(speeches[..speeches.size - 1], rate) }
  sample(last.start, rate) - sample(last.recorded.start, rate)
}

spec fn full_length(edition: Edition, sound: wav.Sound) -> Int {
  max(
    sample(edition.timeline.length, sound.format.rate),
    sound.samples + added_silence(edition.timeline.speeches, sound.format.rate),
  )
}

proof fn rounding_loses_under_a_sample(time: Int, pause: Int, rate: Int) {
  require time >= 0 and pause >= 0 and rate >= 0
  claim 0 <= sample(time + pause, rate) - sample(time, rate) - sample(pause, rate) <= 1
}

spec fn size_of(part: Part) -> Int {
  match part {
    :header(bytes) => bytes.size
    :stored(start, end) => end - start
    :zeros(count) => count
  }
}

// The part at `index` is all of this run's bytes, and lies where the run does, after only zeros.
spec fn Narration.places(self, parts: [Part], index: Int, run: Run) -> Bool {
  size = @sound.format.sample_size()
  parts.get(index - 1) is some(:zeros(count))
    and count >= 0
    and parts.get(index) is some(:stored(start, end))
    and (start, end) == (@sound.offset + run.from * size, @sound.offset + run.to * size)
    and parts[..index].sum(size_of) == size_of(parts[0]) + run.at * size
}
