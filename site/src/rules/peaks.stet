// How loud a recording is from moment to moment, which is all that its waveform needs.
import ./wav { Format, Sound }

// Each peak stands for this many samples, which is about 4 ms.
pub fn stride(format: Format) -> Int { format.rate / 250 }

// Adds the peaks of some samples. Only a recording's last piece may end partway through a stride.
pub fn add(edit peaks: List<u16>, format: Format, samples: [u8]) {
  width = format.bits / 8
  for block in samples.chunks(stride(format) * format.sample_size()) {
    var peak = 0

    // The top two bytes of each channel are fine enough to draw.
    for top in width - 1..block.size by width {
      level = Int(block[top]) * 256 + block[top - 1]
      peak = max(peak, min(level, 65_536 - level))
    }

    peaks.push(u16(peak))
  }
}

// Returns the highest peak in one of `count` equal parts of the recording.
pub fn in_part(peaks: [u16], sound: Sound, part: Int, count: Int) -> u16 {
  first = sound.samples * part / count
  last = max(sound.samples * (part + 1) / count - 1, first)
  peaks[first / stride(sound.format)..last / stride(sound.format) + 1].max()
    else panic("a part has at least one peak")
}
