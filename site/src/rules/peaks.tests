import ./studio { StudioSeed }

type Few = Int where 1 <= it <= 2000

test "one loud sample shows in its own part of the waveform, whichever its sign or channel" (
  seed: StudioSeed,
  samples: Few,
  parts: Few,
  place: Size,
  level: i16,
) {
  studio = seed.studio()
  var bytes = studio.silence(samples)
  slot = place % (samples * studio.channels)
  end = (slot + 1) * studio.bits / 8
  (bytes[end - 2], bytes[end - 1]) = (u8.wrap(level), u8.wrap(level >> 8))
  sound = wav.read(studio.file(bytes))

  var peaks = List<u16>()
  for piece in bytes.chunks(stride(sound.format) * studio.sample_size() * 2) {
    add(edit peaks, sound.format, piece)
  }

  loud = slot / studio.channels
  for part in 0..parts {
    (from, to) = (samples * part / parts, samples * (part + 1) / parts)
    found = Int(in_part(peaks, sound, part, parts))
    if from <= loud < to { expect found == Int(level).abs() }
    if not (from - studio.rate / 250 < loud < to + studio.rate / 250) { expect found == 0 }
  }
}
