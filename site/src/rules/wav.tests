import ./studio { Studio, StudioSeed, chunk, riff }

type Count = Int where 1 <= it <= 40

test "the sound is found, whatever chunks lie round it" (
  seed: StudioSeed,
  samples: Count,
  extras: [List<u8>; 3],
) {
  studio = seed.studio()
  sound = studio.sound(samples)
  var needed = [studio.format_chunk(), chunk("data", sound)]
  if each(false, true) { needed.reverse() }
  junk = extras.map(it => chunk("bext", concat([it, "data"])))
  file = riff(concat([junk[0], needed[0], junk[1], needed[1], junk[2]]))

  found = read(file)
  expect (found.format.rate, found.format.channels, found.format.bits)
    == (studio.rate, studio.channels, studio.bits)
  expect found.samples == samples and file[found.offset..].starts_with(sound)
}

test "a header is written in the format that was read" (seed: StudioSeed, samples: Count) {
  studio = seed.studio()
  format = read(studio.file(studio.sound(1))).format
  expected = studio.file(studio.silence(samples))
  var written = format.header(samples)
  written.grow_by(format.file_size(samples) - written.size, 0)
  expect written == expected
}

test "a file that's cut short anywhere is refused" (seed: StudioSeed) {
  studio = seed.studio()
  file =
    riff(concat([studio.format_chunk(), chunk("data", studio.sound(5)), chunk("LIST", "INFO")]))
  for size in 4..file.size { expect read(file[..size]) fails :cut_short }
}

test "a last byte that only pads the file may be missing" {
  studio = Studio { bits: 24 }
  file = studio.file(studio.sound(3))
  expect read(file[..file.size - 1]).samples == 3
  expect read(file[..file.size - 2]) fails :cut_short
}

test "any other format is refused, with the reason" {
  (studio, reason) = each(
    (Studio { bits: 32, tag: 3 }, BadWav.floats),
    (Studio { tag: 7 }, BadWav.not_pcm),
    (Studio { bits: 8 }, BadWav.bits(8)),
    (Studio { bits: 32 }, BadWav.bits(32)),
    (Studio { channels: 0 }, BadWav.channels(0)),
    (Studio { channels: 3 }, BadWav.channels(3)),
    (Studio { rate: 7999 }, BadWav.rate(7999)),
    (Studio { rate: 96_001 }, BadWav.rate(96_001)),
  )
  file = Studio { ..studio, is_extensible: each(false, true) }.file(studio.sound(4))
  expect read(file) fails found and found == reason
}

test "a file that isn't a whole WAV is refused, with the reason" {
  plain = Studio {}
  var misaligned = plain.file(plain.sound(4))
  misaligned[32] = 4
  var ambisonic = Studio { is_extensible: true }.file(plain.sound(4))
  ambisonic[48] = 0x21
  (file, reason) = each(
    (concat([""]), BadWav.not_wav),
    (concat(["Merhaba, this is only text."]), BadWav.not_wav),
    (chunk("RIFF", "AVI LIST"), BadWav.not_wav),
    (riff(plain.format_chunk()), BadWav.damaged),
    (riff(chunk("data", "ab")), BadWav.damaged),
    (riff(concat([chunk("fmt ", [1, 0]), chunk("data", "ab")])), BadWav.damaged),
    (misaligned, BadWav.damaged),
    (ambisonic, BadWav.not_pcm),
    (plain.file("abc"), BadWav.cut_short),
    (plain.file(""), BadWav.empty),
  )
  expect read(file) fails found and found == reason
}
