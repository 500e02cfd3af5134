// Makes WAV files for the tests. It shares no code with wav.stet.

pub data Studio {
  rate: Int = 8000,
  channels: Int = 1,
  bits: Int = 16,
  tag: u16 = 1,
  is_extensible: Bool = false,
}

pub fn Studio.sample_size(self) -> Int { @channels * @bits / 8 }

// No sample is silent, and each one's bytes depend on its position and on the voice.
pub fn Studio.sound(self, samples: Int, voice: Int = 0) -> List<u8> {
  List.filled_by(samples * @sample_size(), i => u8((i + i / 251 + i / 63_001 + voice) % 255 + 1))
}

pub fn Studio.silence(self, samples: Int) -> List<u8> {
  List.filled(samples * @sample_size(), u8(0))
}

// The samples of `sound` from `from` up to `to`.
pub fn Studio.part(self, sound: [u8], from: Int, to: Int) -> List<u8> {
  sound[from * @sample_size()..to * @sample_size()]
}

pub fn chunk(name: Str, contents: [u8]) -> List<u8> {
  var bytes = concat([name])
  bytes.put_le32(u32(contents.size))
  bytes.extend(contents)
  bytes.grow_by(contents.size % 2, 0)
  bytes
}

pub fn riff(chunks: [u8]) -> List<u8> { chunk("RIFF", concat(["WAVE", chunks])) }

pub fn Studio.format_chunk(self) -> List<u8> {
  var bytes = List<u8>()
  bytes.put_le16(if @is_extensible { 0xfffe } else { @tag })
  bytes.put_le16(u16(@channels))
  bytes.put_le32(u32(@rate))
  bytes.put_le32(u32(@rate * @sample_size()))
  bytes.put_le16(u16(@sample_size()))
  bytes.put_le16(u16(@bits))
  if @is_extensible {
    bytes.put_le16(22)
    bytes.put_le16(u16(@bits))
    bytes.put_le32(if @channels == 1 { 4 } else { 3 })
    bytes.put_le32(@tag)
    bytes.put_le32(0x0010_0000)
    bytes.put_be64(0x8000_00aa_0038_9b71)
  }

  chunk("fmt ", bytes)
}

// `extra` goes just before the sound.
pub fn Studio.file(self, sound: [u8], extra: [u8] = []) -> List<u8> {
  riff(concat([@format_chunk(), extra, chunk("data", sound)]))
}

// Any format that the page takes.
pub data StudioSeed { rate: Int, is_stereo: Bool, is_deep: Bool, is_extensible: Bool }

pub fn StudioSeed.studio(self) -> Studio {
  rates = [8000, 8001, 11_025, 22_050, 44_100, 48_000, 95_999, 96_000]
  Studio {
    rate: rates[@rate.floor_mod(rates.size)],
    channels: if @is_stereo { 2 } else { 1 },
    bits: if @is_deep { 24 } else { 16 },
    is_extensible: @is_extensible,
  }
}
