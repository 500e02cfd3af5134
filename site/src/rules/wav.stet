// Finds the sound in a WAV file, and writes the header of a new one. A *sample* here is one moment
// of every channel, so a stereo pair is one sample.

pub const max_file_size = 100_000_000

pub type Rate = Int where 8000 <= it <= 96_000
pub type Channels = Int where 1 <= it <= 2
pub type Bits = Int where it == 16 or it == 24

// What the extensible header adds to the plain one.
pub data Extension { valid_bits: u16, speakers: u32 }

pub data Format { rate: Rate, channels: Channels, bits: Bits, extension: Extension? = none }

// A file's samples, which begin `offset` bytes into it.
pub data Sound { format: Format, offset: Int, samples: Int }
  where 0 <= offset <= max_file_size and 0 < samples <= max_file_size

pub type BadWav =
  | too_large
  | not_wav
  | cut_short
  | damaged
  | empty
  | floats
  | not_pcm
  | bits(Int)
  | channels(Int)
  | rate(Int)

pub fn BadWav.message(self) -> Text {
  match self {
    :too_large => "It's larger than 100 MB."
    :not_wav => "It isn't a WAV file."
    :cut_short => "It's cut short."
    :damaged => "Its header is damaged."
    :empty => "It has no sound in it."
    :floats => "Its samples are floats, and have to be 16- or 24-bit PCM."
    :not_pcm => "Its sound is encoded, and has to be 16- or 24-bit PCM."
    :bits(bits) => "Its samples are {bits}-bit, and have to be 16- or 24-bit."
    :channels(count) => "It has {count} channels, and has to be mono or stereo."
    :rate(rate) => "It's at {rate.with_commas()} Hz, and has to be at 8 to 96 kHz."
  }
}

const pcm_tag: u16 = 1
const float_tag: u16 = 3
const extensible_tag: u16 = 0xfffe

// The extensible header names its encoding by a GUID, which is the plain tag and then these bytes.
const guid_tail: [u8; 14] = [0, 0, 0, 0, 0x10, 0, 0x80, 0, 0, 0xaa, 0, 0x38, 0x9b, 0x71]

pub fn Format.sample_size(self) -> Int { @channels * @bits / 8 }

// Returns the sample that's playing at a time.
pub fn Format.sample_at(self, time: Int) -> Int {
  claim if time >= 0 { result * 1000 <= time * @rate < (result + 1) * 1000 }

  time * @rate / 1000
}

// This is rounded down to the millisecond.
pub fn Sound.duration(self) -> Int { @samples * 1000 / @format.rate }

pub fn read(file: [u8]) -> Sound {
  // No sample that it promises is missing.
  claim if succeeds {
    result.offset + result.samples * result.format.sample_size() <= file.size
  }

  if file.size > max_file_size { fail BadWav.too_large }
  if not file.starts_with("RIFF") { fail BadWav.not_wav }
  if file.size < 12 { fail BadWav.cut_short }
  if not file[8..].starts_with("WAVE") { fail BadWav.not_wav }

  (format_start, format_end) = find_chunk(file, "fmt ")
  format = read_format(file[format_start..format_end])
  (start, end) = find_chunk(file, "data")

  // Some programs count the byte that pads a sound of odd length, and don't write it.
  if stated_end(file, 0) > max(file.size, end + end % 2) { fail BadWav.cut_short }
  if (end - start) % format.sample_size() != 0 { fail BadWav.cut_short }
  if start == end { fail BadWav.empty }
  Sound { format, offset: start, samples: (end - start) / format.sample_size() }
}

// Returns where the chunk at `at` says that it ends. The whole file is a chunk too.
fn stated_end(file: [u8], at: Int) -> Int {
  at + 8 + (file.le32(at + 4) else fail BadWav.cut_short)
}

// Returns where the contents of the first chunk with this name start and end.
fn find_chunk(file: [u8], name: Str) -> (Int, Int) {
  claim if succeeds { 0 <= result.0 <= result.1 <= file.size }

  var at = 12
  while at < file.size {
    end = stated_end(file, at)
    if end > file.size { fail BadWav.cut_short }
    if file[at..].starts_with(name) { return (at + 8, end) }
    at = end + end % 2
  }

  fail if stated_end(file, 0) > file.size { BadWav.cut_short } else { BadWav.damaged }
}

fn read_format(chunk: [u8]) -> Format {
  var tag = short_at(chunk, 0)
  var extension: Extension? = none
  if tag == extensible_tag {
    extension = Extension { valid_bits: short_at(chunk, 18), speakers: long_at(chunk, 20) }
    tag = short_at(chunk, 24)
    if not chunk[26..].starts_with(guid_tail) { fail BadWav.not_pcm }
  }

  if tag != pcm_tag {
    fail if tag == float_tag { BadWav.floats } else { BadWav.not_pcm }
  }

  (channels, rate, bits) = (short_at(chunk, 2), long_at(chunk, 4), short_at(chunk, 14))
  format = Format {
    bits: Bits.of(bits) else fail BadWav.bits(bits),
    channels: Channels.of(channels) else fail BadWav.channels(channels),
    rate: Rate.of(rate) else fail BadWav.rate(rate),
    extension,
  }

  if short_at(chunk, 12) != format.sample_size() { fail BadWav.damaged }
  format
}

fn short_at(chunk: [u8], at: Int) -> u16 { chunk.le16(at) else fail BadWav.damaged }
fn long_at(chunk: [u8], at: Int) -> u32 { chunk.le32(at) else fail BadWav.damaged }

fn Format.header_size(self) -> Int {
  if @extension is none { 44 } else { 68 }
}

// A written file is its header, its samples, and a zero byte if its size would be odd.
pub fn Format.file_size(self, samples: Int) -> Int {
  size = @header_size() + samples * @sample_size()
  size + size % 2
}

pub fn Format.header(self, samples: Int) -> List<u8> {
  var bytes = List<u8>()
  bytes.extend("RIFF")
  bytes.put_le32(u32(@file_size(samples) - 8))
  bytes.extend("WAVEfmt ")
  bytes.put_le32(u32(@header_size() - 28))
  bytes.put_le16(if @extension is none { pcm_tag } else { extensible_tag })
  bytes.put_le16(u16(@channels))
  bytes.put_le32(u32(@rate))
  bytes.put_le32(u32(@rate * @sample_size()))
  bytes.put_le16(u16(@sample_size()))
  bytes.put_le16(u16(@bits))
  if @extension is some(extension) {
    bytes.put_le16(22)  // This is how many bytes follow.
    bytes.put_le16(extension.valid_bits)
    bytes.put_le32(extension.speakers)
    bytes.put_le16(pcm_tag)
    bytes.extend(guid_tail)
  }

  bytes.extend("data")
  bytes.put_le32(u32(samples * @sample_size()))
  bytes
}
