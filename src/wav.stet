// Reads and writes WAV files.
import cursor
import ./sound { SampleRate, Samples, Signal, Sound }
import ./trimming { Trim }

pub table Problem | message: LogLine {
  not_wav         | "it isn't a WAV file"
  cut_short       | "it ends too soon"
  damaged         | "its format is missing, or doesn't fit its samples"
  unsupported     | "its samples aren't integers of 8 to 32 bits, or floats of 32 or 64"
  bad_rate        | "its sample rate isn't from 1,000 to 1,000,000"
  bad_sample      | "a sample is too large, or isn't a number"
}

table Encoding | size: Size {
  unsigned8    | 1
  signed16     | 2
  signed24     | 3
  signed32     | 4
  float32      | 4
  float64      | 8
}

type Format { encoding: Encoding, channels: u16, rate: SampleRate } where channels > 0

fn Format.block_size(self) -> Size { @channels * @encoding.size }

fn Format.is_read_in_place(self) -> Bool { @encoding is :signed16 and @channels <= 2 }

const integer_tag = 1
const float_tag = 3
const extensible_tag = 0xfffe

// A program that writes to a pipe can't go back to fill in the size, and leaves a huge one. The
// largest is never a true size, even if that many bytes remain.
fn is_placeholder(size: u32, remaining: Size) -> Bool {
  size == 0xffff_ffff or (size >= 0x7fff_0000 and size > remaining)
}

// Where a file's samples are, and how they're stored.
type Layout { format: Format, start: Size, end: Size }

// A file that has been checked. It's only decoded if its samples can't be read where they lie.
pub type Recording = decoded(Sound) | in_place(InPlace)
type InPlace { file: List<u8>, layout: Layout } where layout.start <= layout.end <= file.size

pub fn open(take file: List<u8>) -> Recording {
  claim never panics
  claim if succeeds and result is :decoded(sound) {
    every sample in sound.samples { sample.is_finite() }
  }

  layout = read_layout(file)
  if layout.format.is_read_in_place() {
    :in_place(InPlace { file, layout })
  } else {
    :decoded(decode(file))
  }
}

// Like `open`, but holds on to just the samples that trimming keeps. The rest are still checked.
pub fn open_trimmed(file: [u8], trim: Trim) -> Recording {
  claim never panics
  claim if succeeds and result is :decoded(sound) {
    every sample in sound.samples { sample.is_finite() }
  }

  layout = read_layout(file)
  (format, bytes) = (layout.format, file[layout.start..layout.end])
  block_size = format.block_size()
  (first, end) = trimming.kept_range(bytes.size / block_size, format.rate, trim, at => {
    magnitude(bytes, format, at)
  })

  if format.is_read_in_place() {
    kept = copy bytes[first * block_size..end * block_size]
    :in_place(InPlace { layout: Layout { format, start: 0, end: kept.size }, file: kept })
  } else {
    :decoded(Sound { rate: format.rate, samples: copy decode(file).samples[first..end] })
  }
}

// This is of the channels' sum, which for integers is exact where a decoded sample may not be.
inline fn magnitude(samples: [u8], format: Format, at: Size) -> F64 {
  var input = cursor.new(samples[at * format.block_size()..])
  total = add_channels(edit input, format) catch cursor.Error(_) { fail Problem.cut_short }
  total.abs()
}

pub fn Recording.signal(self) -> Signal {
  claim never panics

  match self {
    :decoded(sound) => sound.signal()
    :in_place(InPlace { file, layout }) => {
      bytes = file[layout.start..layout.end]
      samples: Samples = if layout.format.channels == 1 { :mono16(bytes) } else { :stereo16(bytes) }
      Signal { rate: layout.format.rate, samples }
    }
  }
}

// Mixes all of the file's channels into one.
pub fn decode(file: [u8]) -> Sound {
  claim never panics
  claim if succeeds {
    every sample in result.samples { sample.is_finite() }
  }

  layout = read_layout(file)
  read_samples(file[layout.start..layout.end], layout.format) catch cursor.Error(_) {
    fail Problem.cut_short
  }
}

// Returns true if the file has samples, and they're all zero once mixed and rounded to 32-bit
// floats.
pub fn is_silent(file: [u8]) -> Bool {
  claim never panics

  layout = read_layout(file)
  var previous: [u8] = []
  for piece in file[layout.start..layout.end].chunks(256 * layout.format.block_size()) {
    // A long silence mostly repeats itself, and comparing is much quicker than mixing.
    if piece == previous { continue }
    is_zero = mixes_to_zero(piece, layout.format) catch cursor.Error(_) { fail Problem.cut_short }
    if not is_zero { return false }
    previous = piece
  }

  layout.start < layout.end
}

fn mixes_to_zero(samples: [u8], format: Format) -> Bool {
  var input = cursor.new(samples)
  while not input.is_at_end() {
    if as_mixed(add_channels(edit input, format), format) != 0.0 { return false }
  }

  true
}

fn read_layout(file: [u8]) -> Layout {
  claim if succeeds { result.start <= result.end <= file.size }

  if file.size < 12 or not file.starts_with("RIFF") or not file[8..].starts_with("WAVE") {
    fail Problem.not_wav
  }

  read_chunks(file) catch cursor.Error(_) { fail Problem.cut_short }
}

fn read_chunks(file: [u8]) -> Layout {
  require file.size >= 12
  claim if succeeds { result.start <= result.end <= file.size }

  var input = cursor.new(file[12..]), found: Format? = none
  loop {
    name = input.bytes(4)
    size = input.le32()
    if name == "data".bytes {
      start = file.size - input.rest.size
      samples = if is_placeholder(size, input.rest.size) { input.rest } else { input.bytes(size) }
      format = found else fail Problem.damaged
      if samples.size % format.block_size() != 0 { fail Problem.damaged }
      return Layout { format, start, end: start + samples.size }
    }

    body = input.bytes(size)
    if name == "fmt ".bytes { found = read_format(body) }
    _ = input.bytes(size % 2)  // Chunks are padded to an even size.
  }
}

fn read_format(chunk: [u8]) -> Format {
  if chunk.size < 16 { fail Problem.damaged }
  var tag = chunk.load_le16(0)
  if tag == extensible_tag { tag = chunk.le16(24) else fail Problem.damaged }
  encoding = find_encoding(tag, bits: chunk.load_le16(14)) else fail Problem.unsupported
  channels = chunk.load_le16(2)
  rate = SampleRate.of(chunk.load_le32(4)) else fail Problem.bad_rate
  block_size = chunk.load_le16(12)
  if channels == 0 or block_size != channels * encoding.size { fail Problem.damaged }
  Format { encoding, channels, rate }
}

// An integer lies at the top of the fewest bytes that hold it, so it's read as if it filled them.
table find_encoding(tag: u16, bits: u16) -> Encoding? {
  wav.integer_tag | 8       => :unsigned8
  wav.integer_tag | 9..=16  => :signed16
  wav.integer_tag | 17..=24 => :signed24
  wav.integer_tag | 25..=32 => :signed32
  wav.float_tag   | 32      => :float32
  wav.float_tag   | 64      => :float64
  _               | _       => none
}

fn read_samples(chunk: [u8], format: Format) -> Sound {
  var input = cursor.new(chunk), samples = List<F32>()
  for _ in 0..chunk.size / format.block_size() {
    sample = as_mixed(add_channels(edit input, format), format)
    if not sample.is_finite() { fail Problem.bad_sample }
    samples.push(sample)
  }

  Sound { rate: format.rate, samples }
}

inline fn as_mixed(total: F64, format: Format) -> F32 { F32(total / F64(format.channels)) }

inline fn add_channels(edit input: cursor.Cursor, format: Format) -> F64 {
  var total = 0.0
  for _ in 0..format.channels { total += read_sample(edit input, format.encoding) }
  total
}

inline fn read_sample(edit input: cursor.Cursor, encoding: Encoding) -> F64 {
  match encoding {
    :unsigned8 => (F64(input.u8()) - 128.0) / 128.0
    :signed16 => F64(i16.wrap(input.le16())) / 32_768.0
    :signed24 => F64(i32.wrap(input.le24() <<% 8)) / 2_147_483_648.0
    :signed32 => F64(i32.wrap(input.le32())) / 2_147_483_648.0
    :float32 => F64(F32.from_bits(input.le32()))
    :float64 => F64.from_bits(input.le64())
  }
}

// Writes one channel of 16-bit samples.
pub fn encode(sound: Sound) -> List<u8> {
  claim result == header(sound.rate, sound.samples.size) + encoded(sound.samples)

  var file = header(sound.rate, sound.samples.size)
  spec start = file
  for done, sample in sound.samples {
    invariant file == start + encoded(sound.samples)[..2 * done]

    file.put_le16(encode_sample(sample))
  }

  file
}

// The low byte comes first.
pub spec fn byte_of(sample: F32, at: Int) -> u8 {
  opaque

  u8.wrap(if at == 0 { encode_sample(sample) } else { encode_sample(sample) >> 8 })
}

pub spec fn encoded(samples: [F32]) -> [u8] {
  opaque

  claim result.size == 2 * samples.size
  claim every at in 0..result.size { result[at] == byte_of(samples[at / 2], at % 2) }

  range_list(0, 2 * samples.size).map(at => byte_of(samples.get(at / 2) else 0.0, at % 2))
}

// Clips a sample that's beyond full scale.
pub inline fn encode_sample(sample: F32) -> u16 {
  u16.wrap((sample * 32_768.0).round_half_even().to_int_clamped(-32_768, 32_767))
}

// Returns all that comes before the samples.
pub fn header(rate: SampleRate, sample_count: Size) -> List<u8> {
  data_size = 2 * sample_count
  var file = copy "RIFF".bytes
  file.put_le32(u32(36 + data_size))
  file.extend("WAVEfmt ")
  file.put_le32(16)  // The size of the format chunk.
  file.put_le16(integer_tag)
  file.put_le16(1)  // Channels.
  file.put_le32(u32(rate))
  file.put_le32(u32(2 * rate))  // Bytes in a second.
  file.put_le16(2)              // Bytes in a sample.
  file.put_le16(16)             // Bits in a sample.
  file.extend("data")
  file.put_le32(u32(data_size))
  file
}
