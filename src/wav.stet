// Reads and writes WAV files.
import cursor
import ./centering { Center, Survey }
import ./sound { SampleRate, Samples, Signal, Sound }
import ./trimming { Trim }

pub table Problem | message: LogLine {
  not_wav         | "it isn't a WAV file"
  cut_short       | "it ends too soon"
  damaged         | "its format is missing, or doesn't fit its samples"
  unsupported     | "its samples aren't integers of 8 to 32 bits, or floats of 32 or 64"
  bad_rate        | "its sample rate isn't from 1,000 to 1,000,000"
  bad_sample      | "a sample is too large, or isn't a number"
}

table Encoding | size: Size {
  unsigned8    | 1
  signed16     | 2
  signed24     | 3
  signed32     | 4
  float32      | 4
  float64      | 8
}

type Format { encoding: Encoding, channels: u16, rate: SampleRate } where channels > 0

fn Format.block_size(self) -> Size { @channels * @encoding.size }

fn Format.is_read_in_place(self) -> Bool { @encoding is :signed16 and @channels <= 2 }

const integer_tag = 1
const float_tag = 3
const extensible_tag = 0xfffe
const to_the_end: u32 = 0xffff_ffff

// A program that writes to a pipe can't go back to fill in the size, and leaves a huge one. The
// largest is never a true size, even if that many bytes remain.
fn is_placeholder(size: u32, remaining: Size) -> Bool {
  size == to_the_end or (size >= 0x7fff_0000 and size > remaining)
}

// Where a file's samples are, and how they're stored.
type Layout { format: Format, start: Size, end: Size }

// A file that has been checked. It's only decoded if its samples can't be played where they lie.
pub type Recording = decoded(Sound) | in_place(InPlace)
type InPlace { file: List<u8>, layout: Layout } where layout.start <= layout.end <= file.size

// The recording's center is taken off its samples.
pub fn open(take file: List<u8>) -> Recording {
  claim never panics
  claim if succeeds and result is :decoded(sound) {
    every sample in sound.samples { sample.is_finite() }
  }

  layout = read_layout(file)
  (format, samples) = (layout.format, file[layout.start..layout.end])
  if format.is_read_in_place() {
    centered(samples, format, survey(samples, format)) else :in_place(InPlace { file, layout })
  } else {
    (sound, found) = read_samples(samples, format, centering.zero, 1.0)
    centered(samples, format, found) else :decoded(sound)
  }
}

// Returns none if the center is zero.
fn centered(samples: [u8], format: Format, found: Survey) -> Recording? {
  center = try found.center()

  // Taking the center off could leave samples too large or too faint for 32-bit floats. Scaling by
  // a power of two changes nothing else, since a sound is scaled to its volume anyway.
  scale = power_of_two_in(found.high - found.low)
  :decoded(read_samples(samples, format, center, scale).0)
}

// Returns the largest that's no more than `number`, or 1 for a zero.
fn power_of_two_in(number: F64) -> F64 {
  power = F64.from_bits(number.bits() & 0x7ff0_0000_0000_0000)
  if power > 0.0 { power } else { 1.0 }
}

// Returns a file of just the samples that trimming keeps. The rest are still checked.
pub fn trimmed(file: [u8], trim: Trim) -> List<u8> {
  claim never panics

  layout = read_layout(file)
  (format, samples) = (layout.format, file[layout.start..layout.end])
  found = survey(samples, format)
  center = found.center() else centering.zero
  peak = max(center.height_of(found.low).abs(), center.height_of(found.high).abs())
  block_size = format.block_size()
  (first, end) = trimming.kept_range(samples.size / block_size, format.rate, trim, peak, at => {
    center.height_of(total_at(samples, format, at)).abs()
  })

  // The size of the samples comes just before them.
  concat([
    file[..layout.start - 4],
    to_the_end.le_bytes(),
    samples[first * block_size..end * block_size],
  ])
}

// Looks at the channels' sums, which for integers are exact where a decoded sample may not be.
fn survey(samples: [u8], format: Format) -> Survey {
  if samples.is_empty() { return Survey.starting_at(0.0) }

  var found = Survey.starting_at(total_at(samples, format, 0))
  if format.is_read_in_place() {
    // A piece is too short for its sum to overflow.
    for piece in samples.chunks(1 << 16) { add_16_bits(edit found, piece, format) }
    return found
  }

  var input = cursor.new(samples)
  for _ in 0..samples.size / format.block_size() { found.add(add_channels(edit input, format)) }
  if found.rise.is_nan() or not as_mixed(found.largest(), format).is_finite() {
    fail Problem.bad_sample
  }

  found
}

// Like adding each of the channels' sums, but in vectors.
simd fn add_16_bits(edit found: Survey, samples: [u8], format: Format) {
  require samples.size <= 1 << 16

  var sum = 0, low = i32.max_value(), high = i32.min_value()
  if format.channels == 1 {
    for at in 0..samples.size / 2 {
      total = i32(i16.wrap(samples.load_le16(2 * at)))
      (sum, low, high) = (sum + total, min(low, total), max(high, total))
    }
  } else {
    for at in 0..samples.size / 4 {
      both = i32.wrap(samples.load_le32(4 * at))
      total = ((both <<% 16) >> 16) + (both >> 16)
      (sum, low, high) = (sum + total, min(low, total), max(high, total))
    }
  }

  count = samples.size / format.block_size()
  found.add_many(count, F64(sum) / 32_768.0, F64(low) / 32_768.0, F64(high) / 32_768.0)
}

inline fn total_at(samples: [u8], format: Format, at: Size) -> F64 {
  var input = cursor.new(samples[at * format.block_size()..])
  add_channels(edit input, format)
}

pub fn Recording.signal(self) -> Signal {
  claim never panics

  match self {
    :decoded(sound) => sound.signal()
    :in_place(InPlace { file, layout }) => {
      bytes = file[layout.start..layout.end]
      samples: Samples = if layout.format.channels == 1 { :mono16(bytes) } else { :stereo16(bytes) }
      Signal { rate: layout.format.rate, samples }
    }
  }
}

// Mixes all of the file's channels into one.
pub fn decode(file: [u8]) -> Sound {
  claim never panics
  claim if succeeds {
    every sample in result.samples { sample.is_finite() }
  }

  layout = read_layout(file)
  read_samples(file[layout.start..layout.end], layout.format, centering.zero, 1.0).0
}

// Returns true if the file has samples, and once mixed they're all equal, or all round to zero
// as 32-bit floats.
pub fn is_silent(file: [u8]) -> Bool {
  claim never panics

  layout = read_layout(file)
  var previous: [u8] = [], low = F64.infinity(), high = -F64.infinity()
  for piece in file[layout.start..layout.end].chunks(256 * layout.format.block_size()) {
    // A long silence mostly repeats itself, and comparing is much quicker than mixing.
    if piece == previous { continue }
    found = survey(piece, layout.format)
    (low, high) = (min(low, found.low), max(high, found.high))
    if low < high and as_mixed(max(low.abs(), high.abs()), layout.format) != 0.0 { return false }
    previous = piece
  }

  layout.start < layout.end
}

fn read_layout(file: [u8]) -> Layout {
  claim if succeeds { 4 <= result.start <= result.end <= file.size }

  if file.size < 12 or not file.starts_with("RIFF") or not file[8..].starts_with("WAVE") {
    fail Problem.not_wav
  }

  read_chunks(file) catch cursor.Error(_) { fail Problem.cut_short }
}

fn read_chunks(file: [u8]) -> Layout {
  require file.size >= 12
  claim if succeeds { 4 <= result.start <= result.end <= file.size }

  var input = cursor.new(file[12..]), found: Format? = none
  loop {
    name = input.bytes(4)
    size = input.le32()
    if name == "data".bytes {
      start = file.size - input.rest.size
      samples = if is_placeholder(size, input.rest.size) { input.rest } else { input.bytes(size) }
      format = found else fail Problem.damaged
      if samples.size % format.block_size() != 0 { fail Problem.damaged }
      return Layout { format, start, end: start + samples.size }
    }

    body = input.bytes(size)
    if name == "fmt ".bytes { found = read_format(body) }
    _ = input.bytes(size % 2)  // Chunks are padded to an even size.
  }
}

fn read_format(chunk: [u8]) -> Format {
  if chunk.size < 16 { fail Problem.damaged }
  var tag = chunk.load_le16(0)
  if tag == extensible_tag { tag = chunk.le16(24) else fail Problem.damaged }
  encoding = find_encoding(tag, bits: chunk.load_le16(14)) else fail Problem.unsupported
  channels = chunk.load_le16(2)
  rate = SampleRate.of(chunk.load_le32(4)) else fail Problem.bad_rate
  block_size = chunk.load_le16(12)
  if channels == 0 or block_size != channels * encoding.size { fail Problem.damaged }
  Format { encoding, channels, rate }
}

// An integer lies at the top of the fewest bytes that hold it, so it's read as if it filled them.
table find_encoding(tag: u16, bits: u16) -> Encoding? {
  wav.integer_tag | 8       => :unsigned8
  wav.integer_tag | 9..=16  => :signed16
  wav.integer_tag | 17..=24 => :signed24
  wav.integer_tag | 25..=32 => :signed32
  wav.float_tag   | 32      => :float32
  wav.float_tag   | 64      => :float64
  _               | _       => none
}

// Takes `center` off the channels' sums, and divides them by `scale`. It surveys them as it goes,
// which saves most recordings a second pass.
fn read_samples(chunk: [u8], format: Format, center: Center, scale: F64) -> (Sound, Survey) {
  divisor = center.count * F64(format.channels) * scale
  var found = Survey.starting_at(if chunk.is_empty() { 0.0 } else { total_at(chunk, format, 0) })
  var input = cursor.new(chunk), samples = List.filled(chunk.size / format.block_size(), F32(0))
  for edit sample in samples {
    total = add_channels(edit input, format)
    found.add(total)
    sample = F32(center.height_of(total) / divisor)
    if not sample.is_finite() { fail Problem.bad_sample }
  }

  (Sound { rate: format.rate, samples }, found)
}

inline fn as_mixed(total: F64, format: Format) -> F32 { F32(total / F64(format.channels)) }

inline fn add_channels(edit input: cursor.Cursor, format: Format) -> F64 {
  var total = 0.0
  for _ in 0..format.channels {
    total += read_sample(edit input, format.encoding) catch cursor.Error(_) {
      fail Problem.cut_short
    }
  }

  total
}

inline fn read_sample(edit input: cursor.Cursor, encoding: Encoding) -> F64 {
  match encoding {
    :unsigned8 => (F64(input.u8()) - 128.0) / 128.0
    :signed16 => F64(i16.wrap(input.le16())) / 32_768.0
    :signed24 => F64(i32.wrap(input.le24() <<% 8)) / 2_147_483_648.0
    :signed32 => F64(i32.wrap(input.le32())) / 2_147_483_648.0
    :float32 => F64(F32.from_bits(input.le32()))
    :float64 => F64.from_bits(input.le64())
  }
}

// Writes one channel of 16-bit samples.
pub fn encode(sound: Sound) -> List<u8> {
  claim result == header(sound.rate, sound.samples.size) + encoded(sound.samples)

  var file = header(sound.rate, sound.samples.size)
  spec start = file
  for done, sample in sound.samples {
    invariant file == start + encoded(sound.samples)[..2 * done]

    file.put_le16(encode_sample(sample))
  }

  file
}

// The low byte comes first.
pub spec fn byte_of(sample: F32, at: Int) -> u8 {
  opaque

  u8.wrap(if at == 0 { encode_sample(sample) } else { encode_sample(sample) >> 8 })
}

pub spec fn encoded(samples: [F32]) -> [u8] {
  opaque

  claim result.size == 2 * samples.size
  claim every at in 0..result.size { result[at] == byte_of(samples[at / 2], at % 2) }

  range_list(0, 2 * samples.size).map(at => byte_of(samples.get(at / 2) else 0.0, at % 2))
}

// Clips a sample that's beyond full scale.
pub inline fn encode_sample(sample: F32) -> u16 {
  u16.wrap((sample * 32_768.0).round_half_even().to_int_clamped(-32_768, 32_767))
}

// Returns all that comes before the samples.
pub fn header(rate: SampleRate, sample_count: Size) -> List<u8> {
  data_size = 2 * sample_count
  var file = copy "RIFF".bytes
  file.put_le32(u32(36 + data_size))
  file.extend("WAVEfmt ")
  file.put_le32(16)  // The size of the format chunk.
  file.put_le16(integer_tag)
  file.put_le16(1)  // Channels.
  file.put_le32(u32(rate))
  file.put_le32(u32(2 * rate))  // Bytes in a second.
  file.put_le16(2)              // Bytes in a sample.
  file.put_le16(16)             // Bits in a sample.
  file.extend("data")
  file.put_le32(u32(data_size))
  file
}
