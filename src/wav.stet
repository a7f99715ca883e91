// Reads and writes WAV files.
import cursor
import ./sound { SampleRate, Samples, Signal, Sound }

pub table Problem | message: LogLine {
  not_wav         | "it isn't a WAV file"
  cut_short       | "it ends too soon"
  damaged         | "its format is missing, or doesn't fit its samples"
  unsupported     | "its samples aren't integers of 8 to 32 bits, or floats of 32 or 64"
  bad_rate        | "its sample rate isn't from 1,000 to 1,000,000"
  bad_sample      | "a sample is too large, or isn't a number"
}

table Encoding | size: Size {
  unsigned8    | 1
  signed16     | 2
  signed24     | 3
  signed32     | 4
  float32      | 4
  float64      | 8
}

type Format { encoding: Encoding, channels: u16, rate: SampleRate } where channels > 0

fn Format.block_size(self) -> Size { @channels * @encoding.size }

const integer_tag = 1
const float_tag = 3
const extensible_tag = 0xfffe
const to_the_end: u32 = 0xffff_ffff

// A program that writes to a pipe can't go back to fill in the size, and leaves a huge one. The
// largest is never a true size, even if that many bytes remain.
fn is_placeholder(size: u32, remaining: Size) -> Bool {
  size == to_the_end or (size >= 0x7fff_0000 and size > remaining)
}

// Where a file's samples are, and how they're stored.
type Layout { format: Format, start: Size, end: Size }

// A file's samples as they're stored. A block has one for each channel, and its total is their sum.
// Totals are exact for integers, where a decoded sample may not be.
pub type Blocks { file: List<u8>, layout: Layout } where layout.start <= layout.end <= file.size

// Checks the file's structure, but not its samples.
pub fn read(take file: List<u8>) -> Blocks {
  claim never panics

  layout = read_layout(file)
  Blocks { file, layout }
}

fn read_layout(file: [u8]) -> Layout {
  claim if succeeds { result.start <= result.end <= file.size }

  if file.size < 12 or not file.starts_with("RIFF") or not file[8..].starts_with("WAVE") {
    fail Problem.not_wav
  }

  read_chunks(file) catch cursor.Error(_) { fail Problem.cut_short }
}

fn read_chunks(file: [u8]) -> Layout {
  require file.size >= 12
  claim if succeeds { result.start <= result.end <= file.size }

  var input = cursor.new(file[12..]), found: Format? = none
  loop {
    name = input.bytes(4)
    size = input.le32()
    if name == "data".bytes {
      start = file.size - input.rest.size
      samples = if is_placeholder(size, input.rest.size) { input.rest } else { input.bytes(size) }
      format = found else fail Problem.damaged
      if samples.size % format.block_size() != 0 { fail Problem.damaged }
      return Layout { format, start, end: start + samples.size }
    }

    body = input.bytes(size)
    if name == "fmt ".bytes { found = read_format(body) }
    _ = input.bytes(size % 2)  // Chunks are padded to an even size.
  }
}

fn read_format(chunk: [u8]) -> Format {
  if chunk.size < 16 { fail Problem.damaged }
  var tag = chunk.load_le16(0)
  if tag == extensible_tag { tag = chunk.le16(24) else fail Problem.damaged }
  encoding = find_encoding(tag, bits: chunk.load_le16(14)) else fail Problem.unsupported
  channels = chunk.load_le16(2)
  rate = SampleRate.of(chunk.load_le32(4)) else fail Problem.bad_rate
  block_size = chunk.load_le16(12)
  if channels == 0 or block_size != channels * encoding.size { fail Problem.damaged }
  Format { encoding, channels, rate }
}

// An integer lies at the top of the fewest bytes that hold it, so it's read as if it filled them.
table find_encoding(tag: u16, bits: u16) -> Encoding? {
  wav.integer_tag | 8       => :unsigned8
  wav.integer_tag | 9..=16  => :signed16
  wav.integer_tag | 17..=24 => :signed24
  wav.integer_tag | 25..=32 => :signed32
  wav.float_tag   | 32      => :float32
  wav.float_tag   | 64      => :float64
  _               | _       => none
}

pub fn Blocks.rate(self) -> SampleRate { @layout.format.rate }
pub fn Blocks.channels(self) -> F64 { F64(@layout.format.channels) }
pub fn Blocks.size(self) -> Size { (@layout.end - @layout.start) / @layout.format.block_size() }

pub fn Blocks.bytes(self, first: Size, end: Size) -> [u8] {
  require first <= end <= @size()

  block_size = @layout.format.block_size()
  @file[@layout.start..@layout.end][first * block_size..end * block_size]
}

// Makes a copy, so that the rest of a huge file needn't stay in memory.
pub fn Blocks.part(self, first: Size, end: Size) -> Blocks {
  require first <= end <= @size()

  bytes = @bytes(first, end)
  Blocks { file: bytes, layout: Layout { format: @layout.format, start: 0, end: bytes.size } }
}

// Whether `signal` can play the samples where they lie, which saves decoding them.
pub fn Blocks.is_playable(self) -> Bool {
  @layout.format.encoding is :signed16 and @layout.format.channels <= 2
}

pub fn Blocks.signal(self) -> Signal {
  require @is_playable()

  bytes = @file[@layout.start..@layout.end]
  samples: Samples = if @layout.format.channels == 1 { :mono16(bytes) } else { :stereo16(bytes) }
  Signal { rate: @rate(), samples }
}

// How many totals are worked on at a time.
pub const piece_size = 256

// Mixes all of the channels into one.
pub fn Blocks.decode(self) -> Sound { @decode_by(total => total / @channels()) }

// `level_of` turns each block's total into a sample.
pub inline fn Blocks.decode_by(self, level_of: pure fn(F64) -> F64) -> Sound {
  claim never panics
  claim if succeeds {
    every sample in result.samples { sample.is_finite() }
  }

  var samples = List.filled(@size(), F32(0))
  samples.parallel_chunks(piece_size, (first, edit piece) => {
    var totals = [0.0; piece_size]
    @read_totals(first, edit totals[..piece.size])
    for at in 0..piece.size { piece[at] = F32(level_of(totals[at])) }
  })

  for sample in samples { check_sample(sample) }
  Sound { rate: @rate(), samples }
}

// A sample is bad if a 32-bit float can't hold it.
pub inline fn check_sample(sample: F32) {
  if not sample.is_finite() { fail Problem.bad_sample }
}

pub inline fn Blocks.total_at(self, at: Size) -> F64 {
  require at < @size()

  add_channels(@bytes(at, at + 1), 0, @layout.format.encoding, @layout.format.channels)
}

// Fills `totals` with those of the blocks from `first` on.
pub simd fn Blocks.read_totals(self, first: Size, edit totals: [F64]) {
  require first + totals.size <= @size()

  // Each encoding gets loops of its own, which are several times as fast as choosing within one.
  (bytes, channels) = (@bytes(first, first + totals.size), @layout.format.channels)
  match @layout.format.encoding {
    :unsigned8 => fill_totals(bytes, :unsigned8, channels, edit totals)
    :signed16 => fill_totals(bytes, :signed16, channels, edit totals)
    :signed24 => fill_totals(bytes, :signed24, channels, edit totals)
    :signed32 => fill_totals(bytes, :signed32, channels, edit totals)
    :float32 => fill_totals(bytes, :float32, channels, edit totals)
    :float64 => fill_totals(bytes, :float64, channels, edit totals)
  }
}

// So do mono and stereo, which can then use vectors.
inline fn fill_totals(bytes: [u8], encoding: Encoding, channels: u16, edit totals: [F64]) {
  require bytes.size == totals.size * channels * encoding.size

  match channels {
    1 => for at in 0..totals.size { totals[at] = add_channels(bytes, at, encoding, 1) }
    2 => for at in 0..totals.size { totals[at] = add_channels(bytes, at, encoding, 2) }
    else => for at in 0..totals.size { totals[at] = add_channels(bytes, at, encoding, channels) }
  }
}

inline fn add_channels(bytes: [u8], block: Size, encoding: Encoding, channels: u16) -> F64 {
  require (block + 1) * channels * encoding.size <= bytes.size

  var total = 0.0
  for channel in 0..Int(channels) {
    total += read_sample(bytes, (block * channels + channel) * encoding.size, encoding)
  }

  total
}

inline fn read_sample(bytes: [u8], at: Size, encoding: Encoding) -> F64 {
  require at + encoding.size <= bytes.size

  match encoding {
    :unsigned8 => F64(Int(bytes[at]) - 128) / 128.0
    :signed16 => F64(i16.wrap(bytes.load_le16(at))) / 32_768.0
    :signed24 => F64(Int(i8.wrap(bytes[at + 2])) * 65_536 + bytes.load_le16(at)) / 8_388_608.0
    :signed32 => F64(i32.wrap(bytes.load_le32(at))) / 2_147_483_648.0
    :float32 => F64(F32.from_bits(bytes.load_le32(at)))
    :float64 => F64.from_bits(bytes.load_le64(at))
  }
}

// Writes one channel of 16-bit samples.
pub fn encode(sound: Sound) -> List<u8> {
  claim result == header(sound.rate, sound.samples.size) + encoded(sound.samples)

  var file = header(sound.rate, sound.samples.size)
  spec start = file
  for done, sample in sound.samples {
    invariant file == start + encoded(sound.samples)[..2 * done]

    file.put_le16(encode_sample(sample))
  }

  file
}

// The low byte comes first.
pub spec fn byte_of(sample: F32, at: Int) -> u8 {
  opaque

  u8.wrap(if at == 0 { encode_sample(sample) } else { encode_sample(sample) >> 8 })
}

pub spec fn encoded(samples: [F32]) -> [u8] {
  opaque

  claim result.size == 2 * samples.size
  claim every at in 0..result.size { result[at] == byte_of(samples[at / 2], at % 2) }

  range_list(0, 2 * samples.size).map(at => byte_of(samples.get(at / 2) else 0.0, at % 2))
}

// Clips a sample that's beyond full scale.
pub inline fn encode_sample(sample: F32) -> u16 {
  u16.wrap((sample * 32_768.0).round_half_even().to_int_clamped(-32_768, 32_767))
}

// Returns all that comes before the samples.
pub fn header(rate: SampleRate, sample_count: Size) -> List<u8> {
  data_size = 2 * sample_count
  var file = copy "RIFF".bytes
  file.put_le32(u32(36 + data_size))
  file.extend("WAVEfmt ")
  file.put_le32(16)  // The size of the format chunk.
  file.put_le16(integer_tag)
  file.put_le16(1)  // Channels.
  file.put_le32(u32(rate))
  file.put_le32(u32(2 * rate))  // Bytes in a second.
  file.put_le16(2)              // Bytes in a sample.
  file.put_le16(16)             // Bits in a sample.
  file.extend("data")
  file.put_le32(u32(data_size))
  file
}
