import ./wav_files { chunk, extensible_body, format_body, stored_integer, wav_file }

fn decoded(format: [u8], samples: [u8]) -> List<F32> { decode(wav_file(format, samples)).samples }

test "each encoding is read" {
  expect decoded(format_body(1, 8), [0, 128, 192]) == [-1.0, 0.0, 0.5]
  expect decoded(format_body(1, 16), [0, 0x80, 0, 0x40]) == [-1.0, 0.5]
  expect decoded(format_body(1, 24), [0, 0, 0x80, 0, 0, 0x40]) == [-1.0, 0.5]
  expect decoded(format_body(1, 32), [0, 0, 0, 0x80, 0, 0, 0, 0x40]) == [-1.0, 0.5]
  expect decoded(format_body(3, 32), F32(-0.25).bits().le_bytes()) == [-0.25]
  expect decoded(format_body(3, 64), F64(3.0).bits().le_bytes()) == [3.0]

  extension: List<u8> = [22, 0, 16, 0, 4, 0, 0, 0, 1, 0]
  expect decoded(format_body(0xfffe, 16) + extension + List.filled(14, u8(0)), [0, 0x40]) == [0.5]
}

test "samples of 12 and 20 bits are read from the top of their bytes" {
  expect decoded(format_body(1, 12), [0, 0x80, 0x10, 0]) == [-1.0, 1.0 / 2048.0]
  expect decoded(format_body(1, 20), [0, 0, 0x80, 0x10, 0, 0]) == [-1.0, 1.0 / 524_288.0]
}

test "integers of any width from 8 to 32 bits are read and mixed" (noise: List<i32>) {
  (bits, channels) = (each(8..=32), each(1..=3))
  full_scale = 2.pow(bits - 1)
  drawn = [-full_scale, full_scale - 1, 1] + noise.map(number => Int(number) >> (32 - bits))
  levels = drawn[..drawn.size / channels * channels]
  samples = levels.flat_map(level => stored_integer(level, bits))
  mixed = levels.chunks(channels).map(block => F32(F64(block.sum()) / F64(channels * full_scale)))
  (width, count) = (u16(bits), u16(channels))
  for format in [format_body(1, width, count), extensible_body(1, width, count)] {
    expect decode(wav_file(format, samples)) == Sound { rate: 8000, samples: mixed }
  }
}

test "channels are mixed" {
  expect decoded(format_body(1, 8, channels: 2), [192, 128, 0, 192]) == [0.25, -0.25]
}

test "samples of an unknown size run to the end of the file" {
  var file = wav_file(format_body(1, 8), [0, 192])
  file.store_le32(file.size - 6, each(0xffff_ffff, 0x7fff_f000, 0x7fff_ffff, 0x8000_0000))
  expect decode(file).samples == [-1.0, 0.5]
}

test "a size that overruns the file means its end just if it's 0x7fff0000 or more" (
  samples: List<u8>,
  drawn: u32,
) {
  size = each(drawn, ~drawn, 0x7ffe_ffff, 0x7fff_0000)
  (bits, channels) = (each(8, 16, 24), each(1, 2))
  format = format_body(1, u16(bits), u16(channels))
  var file = wav_file(format, [])
  file.store_le32(file.size - 4, size)
  file.extend(samples)
  if size <= samples.size { return }

  if size < 0x7fff_0000 {
    expect open(file) fails :cut_short
  } else if samples.size % (channels * bits / 8) != 0 {
    expect open(file) fails :damaged
  } else {
    expect decode(file) == decode(wav_file(format, samples))
    expect open(file).signal().to_sound() == open(wav_file(format, samples)).signal().to_sound()
  }
}

test "a huge size that fits the file is believed, unless it's the largest" {
  expect is_placeholder(0x8000_0000, remaining: 0x7fff_ffff)
  expect not is_placeholder(0x8000_0000, remaining: each(0x8000_0000, 0x8000_0010))
  expect is_placeholder(0xffff_ffff, remaining: 1 << 33)
}

test "each problem is named" {
  expect decode("this isn't a sound") fails :not_wav
  expect decode(chunk("RIFF", concat(["WAVE", chunk("data", "")]))) fails :damaged
  expect decoded(format_body(1, 16, channels: 0), []) fails :damaged
  expect decoded(format_body(1, 16), [1, 2, 3]) fails :damaged
  expect decoded(format_body(7, 8), []) fails :unsupported
  expect decoded(format_body(1, 8, rate: 0), []) fails :bad_rate
  expect decoded(format_body(3, 32), F32.nan().bits().le_bytes()) fails :bad_sample
  expect decoded(format_body(3, 64), F64.max_value().bits().le_bytes()) fails :bad_sample
}

test "other widths are refused" {
  (tag, bits) = each((1, 0), (1, 7), (1, 33), (1, 64), (3, 16), (3, 24), (3, 31), (3, 63))
  expect decoded(format_body(u16(tag), u16(bits)), []) fails :unsupported
}

test "samples that are packed tighter or looser than whole bytes aren't guessed at" {
  var format = format_body(1, 12, channels: 2)
  format.store_le16(12, each(3, 8))  // The size of a block.
  expect decoded(format, List.filled(24, u8(0))) fails :damaged
}

test "a file that's cut anywhere is refused" {
  file = wav_file(format_body(1, 16), [1, 2, 3, 4])
  for size in 12..file.size { expect decode(file[..size]) fails :cut_short }
}

test "what's written reads back the same" (levels: List<i16>, rate: SampleRate) {
  written = Sound { rate, samples: levels.map(level => F32(level) / 32_768.0) }
  expect decode(encode(written)) == written
}

test "a written file has the standard header, and loud samples clip" {
  body = concat(["WAVE", chunk("fmt ", format_body(1, 16)), chunk("data", [0xff, 0x7f, 0, 0x80])])
  expect encode(Sound { rate: 8000, samples: [2.0, -2.0] }) == chunk("RIFF", body)
}

// As `open` gives a recording of 16 bits whose center is zero.
fn in_place(file: [u8]) -> Recording { :in_place(InPlace { file, layout: read_layout(file) }) }

test "samples that are read in place are the ones that decoding gives" (levels: List<i16>) {
  channels: u16 = each(1, 2, 3)
  var samples = List<u8>()
  for level in levels[..levels.size / channels * channels] { samples.put_le16(u16.wrap(level)) }
  file = wav_file(format_body(1, 16, channels), samples) + chunk("LIST", "after")
  if channels <= 2 { expect in_place(file).signal().to_sound() == decode(file) }

  totals = levels[..samples.size / 2].chunks(channels).map(block => block.sum(level => Int(level)))
  largest = totals.map(total => total.abs()).max() else 0
  is_centered = 100 * totals.sum().abs() <= 2 * largest * totals.size
  recording = open(file)
  expect (recording is :in_place(_)) == (channels <= 2 and is_centered)
  if is_centered { expect recording.signal().to_sound() == decode(file) }
}

test "any part of a recording can be read, with silence around it" {
  recording =
    in_place(wav_file(format_body(1, 16, each(1, 2)), List.filled_by(200, at => u8(at + 1))))
  whole = recording.signal().to_sound().samples
  start = each(-60, -3, 0, 7, 48, 99, 100, 200)
  var part = List.filled(40, F32(9))
  recording.signal().read(start, edit part)
  expect part == List.filled_by(40, at => whole.get(start + at) else 0.0)
}

test "opening refuses just what decoding does" {
  file = wav_file(format_body(1, 16, channels: 2), [1, 2, 3, 4])
  for size in 12..file.size { expect open(copy file[..size]) fails :cut_short }
  expect open(wav_file(format_body(1, 16, channels: 2), [1, 2])) fails :damaged
  expect open(wav_file(format_body(3, 32), F32.nan().bits().le_bytes())) fails :bad_sample
}

test "one faint sample is found anywhere in a long silence" {
  var file = wav_file(format_body(1, 24), List.filled(3 * 800, u8(0)))
  expect is_silent(file)

  for at in file.size - 3 * 800..file.size by 3 {
    file[at] = 1
    expect not is_silent(file)
    file[at] = 0
  }
}

// The tickets' rules, in whole numbers. Each block has a level for each channel.

// Each mixed sample less the center, times the number of blocks and of channels.
fn about_center(blocks: [List<Int>]) -> List<Int> {
  mixed = blocks.map(block => block.sum())
  largest = mixed.map(level => level.abs()).max() else return []
  sum = mixed.sum()
  center = if 100 * sum.abs() <= 2 * largest * mixed.size { 0 } else { sum }
  mixed.map(level => level * mixed.size - center)
}

// A sound is always scaled to the volume, so only its shape is played.
fn shape_of(samples: [F32]) -> List<F32> {
  peak = samples.map(sample => sample.abs()).max() else return []
  samples.map(sample => if peak > 0.0 { sample / peak } else { sample })
}

fn played(recording: Recording) -> List<F32> { shape_of(recording.signal().to_sound().samples) }

fn expect_played(recording: Recording, blocks: [List<Int>]) {
  exact = about_center(blocks).map(level => F32(F64(level) / F64(blocks.size * blocks[0].size)))
  expect played(recording) == shape_of(exact)
}

fn kept_blocks(blocks: [List<Int>], rate: Int, percent: Int) -> [List<Int>] {
  mixed = about_center(blocks).map(level => level.abs())
  largest = mixed.max() else return []
  first = mixed.find_where(level => 100 * level >= percent * largest) else panic("one is loud")
  last = mixed.find_last_where(level => 100 * level >= percent * largest) else panic("one is loud")
  blocks[max(first - rate / 100, 0)..=min(last + rate / 100, blocks.size - 1)]
}

fn open_trimmed(file: [u8], trim: Trim) -> Recording { open(trimmed(file, trim)) }

fn file_of(blocks: [List<Int>], bits: Int, channels: Int, rate: Int) -> List<u8> {
  samples = blocks.flat_map(block => block.flat_map(level => stored_integer(level, bits)))
  wav_file(format_body(1, u16(bits), u16(channels), u32(rate)), samples)
}

test "a recording is played about its center" (noise: List<i8>, offset: i32) {
  (bits, channels) = (each(16, 24, 32), each(1..=3))
  rest = each(0, 1, Int(offset) >> (33 - bits))
  levels = (noise + [1, 0, 0, 0, 0, 0]).map(level => rest + level)
  blocks = levels[..levels.size / channels * channels].chunks(channels).map(block => copy block)
  expect_played(open(file_of(blocks, bits, channels, 8000)), blocks)
}

test "a mean of 2% of the largest sample stays, and the next one up is taken off" {
  (bits, step) = each((8, 1), (16, 301), (24, 80_021), (32, 21_000_001))
  (channels, sign, extra) = (each(1..=3), each(1, -1), each(0, 1))
  var blocks = List.filled(100, List.filled(channels, 0))
  for (at, level) in [(0, -100 * step), (7, 100 * step), (50, 100 * step), (60, 100 * step)] {
    blocks[at][0] = sign * level
  }

  blocks[99][0] = sign * extra
  recording = open(file_of(blocks, bits, channels, 8000))
  expect (played(recording)[1] == 0.0) == (extra == 0)
  expect_played(recording, blocks)
}

fn is_balanced(samples: [F64]) -> Bool {
  largest = samples.map(sample => sample.abs()).max() else 0.0
  samples.sum().abs() / F64(samples.size) <= 0.020_001 * largest
}

// A steady level is what would hold the buzzer on.
test "however large or faint its floats are, little of a steady level is played" (
  noise: List<i8>,
  offset: i8,
) {
  (bits, unit) = each((32, 1.0), (32, 1.3e36), (32, 1.5e-45), (64, 0.1), (64, 1.5e-45))
  swing = if bits == 32 { 1.0 } else { each(1.0, 1e-13) }
  values = (noise + [0, 1]).map(level => (F64(offset) + swing * F64(level)) * unit)
  stored = values.flat_map(value => if bits == 32 {
    copy F32(value).bits().le_bytes()[..]
  } else {
    copy value.bits().le_bytes()[..]
  })

  file = wav_file(format_body(3, u16(bits)), stored)
  if is_silent(file) { return }

  shape = played(open(file))
  expect shape.any(sample => sample.abs() == 1.0)

  // One whose center is zero is played as it's decoded, and rounding a faint one can shift its
  // mean.
  expect is_balanced(shape.map(sample => F64(sample)))
    or (bits == 64 and is_balanced(values) and shape == shape_of(decode(file).samples))
}

test "a faint recording whose mean is within 2% before it's rounded is played as it's decoded" {
  levels = [-21, -53, 3] + List.filled(23, 2)
  stored = levels.flat_map(level => copy (F64(level) * 1.5e-45).bits().le_bytes()[..])
  file = wav_file(format_body(3, 64), stored)
  expect open(file).signal().to_sound() == decode(file)
}

test "a trimmed recording is one that holds just the kept samples" (noise: List<i8>, trim: Trim) {
  (bits, channels, rate) = (each(8, 16, 32), each(1..=3), each(1099, 1100))
  rest = if bits == 8 { 0 } else { each(0, 13, -20_000) }
  silence = List.filled(each(0, 13) * channels, 0)
  levels = silence + noise[..noise.size / channels * channels].map(Int) + silence
  blocks = levels.chunks(channels).map(block => block.map(level => rest + level))
  expect open_trimmed(file_of(blocks, bits, channels, rate), trim).signal().to_sound()
    == open(file_of(kept_blocks(blocks, rate, trim), bits, channels, rate)).signal().to_sound()
}

test "a sample right on the threshold is loud, and the next one down isn't" {
  (bits, step) = each((16, 301), (24, 80_021), (32, 21_000_001))
  (channels, trim) = (each(1, 3), each(1..=50))
  var blocks = List.filled(100, List.filled(channels, 0))
  for (at, level) in [
    (5, trim * step - 1),
    (30, -trim * step),
    (40, -100 * step),
    (50, trim * step),
    (90, 1 - trim * step),
  ] {
    blocks[at][0] = level
  }

  expect open_trimmed(file_of(blocks, bits, channels, 1000), trim).signal().to_sound()
    == open(file_of(blocks[20..=60], bits, channels, 1000)).signal().to_sound()
}

// The center is a third above `rest`, so 1 is just 1% as far from it as 67 is.
test "a sample right on the threshold is loud, wherever the center is" {
  (bits, rest) = each((16, 30_001), (24, -8_000_003), (32, 2_000_000_011))
  var blocks = List.filled(90, List.filled(1, rest))
  for (at, level) in [(20, 1), (40, 67), (50, -38)] { blocks[at][0] += level }
  expect decode(trimmed(file_of(blocks, bits, 1, 1000), 1))
    == decode(file_of(blocks[10..=60], bits, 1, 1000))
}

test "a long recording at full scale has its exact center" {
  (channels, level) = (each(1, 2), each(-32_768, 32_767))
  blocks = List.filled_by(33_000, at => List.filled(channels, if at < 32_900 { level } else { 5 }))
  expect_played(open(file_of(blocks, 16, channels, 8000)), blocks)
}

test "a steady level that's too large is a bad sample, and not silence" {
  value = each(F64.infinity(), F64.nan(), -1e39)
  expect is_silent(wav_file(format_body(3, 64), value.bits().le_bytes())) fails :bad_sample
}

test "floats are trimmed, and a bad one is refused even among those that are cut off" {
  var samples = List.filled(60, F32(0.1))
  samples[30] = -4.0
  good = samples.flat_map(sample => copy sample.bits().le_bytes()[..])
  format = format_body(3, 32, rate: 1000)
  expect decode(trimmed(wav_file(format, good), 3)).samples == samples[20..=40]

  bad = each(F32.nan(), F32.infinity()).bits().le_bytes()
  expect open_trimmed(wav_file(format, concat([bad, good])), 3) fails :bad_sample
}
