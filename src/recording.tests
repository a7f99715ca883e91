import ./wav_files { chunk, decode, format_body, stored_integer, wav_file }

// Skips the checks, for tests that may draw an empty or a silent recording.
pub fn open_even_if_silent(file: [u8]) -> Recording {
  blocks = wav.read(file)
  played(blocks, Survey(blocks))
}

test "samples that are read in place are the ones that decoding gives" (levels: List<i16>) {
  channels: u16 = each(1, 2, 3)
  var samples = List<u8>()
  for level in levels[..levels.size / channels * channels] { samples.put_le16(u16.wrap(level)) }
  file = wav_file(format_body(1, 16, channels), samples) + chunk("LIST", "after")
  if channels <= 2 { expect wav.read(file).signal().to_sound() == decode(file) }

  totals = levels[..samples.size / 2].chunks(channels).map(block => block.sum(level => Int(level)))
  largest = totals.map(total => total.abs()).max() else 0
  is_centered = 100 * totals.sum().abs() <= 2 * largest * totals.size
  recording = open_even_if_silent(file)
  expect (recording is :in_place(_)) == (channels <= 2 and is_centered)
  if is_centered { expect recording.signal().to_sound() == decode(file) }
}

// Damage and bad samples

test "opening refuses just what decoding does" {
  file = wav_file(format_body(1, 16, channels: 2), [1, 2, 3, 4])
  for size in 12..file.size {
    expect prepare(file[..size], none) fails wav.Problem(:cut_short)
  }

  odd = wav_file(format_body(1, 16, channels: 2), [1, 2])
  expect prepare(odd, none) fails wav.Problem(:damaged)

  not_a_number = wav_file(format_body(3, 32), F32.nan().bits().le_bytes())
  expect prepare(not_a_number, none) fails wav.Problem(:bad_sample)
}

test "a steady level that's too large is a bad sample, and not silence" {
  value = each(F64.infinity(), F64.nan(), -1e39)
  expect prepare(wav_file(format_body(3, 64), value.bits().le_bytes()), none) fails wav.Problem(
    :bad_sample
  )
}

// Silence

fn is_silent(file: [u8], trim: Trim? = none) -> Bool {
  _ = open(file, trim) catch refusal {
    expect refusal == :bad_input("the recording is silent, or its channels cancel")
    return true
  }

  false
}

// A level of 1 is the faintest that the encoding can hold. A float's 0 is stored as negative zero.
fn stored_level(level: Int, tag: Int, bits: Int) -> List<u8> {
  if tag == 1 { return stored_integer(level, bits) }

  sign = if level <= 0 { u64(1) << (bits - 1) } else { 0 }
  copy (sign | u64(level.abs())).le_bytes()[..bits / 8]
}

test "a recording is silent just if its mixed samples are equal or round to zero" (
  noise: List<i8>,
  at: Size,
) {
  (tag, bits) = each((1, 8), (1, 16), (1, 24), (1, 32), (3, 32), (3, 64))
  weights: List<Int> = each([0], [1, -1], [1, 1, -2])
  nudge = each(-1..=1)
  var levels = (noise + [0]).flat_map(number => weights.map(weight => number / 4 * weight))
  levels[at % levels.size] += nudge
  format = format_body(u16(tag), u16(bits), u16(weights.size))
  file = wav_file(format, levels.flat_map(level => stored_level(level, tag, bits)))
    + chunk("LIST", "after")

  // The faintest 32-bit float only survives if there's no other channel to share it with.
  rounds_to_zero = tag == 3 and (bits == 64 or weights.size > 1)
  if nudge == 0 or noise.is_empty() or rounds_to_zero {
    expect is_silent(file)
  } else {
    expect open(file).signal().size() == noise.size + 1
  }
}

test "any steady level is silent, and one step from it isn't" (level: i8, at: Size) {
  (bits, channels, size) = (each(8, 16, 24, 32), each(1, 2), each(2, 600))
  var levels = List.filled(size * channels, level / 2 * 2.pow(bits - 8))
  format = format_body(1, u16(bits), u16(channels))
  trim: Trim? = each(none, some(5))
  steady = wav_file(format, levels.flat_map(stored => stored_integer(stored, bits)))
  expect is_silent(steady, trim)

  levels[at % levels.size] += 1
  nudged = wav_file(format, levels.flat_map(stored => stored_integer(stored, bits)))
  expect open(nudged, trim).signal().to_sound().samples.any(sample => sample != 0.0)
}

test "one faint sample is found anywhere in a long silence" {
  var file = wav_file(format_body(1, 24), List.filled(3 * 800, u8(0)))
  expect is_silent(file)

  for at in file.size - 3 * 800..file.size by 3 {
    file[at] = 1
    expect not is_silent(file)
    file[at] = 0
  }
}

// Centering. The model is in whole numbers, and each block has a level for each channel.

fn file_of(blocks: [List<Int>], bits: Int, channels: Int, rate: Int) -> List<u8> {
  samples = blocks.flat_map(block => block.flat_map(level => stored_integer(level, bits)))
  wav_file(format_body(1, u16(bits), u16(channels), u32(rate)), samples)
}

// Each mixed sample less the center, times the number of blocks and of channels.
fn about_center(blocks: [List<Int>]) -> List<Int> {
  mixed = blocks.map(block => block.sum())
  largest = mixed.map(level => level.abs()).max() else return []
  sum = mixed.sum()
  center = if 100 * sum.abs() <= 2 * largest * mixed.size { 0 } else { sum }
  mixed.map(level => level * mixed.size - center)
}

// A sound is always scaled to the volume, so only its shape is played.
fn shape_of(samples: [F32]) -> List<F32> {
  peak = samples.map(sample => sample.abs()).max() else return []
  samples.map(sample => if peak > 0.0 { sample / peak } else { sample })
}

fn played_shape(recording: Recording) -> List<F32> {
  shape_of(recording.signal().to_sound().samples)
}

fn expect_played(recording: Recording, blocks: [List<Int>]) {
  exact = about_center(blocks).map(level => F32(F64(level) / F64(blocks.size * blocks[0].size)))
  expect played_shape(recording) == shape_of(exact)
}

test "a recording is played about its center" (noise: List<i8>, offset: i32) {
  (bits, channels) = (each(16, 24, 32), each(1..=3))
  rest = each(0, 1, Int(offset) >> (33 - bits))
  levels = (noise + [1, 0, 0, 0, 0, 0]).map(level => rest + level)
  blocks = levels[..levels.size / channels * channels].chunks(channels).map(block => copy block)
  expect_played(open_even_if_silent(file_of(blocks, bits, channels, 8000)), blocks)
}

test "a mean of 2% of the largest sample stays, and the next one up is taken off" {
  (bits, step) = each((8, 1), (16, 301), (24, 80_021), (32, 21_000_001))
  (channels, sign, extra) = (each(1..=3), each(1, -1), each(0, 1))
  var blocks = List.filled(100, List.filled(channels, 0))
  for (at, level) in [(0, -100 * step), (7, 100 * step), (50, 100 * step), (60, 100 * step)] {
    blocks[at][0] = sign * level
  }

  blocks[99][0] = sign * extra
  recording = open(file_of(blocks, bits, channels, 8000))
  expect (played_shape(recording)[1] == 0.0) == (extra == 0)
  expect_played(recording, blocks)
}

fn is_balanced(samples: [F64]) -> Bool {
  largest = samples.map(sample => sample.abs()).max() else 0.0
  samples.sum().abs() / F64(samples.size) <= 0.020_001 * largest
}

// A steady level is what would hold the buzzer on.
test "however large or faint its floats are, little of a steady level is played" (
  noise: List<i8>,
  offset: i8,
) {
  (bits, unit) = each((32, 1.0), (32, 1.3e36), (32, 1.5e-45), (64, 0.1), (64, 1.5e-45))
  swing = if bits == 32 { 1.0 } else { each(1.0, 1e-13) }
  values = (noise + [0, 1]).map(level => (F64(offset) + swing * F64(level)) * unit)
  stored = values.flat_map(value => if bits == 32 {
    copy F32(value).bits().le_bytes()[..]
  } else {
    copy value.bits().le_bytes()[..]
  })

  file = wav_file(format_body(3, u16(bits)), stored)
  if is_silent(file) { return }

  shape = played_shape(open(file))
  expect shape.any(sample => sample.abs() == 1.0)

  // One whose center is zero is played as it's decoded, and rounding a faint one can shift its
  // mean.
  expect is_balanced(shape.map(sample => F64(sample)))
    or (bits == 64 and is_balanced(values) and shape == shape_of(decode(file).samples))
}

test "a faint recording whose mean is within 2% before it's rounded is played as it's decoded" {
  levels = [-21, -53, 3] + List.filled(23, 2)
  stored = levels.flat_map(level => copy (F64(level) * 1.5e-45).bits().le_bytes()[..])
  file = wav_file(format_body(3, 64), stored)
  expect open(file).signal().to_sound() == decode(file)
}

test "a long recording at full scale has its exact center" {
  (channels, level) = (each(1, 2), each(-32_768, 32_767))
  blocks = List.filled_by(33_000, at => List.filled(channels, if at < 32_900 { level } else { 5 }))
  expect_played(open(file_of(blocks, 16, channels, 8000)), blocks)
}

// Trimming

fn kept_blocks(blocks: [List<Int>], rate: Int, percent: Int) -> [List<Int>] {
  mixed = about_center(blocks).map(level => level.abs())
  largest = mixed.max() else return []
  first = mixed.find_where(level => 100 * level >= percent * largest) else panic("one is loud")
  last = mixed.find_last_where(level => 100 * level >= percent * largest) else panic("one is loud")
  blocks[max(first - rate / 100, 0)..=min(last + rate / 100, blocks.size - 1)]
}

fn trimmed(file: [u8], trim: Trim) -> Blocks {
  blocks = wav.read(file)
  trimming.trimmed(blocks, Survey(blocks), trim)
}

test "a trimmed recording is one that holds just the kept samples" (noise: List<i8>, trim: Trim) {
  (bits, channels, rate) = (each(8, 16, 32), each(1..=3), each(1099, 1100))
  rest = if bits == 8 { 0 } else { each(0, 13, -20_000) }
  silence = List.filled(each(0, 13) * channels, 0)
  levels = silence + noise[..noise.size / channels * channels].map(Int) + silence
  blocks = levels.chunks(channels).map(block => block.map(level => rest + level))
  file = file_of(blocks, bits, channels, rate)
  kept = file_of(kept_blocks(blocks, rate, trim), bits, channels, rate)
  expect trimmed(file, trim).decode() == decode(kept)

  if blocks.is_empty() {
    expect open(file, trim) fails Refusal(:bad_input("the recording is empty"))
  } else if blocks.all(block => block.sum() == blocks[0].sum()) {
    expect is_silent(file, trim)
  } else {
    expect open(file, trim).signal().to_sound() == open(kept).signal().to_sound()
  }
}

test "a sample right on the threshold is loud, and the next one down isn't" {
  (bits, step) = each((16, 301), (24, 80_021), (32, 21_000_001))
  (channels, trim) = (each(1, 3), each(1..=50))
  var blocks = List.filled(100, List.filled(channels, 0))
  for (at, level) in [
    (5, trim * step - 1),
    (30, -trim * step),
    (40, -100 * step),
    (50, trim * step),
    (90, 1 - trim * step),
  ] {
    blocks[at][0] = level
  }

  expect open(file_of(blocks, bits, channels, 1000), trim).signal().to_sound()
    == open(file_of(blocks[20..=60], bits, channels, 1000)).signal().to_sound()
}

// The center is a third above `rest`, so 1 is just 1% as far from it as 67 is.
test "a sample right on the threshold is loud, wherever the center is" {
  (bits, rest) = each((16, 30_001), (24, -8_000_003), (32, 2_000_000_011))
  var blocks = List.filled(90, List.filled(1, rest))
  for (at, level) in [(20, 1), (40, 67), (50, -38)] { blocks[at][0] += level }
  expect trimmed(file_of(blocks, bits, 1, 1000), 1).decode()
    == decode(file_of(blocks[10..=60], bits, 1, 1000))
}

test "floats are trimmed, and a bad one is refused even among those that are cut off" {
  var samples = List.filled(60, F32(0.1))
  samples[30] = -4.0
  good = samples.flat_map(sample => copy sample.bits().le_bytes()[..])
  format = format_body(3, 32, rate: 1000)
  expect trimmed(wav_file(format, good), 3).decode().samples == samples[20..=40]

  bad = each(F32.nan(), F32.infinity()).bits().le_bytes()
  expect prepare(wav_file(format, concat([bad, good])), 3) fails wav.Problem(:bad_sample)
}
