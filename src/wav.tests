import ./recording { open_even_if_silent }
import ./wav_files { chunk, decode, extensible_body, format_body, stored_integer, wav_file }

fn decoded(format: [u8], samples: [u8]) -> List<F32> { decode(wav_file(format, samples)).samples }

test "each encoding is read" {
  expect decoded(format_body(1, 8), [0, 128, 192]) == [-1.0, 0.0, 0.5]
  expect decoded(format_body(1, 16), [0, 0x80, 0, 0x40]) == [-1.0, 0.5]
  expect decoded(format_body(1, 24), [0, 0, 0x80, 0, 0, 0x40]) == [-1.0, 0.5]
  expect decoded(format_body(1, 32), [0, 0, 0, 0x80, 0, 0, 0, 0x40]) == [-1.0, 0.5]
  expect decoded(format_body(3, 32), F32(-0.25).bits().le_bytes()) == [-0.25]
  expect decoded(format_body(3, 64), F64(3.0).bits().le_bytes()) == [3.0]

  extension: List<u8> = [22, 0, 16, 0, 4, 0, 0, 0, 1, 0]
  expect decoded(format_body(0xfffe, 16) + extension + List.filled(14, u8(0)), [0, 0x40]) == [0.5]
}

test "samples of 12 and 20 bits are read from the top of their bytes" {
  expect decoded(format_body(1, 12), [0, 0x80, 0x10, 0]) == [-1.0, 1.0 / 2048.0]
  expect decoded(format_body(1, 20), [0, 0, 0x80, 0x10, 0, 0]) == [-1.0, 1.0 / 524_288.0]
}

test "integers of any width from 8 to 32 bits are read and mixed" (noise: List<i32>) {
  (bits, channels) = (each(8..=32), each(1..=3))
  full_scale = 2.pow(bits - 1)
  drawn = [-full_scale, full_scale - 1, 1] + noise.map(number => Int(number) >> (32 - bits))
  levels = drawn[..drawn.size / channels * channels]
  samples = levels.flat_map(level => stored_integer(level, bits))
  mixed = levels.chunks(channels).map(block => F32(F64(block.sum()) / F64(channels * full_scale)))
  (width, count) = (u16(bits), u16(channels))
  for format in [format_body(1, width, count), extensible_body(1, width, count)] {
    expect decode(wav_file(format, samples)) == Sound { rate: 8000, samples: mixed }
  }
}

test "channels are mixed" {
  expect decoded(format_body(1, 8, channels: 2), [192, 128, 0, 192]) == [0.25, -0.25]
}

test "samples of an unknown size run to the end of the file" {
  var file = wav_file(format_body(1, 8), [0, 192])
  file.store_le32(file.size - 6, each(0xffff_ffff, 0x7fff_f000, 0x7fff_ffff, 0x8000_0000))
  expect decode(file).samples == [-1.0, 0.5]
}

test "a size that overruns the file means its end just if it's 0x7fff0000 or more" (
  samples: List<u8>,
  drawn: u32,
) {
  size = each(drawn, ~drawn, 0x7ffe_ffff, 0x7fff_0000)
  (bits, channels) = (each(8, 16, 24), each(1, 2))
  format = format_body(1, u16(bits), u16(channels))
  var file = wav_file(format, [])
  file.store_le32(file.size - 4, size)
  file.extend(samples)
  if size <= samples.size { return }

  if size < 0x7fff_0000 {
    expect read(file) fails :cut_short
  } else if samples.size % (channels * bits / 8) != 0 {
    expect read(file) fails :damaged
  } else {
    expect decode(file) == decode(wav_file(format, samples))
    expect open_even_if_silent(file).signal().to_sound()
      == open_even_if_silent(wav_file(format, samples)).signal().to_sound()
  }
}

test "a huge size that fits the file is believed, unless it's the largest" {
  expect is_placeholder(0x8000_0000, remaining: 0x7fff_ffff)
  expect not is_placeholder(0x8000_0000, remaining: each(0x8000_0000, 0x8000_0010))
  expect is_placeholder(0xffff_ffff, remaining: 1 << 33)
}

test "each problem is named" {
  expect decode("this isn't a sound") fails :not_wav
  expect decode(chunk("RIFF", concat(["WAVE", chunk("data", "")]))) fails :damaged
  expect decoded(format_body(1, 16, channels: 0), []) fails :damaged
  expect decoded(format_body(1, 16), [1, 2, 3]) fails :damaged
  expect decoded(format_body(7, 8), []) fails :unsupported
  expect decoded(format_body(1, 8, rate: 0), []) fails :bad_rate
  expect decoded(format_body(3, 32), F32.nan().bits().le_bytes()) fails :bad_sample
  expect decoded(format_body(3, 64), F64.max_value().bits().le_bytes()) fails :bad_sample
}

test "other widths are refused" {
  (tag, bits) = each((1, 0), (1, 7), (1, 33), (1, 64), (3, 16), (3, 24), (3, 31), (3, 63))
  expect decoded(format_body(u16(tag), u16(bits)), []) fails :unsupported
}

test "samples that are packed tighter or looser than whole bytes aren't guessed at" {
  var format = format_body(1, 12, channels: 2)
  format.store_le16(12, each(3, 8))  // The size of a block.
  expect decoded(format, List.filled(24, u8(0))) fails :damaged
}

test "a file that's cut anywhere is refused" {
  file = wav_file(format_body(1, 16), [1, 2, 3, 4])
  for size in 12..file.size { expect decode(file[..size]) fails :cut_short }
}

test "what's written reads back the same" (levels: List<i16>, rate: SampleRate) {
  written = Sound { rate, samples: levels.map(level => F32(level) / 32_768.0) }
  expect decode(encode(written)) == written
}

test "a written file has the standard header, and loud samples clip" {
  body = concat(["WAVE", chunk("fmt ", format_body(1, 16)), chunk("data", [0xff, 0x7f, 0, 0x80])])
  expect encode(Sound { rate: 8000, samples: [2.0, -2.0] }) == chunk("RIFF", body)
}

test "any part of a recording can be read, with silence around it" {
  blocks = read(wav_file(format_body(1, 16, each(1, 2)), List.filled_by(200, at => u8(at + 1))))
  whole = blocks.signal().to_sound().samples
  start = each(-60, -3, 0, 7, 48, 99, 100, 200)
  var part = List.filled(40, F32(9))
  blocks.signal().read(start, edit part)
  expect part == List.filled_by(40, at => whole.get(start + at) else 0.0)
}
