import random
import ./wav_files { decode }

test "the preview follows the share of pulses that are on" {
  (word, level) = each((0xffff_ffff, 0.7), (0xeeee_eeee, 0.35), (0xaaaa_aaaa, 0.0), (0, -0.7))
  sound = decode(encode(List.filled(30, u32(word)), 384_000))
  expect sound.rate == 48_000 and sound.samples.size == 120
  expect F64(sound.samples[60]).is_near(level, 0.001)
}

test "a word's highest bit is played first" {
  var swings = [F32(0); frame_size]
  unpack([0x8000_0000], 0, edit swings)
  expect swings[..2] == [preview_swing, -preview_swing]
}

test "the preview is the plain one, over several pieces and jobs" {
  rate = each(100_000, 250_000, 384_000, 500_000, 1_000_000)
  var rng = random.new(1)
  train = List.filled_by(each(0, 1, rate / 700), _ => u32(rng.below(1 << 32)))
  expect encode(train, rate) == wav.encode(plain.preview(train, rate))
}

// The proof only covers calls that return, so this looks for a panic.
test "any pulses at any rate give the plain preview" (train: List<u32>, rate: PulseRate) {
  expect encode(train, rate) == wav.encode(plain.preview(train, rate))
}
