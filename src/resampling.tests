import random
import ./plain
import ./pulses { PulseRate }
import ./sound { Sound }

// Compares the new samples from `first` to the end, on noise.
fn expect_plain_samples(from: SampleRate, to: SampleRate, count: Size, first: Size) {
  var rng = random.new(1)
  samples = List.filled_by(count * from / to + 1, _ => F32(2.0 * rng.float() - 1.0))
  expected = plain.resampled(Sound { rate: from, samples }, to).samples[first..]

  resampler = Resampler(from, to)
  var out = List.filled(expected.size.ceil_div(lane_count), zeros)
  (start, size) = resampler.window(first, out.size)
  resampler.fill(
    List.filled_by(size, at => samples.get(start + at) else 0.0),
    first,
    edit out,
    proof_only(samples),
  )
  for at, sample in expected { expect out[at / lane_count][at % lane_count] == sample }
}

test "raising a rate gives the plain samples" {
  (from, to) = each((48_000, 384_000), (48_000, 250_000), (44_100, 500_000), (1000, 1_000_000))
  expect_plain_samples(from, to, 300, each(0, 77))
}

test "lowering a rate gives the plain samples, however many products are left over" {
  taps = 2 * each(16..=49)
  expect_plain_samples(taps * 1500, 48_000, 40, 3)
}

test "any rates give the plain samples" (from: SampleRate, to: SampleRate, first: u8) {
  expect_plain_samples(from, to, first % 32 + 1, first % 32)
}

// A new sample is largest when each old one has the sign of its weight.
fn expect_tight_gain(from: SampleRate, to: SampleRate) {
  sums = plain.weights(from, to).map(weights => weights.sum(weight => F64(weight.abs())))
  worst = sums.max() else panic("a filter has a phase")
  resampler = Resampler(from, to)
  expect 1.001 * worst <= F64(resampler.max_gain()) <= 1.02 * worst

  // The guess passes its check, or no piece would be skipped. One that's a little too high doesn't.
  expect resampler.quiet_level(0.9) == 0.9 / resampler.max_gain()
  expect resampler.quiet_level(0.0) == 0.0
  expect not resampler.stays_under(F32(1.001 / worst), 1.0)
}

test "the bound on the gain is just above the worst phase's" {
  from = each(1000, 8000, 44_100, 48_000, 192_000, 384_000, 999_999)
  expect_tight_gain(from, each(100_000, 384_000))
}

test "so it is at any rates" (from: SampleRate, to: PulseRate) { expect_tight_gain(from, to) }
