import sim
import ./signals { beep }
import ./sound { SampleRate, Sound }

fn peak_level(frames: [Frame]) -> Int? {
  frames.flat_map(frame => frame.map(level => Int(level).abs())).max()
}

test "however loud or faint a sound is, its peak is at the chosen volume" {
  sound = beep(1000.0, 8000, each(F32.smallest_normal(), 1.0, F32.max_value()))
  (volume, level) = each((1, 328), (50, 16_384), (100, 32_767))
  expect peak_level(all_frames(Levels(sound.signal(), 100_000, volume))) == level
}

expect peak_level(all_frames(Levels(beep(0.0, 8000).signal(), 100_000, 50))) == 0

test "the frames just cover the sound" (size: u8, from: SampleRate, to: PulseRate) {
  count = Int(size % 8)
  sound = Sound { rate: from, samples: List.filled(count, F32(0.5)) }
  frames = all_frames(Levels(sound.signal(), to, 100))
  expect (frames.size - 1) * 32 * from < count * to <= frames.size * 32 * from
}

test "the peak is found where fainter samples ring louder than the largest one" {
  // These signs match those of the filter's weights halfway between two samples.
  var samples = List.filled(600, F32(0))
  samples[each(0, 100, 599)] = 1.0
  for at in 0..16 {
    weight = plain.weights(48_000, 96_000)[1][16 + at]
    (samples[400 + at], samples[399 - at]) = (0.6 * weight.sign(), 0.6 * weight.sign())
  }

  sound = Sound { rate: 48_000, samples }
  frames = all_frames(Levels(sound.signal(), 384_000, 100))
  expect frames == plain.frames(sound, 384_000, 100)
  expect peak_level(frames[98..102]) == 32_767
}

// Silence, with a click at its start. Later samples match the signs of one new sample's weights,
// and are just large enough to make that one half a percent louder than the click rings.
fn barely_louder_than_click(from: SampleRate, to: PulseRate, loudest_at: Size) -> Sound {
  phases = plain.weights(from, to)
  weights = phases[loudest_at * from % to * phases.size / to]
  start = loudest_at * from / to - (weights.size / 2 - 1)
  var sound = Sound { rate: from, samples: List.filled(start + weights.size, F32(0)) }
  sound.samples[0] = 1.0
  click = plain.resampled(sound, to).samples.map(sample => sample.abs()).max() else 0.0
  size = 1.005 * click / weights.sum(weight => weight.abs())
  for at, weight in weights { sound.samples[start + at] = size * weight.sign() }
  sound
}

test "no piece that's barely louder is skipped, in any phase or at either end of the piece" {
  (from, to) = each((48_000, 384_000), (44_100, 250_000), (192_000, 100_000))
  sound = barely_louder_than_click(from, to, 3 * piece_size + each(-8..8))
  frames = all_frames(Levels(sound.signal(), to, 100))
  expect frames == plain.frames(sound, to, 100)
  expect peak_level(frames[2 * piece_frames..]) == 32_767
}

test "bursts of noise give the plain levels, from any frame on" (volume: Volume) {
  from = sim.one_of([8000, 44_100, 48_000, 192_000, 1_000_000])
  to = sim.one_of([100_000, 250_000, 384_000, 1_000_000])
  var samples = List<F32>()
  for _ in 0..=Sim.below(6) {
    loudness: F32 = sim.one_of([0.0, 1e-42, 0.001, 0.4, 0.55, 1.0, 1e38])
    for _ in 0..=Sim.below(700 * from / to) {
      samples.push(F32(Sim.below(201) - 100) / 100.0 * loudness)
    }
  }

  sound = Sound { rate: from, samples }
  expected = plain.frames(sound, to, volume)
  first = Sim.below(expected.size)
  var frames = List.filled(expected.size - first, [i16(0); frame_size])
  Levels(sound.signal(), to, volume).fill(first, edit frames)
  expect frames == expected[first..]
}

type Recorded = List<F32> where it.size <= 12

// The proof only covers calls that return, so this looks for a panic.
test "any recording gives the plain levels" (
  samples: Recorded,
  from: SampleRate,
  to: PulseRate,
  volume: Volume,
) {
  // A recording with any other sample is refused when it's opened.
  sound = Sound { rate: from, samples: samples.filter(sample => sample.is_finite()) }
  expect all_frames(Levels(sound.signal(), to, volume)) == plain.frames(sound, to, volume)
}

test "so do any bytes that are read in place" (bytes: List<u8>, to: PulseRate) {
  signal = Signal {
    rate: 44_100,
    samples: if each(true, false) { :mono16(bytes) } else { :stereo16(bytes) },
  }

  expect all_frames(Levels(signal, to, 50)) == plain.frames(signal.to_sound(), to, 50)
}
