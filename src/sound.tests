// Ten milliseconds of a tone.
fn tone(hz: F64, rate: SampleRate, peak: F32 = 1.0) -> Sound {
  step = 2.0 * pi * hz / F64(rate)
  Sound { rate, samples: List.filled_by(rate / 100, at => peak * F32((step * F64(at)).sin())) }
}

// Compares the middle halves, since a tone that starts and stops abruptly rings at its ends.
fn expect_alike(actual: Sound, expected: Sound) {
  size = expected.samples.size
  for at in size / 4..3 * size / 4 {
    expect actual.samples[at].is_near(expected.samples[at], 0.001)
  }
}

fn peak_level(frames: [Frame]) -> Int? {
  frames.flat_map(frame => frame.map(level => Int(level).abs())).max()
}

test "resampling keeps a tone's pitch, loudness and timing" {
  from = each(8000, 44_100, 250_007)
  to = each(48_000, 250_007, 384_000)
  expect_alike(tone(1000.0, from).resampled(to), tone(1000.0, to))
}

test "ultrasound doesn't fold down into the audible band" {
  expect_alike(tone(each(30_000.0, 47_000.0), 384_000).resampled(48_000), tone(0.0, 48_000))
}

test "however loud or faint a sound is, its peak is at the chosen volume" {
  sound = tone(1000.0, 8000, each(F32.smallest_normal(), 1.0, F32.max_value()))
  (volume, level) = each((1, 328), (50, 16_384), (100, 32_767))
  expect peak_level(sound.to_frames(100_000, volume)) == level
}

expect peak_level(tone(0.0, 8000).to_frames(100_000, 50)) == 0

test "the frames just cover the sound" (size: u8, from: SampleRate, to: PulseRate) {
  count = Int(size % 8)
  frames = Sound { rate: from, samples: List.filled(count, F32(0.5)) }.to_frames(to, 100)
  expect (frames.size - 1) * 32 * from < count * to <= frames.size * 32 * from
}
