import ./signals { beep }

// Compares the middle halves, since a tone that starts and stops abruptly rings at its ends.
fn expect_alike(actual: Sound, expected: Sound) {
  size = expected.samples.size
  for at in size / 4..3 * size / 4 {
    expect actual.samples[at].is_near(expected.samples[at], 0.001)
  }
}

test "resampling keeps a tone's pitch, loudness and timing" {
  from = each(8000, 44_100, 250_007)
  to = each(48_000, 250_007, 384_000)
  expect_alike(resampled(beep(1000.0, from), to), beep(1000.0, to))
}

test "ultrasound doesn't fold down into the audible band" {
  expect_alike(resampled(beep(each(30_000.0, 47_000.0), 384_000), 48_000), beep(0.0, 48_000))
}
