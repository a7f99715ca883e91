// Plays a tone for 20 ms, and measures the second half, when the filter has settled.
fn measured_decibels(rate: PulseRate, hz: F64) -> F64 {
  filter = Filter(rate)
  half = rate / 100
  var ear = Ear {}, energy = 0.0
  for at in 0..2 * half {
    heard = F64(ear.hear(filter, F32((tau * hz * F64(at) / F64(rate)).sin()))) / filter.gain
    if at >= half { energy += heard * heard }
  }

  10.0 * (2.0 * energy / F64(half)).log10()
}

// Rows of the table in ITU-R 468: hertz, decibels and the tolerance. The standard allows none at
// 6.3 kHz, so that row has the precision of the table.
const standard = [
  (100.0, -19.8, 1.0),
  (400.0, -7.8, 0.7),
  (1000.0, 0.0, 0.5),
  (2000.0, 5.6, 0.5),
  (4000.0, 10.5, 0.5),
  (6300.0, 12.2, 0.1),
  (10_000.0, 8.1, 0.8),
  (12_500.0, 0.0, 1.2),
  (16_000.0, -11.7, 1.6),
  (20_000.0, -22.2, 2.0),
  (31_500.0, -42.7, 2.8),
]

test "from 250,000 pulses a second, the filter meets the standard" {
  (hz, decibels, tolerance) = each(standard)
  expect measured_decibels(each(250_000, 384_000, 1_000_000), hz).is_near(decibels, tolerance)
}

test "at the lowest rate, it's within 1 dB up to 10 kHz" {
  (hz, decibels, _) = each(standard.filter(row => row.0 <= 10_000.0))
  expect measured_decibels(100_000, hz).is_near(decibels, 1.0)
}
