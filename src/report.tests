import ./shaping { Shaper }
import ./signals { Stored, test_rate, tone }

test "settings are ranked from the best, and unstable ones come last" {
  shapers = [Shaper { order: 4, strength: 3.0 }, Shaper { order: 2, strength: 1.6, notch_hz: 6500 }]
  report =
    text(contest.hold(Stored { frames: tone(1000.0, 0.5, 120) }, shapers, test_rate), test_rate)
  lines = report.lines()
  expect lines[1].starts_with("   1       -")
  expect lines[1].ends_with(" dB  order 2, strength 1.6, notch at 6500 Hz")
  expect lines[2].ends_with(" dB  simple thresholding")
  expect lines[3] == "   3       unstable  order 4, strength 3.0"
  expect lines[5] == "Winner: order 2, strength 1.6, notch at 6500 Hz"
  expect lines[7] == "3,840 pulses at 384,000 a second last 0.01 s."
}
