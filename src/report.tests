import ./modulator { run_alone }
import ./shaping { Feedback, Setting, Shaper }
import ./signals { Stored, test_rate, tone }

test "settings are ranked from the best, and unstable ones come last" {
  shapers = [Shaper { order: 4, strength: 3.0 }, Shaper { order: 2, strength: 1.6, notch_hz: 6500 }]
  report =
    text(contest.hold(Stored { frames: tone(1000.0, 0.5, 120) }, shapers, test_rate), test_rate)
  lines = report.lines()
  expect lines[1].starts_with("   1       -")
  expect lines[1].ends_with(" dB  order 2, strength 1.6, notch at 6500 Hz")
  expect lines[2].ends_with(" dB  simple thresholding")
  expect lines[3] == "   3       unstable  order 4, strength 3.0"
  expect lines[5] == "Winner: order 2, strength 1.6, notch at 6500 Hz"
  expect lines[7] == "3,840 pulses at 384,000 a second last 0.01 s."
}

test "the lead is the ratio of thresholding's score to the winner's" {
  shapers = [Shaper { order: 1, strength: 1.0 }, Shaper { order: 2, strength: 1.6 }]
  frames = tone(1000.0, each(0.1, 0.5), 60)
  scores = [Feedback {}, Setting.shaped(shapers[1]).feedback(test_rate)].map(
    feedback => run_alone(frames, feedback, Filter(test_rate)).score
  )
  lead = 10.0 * (scores[0] / scores[1]).log10()
  lines = text(contest.hold(Stored { frames }, shapers, test_rate), test_rate).lines()
  expect lines[5] == "Winner: order 2, strength 1.6"
  expect lines[6] == "Its error is {lead.to_fixed(1)} dB below simple thresholding's."
}

test "thresholding has no lead over itself" {
  results = contest.hold(Stored { frames: tone(1000.0, 0.5, 5) }, [], test_rate)
  expect text(results, test_rate).contains("Its error is 0.0 dB below")
}
