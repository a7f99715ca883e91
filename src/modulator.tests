import ./shaping { Setting, Shaper }
import ./signals { test_rate, tone }

fn run(frames: [Frame], setting: Setting) -> Outcome {
  run_alone(frames, setting.feedback(test_rate), Filter(test_rate))
}

test "thresholding is on just where the level is above zero" (frames: List<Frame>) {
  outcome = run(frames, :thresholding)
  expect outcome.pulses.size == frames.size and not is_unstable(outcome.score)
  for at, frame in frames {
    for bit, level in frame {
      expect ((outcome.pulses[at] >> (31 - bit)) & 1 == 1) == (level > 0)
    }
  }
}

test "thresholding's score is finite on the faint square waves that it plays worst" {
  rate = each(100_000, 1_000_000)
  hz = each(0, 1000, 5800, 6300, 10_000)
  frames = List.filled_by(200, at => {
    var frame = [i16(0); 32]
    for k in 0..32 { frame[k] = i16((32 * at + k) * 2 * hz / rate % 2) }
    frame
  })

  // An F32 holds up to 3e38, so the energy of a frame is far from overflowing.
  expect run_alone(frames, Feedback {}, Filter(rate)).score < 1e30
}

test "a steady level of half the swing turns on three pulses in four" {
  setting = Setting.shaped(Shaper { order: each(1..=4), strength: 0.6 })
  outcome = run(List.filled(100, [i16(16_384); 32]), setting)
  expect (outcome.pulses.sum(word => Int(word.count_ones())) - 2400).abs() <= 2
}

test "feedback, a higher order and a notch each lower the audible error" {
  frames = tone(440.0, 0.4, 200)
  settings: List<Setting> = [
    :thresholding,
    :shaped(Shaper { order: 1, strength: 0.9 }),
    :shaped(Shaper { order: 3, strength: 0.9 }),
    :shaped(Shaper { order: 3, strength: 0.9, notch_hz: 8000 }),
  ]

  scores = settings.map(setting => run(frames, setting).score)
  for at in 1..scores.size { expect scores[at] < 0.8 * scores[at - 1] }
}

test "an unstable modulator scores infinity" {
  frames = tone(440.0, 0.9, 1000)
  wild = run(frames, :shaped(Shaper { order: 4, strength: 3.0, notch_hz: each(8000, 40_000) }))
  tame = run(frames, :shaped(Shaper { order: 1, strength: 1.0 }))
  expect is_unstable(wild.score) and not is_unstable(tame.score)
  expect wild.score == F64.infinity() and tame.score.is_finite()
}
