import ./hearing { Filter }
import ./modulator { is_unstable, run_alone }
import ./signals { Stored, test_rate, tone }

test "each entry has its own setting's score, and a stable shaper wins on a tone" {
  set_max_claim_steps(50_000_000)
  frames = tone(700.0, 0.5, 50)
  results = hold(Stored { frames }, shaping.shapers(), test_rate)
  for entry in results.entries {
    alone = run_alone(frames, entry.setting.feedback(test_rate), Filter(test_rate))
    expect entry.score == alone.score
    if entry.setting == results.winner().setting { expect results.winning_pulses == alone.pulses }
  }

  expect results.entries.any(entry => is_unstable(entry.score))
  expect results.winner().setting is :shaped(_) and not is_unstable(results.winner().score)
}

test "thresholding wins when it's alone" {
  expect hold(Stored { frames: tone(700.0, 0.5, 5) }, [], test_rate).winner().setting
    == :thresholding
}

test "thresholding wins on a square wave at full swing, which it plays perfectly" {
  set_max_claim_steps(50_000_000)
  frames = List.filled_by(20, at => [i16(if at % 4 < 2 { 32_767 } else { -32_767 }); 32])
  expect hold(Stored { frames }, shaping.shapers(), test_rate).winner().setting == :thresholding
}

test "when every score ties, thresholding wins" {
  expect hold(Stored { frames: [] }, shaping.shapers(), test_rate).winner().setting == :thresholding
}

test "a modulator that runs away and falls silent doesn't win on a sound that's fainter than noise" {
  set_max_claim_steps(50_000_000)
  shapers = [Shaper { order: 4, strength: 3.0 }, Shaper { order: 1, strength: 1.0 }]
  expect hold(Stored { frames: tone(400.0, 0.2, 400) }, shapers, 100_000).winner().setting
    == :shaped(shapers[1])
}
