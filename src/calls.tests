// Finds the pitch, from 70 Hz up, as the first delay at which the sound nearly repeats itself.
fn pitch_at(sound: Sound, milliseconds: Int) -> Int? {
  samples = sound.samples[milliseconds * sound.rate / 1000..]
  for delay in 5..sound.rate / 70 {
    window = samples[..delay]
    delayed = samples[delay..2 * delay]
    crosses_zero = window.any(sample => sample > 0.0) and window.any(sample => sample < 0.0)
    energy = math.dot(window, window) + math.dot(delayed, delayed)
    if crosses_zero and 2.0 * math.dot(window, delayed) > 0.9 * energy { return sound.rate / delay }
  }

  none
}

test "a call is loud, stays in range, and starts and ends without a click" {
  samples = each(Call.all).sound().samples
  expect samples.size > sample_rate / 2
  expect samples.all(sample => sample.abs() <= 1.0) and samples.any(sample => sample.abs() > 0.5)
  expect samples[0].abs() < 0.001 and samples[samples.size - 1].abs() < 0.001
}

test "a cow is low, a cat is higher, and a bird is highest" {
  expect pitch_at(Call.moo.sound(), 900) is some(130..=170)
  expect pitch_at(Call.meow.sound(), 400) is some(680..=820)
  expect pitch_at(Call.chirp.sound(), 70) is some(4000..=5200)
}

test "the calls that are built in are those that a run would synthesize" {
  set_time_limit(120s)
  call = each(Call.all)
  expect call.sound() == call.synthesize()
}
