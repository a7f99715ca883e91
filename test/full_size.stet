// Compares every lane with its plain loop on whole calls, which are too long for the unit tests.
import /src/bank
import /src/calls { Call }
import /src/hearing { Filter }
import /src/modulator
import /src/plain
import /src/shaping { Setting }

fn main() -> u8 {
  rate = 384_000
  var settings = shaping.shapers().map(shaper => Setting.shaped(shaper))
  settings.push(:thresholding)
  feedbacks = settings.map(setting => setting.feedback(rate))
  for call in Call.all {
    frames = plain.frames(call.sound(), rate, 60)
    for at, outcome in bank.run_together(frames, feedbacks, rate) {
      if outcome != modulator.run_alone(frames, feedbacks[at], Filter(rate)) {
        Console.print("{call.name}: {settings[at].label()} differs from its plain loop")
        return 1
      }
    }
  }

  0
}
