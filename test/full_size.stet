// Compares the fast code with the plain code on whole calls, which are too long for the unit tests.
// Unlike those, this has the bank's jobs on several cores at once.
import /src/bank
import /src/calls { Call }
import /src/hearing { Filter }
import /src/levels { Levels }
import /src/modulator
import /src/plain
import /src/preview
import /src/pulses { all_frames }
import /src/shaping { Setting }
import /src/sound { Sound }
import /src/wav

fn main() -> u8 {
  var settings = shaping.shapers().map(shaper => Setting.shaped(shaper))
  settings.push(:thresholding)
  for (call, sample_rate, rate) in [
    (Call.moo, 48_000, 384_000),
    (Call.meow, 48_000, 384_000),
    (Call.chirp, 48_000, 384_000),
    (Call.meow, 44_100, 250_000),
    (Call.chirp, 44_100, 500_000),
    (Call.moo, 192_000, 100_003),
  ] {
    if difference(Sound { rate: sample_rate, samples: call.sound().samples }, settings, rate)
        is some(part) {
      Console.print("{call.name} at {rate}: {part} differs from the plain code")
      return 1
    }
  }

  0
}

fn difference(sound: Sound, settings: [Setting], rate: Int) -> Text? {
  frames = plain.frames(sound, rate, 60)
  levels = Levels(sound.signal(), rate, 60)
  if all_frames(levels) != frames { return "a level" }

  feedbacks = settings.map(setting => setting.feedback(rate))
  outcomes = bank.run_together(levels, feedbacks, rate).outcomes()
  for at, feedback in feedbacks {
    if outcomes[at] != modulator.run_alone(frames, feedback, Filter(rate)) {
      return settings[at].label()
    }
  }

  train = outcomes[0].pulses
  if preview.encode(train, rate) != wav.encode(plain.preview(train, rate)) { return "the preview" }
  none
}
