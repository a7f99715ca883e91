// Compares the fast code with the plain code on whole calls, which are too long for the unit tests.
// Unlike those, this has the bank's jobs on several cores at once.
import parallel
import /src/bank
import /src/calls { Call }
import /src/contest
import /src/hearing { Filter }
import /src/levels { Levels }
import /src/modulator
import /src/plain
import /src/preview
import /src/pulses { all_frames }
import /src/shaping { Setting }
import /src/sound { Sound, Volume }
import /src/wav

fn main() -> u8 {
  // Few modulators run away at the lowest volume, and most of them do at the highest.
  cases: List<(Call, Int, Int, List<Volume>)> = [
    (Call.moo, 48_000, 384_000, [1, 50, 60, 100]),
    (Call.meow, 48_000, 384_000, [7, 50, 60, 85]),
    (Call.chirp, 48_000, 384_000, [1, 50, 60, 100]),
    (Call.meow, 44_100, 250_000, [33, 60]),
    (Call.chirp, 44_100, 500_000, [60, 99]),
    (Call.moo, 192_000, 100_003, [17, 60, 100]),
  ]

  for (call, sample_rate, rate, volumes) in cases {
    sound = Sound { rate: sample_rate, samples: call.sound().samples }
    for volume in volumes {
      if difference(sound, rate, volume) is some(part) {
        Console.print("{call.name} at {rate}, volume {volume}: {part} differs from the plain code")
        return 1
      }
    }
  }

  // Each volume rounds the levels in its own way.
  chirp = Call.chirp.sound()
  for volume in 1..=100 {
    if all_frames(Levels(chirp.signal(), 100_000, volume)) != plain.frames(chirp, 100_000, volume) {
      Console.print("chirp at volume {volume}: a level differs from the plain code")
      return 1
    }
  }

  0
}

fn difference(sound: Sound, rate: Int, volume: Volume) -> Text? {
  frames = plain.frames(sound, rate, volume)
  levels = Levels(sound.signal(), rate, volume)
  if all_frames(levels) != frames { return "a level" }

  shapers = shaping.shapers()
  settings = [Setting.thresholding] + shapers.map(shaper => Setting.shaped(shaper))
  feedbacks = settings.map(setting => setting.feedback(rate))
  alone = parallel.map(feedbacks, feedback => modulator.run_alone(frames, feedback, Filter(rate)))
  outcomes = bank.run_together(levels, feedbacks, rate).outcomes()
  for at, setting in settings {
    if outcomes[at] != alone[at] { return setting.label() }
  }

  best = alone.min_by(outcome => outcome.score) else panic("thresholding takes part")
  train = contest.hold(levels, shapers, rate).winning_pulses
  if train != best.pulses { return "the winner" }
  if preview.encode(train, rate) != wav.encode(plain.preview(train, rate)) { return "the preview" }
  none
}
