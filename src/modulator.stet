// One modulator in a plain loop. This defines the pulses and the score of every setting.
import ./hearing { Ear, Filter }
import ./model { State }
import ./pulses { Frame, Train, full_swing }
import ./shaping { Feedback, max_order }

// This is never NaN, so any two scores can be compared.
pub type Score = F64 where it >= 0.0

pub data Outcome {
  pulses: Train,
  // The sum of the squares of the error, as the hearing filter passes it. The error comes from the
  // levels and the pulses alone, so it's a number even if the integrators overflow.
  score: Score,
}

// A modulator that has run away by the end of any frame scores infinity. It tends to stick on or
// off, and on a faint sound that silence would otherwise beat every modulator that plays it.
pub fn is_unstable(score: Score) -> Bool { score == F64.infinity() }

// A loop that's in control drives its comparator by a few full swings at most.
pub const runaway_drive: F32 = 1000.0 * full_swing

pub fn run_alone(frames: [Frame], feedback: Feedback, filter: Filter) -> Outcome {
  claim model.is_train_of(feedback, frames, result.pulses)
  claim result.score == model.score_of(model.final_state(feedback, filter, frames))

  var sums = [F32(0); max_order], ear = Ear {}
  var pulses = List<u32>(), score = 0.0
  for done, frame in frames {
    spec state = model.state_after(feedback, filter, State {}, frames, done)

    invariant identical(sums, state.sums) and identical(ear, state.ear)
    invariant identical(sums, model.sums_after(feedback, frames, done))
    invariant if state.has_run_away {
      score == F64.infinity() or score.is_nan()
    } else {
      identical(score, state.total)
    }

    invariant pulses.size == done
    invariant every at in 0..done { pulses[at] == model.word_at(feedback, frames, at) }

    // An F32 would lose small terms over a whole sound, so it only adds up one frame.
    var word = u32(0), energy = F32(0), drive = F32(0)
    for count, level in frame {
      spec played = model.play(feedback, state.sums, frame, count)
      spec listened = model.listen(feedback, filter, state.sums, state.ear, frame, count)

      invariant identical(sums, played.sums) and word == played.word
      invariant identical(drive, played.last_drive)
      invariant identical(ear, listened.ear) and identical(energy, listened.energy)

      drive = F32(level)
      for at in reverse 0..max_order { drive = feedback.weights[at].mul_add(sums[at], drive) }
      prove identical(drive, model.drive_of(feedback, sums, F32(level)))
      is_on = drive > 0.0
      word = (word <<% 1) | (if is_on { 1 } else { 0 })

      error = F32(level) - (if is_on { full_swing } else { -full_swing })
      prove identical(error, model.error_of(feedback, sums, F32(level)))
      sums = [
        (-feedback.resonance).mul_add(sums[1], sums[0]) + error,
        sums[1] + sums[0],
        sums[2] + sums[1],
        sums[3] + sums[2],
      ]

      prove identical(sums, model.next_sums(feedback, played.sums, F32(level)))
      heard = ear.hear(filter, error)
      energy = heard.mul_add(heard, energy)
    }

    pulses.push(word)
    score += F64(energy)
    if drive.is_nan() or drive.abs() > runaway_drive { score = F64.infinity() }
  }

  Outcome { pulses, score }
}
