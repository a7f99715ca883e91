// Runs many modulators side by side, one in each lane of a vector. Each lane does the arithmetic of
// modulator.stet in the same order, and reads nothing from another lane.
import parallel
import ./hearing { Filter, section_count }
import ./modulator { Outcome, run_alone, runaway_drive }
import ./pulses { Frame, PulseRate, full_swing }
import ./shaping { Feedback, max_order }

const lane_count = 16
type Row = [F32; lane_count]
const zeros: Row = [0.0; lane_count]

// Returns an outcome for each feedback, in order. Each group of lanes gets a core of its own.
pub fn run_together(frames: [Frame], feedbacks: [Feedback], rate: PulseRate) -> List<Outcome> {
  tested claim result == feedbacks.map(feedback => run_alone(frames, feedback, Filter(rate)))

  filter = Filter(rate)
  groups = parallel.filled_by(feedbacks.size.ceil_div(lane_count), group => {
    run_group(frames, feedbacks[group * lane_count..].first_items(lane_count), filter)
  })

  var outcomes = List<Outcome>()
  for group in take groups { outcomes.append(group) }
  outcomes
}

simd fn run_group(frames: [Frame], feedbacks: [Feedback], filter: Filter) -> List<Outcome> {
  require feedbacks.size <= lane_count

  // Spare lanes run with no feedback, and their results are dropped.
  var weights = [zeros; max_order], resonance = zeros
  for lane, feedback in feedbacks {
    for at in 0..max_order { weights[at][lane] = feedback.weights[at] }
    resonance[lane] = feedback.resonance
  }

  var sums = [zeros; max_order], last = [zeros; section_count], before_last = [zeros; section_count]
  var scores = [0.0; lane_count]
  var trains = List.filled_by(feedbacks.size, _ => List.filled(frames.size, u32(0)))
  for frame_at, frame in frames {
    var words = [u32(0); lane_count], energy = zeros, drive = zeros
    for whole_level in frame {
      level = F32(whole_level)
      for k in 0..lane_count { drive[k] = level }
      for at in reverse 0..max_order {
        for k in 0..lane_count { drive[k] = weights[at][k].mul_add(sums[at][k], drive[k]) }
      }

      var signal = zeros
      for k in 0..lane_count {
        is_on = drive[k] > 0.0
        words[k] = (words[k] <<% 1) | (if is_on { 1 } else { 0 })
        signal[k] = if is_on { level - full_swing } else { level + full_swing }
      }

      for k in 0..lane_count {
        first = (-resonance[k]).mul_add(sums[1][k], sums[0][k]) + signal[k]
        sums[3][k] += sums[2][k]
        sums[2][k] += sums[1][k]
        sums[1][k] += sums[0][k]
        sums[0][k] = first
      }

      for at in 0..section_count {
        section = filter.sections[at]
        for k in 0..lane_count {
          partial = section.before_last.mul_add(before_last[at][k], signal[k])
          signal[k] = section.last.mul_add(last[at][k], partial)
        }

        before_last[at] = last[at]
        last[at] = signal
      }

      for k in 0..lane_count {
        heard = signal[k] - before_last[section_count - 1][k]
        energy[k] = heard.mul_add(heard, energy[k])
      }
    }

    for k in 0..lane_count {
      energy[k] = if drive[k].abs() <= runaway_drive { energy[k] } else { F32.infinity() }
    }

    for k in 0..lane_count { scores[k] += F64(energy[k]) }
    for lane in 0..feedbacks.size { trains[lane][frame_at] = words[lane] }
  }

  var outcomes = List<Outcome>()
  for lane, pulses in take trains { outcomes.push(Outcome { pulses, score: scores[lane] }) }

  outcomes
}
