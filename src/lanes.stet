// Sixteen modulators side by side, one in each lane of a vector. Each lane does the arithmetic of
// modulator.stet on the same numbers, and reads nothing from another lane.
import ./hearing { Filter, section_count }
import ./modulator { Score, runaway_drive }
import ./pulses { Frame, frame_size, full_swing }
import ./rows { Row, lane_count, zeros }
import ./shaping { Feedback, max_order }
import ./tape { Tape, track_size }

// A row for each integrator. This is all that a modulator's later pulses depend on.
pub type Sums = [Row; max_order]

type Feedbacks { weights: [Row; max_order], minus_resonance: Row }

// Spare lanes run with no feedback.
fn Feedbacks.new(feedbacks: [Feedback]) -> Feedbacks {
  require feedbacks.size <= lane_count

  var weights = [zeros; max_order], minus_resonance = zeros
  for lane, feedback in feedbacks {
    for at in 0..max_order { weights[at][lane] = feedback.weights[at] }
    minus_resonance[lane] = -feedback.resonance
  }

  Feedbacks { weights, minus_resonance }
}

// Makes one pulse, and returns the drive, which is above zero if it's on. The next pulse has to
// wait for this one, so both errors are added while the comparator decides between them.
inline fn Feedbacks.step(
  self,
  edit sums: Sums,
  level: Row,
  error_if_on: Row,
  error_if_off: Row,
) -> Row {
  var drive = level, kept = zeros, if_on = zeros, if_off = zeros
  for at in reverse 0..max_order {
    for k in 0..lane_count { drive[k] = @weights[at][k].mul_add(sums[at][k], drive[k]) }
  }

  for k in 0..lane_count {
    kept[k] = @minus_resonance[k].mul_add(sums[1][k], sums[0][k])
  }

  for k in 0..lane_count { if_on[k] = kept[k] + error_if_on[k] }
  for k in 0..lane_count { if_off[k] = kept[k] + error_if_off[k] }

  // These are written out, since a loop over the integrators would keep them in memory.
  for k in 0..lane_count {
    sums[3][k] += sums[2][k]
    sums[2][k] += sums[1][k]
    sums[1][k] += sums[0][k]
  }

  sums[0] = choose(drive, if_on, if_off)
  drive
}

inline fn choose(drive: Row, if_on: Row, if_off: Row) -> Row {
  var chosen = zeros
  for k in 0..lane_count {
    chosen[k] = if drive[k] > 0.0 { if_on[k] } else { if_off[k] }
  }

  chosen
}

// The hearing filter, as a pipeline. Each stage works on what the one before it made in the last
// step, so none of them waits, and they fill the time that the modulators leave.
type Ears {
  error: Row = zeros,
  last: [Row; section_count] = [zeros; section_count],
  before_last: [Row; section_count] = [zeros; section_count],
  energy: Row = zeros,
}

// How many steps after its own an error is added to the energy.
const hearing_delay = section_count + 1

inline fn Ears.step(edit self, filter: Filter) {
  for k in 0..lane_count {
    heard = @last[section_count - 1][k] - @before_last[section_count - 1][k]
    @energy[k] = heard.mul_add(heard, @energy[k])
  }

  for at in reverse 0..section_count {
    section = filter.sections[at]
    var signal = if at == 0 { @error } else { @last[at - 1] }
    for k in 0..lane_count {
      partial = section.before_last.mul_add(@before_last[at][k], signal[k])
      signal[k] = section.last.mul_add(@last[at][k], partial)
    }

    @before_last[at] = @last[at]
    @last[at] = signal
  }
}

// Modulators that are being scored.
pub type Group {
  feedbacks: Feedbacks,
  pub readonly sums: Sums = [zeros; max_order],
  ears: Ears = Ears {},
  // Because of the ears' delay, these don't have the last frame's energy yet.
  totals: [F64; lane_count] = [0.0; lane_count],
  // Infinity in each lane that has run away.
  penalties: Row = zeros,
}

pub fn Group.new(feedbacks: [Feedback]) -> Group { Group { feedbacks: Feedbacks(feedbacks) } }

// A frame as floats, with the error that each pulse would have.
type Inputs {
  levels: [F32; frame_size] = [0.0; frame_size],
  errors_if_on: [F32; frame_size] = [0.0; frame_size],
  errors_if_off: [F32; frame_size] = [0.0; frame_size],
}

inline fn Inputs.set(edit self, frame: Frame) {
  for at in 0..frame_size {
    level = F32(frame[at])
    @levels[at] = level
    @errors_if_on[at] = level - full_swing
    @errors_if_off[at] = level + full_swing
  }
}

pub simd fn Group.run(edit self, frames: [Frame], filter: Filter) {
  var sums = @sums, ears = @ears, totals = @totals, penalties = @penalties

  // Inputs are made a frame ahead and wait in memory, from where it's free to put one in all lanes.
  var waiting = [Inputs {}; 2]
  waiting[0].set(frames.first() else return)
  for turn in 0..frames.size {
    frames.prefetch(turn + 8)
    waiting[(turn + 1) % 2].set(frames[min(turn + 1, frames.size - 1)])
    inputs = waiting[turn % 2]
    var drive = zeros

    // As one loop, this isn't unrolled for AVX2, and takes half as long again there.
    for quartet in 0..frame_size / 4 {
      for step in 0..4 {
        at = 4 * quartet + step
        error_if_on = [inputs.errors_if_on[at]; lane_count]
        error_if_off = [inputs.errors_if_off[at]; lane_count]
        drive =
          @feedbacks.step(edit sums, [inputs.levels[at]; lane_count], error_if_on, error_if_off)
        ears.step(filter)
        ears.error = choose(drive, error_if_on, error_if_off)
        if at == hearing_delay - 1 {
          for k in 0..lane_count { totals[k] += F64(ears.energy[k]) }
          ears.energy = zeros
        }
      }
    }

    for k in 0..lane_count {
      penalties[k] = if drive[k].abs() <= runaway_drive { penalties[k] } else { F32.infinity() }
    }
  }

  (@sums, @ears, @totals, @penalties) = (sums, ears, totals, penalties)
}

pub fn Group.score(self, lane: Size, filter: Filter) -> Score {
  var ears = copy @ears
  for _ in 0..hearing_delay { ears.step(filter) }
  @totals[lane] + F64(ears.energy[lane]) + F64(@penalties[lane])
}

// Runs one modulator on all of a tape's tracks at once, and writes its pulses to `train`. Each lane
// of `starts` has the sums that it had when it came to that track.
pub simd fn replay(tape: Tape, feedback: Feedback, starts: Sums, edit train: [u32]) {
  feedbacks = Feedbacks([feedback; lane_count])
  var sums = copy starts
  size = track_size(tape.frame_count)
  tape.play((frame_at, tile) => {
    var words = [u32(0); lane_count]
    for whole_levels in tile {
      var level = zeros, error_if_on = zeros, error_if_off = zeros
      for k in 0..lane_count {
        level[k] = F32(whole_levels[k])
        error_if_on[k] = level[k] - full_swing
        error_if_off[k] = level[k] + full_swing
      }

      drive = feedbacks.step(edit sums, level, error_if_on, error_if_off)
      for k in 0..lane_count {
        words[k] = (words[k] <<% 1) | (if drive[k] > 0.0 { 1 } else { 0 })
      }
    }

    for track in 0..(train.size - frame_at).ceil_div(size) {
      train[track * size + frame_at] = words[track]
    }
  })
}
