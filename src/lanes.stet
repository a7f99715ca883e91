// Sixteen modulators side by side, one in each lane of a vector. Each lane does the arithmetic of
// modulator.stet on the same numbers, and reads nothing from another lane.
part proofs/lanes, proofs/replay

import ./hearing { Ear, Filter, section_count }
import ./model { Integrators, State, state_after }
import ./modulator { Score, runaway_drive }
import ./pulses { Frame, frame_size, full_swing }
import ./rows { Row, lane_count, zeros }
import ./shaping { Feedback, max_order }
import ./tape { Numbers, Player, Tape, Tile, frames_per_track, level_at, track_size }

// A row for each integrator. This is all that a modulator's later pulses depend on.
pub type Sums = [Row; max_order]

type Feedbacks { weights: [Row; max_order], minus_resonance: Row }

// Spare lanes run with no feedback.
fn Feedbacks.new(feedbacks: [Feedback]) -> Feedbacks {
  require feedbacks.size <= lane_count
  claim every lane in 0..feedbacks.size { identical(result.in_lane(lane), feedbacks[lane]) }

  var weights = [zeros; max_order], minus_resonance = zeros
  for lane, feedback in feedbacks {
    for at in 0..max_order { weights[at][lane] = feedback.weights[at] }
    minus_resonance[lane] = -feedback.resonance
  }

  Feedbacks { weights, minus_resonance }
}

// Makes one pulse, and returns the drive, which is above zero if it's on. The next pulse has to
// wait for this one, so both errors are added while the comparator decides between them.
inline fn Feedbacks.step(
  self,
  edit sums: Sums,
  level: Row,
  error_if_on: Row,
  error_if_off: Row,
) -> Row {
  proved require every k in 0..lane_count {
    identical(error_if_on[k], level[k] - full_swing)
      and identical(error_if_off[k], level[k] + full_swing)
  }

  claim every k in 0..lane_count {
    identical(result[k], model.drive_of(@in_lane(k), sums_in_lane(old sums, k), level[k]))
  }

  claim every k in 0..lane_count {
    identical(
      sums_in_lane(sums, k),
      model.next_sums(@in_lane(k), sums_in_lane(old sums, k), level[k]),
    )
  }

  var drive = level, kept = zeros, if_on = zeros, if_off = zeros
  for at in reverse 0..max_order {
    for k in 0..lane_count { drive[k] = @weights[at][k].mul_add(sums[at][k], drive[k]) }
  }

  for k in 0..lane_count {
    kept[k] = @minus_resonance[k].mul_add(sums[1][k], sums[0][k])
  }

  for k in 0..lane_count { if_on[k] = kept[k] + error_if_on[k] }
  for k in 0..lane_count { if_off[k] = kept[k] + error_if_off[k] }

  // These are written out, since a loop over the integrators would keep them in memory.
  for k in 0..lane_count {
    sums[3][k] += sums[2][k]
    sums[2][k] += sums[1][k]
    sums[1][k] += sums[0][k]
  }

  sums[0] = choose(drive, if_on, if_off)
  prove every k in 0..lane_count {
    identical(
      sums_in_lane(sums, k),
      model.next_sums(@in_lane(k), sums_in_lane(old sums, k), level[k]),
    )
  } by {
    error_is_chosen(@in_lane(k), sums_in_lane(old sums, k), level[k])
  }

  drive
}

inline fn choose(drive: Row, if_on: Row, if_off: Row) -> Row {
  claim every k in 0..lane_count {
    identical(result[k], if drive[k] > 0.0 { if_on[k] } else { if_off[k] })
  }

  var chosen = zeros
  for k in 0..lane_count {
    chosen[k] = if drive[k] > 0.0 { if_on[k] } else { if_off[k] }
  }

  chosen
}

// The hearing filter, as a pipeline. Each stage works on what the one before it made in the last
// step, so none of them waits, and they fill the time that the modulators leave.
type Ears {
  error: Row = zeros,
  last: [Row; section_count] = [zeros; section_count],
  before_last: [Row; section_count] = [zeros; section_count],
  energy: Row = zeros,
}

// How many steps after its own an error is added to the energy.
const hearing_delay = section_count + 1

inline fn Ears.step(edit self, filter: Filter) {
  claim every k in 0..lane_count { identical(@in_lane(k), (old self).in_lane(k).idle(filter)) }

  for k in 0..lane_count {
    heard = @last[section_count - 1][k] - @before_last[section_count - 1][k]
    @energy[k] = heard.mul_add(heard, @energy[k])
  }

  for at in reverse 0..section_count {
    section = filter.sections[at]
    var signal = if at == 0 { @error } else { @last[at - 1] }
    for k in 0..lane_count {
      partial = section.before_last.mul_add(@before_last[at][k], signal[k])
      signal[k] = section.last.mul_add(@last[at][k], partial)
    }

    @before_last[at] = @last[at]
    @last[at] = signal
  }
}

type Totals = [F64; lane_count]

// Modulators that are being scored.
pub type Group {
  feedbacks: Feedbacks,
  pub readonly sums: Sums = [zeros; max_order],
  ears: Ears = Ears {},
  // Because of the ears' delay, these don't have the last frame's energy yet.
  totals: Totals = [0.0; lane_count],
  // Infinity in each lane that has run away.
  penalties: Row = zeros,
}
  claim are_penalties(@penalties)

pub spec fn Group.feedback(self, lane: Int) -> Feedback {
  require 0 <= lane < lane_count

  @feedbacks.in_lane(lane)
}

// The state that a lane's modulator would have alone, where its filter has no delay.
pub spec fn Group.state(self, lane: Int, filter: Filter) -> State {
  opaque

  require 0 <= lane < lane_count
  claim identical(result.sums, sums_in_lane(@sums, lane))

  lane_of(@sums, @ears, @totals, lane).state(filter, @penalties[lane])
}

pub fn Group.new(feedbacks: [Feedback]) -> Group {
  claim every k in 0..feedbacks.size {
    k < lane_count and identical(result.feedback(k), feedbacks[k])
  }

  claim every filter: Filter {
    every k in 0..lane_count { identical(result.state(k, filter), State {}) }
  }

  group = Group { feedbacks: Feedbacks(feedbacks) }
  prove every filter: Filter {
    every k in 0..lane_count { identical(group.state(k, filter), State {}) }
  } by {
    starts_at_rest(filter)
  }

  group
}

// A frame as floats, with the error that each pulse would have.
type Inputs {
  levels: [F32; frame_size] = [0.0; frame_size],
  errors_if_on: [F32; frame_size] = [0.0; frame_size],
  errors_if_off: [F32; frame_size] = [0.0; frame_size],
}

inline fn Inputs.set(edit self, frame: Frame) {
  claim @are_for(frame)

  for at in 0..frame_size {
    level = F32(frame[at])
    @levels[at] = level
    @errors_if_on[at] = level - full_swing
    @errors_if_off[at] = level + full_swing
  }
}

pub simd fn Group.run(edit self, frames: [Frame], filter: Filter) {
  // Each lane goes on as its modulator would alone, whatever the other lanes hold.
  claim every k in 0..lane_count {
    spec start = (old self).state(k, filter)
    identical(@feedback(k), (old self).feedback(k))
      and identical(
        @state(k, filter),
        state_after(@feedback(k), filter, start, frames, frames.size),
      )
  }

  var sums = @sums, ears = @ears, totals = @totals, penalties = @penalties
  spec course = Course { group: self, filter, frames }

  // Inputs are made a frame ahead and wait in memory, from where it's free to put one in all lanes.
  var waiting = [Inputs {}; 2]
  waiting[0].set(frames.first() else return)
  for turn in 0..frames.size {
    invariant turn == frames.size or waiting[turn % 2].are_for(frames[turn])
    invariant course.is_between_frames(Lanes { sums, ears, totals }, penalties, turn)

    frames.prefetch(turn + 8)
    waiting[(turn + 1) % 2].set(frames[min(turn + 1, frames.size - 1)])
    inputs = waiting[turn % 2]
    var drive = zeros
    spec start = Lanes { sums, ears, totals }
    proof all_begin_frame(course, start, penalties, turn)

    // As one loop, this isn't unrolled for AVX2, and takes half as long again there.
    for quartet in 0..frame_size / 4 {
      for step in 0..4 {
        // Each lane is this many pulses into the frame, though its filter is a few behind.
        invariant course.is_partway(Lanes { sums, ears, totals }, drive, turn, 4 * quartet + step)

        at = 4 * quartet + step
        spec before = Lanes { sums, ears, totals }
        spec last_drive = drive
        drive = @feedbacks.score_pulse(edit sums, edit ears, edit totals, inputs, at, filter)
        proof all_keep_pace(
          course,
          before,
          last_drive,
          Lanes { sums, ears, totals },
          drive,
          turn,
          at,
        )
      }
    }

    spec earlier = penalties
    penalize(edit penalties, drive)
    proof all_end_frame(
      course,
      start,
      earlier,
      Lanes { sums, ears, totals },
      drive,
      penalties,
      turn,
    )
  }

  (@sums, @ears, @totals, @penalties) = (sums, ears, totals, penalties)
}

// Makes pulse `at` of a frame and passes its error to the ears. Returns the drive.
inline fn Feedbacks.score_pulse(
  self,
  edit sums: Sums,
  edit ears: Ears,
  edit totals: Totals,
  inputs: Inputs,
  at: Size,
  filter: Filter,
) -> Row {
  proved require at < frame_size and inputs.has_errors_at(at)
  claim Lanes { sums, ears, totals }.follow(
    Lanes { sums: old sums, ears: old ears, totals: old totals },
    self,
    filter,
    inputs.levels[at],
    at,
    result,
  )

  error_if_on = [inputs.errors_if_on[at]; lane_count]
  error_if_off = [inputs.errors_if_off[at]; lane_count]
  drive = @step(edit sums, [inputs.levels[at]; lane_count], error_if_on, error_if_off)
  ears.step(filter)
  ears.error = choose(drive, error_if_on, error_if_off)
  prove every k in 0..lane_count {
    spec error = model.error_of(@in_lane(k), sums_in_lane(old sums, k), inputs.levels[at])
    identical(ears.in_lane(k), (old ears).in_lane(k).step(filter, error))
  } by {
    error_is_chosen(@in_lane(k), sums_in_lane(old sums, k), inputs.levels[at])
  }

  if at == hearing_delay - 1 {
    add_energy(edit totals, ears.energy)
    ears.energy = zeros
  }

  drive
}

inline fn add_energy(edit totals: Totals, energy: Row) {
  claim every k in 0..lane_count { identical(totals[k], (old totals)[k] + F64(energy[k])) }

  for k in 0..lane_count { totals[k] += F64(energy[k]) }
}

inline fn penalize(edit penalties: Row, drive: Row) {
  claim are_penalized(old penalties, drive, penalties)

  for k in 0..lane_count {
    penalties[k] = if drive[k].abs() <= runaway_drive { penalties[k] } else { F32.infinity() }
  }
}

pub fn Group.score(self, lane: Size, filter: Filter) -> Score {
  require lane < lane_count
  claim result == model.score_of(@state(lane, filter))

  var ears = copy @ears
  for done in 0..hearing_delay {
    invariant identical(ears.in_lane(lane), @ears.in_lane(lane).idled(filter, done))

    ears.step(filter)
  }

  proof drains(lane_of(@sums, @ears, @totals, lane), filter, @penalties[lane])
  @totals[lane] + F64(ears.energy[lane]) + F64(@penalties[lane])
}

// A frame's pulses in each lane.
type Words = [u32; lane_count]

// Runs one modulator on all of a tape's tracks at once, and writes its pulses to `train`. Each lane
// of `starts` has the sums that it had when it came to that track.
pub simd fn replay(tape: Tape, feedback: Feedback, starts: Sums, edit train: [u32]) {
  require train.size == tape.frame_count
  claim is_replay(feedback, starts, tape.frames, train)

  feedbacks = Feedbacks([feedback; lane_count])
  var sums = copy starts
  size = track_size(tape.frame_count)
  var player = Player(), tile: Tile = [[0; lane_count]; frame_size]
  spec tracks = Tracks { feedback, starts, frames: tape.frames }
  for frame_at in 0..size {
    invariant player.is_on(tape) and player.frame_at == frame_at
    invariant tracks.have_sums(sums, frame_at) and tracks.have_words(train, frame_at)

    player.play(tape, edit tile)
    var words = [u32(0); lane_count]
    for count, levels in tile {
      spec before = (sums, words)
      feedbacks.replay_pulse(edit sums, edit words, levels)
      proof tracks_keep_pace(
        tracks, feedbacks, before.0, before.1, levels, sums, words, frame_at, count,
      )
    }

    proof tracks_end_frame(tracks, sums, words, frame_at)
    store_words(words, size, frame_at, edit train)
  }
}

inline fn Feedbacks.replay_pulse(self, edit sums: Sums, edit words: Words, levels: Numbers) {
  claim @replays_pulse(old sums, old words, levels, sums, words)

  var level = zeros, error_if_on = zeros, error_if_off = zeros
  for k in 0..lane_count {
    level[k] = F32(levels[k])
    error_if_on[k] = level[k] - full_swing
    error_if_off[k] = level[k] + full_swing
  }

  drive = @step(edit sums, level, error_if_on, error_if_off)
  for k in 0..lane_count {
    words[k] = (words[k] <<% 1) | (if drive[k] > 0.0 { 1 } else { 0 })
  }
}

// Stores frame `frame_at` of each track that's long enough to have one.
inline fn store_words(words: Words, size: Size, frame_at: Size, edit train: [u32]) {
  proved require frame_at < size
  claim has_stored(old train, words, size, frame_at, train, lane_count)

  for track in 0..(train.size - frame_at).ceil_div(size) {
    train[track * size + frame_at] = words[track]
  }
}
