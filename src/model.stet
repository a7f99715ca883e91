// What a modulator does, in words that claims can use. None of this is built. The plain loop and
// the lanes are each proved to follow it, and so to agree.
import ./hearing { Ear, Filter, Section }
import ./modulator { runaway_drive }
import ./pulses { Frame, frame_size, full_swing }
import ./shaping { Feedback, max_order }

pub type Integrators = [F32; max_order]
pub const at_rest: Integrators = [0.0; max_order]

// One pulse

// The comparator's input. The pulse is on if it's above zero.
pub spec fn drive_of(feedback: Feedback, sums: Integrators, level: F32) -> F32 {
  weights = feedback.weights
  upper = weights[2].mul_add(sums[2], weights[3].mul_add(sums[3], level))
  weights[0].mul_add(sums[0], weights[1].mul_add(sums[1], upper))
}

pub spec fn error_of(feedback: Feedback, sums: Integrators, level: F32) -> F32 {
  level - (if drive_of(feedback, sums, level) > 0.0 { full_swing } else { -full_swing })
}

pub spec fn next_sums(feedback: Feedback, sums: Integrators, level: F32) -> Integrators {
  first = (-feedback.resonance).mul_add(sums[1], sums[0]) + error_of(feedback, sums, level)
  [first, sums[1] + sums[0], sums[2] + sums[1], sums[3] + sums[2]]
}

pub spec fn output_of(section: Section, last: F32, before_last: F32, input: F32) -> F32 {
  section.last.mul_add(last, section.before_last.mul_add(before_last, input))
}

pub spec fn next_ear(filter: Filter, ear: Ear, error: F32) -> Ear {
  first = output_of(filter.sections[0], ear.last[0], ear.before_last[0], error)
  second = output_of(filter.sections[1], ear.last[1], ear.before_last[1], first)
  third = output_of(filter.sections[2], ear.last[2], ear.before_last[2], second)
  Ear { last: [first, second, third], before_last: ear.last }
}

pub spec fn noticed(ear: Ear) -> F32 { ear.last[2] - ear.before_last[2] }

pub spec fn plus_square(energy: F32, heard: F32) -> F32 { heard.mul_add(heard, energy) }

// The first `count` pulses of a frame

pub spec data Playing { sums: Integrators, word: u32 = 0, last_drive: F32 = 0.0 }

pub spec fn play(feedback: Feedback, sums: Integrators, frame: Frame, count: Int) -> Playing {
  require 0 <= count <= frame_size

  if count == 0 { return Playing { sums } }
  before = play(feedback, sums, frame, count - 1)
  level = F32(frame[count - 1])
  drive = drive_of(feedback, before.sums, level)
  Playing {
    sums: next_sums(feedback, before.sums, level),
    word: (before.word <<% 1) | (if drive > 0.0 { 1 } else { 0 }),
    last_drive: drive,
  }
}

pub spec data Listening { ear: Ear, energy: F32 = 0.0 }

pub spec fn listen(
  feedback: Feedback,
  filter: Filter,
  sums: Integrators,
  ear: Ear,
  frame: Frame,
  count: Int,
) -> Listening {
  require 0 <= count <= frame_size

  if count == 0 { return Listening { ear } }
  before = listen(feedback, filter, sums, ear, frame, count - 1)
  error = error_of(feedback, play(feedback, sums, frame, count - 1).sums, F32(frame[count - 1]))
  after = next_ear(filter, before.ear, error)
  Listening { ear: after, energy: plus_square(before.energy, noticed(after)) }
}

// The first `count` frames of a sound

pub spec fn sums_after(feedback: Feedback, frames: [Frame], count: Int) -> Integrators {
  require 0 <= count <= frames.size

  if count == 0 { return at_rest }
  play(feedback, sums_after(feedback, frames, count - 1), frames[count - 1], frame_size).sums
}

pub spec fn word_at(feedback: Feedback, frames: [Frame], at: Int) -> u32 {
  require 0 <= at < frames.size

  play(feedback, sums_after(feedback, frames, at), frames[at], frame_size).word
}

pub spec data State {
  sums: Integrators = at_rest,
  ear: Ear = Ear {},
  total: F64 = 0.0,
  has_run_away: Bool = false,
}

pub spec fn next_state(feedback: Feedback, filter: Filter, state: State, frame: Frame) -> State {
  played = play(feedback, state.sums, frame, frame_size)
  heard = listen(feedback, filter, state.sums, state.ear, frame, frame_size)
  State {
    sums: played.sums,
    ear: heard.ear,
    total: state.total + F64(heard.energy),
    has_run_away: state.has_run_away or not (played.last_drive.abs() <= runaway_drive),
  }
}

pub spec fn state_after(
  feedback: Feedback,
  filter: Filter,
  start: State,
  frames: [Frame],
  count: Int,
) -> State {
  require 0 <= count <= frames.size

  if count == 0 { return start }
  before = state_after(feedback, filter, start, frames, count - 1)
  next_state(feedback, filter, before, frames[count - 1])
}

// A whole sound

pub spec fn final_state(feedback: Feedback, filter: Filter, frames: [Frame]) -> State {
  state_after(feedback, filter, State {}, frames, frames.size)
}

pub spec fn score_of(state: State) -> F64 {
  if state.has_run_away { F64.infinity() } else { state.total }
}

pub spec fn is_train_of(feedback: Feedback, frames: [Frame], train: [u32]) -> Bool {
  train.size == frames.size
    and every at in 0..frames.size { train[at] == word_at(feedback, frames, at) }
}

// Thresholding has no feedback, so its drive is the level itself, as long as its integrators don't
// overflow. They can't: each stops growing once what's added to it is too small to round up.
pub proof fn thresholding_never_runs_away(filter: Filter, frames: [Frame]) {
  claim not final_state(Feedback {}, filter, frames).has_run_away

  stays_in_control(filter, frames, frames.size)
}

// These are 2 to the powers of 41, 66, 91 and 116.
spec fn is_bounded(sums: Integrators) -> Bool {
  sums[0].abs() <= 2.1990233e12
    and sums[1].abs() <= 7.3786976e19
    and sums[2].abs() <= 2.4758801e27
    and sums[3].abs() <= 8.307675e34
}

proof fn stays_in_control(filter: Filter, frames: [Frame], count: Int) {
  require 0 <= count <= frames.size

  spec state = state_after(Feedback {}, filter, State {}, frames, count)
  claim is_bounded(state.sums) and not state.has_run_away

  if count > 0 {
    stays_in_control(filter, frames, count - 1)
    before = state_after(Feedback {}, filter, State {}, frames, count - 1)
    frame_stays_in_control(before.sums, frames[count - 1], frame_size)
  }
}

proof fn frame_stays_in_control(sums: Integrators, frame: Frame, count: Int) {
  require is_bounded(sums), 0 <= count <= frame_size

  spec played = play(Feedback {}, sums, frame, count)
  claim is_bounded(played.sums) and played.last_drive.abs() <= full_swing

  if count > 0 {
    frame_stays_in_control(sums, frame, count - 1)
    pulse_stays_in_control(play(Feedback {}, sums, frame, count - 1).sums, F32(frame[count - 1]))
  }
}

proof fn pulse_stays_in_control(sums: Integrators, level: F32) {
  require is_bounded(sums), level.abs() <= full_swing
  claim drive_of(Feedback {}, sums, level) == level
  claim is_bounded(next_sums(Feedback {}, sums, level))

  prove error_of(Feedback {}, sums, level).abs() <= 65_536.0
  prove (-F32(0)).mul_add(sums[1], sums[0]) == sums[0]
}
