// How one lane of the vectors stands for a modulator of model.stet.
part of lanes

spec fn Feedbacks.in_lane(self, k: Int) -> Feedback {
  require 0 <= k < lane_count

  Feedback { weights: sums_in_lane(@weights, k), resonance: -@minus_resonance[k] }
}

pub spec fn sums_in_lane(sums: Sums, k: Int) -> Integrators {
  require 0 <= k < lane_count

  [sums[0][k], sums[1][k], sums[2][k], sums[3][k]]
}

// One lane of the hearing filter's pipeline.
spec data Pipeline { error: F32, stages: Ear, energy: F32 }

spec fn Ears.in_lane(self, k: Int) -> Pipeline {
  require 0 <= k < lane_count

  last = [@last[0][k], @last[1][k], @last[2][k]]
  before_last = [@before_last[0][k], @before_last[1][k], @before_last[2][k]]
  Pipeline { error: @error[k], stages: Ear { last, before_last }, energy: @energy[k] }
}

spec fn Pipeline.step(self, filter: Filter, error: F32) -> Pipeline {
  (last, before_last) = (@stages.last, @stages.before_last)
  outputs = [
    model.output_of(filter.sections[0], last[0], before_last[0], @error),
    model.output_of(filter.sections[1], last[1], before_last[1], last[0]),
    model.output_of(filter.sections[2], last[2], before_last[2], last[1]),
  ]

  Pipeline {
    error,
    stages: Ear { last: outputs, before_last: last },
    energy: model.plus_square(@energy, model.noticed(@stages)),
  }
}

spec fn Pipeline.idle(self, filter: Filter) -> Pipeline { @step(filter, @error) }

// The plain filter's memory, once each stage has caught up with the latest error.
spec fn Pipeline.settled(self, filter: Filter) -> Ear {
  first = @idle(filter)
  second = first.idle(filter)
  third = second.idle(filter)
  Ear {
    last: [first.stages.last[0], second.stages.last[1], third.stages.last[2]],
    before_last: [
      first.stages.before_last[0],
      second.stages.before_last[1],
      third.stages.before_last[2],
    ],
  }
}

// What's heard of the errors that are still in the pipeline, from the oldest.
spec fn Pipeline.pending(self, filter: Filter) -> [F32; hearing_delay] {
  first = @idle(filter)
  second = first.idle(filter)
  third = second.idle(filter)
  [
    model.noticed(@stages),
    model.noticed(first.stages),
    model.noticed(second.stages),
    model.noticed(third.stages),
  ]
}

spec fn plus_squares(energy: F32, heard: [F32; hearing_delay], from: Int, to: Int) -> F32 {
  var sum = energy
  if from <= 0 < to { sum = model.plus_square(sum, heard[0]) }
  if from <= 1 < to { sum = model.plus_square(sum, heard[1]) }
  if from <= 2 < to { sum = model.plus_square(sum, heard[2]) }
  if from <= 3 < to { sum = model.plus_square(sum, heard[3]) }
  sum
}

// A step of the pipeline is a step of the plain filter, whose output joins the end of the queue.
proof fn delays_the_filter(pipeline: Pipeline, filter: Filter, error: F32) {
  spec next = pipeline.step(filter, error)
  spec was = pipeline.pending(filter)
  spec heard = model.noticed(next.settled(filter))
  claim identical(next.settled(filter), model.next_ear(filter, pipeline.settled(filter), error))
  claim identical(next.pending(filter), [was[1], was[2], was[3], heard])
  claim identical(next.energy, model.plus_square(pipeline.energy, was[0]))
}

// One lane of a group.
spec data Lane { sums: Integrators, pipeline: Pipeline, total: F64 }

spec fn lane_of(sums: Sums, ears: Ears, totals: Totals, k: Int) -> Lane {
  require 0 <= k < lane_count

  Lane { sums: sums_in_lane(sums, k), pipeline: ears.in_lane(k), total: totals[k] }
}

// Between frames.
spec fn Lane.state(self, filter: Filter, penalty: F32) -> State {
  opaque

  claim identical(result.sums, @sums) and result.has_run_away == (penalty != 0.0)

  energy = plus_squares(@pipeline.energy, @pipeline.pending(filter), 0, hearing_delay)
  State {
    sums: @sums,
    ear: @pipeline.settled(filter),
    total: @total + F64(energy),
    has_run_away: penalty != 0.0,
  }
}

spec fn Lane.step(self, feedback: Feedback, filter: Filter, level: F32, at: Int) -> Lane {
  sums = model.next_sums(feedback, @sums, level)
  pipeline = @pipeline.step(filter, model.error_of(feedback, @sums, level))
  if at != hearing_delay - 1 { return Lane { sums, pipeline, total: @total } }
  Lane {
    sums,
    pipeline: Pipeline { ..pipeline, energy: 0.0 },
    total: @total + F64(pipeline.energy),
  }
}

// The lane is `count` pulses into a frame that it began in `start`. For the first few, some of the
// errors in the pipeline still belong to the frame before.
spec fn Lane.is_partway(
  self,
  feedback: Feedback,
  filter: Filter,
  start: State,
  frame: Frame,
  count: Int,
  drive: F32,
) -> Bool {
  opaque

  require 0 <= count <= frame_size

  played = model.play(feedback, start.sums, frame, count)
  listened = model.listen(feedback, filter, start.sums, start.ear, frame, count)
  (pending, late) = (@pipeline.pending(filter), hearing_delay - count)
  identical(@sums, played.sums)
    and identical(drive, played.last_drive)
    and identical(@pipeline.settled(filter), listened.ear)
    and if late > 0 {
      identical(@total + F64(plus_squares(@pipeline.energy, pending, 0, late)), start.total)
        and identical(plus_squares(0.0, pending, late, hearing_delay), listened.energy)
    } else {
      identical(@total, start.total)
        and identical(plus_squares(@pipeline.energy, pending, 0, hearing_delay), listened.energy)
    }
}

proof fn begins_frame(lane: Lane, penalty: F32, feedback: Feedback, filter: Filter, frame: Frame) {
  claim lane.is_partway(feedback, filter, lane.state(filter, penalty), frame, 0, 0.0)
}

proof fn keeps_pace(
  lane: Lane,
  feedback: Feedback,
  filter: Filter,
  start: State,
  frame: Frame,
  at: Int,
  drive: F32,
) {
  require 0 <= at < frame_size, lane.is_partway(feedback, filter, start, frame, at, drive)

  spec level = F32(frame[at])
  claim lane.step(feedback, filter, level, at)
    .is_partway(feedback, filter, start, frame, at + 1, model.drive_of(feedback, lane.sums, level))

  // The rest is keeping track of which frame each error belongs to.
  delays_the_filter(lane.pipeline, filter, model.error_of(feedback, lane.sums, level))
}

proof fn starts_at_rest(filter: Filter) {
  spec pipeline = Pipeline { error: 0.0, stages: Ear {}, energy: 0.0 }
  claim identical(Lane { sums: model.at_rest, pipeline, total: 0.0 }.state(filter, 0.0), State {})

  energy = plus_squares(0.0, [0.0; hearing_delay], 0, hearing_delay)
  prove identical(0.0 + F64(energy), 0.0)
}

proof fn error_is_chosen(feedback: Feedback, sums: Integrators, level: F32) {
  spec is_on = model.drive_of(feedback, sums, level) > 0.0
  spec error = model.error_of(feedback, sums, level)
  claim identical(error, if is_on { level - full_swing } else { level + full_swing })

  prove identical(level - -full_swing, level + full_swing)
}

spec fn Pipeline.idled(self, filter: Filter, count: Int) -> Pipeline {
  if count <= 0 { self } else { @idled(filter, count - 1).idle(filter) }
}

proof fn drains(lane: Lane, filter: Filter, penalty: F32) {
  spec energy = lane.pipeline.idled(filter, hearing_delay).energy
  claim identical(lane.state(filter, penalty).total, lane.total + F64(energy))
}

// All 16 lanes

spec fn Inputs.has_errors_at(self, at: Int) -> Bool {
  require 0 <= at < frame_size

  identical(@errors_if_on[at], @levels[at] - full_swing)
    and identical(@errors_if_off[at], @levels[at] + full_swing)
}

spec fn Inputs.are_for(self, frame: Frame) -> Bool {
  every at in 0..frame_size {
    identical(@levels[at], F32(frame[at])) and @has_errors_at(at)
  }
}

spec fn are_penalties(row: Row) -> Bool {
  every k in 0..lane_count { row[k] == 0.0 or row[k] == F32.infinity() }
}

spec fn are_penalized(before: Row, drive: Row, after: Row) -> Bool {
  every k in 0..lane_count {
    identical(after[k], if drive[k].abs() <= runaway_drive { before[k] } else { F32.infinity() })
  }
}

spec data Lanes { sums: Sums, ears: Ears, totals: Totals }

spec fn Lanes.lane(self, k: Int) -> Lane {
  require 0 <= k < lane_count

  lane_of(@sums, @ears, @totals, k)
}

// Each lane has taken one step from `before`, with this drive.
spec fn Lanes.follow(
  self,
  before: Lanes,
  feedbacks: Feedbacks,
  filter: Filter,
  level: F32,
  at: Int,
  drive: Row,
) -> Bool {
  opaque

  every k in 0..lane_count {
    identical(@lane(k), before.lane(k).step(feedbacks.in_lane(k), filter, level, at))
      and identical(drive[k], model.drive_of(feedbacks.in_lane(k), before.lane(k).sums, level))
  }
}

// A group as it was when a call began, and what it was given to run.
spec data Course { group: Group, filter: Filter, frames: List<Frame> }

spec fn Course.state(self, k: Int, turn: Int) -> State {
  require 0 <= k < lane_count, 0 <= turn <= @frames.size

  state_after(@group.feedback(k), @filter, @group.state(k, @filter), @frames, turn)
}

spec fn Course.is_between_frames(self, lanes: Lanes, penalties: Row, turn: Int) -> Bool {
  require 0 <= turn <= @frames.size

  are_penalties(penalties) and every k in 0..lane_count {
    identical(lanes.lane(k).state(@filter, penalties[k]), @state(k, turn))
  }
}

spec fn Course.is_partway(self, lanes: Lanes, drive: Row, turn: Int, count: Int) -> Bool {
  opaque

  require 0 <= turn < @frames.size, 0 <= count <= frame_size

  every k in 0..lane_count {
    lanes.lane(k)
      .is_partway(@group.feedback(k), @filter, @state(k, turn), @frames[turn], count, drive[k])
  }
}

proof fn all_begin_frame(course: Course, lanes: Lanes, penalties: Row, turn: Int) {
  require 0 <= turn < course.frames.size, course.is_between_frames(lanes, penalties, turn)

  spec frame = course.frames[turn]
  claim course.is_partway(lanes, zeros, turn, 0)

  prove every k in 0..lane_count {
    lanes.lane(k).is_partway(
      course.group.feedback(k),
      course.filter,
      course.state(k, turn),
      frame,
      0,
      zeros[k],
    )
  } by {
    begins_frame(lanes.lane(k), penalties[k], course.group.feedback(k), course.filter, frame)
  }
}

proof fn all_keep_pace(
  course: Course,
  before: Lanes,
  last_drive: Row,
  after: Lanes,
  drive: Row,
  turn: Int,
  at: Int,
) {
  require 0 <= turn < course.frames.size, 0 <= at < frame_size

  spec frame = course.frames[turn]

  require course.is_partway(before, last_drive, turn, at)
  require after.follow(before, course.group.feedbacks, course.filter, F32(frame[at]), at, drive)

  claim course.is_partway(after, drive, turn, at + 1)

  prove every k in 0..lane_count {
    after.lane(k).is_partway(
      course.group.feedback(k),
      course.filter,
      course.state(k, turn),
      frame,
      at + 1,
      drive[k],
    )
  } by {
    keeps_pace(
      before.lane(k),
      course.group.feedback(k),
      course.filter,
      course.state(k, turn),
      frame,
      at,
      last_drive[k],
    )
  }
}

proof fn all_end_frame(
  course: Course,
  start: Lanes,
  earlier: Row,
  lanes: Lanes,
  drive: Row,
  penalties: Row,
  turn: Int,
) {
  require 0 <= turn < course.frames.size, course.is_between_frames(start, earlier, turn)
  require course.is_partway(lanes, drive, turn, frame_size),
    are_penalized(earlier, drive, penalties)
  claim course.is_between_frames(lanes, penalties, turn + 1)
}
