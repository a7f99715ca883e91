// What it means for the bank's parts to be sound: each holds what its place in the plan says.
part of bank

spec fn are_bounds(bounds: [Int], end: Int) -> Bool {
  bounds.size > 0
    and bounds[0] == 0
    and bounds[bounds.size - 1] == end
    and every at in 0..bounds.size {
      0 <= bounds[at] <= end and (at == 0 or bounds[at - 1] <= bounds[at])
    }
}

spec fn Plan.is_for(self, sound: [Frame], feedbacks: [Feedback], filter: Filter) -> Bool {
  @sound == sound and identical(@feedbacks, feedbacks) and identical(@filter, filter)
}

spec fn Plan.block_count(self) -> Int { @bounds.size - 1 }

spec fn Plan.bound(self, block: Int) -> Int {
  claim 0 <= result <= @sound.size

  @bounds.get(block) else 0
}

spec fn Plan.has_block(self, block: Int, frames: [Frame]) -> Bool {
  0 <= block < @block_count() and frames == @sound[@bounds[block]..@bounds[block + 1]]
}

spec fn Plan.score(self, at: Int) -> F64 {
  require 0 <= at < @feedbacks.size

  score_of(final_state(@feedbacks[at], @filter, @sound))
}

// Groups

// Group `number` has run the sound's first `count` frames.
spec fn has_run(group: Group, number: Size, plan: Plan, count: Int) -> Bool {
  opaque

  0 <= count <= plan.sound.size and every k in 0..lane_count {
    if plan.feedbacks.get(number * lane_count + k) is some(feedback) {
      identical(group.feedback(k), feedback)
        and identical(
          group.state(k, plan.filter),
          state_after(feedback, plan.filter, State {}, plan.sound, count),
        )
    }
  }
}

// These are the group's sums at the start of the block's first `count` tracks.
spec fn has_starts(starts: Starts, number: Size, plan: Plan, block: Int, count: Int) -> Bool {
  (first, end) = (plan.bound(block), plan.bound(block + 1))
  every track in 0..min(count, lane_count) {
    at = first + track * (end - first).ceil_div(lane_count)
    if at < end { has_sums(starts[track], number, plan, at) }
  }
}

spec fn has_sums(sums: Sums, number: Size, plan: Plan, at: Int) -> Bool {
  opaque

  0 <= at <= plan.sound.size and every k in 0..lane_count {
    if plan.feedbacks.get(number * lane_count + k) is some(feedback) {
      identical(sums_in_lane(sums, k), sums_after(feedback, plan.sound, at))
    }
  }
}

proof fn state_has_the_sums(feedback: Feedback, filter: Filter, sound: [Frame], count: Int) {
  require 0 <= count <= sound.size
  claim identical(
    state_after(feedback, filter, State {}, sound, count).sums,
    sums_after(feedback, sound, count),
  )

  if count > 0 { state_has_the_sums(feedback, filter, sound, count - 1) }
}

proof fn keeps_a_start(
  group: Group,
  number: Size,
  plan: Plan,
  block: Int,
  track: Int,
  before: Starts,
  after: Starts,
) {
  spec at =
    plan.bound(block) + track * (plan.bound(block + 1) - plan.bound(block)).ceil_div(lane_count)

  require 0 <= track < lane_count,
    has_run(group, number, plan, at),
    has_starts(before, number, plan, block, track)
  require identical(after[track], group.sums),
    every done in 0..track { identical(after[done], before[done]) }

  claim has_starts(after, number, plan, block, track + 1)

  prove every k in 0..lane_count {
    if plan.feedbacks.get(number * lane_count + k) is some(feedback) {
      identical(sums_in_lane(group.sums, k), sums_after(feedback, plan.sound, at))
    }
  } by {
    if plan.feedbacks.get(number * lane_count + k) is some(feedback) {
      state_has_the_sums(feedback, plan.filter, plan.sound, at)
    }
  }
}

// Running a sound in two parts is the same as running it whole.
proof fn parts_join(
  feedback: Feedback,
  filter: Filter,
  sound: [Frame],
  first: Int,
  part: [Frame],
  count: Int,
) {
  require 0 <= first, first + part.size <= sound.size, 0 <= count <= part.size
  require part == sound[first..first + part.size]

  spec start = state_after(feedback, filter, State {}, sound, first)
  claim identical(
    state_after(feedback, filter, start, part, count),
    state_after(feedback, filter, State {}, sound, first + count),
  )

  if count > 0 { parts_join(feedback, filter, sound, first, part, count - 1) }
}

proof fn runs_on(
  before: Group,
  after: Group,
  number: Size,
  plan: Plan,
  first: Int,
  frames: [Frame],
) {
  require has_run(before, number, plan, first), 0 <= first, first + frames.size <= plan.sound.size
  require frames == plan.sound[first..first + frames.size]
  require every k in 0..lane_count {
    spec start = before.state(k, plan.filter)
    identical(after.feedback(k), before.feedback(k))
      and identical(
        after.state(k, plan.filter),
        state_after(after.feedback(k), plan.filter, start, frames, frames.size),
      )
  }

  claim has_run(after, number, plan, first + frames.size)

  prove every k in 0..lane_count {
    if plan.feedbacks.get(number * lane_count + k) is some(feedback) {
      identical(after.feedback(k), feedback)
        and identical(
          after.state(k, plan.filter),
          state_after(feedback, plan.filter, State {}, plan.sound, first + frames.size),
        )
    }
  } by {
    parts_join(before.feedback(k), plan.filter, plan.sound, first, frames, frames.size)
  }
}

// Jobs

spec fn Runner.is_sound(self, plan: Plan) -> Bool {
  @starts.size <= plan.block_count()
    and has_run(@group, @number, plan, plan.bound(@starts.size))
    and every block in 0..@starts.size {
      has_starts(@starts[block], @number, plan, block, lane_count)
    }
}

spec fn Runner.is_due_for(self, block: [Frame], plan: Plan) -> Bool {
  @is_sound(plan) and plan.has_block(@starts.size, block)
}

spec fn Job.is_sound(self, plan: Plan) -> Bool {
  match self {
    :feed(_, _) => true
    :score(runner, levels) => runner.is_due_for(levels.value, plan)
  }
}

spec fn Result.is_sound(self, plan: Plan) -> Bool {
  match self {
    :fed(block, levels, tape) => plan.has_block(block, levels) and tape.frames == levels
    :scored(runner) => runner.is_sound(plan)
  }
}

spec fn are_sound(runners: [Runner?], plan: Plan) -> Bool {
  every number in 0..runners.size {
    if runners[number] is some(runner) { runner.number == number and runner.is_sound(plan) }
  }
}

spec fn Agenda.is_sound(self, plan: Plan) -> Bool {
  @runners.size == plan.feedbacks.size.ceil_div(lane_count)
    and are_sound(@runners, plan)
    and @levels.size == plan.block_count()
    and @tapes.size == plan.block_count()
    and (every block in 0..@levels.size {
      if @levels[block] is some(levels) { plan.has_block(block, levels.value) }
    })
    and every block in 0..@tapes.size {
      if @tapes[block] is some(tape) { plan.has_block(block, tape.frames) }
    }
}

// A finished run

spec fn Run.can_replay(self) -> Bool {
  @runners.size == @plan.feedbacks.size.ceil_div(lane_count)
    and @tapes.size == @plan.block_count()
    and (every block in 0..@tapes.size { @plan.has_block(block, @tapes[block].frames) })
    and every number in 0..@runners.size {
      runner = @runners[number]
      runner.number == number
        and runner.is_sound(@plan)
        and runner.starts.size == @plan.block_count()
    }
}

// These are the pulses of feedback number `at`, from frame `first` on.
spec fn Run.has_pulses(self, at: Int, first: Int, train: [u32]) -> Bool {
  if @can_replay() and 0 <= at < @plan.feedbacks.size {
    0 <= first and first + train.size <= @plan.sound.size and every done in 0..train.size {
      train[done] == model.word_at(@plan.feedbacks[at], @plan.sound, first + done)
    }
  }
}

proof fn block_is_exact(run: Run, at: Int, block: Int, starts: Sums, train: [u32]) {
  spec plan = run.plan

  require run.can_replay(), 0 <= at < plan.feedbacks.size, 0 <= block < plan.block_count()

  spec kept = run.runners[at / lane_count].starts[block]

  require every track in 0..lane_count {
    identical(sums_in_lane(starts, track), sums_in_lane(kept[track], at % lane_count))
  }

  require lanes.is_replay(plan.feedbacks[at], starts, run.tapes[block].frames, train)

  claim run.has_pulses(at, plan.bounds[block], train)

  (first, end, number) =
    (plan.bounds[block], plan.bounds[block + 1], run.runners[at / lane_count].number)
  prove has_starts(kept, number, plan, block, lane_count)

  lanes.replay_is_exact(plan.feedbacks[at], plan.sound, first, end, starts, train)
}
