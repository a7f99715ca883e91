// Runs any number of modulators on a sound, a block at a time. Each group of 16 has a core, and
// another core works out the levels a little ahead of them.
//
// Only the winner's pulses are wanted, so none are kept. The bank keeps a tape of each block, and
// every modulator's sums at the start of each track. From those it can replay any one modulator, on
// all the tracks at once.
part proofs/bank

import parallel
import ./hearing { Filter }
import ./lanes { Group, Sums, are_starts, sums_in_lane }
import ./model { State, final_state, is_train_of, score_of, state_after, sums_after }
import ./modulator { Outcome, Score, run_alone }
import ./pulses { Frame, PulseRate, Source, Train, all_frames, frame_size }
import ./rows { lane_count, zeros }
import ./shaping { Feedback, max_order }
import ./tape { Tape, track_size }

// One group's sums at the start of each of a block's tracks.
type Starts = [Sums; lane_count]

pub type Run {
  // One for each feedback, in order.
  pub readonly scores: List<Score>,
  plan: Plan,
  tapes: List<Tape>,
  runners: List<Runner>,
}

// What's to be run.
type Plan {
  feedbacks: List<Feedback>,
  filter: Filter,
  // Each block has the frames from its bound up to the next.
  bounds: List<Int>,
  block_frames: Size,
  sound: ProofOnly<List<Frame>>,
}
  claim are_bounds(@bounds, @sound.size)

fn Plan.new<S: Source>(
  source: S,
  feedbacks: [Feedback],
  rate: PulseRate,
  block_frames: Size,
) -> Plan {
  claim result.is_for(source.levels(), feedbacks, Filter(rate))

  Plan {
    feedbacks: copy feedbacks,
    filter: Filter(rate),
    bounds: block_bounds(source.frame_count(), block_frames),
    block_frames,
    sound: proof_only(source.levels()),
  }
}

// A larger block has fewer starts to keep, but more levels in memory.
const default_block_frames = 4096

// With fewer, the modulators often wait for the core that feeds them to wake up.
const max_blocks_in_memory = 4

pub fn run_together<S: Source>(
  source: S,
  feedbacks: [Feedback],
  rate: PulseRate,
  block_frames: Size = default_block_frames,
) -> Run {
  require block_frames > 0
  tested claim result.outcomes()
    == feedbacks.map(feedback => { run_alone(all_frames(source), feedback, Filter(rate)) })

  claim if cores_are_faithful() { result.is_exact(source.levels(), feedbacks, Filter(rate)) }

  plan = Plan(source, feedbacks, rate, block_frames)
  Run(run_on_cores(source, plan), plan)
}

// Proofs can't see into `work_through`, so they suppose that this keeps an agenda sound.
// `run_in_any_order` makes the same calls, and is proved to.
pub spec fn cores_are_faithful() -> Bool {
  every run_on_cores(_, plan) returned done { done.is_sound(plan) }
}

fn run_on_cores<S: Source>(source: S, plan: Plan) -> Agenda {
  proved require source.levels() == plan.sound

  parallel.work_through(
    Agenda(plan),
    at_once: plan.feedbacks.size.ceil_div(lane_count) + 1,
    next: agenda => agenda.next(plan),
    run: job => run_job(job, source, plan),
    finish: (agenda, result) => agenda.finish(result, plan),
  )
}

// Each choice says which of the jobs that have started is to finish, or is none to start another.
// Once the choices run out, the oldest job goes first.
fn run_in_any_order<S: Source>(source: S, plan: Plan, choices: [Size?]) -> Agenda {
  proved require source.levels() == plan.sound
  claim result.is_sound(plan)

  var agenda = Agenda(plan), started = List<Job>(), turn: Size = 0
  loop {
    invariant agenda.is_sound(plan) and every at in 0..started.size { started[at].is_sound(plan) }

    choice = choices.get(turn) else some(0)
    turn += 1
    if (choice is none or started.is_empty()) and agenda.next(plan) is some(job) {
      started.push(job)
    } else if started.is_empty() {
      return agenda
    } else {
      job = started.remove((choice else 0) % started.size)
      agenda.finish(run_job(job, source, plan), plan)
    }
  }
}

fn Run.new(take done: Agenda, take plan: Plan) -> Run {
  claim if done.is_sound(plan) { result.is_exact(plan.sound, plan.feedbacks, plan.filter) }

  runners = all_of(take done.runners)
  tapes = all_of(take done.tapes)
  if runners.any(runner => runner.starts.size != tapes.size) { panic("every block was run") }

  var scores = List<Score>()
  for at in 0..plan.feedbacks.size {
    invariant scores.size == at
    invariant if (old done).is_sound(plan) {
      every earlier in 0..at { scores[earlier] == plan.score(earlier) }
    }

    scores.push(runners[at / lane_count].group.score(at % lane_count, plan.filter))
  }

  Run { scores, plan, tapes, runners }
}

fn all_of<T: Owned>(take slots: List<T?>) -> List<T> {
  claim result.size == slots.size
  claim every at in 0..slots.size { identical(slots[at], some(result[at])) }

  var items = List<T>()
  for slot in take slots { items.push(slot else panic("every job has finished")) }
  items
}

// The scores are those that these feedbacks get alone on this sound, and so will the pulses be.
pub spec fn Run.is_exact(self, sound: [Frame], feedbacks: [Feedback], filter: Filter) -> Bool {
  @plan.is_for(sound, feedbacks, filter)
    and @can_replay()
    and @scores.size == feedbacks.size
    and every at in 0..feedbacks.size {
      @scores[at] == score_of(final_state(feedbacks[at], filter, sound))
    }
}

// Returns the pulses that feedback number `at` made.
pub fn Run.pulses(self, at: Size) -> Train {
  require at < @scores.size
  claim if @can_replay() and at < @plan.feedbacks.size {
    is_train_of(@plan.feedbacks[at], @plan.sound, result)
  }

  bounds = @plan.bounds[..]
  var train = List.filled(bounds[bounds.size - 1], u32(0))
  parallel.parts(edit train, bounds, (block, edit part) => @replay_block(at, block, edit part))

  train
}

fn Run.replay_block(self, at: Size, block: Size, edit train: [u32]) {
  require block < @plan.bounds.size - 1
  claim @has_pulses(at, @plan.bounds[block], train)

  kept = @runners[at / lane_count].starts[block]
  starts = starts_of_lane(kept, at % lane_count)
  lanes.replay(@tapes[block], @plan.feedbacks[at], starts, edit train)
  proof if @can_replay() { block_is_exact(self, at, block, starts, train) }
}

// Puts one lane's sums for each track side by side.
fn starts_of_lane(kept: Starts, lane: Size) -> Sums {
  require lane < lane_count
  claim every track in 0..lane_count {
    identical(sums_in_lane(result, track), sums_in_lane(kept[track], lane))
  }

  var starts = [zeros; max_order]
  for track, sums in kept {
    for order in 0..max_order { starts[order][track] = sums[order][lane] }
  }

  starts
}

pub fn Run.outcomes(self) -> List<Outcome> {
  List.filled_by(@scores.size, at => Outcome { pulses: @pulses(at), score: @scores[at] })
}

// Each modulator gives exactly the pulses and the score that it would give alone, in the plain
// loop.
pub proof fn matches_the_plain_loop(
  run: Run,
  sound: [Frame],
  feedbacks: [Feedback],
  filter: Filter,
  at: Size,
) {
  require run.is_exact(sound, feedbacks, filter), at < feedbacks.size
  claim if run_alone(sound, feedbacks[at], filter) returns alone {
    run.scores[at] == alone.score and if run.pulses(at) returns train { train == alone.pulses }
  }
}

// The modulators have to wait for the first block, so blocks start small and grow.
fn block_bounds(frame_count: Size, block_frames: Size) -> List<Int> {
  claim are_bounds(result, frame_count)

  var bounds: List<Int> = [0], end = 0, size = block_frames.ceil_div(16)
  while end < frame_count {
    end = min(end + size, frame_count)
    bounds.push(end)
    size = min(2 * size, block_frames)
  }

  bounds
}

// A group, with its starts for each block that it has run.
type Runner { number: Size, group: Group, starts: List<Starts> }

fn Runner.run(edit self, block: [Frame], plan: Plan) {
  spec is_due = (old self).is_due_for(block, plan)
  claim @number == old @number and @starts.size == old @starts.size + 1
  claim if is_due { @is_sound(plan) }

  var starts: Starts = [[zeros; max_order]; lane_count]
  size = track_size(block.size)
  spec first = plan.bound(@starts.size)
  for track in 0..lane_count {
    invariant if is_due {
      has_run(@group, @number, plan, first + min(track * size, block.size))
        and has_starts(starts, @number, plan, @starts.size, track)
    }

    at = track * size
    if at >= block.size { continue }
    spec before = (@group, starts)
    starts[track] = @group.sums
    frames = block[at..].first_items(size)
    @group.run(frames, plan.filter)
    proof if is_due {
      keeps_a_start(before.0, @number, plan, @starts.size, track, before.1, starts)
      runs_on(before.0, @group, @number, plan, first + at, frames)
    }
  }

  @starts.push(starts)
}

type Job =
  | feed(block: Size, buffer: List<Frame>)
  | score(runner: Runner, levels: Frozen<List<Frame>>)

type Result = fed(block: Size, levels: List<Frame>, tape: Tape) | scored(runner: Runner)

fn run_job<S: Source>(take job: Job, source: S, plan: Plan) -> Result {
  claim if job.is_sound(plan) and source.levels() == plan.sound { result.is_sound(plan) }

  match take job {
    :feed(block, buffer) => {
      var levels = take buffer
      size = plan.bounds[block + 1] - plan.bounds[block]
      levels.grow_to(size, [0; frame_size])
      levels.truncate(size)
      source.fill(plan.bounds[block], edit levels)
      tape = Tape(levels)
      :fed(block, levels, tape)
    }
    :score(runner, levels) => {
      var running = take runner
      running.run(levels.value, plan)
      :scored(running)
    }
  }
}

// Hands out the jobs. They may finish in any order, but each runner takes the blocks in turn.
type Agenda {
  // A runner is missing while a job has it.
  runners: List<Runner?>,
  // For each block: its levels while they're needed, how many runners have yet to run it, its tape.
  levels: List<Frozen<List<Frame>>?>,
  runs_left: List<Size>,
  tapes: List<Tape?>,
  next_to_feed: Size = 0,
  spare_buffers: List<List<Frame>>,
}

fn Agenda.new(plan: Plan) -> Agenda {
  claim result.is_sound(plan)

  block_count = plan.bounds.size - 1
  var runners = List<Runner?>()
  for number in 0..plan.feedbacks.size.ceil_div(lane_count) {
    invariant runners.size == number and are_sound(runners, plan)

    var starts = List<Starts>()
    starts.reserve(block_count)
    group = Group(plan.feedbacks[number * lane_count..].first_items(lane_count))
    runners.push(Runner { number, group, starts })
  }

  Agenda {
    runs_left: List.filled(block_count, runners.size),
    runners,
    levels: List.filled(block_count, none),
    tapes: List.filled(block_count, none),
    spare_buffers: List.filled_by(max_blocks_in_memory, _ => {
      var buffer = List<Frame>()
      buffer.reserve(plan.block_frames)
      buffer
    }),
  }
}

// Scoring comes first, since a run takes as long as a group's jobs do, one after another.
fn Agenda.next(edit self, _plan: Plan) -> Job? {
  claim if (old self).is_sound(_plan) {
    @is_sound(_plan) and if result is some(job) { job.is_sound(_plan) }
  }

  for number in 0..@runners.size {
    if @runners[number] is some(runner) and @levels.get(runner.starts.size) is some(some(levels)) {
      return :score(try @runners[number].take(), levels)
    }
  }

  if @next_to_feed == @levels.size { return none }
  buffer = try @spare_buffers.pop()
  @next_to_feed += 1
  :feed(@next_to_feed - 1, buffer)
}

fn Agenda.finish(edit self, take report: Result, _plan: Plan) {
  claim if (old self).is_sound(_plan) and report.is_sound(_plan) { @is_sound(_plan) }

  match take report {
    :fed(block, levels, tape) => {
      @levels[block] = Frozen.of(levels)
      @tapes[block] = tape
      @release_if_unneeded(block)
    }
    :scored(runner) => {
      (number, block) = (runner.number, runner.starts.size - 1)
      @runners[number] = runner
      @runs_left[block] -= 1
      @release_if_unneeded(block)
    }
  }
}

fn Agenda.release_if_unneeded(edit self, block: Size) {
  if @runs_left[block] == 0 and @levels[block].take() is some(levels) {
    @spare_buffers.push(levels.into_owned())
  }
}
