// Runs any number of modulators on a sound, a block at a time. Each group of 16 has a core, and
// another core works out the levels a little ahead of them.
//
// Only the winner's pulses are wanted, so none are kept. The bank keeps a tape of each block, and
// every modulator's sums at the start of each track. From those it can replay any one modulator, on
// all the tracks at once.
import parallel
import ./hearing { Filter }
import ./lanes { Group, Sums }
import ./modulator { Outcome, Score, run_alone }
import ./pulses { Frame, PulseRate, Source, Train, all_frames, frame_size }
import ./rows { lane_count, zeros }
import ./shaping { Feedback, max_order }
import ./tape { Tape, track_size }

// One group's sums at the start of each of a block's tracks.
type Starts = [Sums; lane_count]

pub type Run {
  // One for each feedback, in order.
  pub readonly scores: List<Score>,
  feedbacks: List<Feedback>,
  // Each block has the frames from its bound up to the next.
  bounds: List<Int>,
  tapes: List<Tape>,
  runners: List<Runner>,
}

// A larger block has fewer starts to keep, but more levels in memory.
const default_block_frames = 4096

// With fewer, the modulators often wait for the core that feeds them to wake up.
const max_blocks_in_memory = 4

pub fn run_together<S: Source>(
  source: S,
  feedbacks: [Feedback],
  rate: PulseRate,
  block_frames: Size = default_block_frames,
) -> Run {
  require block_frames > 0
  tested claim result.outcomes()
    == feedbacks.map(feedback => { run_alone(all_frames(source), feedback, Filter(rate)) })

  filter = Filter(rate)
  bounds = block_bounds(source.frame_count(), block_frames)
  done = parallel.work_through(
    Agenda(feedbacks, bounds.size - 1, block_frames),
    at_once: feedbacks.size.ceil_div(lane_count) + 1,
    next: agenda => agenda.next(),
    run: job => run_job(job, source, bounds, filter),
    finish: (agenda, result) => agenda.finish(result),
  )

  Run(done, feedbacks, bounds, filter)
}

fn Run.new(
  take done: Agenda,
  feedbacks: [Feedback],
  take bounds: List<Int>,
  filter: Filter,
) -> Run {
  var runners = List<Runner>(), tapes = List<Tape>()
  for runner in take done.runners { runners.push(runner else panic("every job has finished")) }
  for tape in take done.tapes { tapes.push(tape else panic("every block was fed")) }
  scores = List.filled_by(feedbacks.size, at => {
    runners[at / lane_count].group.score(at % lane_count, filter)
  })

  Run { scores, feedbacks: copy feedbacks, bounds, tapes, runners }
}

// Returns the pulses that feedback number `at` made.
pub fn Run.pulses(self, at: Size) -> Train {
  var train = List.filled(@bounds[@bounds.size - 1], u32(0))
  parallel.parts(edit train, @bounds, (block, edit part) => {
    var starts = [zeros; max_order]
    for track, sums in @runners[at / lane_count].starts[block] {
      for order in 0..max_order { starts[order][track] = sums[order][at % lane_count] }
    }

    lanes.replay(@tapes[block], @feedbacks[at], starts, edit part)
  })

  train
}

pub fn Run.outcomes(self) -> List<Outcome> {
  List.filled_by(@scores.size, at => Outcome { pulses: @pulses(at), score: @scores[at] })
}

// The modulators have to wait for the first block, so blocks start small and grow.
fn block_bounds(frame_count: Size, block_frames: Size) -> List<Int> {
  var bounds: List<Int> = [0], end = 0, size = block_frames.ceil_div(16)
  while end < frame_count {
    end = min(end + size, frame_count)
    bounds.push(end)
    size = min(2 * size, block_frames)
  }

  bounds
}

// A group, with its starts for each block that it has run.
type Runner { number: Size, group: Group, starts: List<Starts> }

fn Runner.run(edit self, block: [Frame], filter: Filter) {
  var starts: Starts = [[zeros; max_order]; lane_count]
  size = track_size(block.size)
  for first in 0..block.size by size {
    starts[first / size] = @group.sums
    @group.run(block[first..].first_items(size), filter)
  }

  @starts.push(starts)
}

type Job =
  | feed(block: Size, buffer: List<Frame>)
  | score(runner: Runner, levels: Frozen<List<Frame>>)

type Result = fed(block: Size, levels: List<Frame>, tape: Tape) | scored(runner: Runner)

fn run_job<S: Source>(take job: Job, source: S, bounds: [Int], filter: Filter) -> Result {
  match take job {
    :feed(block, buffer) => {
      var levels = take buffer
      size = bounds[block + 1] - bounds[block]
      levels.grow_to(size, [0; frame_size])
      levels.truncate(size)
      source.fill(bounds[block], edit levels)
      tape = Tape(levels)
      :fed(block, levels, tape)
    }
    :score(runner, levels) => {
      var running = take runner
      running.run(levels.value, filter)
      :scored(running)
    }
  }
}

// Hands out the jobs. They may finish in any order, but each runner takes the blocks in turn.
type Agenda {
  // A runner is missing while a job has it.
  runners: List<Runner?>,
  // For each block: its levels while they're needed, how many runners have yet to run it, its tape.
  levels: List<Frozen<List<Frame>>?>,
  runs_left: List<Size>,
  tapes: List<Tape?>,
  next_to_feed: Size = 0,
  spare_buffers: List<List<Frame>>,
}

fn Agenda.new(feedbacks: [Feedback], block_count: Size, block_frames: Size) -> Agenda {
  var runners = List<Runner?>()
  for part in feedbacks.chunks(lane_count) {
    var starts = List<Starts>()
    starts.reserve(block_count)
    runners.push(Runner { number: runners.size, group: Group(part), starts })
  }

  Agenda {
    runs_left: List.filled(block_count, runners.size),
    runners,
    levels: List.filled(block_count, none),
    tapes: List.filled(block_count, none),
    spare_buffers: List.filled_by(max_blocks_in_memory, _ => {
      var buffer = List<Frame>()
      buffer.reserve(block_frames)
      buffer
    }),
  }
}

// Scoring comes first, since a run takes as long as a group's jobs do, one after another.
fn Agenda.next(edit self) -> Job? {
  for edit waiting in @runners {
    if waiting is some(runner) and @levels.get(runner.starts.size) is some(some(levels)) {
      return :score(try waiting.take(), levels)
    }
  }

  if @next_to_feed == @levels.size { return none }
  buffer = try @spare_buffers.pop()
  @next_to_feed += 1
  :feed(@next_to_feed - 1, buffer)
}

fn Agenda.finish(edit self, take result: Result) {
  match take result {
    :fed(block, levels, tape) => {
      @levels[block] = Frozen.of(levels)
      @tapes[block] = tape
      @release_if_unneeded(block)
    }
    :scored(runner) => {
      (number, block) = (runner.number, runner.starts.size - 1)
      @runners[number] = runner
      @runs_left[block] -= 1
      @release_if_unneeded(block)
    }
  }
}

fn Agenda.release_if_unneeded(edit self, block: Size) {
  if @runs_left[block] == 0 and @levels[block].take() is some(levels) {
    @spare_buffers.push(levels.into_owned())
  }
}
