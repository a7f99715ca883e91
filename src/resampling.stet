// Changes the rate of a sound, a piece at a time. Each new sample is a weighted sum of the old ones
// around it, and the weights depend on its phase, which is where it falls between two old samples.
import ./rows { Row, add, alternate_runs, lane_count, zeros }
import ./sinc { Sinc }
import ./sound { SampleRate }

pub type Resampler {
  from: SampleRate,
  to: SampleRate,
  sinc: Sinc,
  // Where the first row of new samples falls, and how far it is from each row to the next.
  first_row: Positions,
  step: Positions,
}

// For each lane's new sample: the old one that it follows, its phase, and how far it is past the
// start of that phase, out of `to`.
type Positions { sample: [u32; lane_count], phase: [u32; lane_count], rest: [u32; lane_count] }

pub fn Resampler.new(from: SampleRate, to: SampleRate) -> Resampler {
  sinc = Sinc(from, to)
  var first_row = Positions.all_at(0, to, sinc.phases)
  for k in 0..lane_count {
    position = Positions.all_at(k * from, to, sinc.phases)
    first_row.sample[k] = position.sample[0]
    first_row.phase[k] = position.phase[0]
    first_row.rest[k] = position.rest[0]
  }

  step = Positions.all_at(lane_count * from, to, sinc.phases)
  Resampler { from, to, sinc, first_row, step }
}

// Puts every lane at `distance / to` old samples from the start.
inline fn Positions.all_at(distance: Size, to: SampleRate, phases: Size) -> Positions {
  in_phases = distance % to * phases
  Positions {
    sample: [u32(distance / to); lane_count],
    phase: [u32(in_phases / to); lane_count],
    rest: [u32(in_phases % to); lane_count],
  }
}

// Adds with carries, which needs no division.
inline fn Positions.advance(edit self, step: Positions, to: u32, phases: u32) {
  for k in 0..lane_count {
    rest = @rest[k] + step.rest[k]
    phase = @phase[k] + step.phase[k] + (if rest >= to { 1 } else { 0 })
    @sample[k] = @sample[k] + step.sample[k] + (if phase >= phases { 1 } else { 0 })
    @phase[k] = if phase >= phases { phase - phases } else { phase }
    @rest[k] = if rest >= to { rest - to } else { rest }
  }
}

// Returns the start and the size of the window of old samples that's needed for `row_count` rows of
// new ones, from sample `first` on. Near an end of the sound, some of the window is outside it.
pub fn Resampler.window(self, first: Size, row_count: Size) -> (Int, Size) {
  start = first * @from / @to
  last = (first + row_count * lane_count) * @from / @to
  (start - (@sinc.taps / 2 - 1), last - start + @sinc.taps.round_up(lane_count))
}

// No new sample is larger than this times the largest old one in its window. The extra hundredth
// is far more than rounding can add.
pub fn Resampler.max_gain(self) -> F32 { 1.01 * @sinc.largest_sum() }

// Fills `out` with the new samples from `first` on, given their window.
pub simd fn Resampler.fill(self, window: [F32], first: Size, edit out: [Row]) {
  require window.size >= @window(first, out.size).1

  // Every rise in rate has 32 taps, so that gets a copy of the code with no inner loop.
  if @sinc.taps == 32 {
    @fill_by_taps(32, window, first, edit out)
  } else {
    @fill_by_taps(@sinc.taps, window, first, edit out)
  }
}

inline fn Resampler.fill_by_taps(self, taps: Size, window: [F32], first: Size, edit out: [Row]) {
  (to, phases) = (u32(@to), u32(@sinc.phases))
  weights = @sinc.weights[..]
  (whole_rows, row_count) = (taps / lane_count, taps.ceil_div(lane_count))
  var next = @first_row
  next.advance(Positions.all_at(first * @from % @to, @to, @sinc.phases), to, phases)

  // Single lanes are read faster from memory than from a vector, so positions wait there a turn.
  var waiting = [next; 2]
  for turn, edit new_samples in out {
    next.advance(@step, to, phases)
    waiting[(turn + 1) % 2] = next
    positions = waiting[turn % 2]

    var sums = [zeros; lane_count], leftovers = [zeros; lane_count]
    for lane in 0..lane_count {
      (row_at, start) = (Int(positions.phase[lane]) * row_count, Int(positions.sample[lane]))
      rows = weights[row_at..row_at + row_count]
      samples = window[start..start + row_count * lane_count]
      sums[lane] = running_sums(rows[..whole_rows], samples)
      if row_count > whole_rows { leftovers[lane] = products(rows, samples, whole_rows) }
    }

    fold(edit sums, edit leftovers, 8, taps % lane_count)
    fold(edit sums, edit leftovers, 4, taps % lane_count)
    fold(edit sums, edit leftovers, 2, taps % lane_count)
    fold(edit sums, edit leftovers, 1, taps % lane_count)
    new_samples = sums[0]
  }
}

inline fn products(weights: [Row], samples: [F32], at: Size) -> Row {
  (factors, part) = (weights[at], samples[at * lane_count..at * lane_count + lane_count])
  var row = zeros
  for k in 0..lane_count { row[k] = factors[k] * part[k] }
  row
}

// This and `fold` add in the same order as `math.dot`, so that they round in the same way. That
// keeps 32 running sums and then folds them in half, again and again. At 16, 8 and 4 sums, each
// takes another product if there are enough left, and any last few are added in turn.
inline fn running_sums(weights: [Row], samples: [F32]) -> Row {
  var low = products(weights, samples, 0), high = products(weights, samples, 1)
  for pair in 1..weights.size / 2 {
    add(edit low, products(weights, samples, 2 * pair))
    add(edit high, products(weights, samples, 2 * pair + 1))
  }

  add(edit low, high)
  if weights.size % 2 == 1 { add(edit low, products(weights, samples, weights.size - 1)) }
  low
}

// Halves the running sums of all 16 new samples, so that each has `size` of them and they fill the
// first `size` rows. `leftovers` has each one's last `left` products, an even number, in the same
// layout.
inline fn fold(
  edit sums: [Row; lane_count],
  edit leftovers: [Row; lane_count],
  size: Size,
  left: Size,
) {
  for at in 0..size {
    var folded = alternate_runs(sums[2 * at], sums[2 * at + 1], size, 0)
    add(edit folded, alternate_runs(sums[2 * at], sums[2 * at + 1], size, 1))
    if left > 0 {
      first = alternate_runs(leftovers[2 * at], leftovers[2 * at + 1], size, 0)
      second = alternate_runs(leftovers[2 * at], leftovers[2 * at + 1], size, 1)
      leftovers[at] = first
      if size >= 4 and left & size != 0 {
        add(edit folded, first)
        leftovers[at] = second
      } else if size == 1 and left & 2 != 0 {
        add(edit folded, first)
        add(edit folded, second)
      }
    }

    sums[at] = folded
  }
}
