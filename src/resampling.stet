// Changes the rate of a sound, a piece at a time. Each new sample is a weighted sum of the old ones
// around it, and the weights depend on its phase, which is where it falls between two old samples.
part proofs/resampling, proofs/gain

import ./rows { Row, add, alternate_runs, lane_count, run_item, zeros }
import ./sinc { Sinc, is_row_of }
import ./sound { SampleRate }
import ./sound_model as model { Rates, sample_at }

pub type Resampler {
  from: SampleRate,
  to: SampleRate,
  sinc: Sinc,
  // Where the first row of new samples falls, and how far it is from each row to the next.
  first_row: Positions,
  step: Positions,
}
  claim @sinc.rates == Rates { from: @from, to: @to }
  claim @first_row.are_at(0, @from, @to, @sinc.phases)
  claim @step.are_at(lane_count * @from, 0, @to, @sinc.phases)

pub spec fn Resampler.rates(self) -> Rates { Rates { from: @from, to: @to } }

// For each lane's new sample: the old one that it follows, its phase, and how far it is past the
// start of that phase, out of `to`.
type Positions { sample: [u32; lane_count], phase: [u32; lane_count], rest: [u32; lane_count] }

type Rows = [Row; lane_count]

pub fn Resampler.new(from: SampleRate, to: SampleRate) -> Resampler {
  claim result.rates() == Rates { from, to }

  sinc = Sinc(from, to)
  var first_row = Positions.all_at(0, to, sinc.phases)
  for k in 0..lane_count {
    invariant every lane in 0..k { first_row.is_at(lane, lane * from, to, sinc.phases) }

    position = Positions.all_at(k * from, to, sinc.phases)
    first_row.sample[k] = position.sample[0]
    first_row.phase[k] = position.phase[0]
    first_row.rest[k] = position.rest[0]
  }

  step = Positions.all_at(lane_count * from, to, sinc.phases)
  Resampler { from, to, sinc, first_row, step }
}

// Puts every lane at `distance / to` old samples from the start.
inline fn Positions.all_at(distance: Size, to: SampleRate, phases: Size) -> Positions {
  proved require phases > 0
  claim result.are_at(distance, 0, to, phases)

  in_phases = distance % to * phases
  Positions {
    sample: [u32(distance / to); lane_count],
    phase: [u32(in_phases / to); lane_count],
    rest: [u32(in_phases % to); lane_count],
  }
}

// Adds with carries, which needs no division.
inline fn Positions.advance(edit self, step: Positions, to: u32, phases: u32) {
  claim every k in 0..lane_count {
    @lane(k) == (old self).lane(k).plus(step.lane(k), to, phases)
  }

  for k in 0..lane_count {
    rest = @rest[k] + step.rest[k]
    phase = @phase[k] + step.phase[k] + (if rest >= to { 1 } else { 0 })
    @sample[k] = @sample[k] + step.sample[k] + (if phase >= phases { 1 } else { 0 })
    @phase[k] = if phase >= phases { phase - phases } else { phase }
    @rest[k] = if rest >= to { rest - to } else { rest }
  }
}

// Returns the start and the size of the window of old samples that's needed for `row_count` rows of
// new ones, from sample `first` on. Near an end of the sound, some of the window is outside it.
pub fn Resampler.window(self, first: Size, row_count: Size) -> (Int, Size) {
  spec rates = @rates()
  claim result.0 == rates.position(first) - (rates.reach() - 1)
  claim result.0 + result.1 > rates.position(first + row_count * lane_count) + rates.reach()

  start = first * @from / @to
  last = (first + row_count * lane_count) * @from / @to
  (start - (@sinc.taps / 2 - 1), last - start + @sinc.taps.round_up(lane_count))
}

// A guess at how much larger a new sample can be than the largest old one in its window. The extra
// hundredth is far more than rounding can add.
fn Resampler.max_gain(self) -> F32 { 1.01 * @sinc.largest_sum() }

// Returns a level such that old samples up to it can't make a new one that's over `limit`. The
// guess is tried on every phase, so a wrong one gives none.
pub fn Resampler.quiet_level(self, limit: F32) -> F32? {
  claim if result is some(level) { level >= 0.0 and keeps_under(@rates(), level, limit) }

  level = limit / @max_gain()
  if level >= 0.0 and @stays_under(level, limit) { level } else { none }
}

fn Resampler.stays_under(self, level: F32, limit: F32) -> Bool {
  claim if result { keeps_under(@rates(), level, limit) }

  // Only the first of these is needed, but the prover doesn't know that rounding is symmetric.
  weights = @sinc.weights.map(row => magnitudes(row))
  @worst_cases_fit(weights, level, limit) and @worst_cases_fit(weights, -level, limit)
}

// Works out each phase's worst case, where every product has the sign of `level`.
simd fn Resampler.worst_cases_fit(self, weights: [Row], level: F32, limit: F32) -> Bool {
  proved require weights.size == @sinc.weights.size
  proved require every at in 0..weights.size { are_magnitudes(weights[at], @sinc.weights[at]) }
  claim if result { first_fit(@rates(), level, limit, @sinc.phases) }

  window = List.filled(@sinc.taps.round_up(lane_count), level)
  var positions = Positions {
    sample: [0; lane_count],
    phase: [0; lane_count],
    rest: [0; lane_count],
  }

  for turn in 0..@sinc.phases.ceil_div(lane_count) {
    invariant first_fit(@rates(), level, limit, turn * lane_count)

    for k in 0..lane_count {
      positions.phase[k] = u32(min(turn * lane_count + k, @sinc.phases - 1))
    }

    worst = weighted_sums(positions, weights, @sinc.taps, window)
    if not worst.all(sum => sum.abs() <= limit) { return false }
    spec batch = Batch { positions, weights, taps: @sinc.taps, window }
    prove every phase in turn * lane_count..min((turn + 1) * lane_count, @sinc.phases) {
      worst_case(@rates(), phase, level).abs() <= limit
    } by {
      is_worst_case(self, batch, phase - turn * lane_count, level)
    }
  }

  true
}

inline fn magnitudes(row: Row) -> Row {
  claim are_magnitudes(result, row)

  var sizes = zeros
  for k in 0..lane_count { sizes[k] = row[k].abs() }
  sizes
}

// The window is the part of this sound that's needed for the new samples from `first` on.
pub spec fn is_window(rates: Rates, sound: [F32], first: Int, window: [F32]) -> Bool {
  start = rates.position(first) - (rates.reach() - 1)
  every at in 0..window.size { identical(window[at], sample_at(sound, start + at)) }
}

pub spec fn is_new_row(rates: Rates, sound: [F32], first: Int, row: Row) -> Bool {
  first >= 0 and every k in 0..lane_count {
    identical(row[k], model.total(rates.terms(sound, first + k)))
  }
}

// Fills `out` with the new samples from `first` on, given their window.
pub simd fn Resampler.fill(
  self,
  window: [F32],
  first: Size,
  edit out: [Row],
  sound: ProofOnly<List<F32>>,
) {
  require window.size >= @window(first, out.size).1
  proved require is_window(@rates(), sound, first, window)
  claim every at in 0..out.size {
    is_new_row(@rates(), sound, first + at * lane_count, out[at])
  }

  // Every rise in rate has 32 taps, so that gets a copy of the code with no inner loop.
  if @sinc.taps == 32 {
    @fill_by_taps(32, window, first, edit out, sound)
  } else {
    @fill_by_taps(@sinc.taps, window, first, edit out, sound)
  }
}

inline fn Resampler.fill_by_taps(
  self,
  taps: Size,
  window: [F32],
  first: Size,
  edit out: [Row],
  sound: ProofOnly<List<F32>>,
) {
  proved require taps == @sinc.taps and is_window(@rates(), sound, first, window)
  claim every at in 0..out.size {
    is_new_row(@rates(), sound, first + at * lane_count, out[at])
  }

  (to, phases) = (u32(@to), u32(@sinc.phases))
  weights = @sinc.weights[..]
  var next = @first_row
  offset = Positions.all_at(first * @from % @to, @to, @sinc.phases)
  next.advance(offset, to, phases)
  proof all_advance(@first_row, offset, next, 0, first * @from % @to, @from, @to, phases)

  // Single lanes are read faster from memory than from a vector, so positions wait there a turn.
  var waiting = [next; 2]
  for turn in 0..out.size {
    spec distance = first * @from % @to + turn * lane_count * @from

    invariant next.are_at(distance, @from, @to, phases) and waiting[turn % 2] == next
    invariant every at in 0..turn {
      is_new_row(@rates(), sound, first + at * lane_count, out[at])
    }

    spec current = next
    next.advance(@step, to, phases)
    proof all_advance(current, @step, next, distance, lane_count * @from, @from, @to, phases)
    waiting[(turn + 1) % 2] = next
    out[turn] = weighted_sums(waiting[turn % 2], weights, taps, window)
    proof is_resampled(self, sound, first, window, turn, current, out[turn])
  }
}

// For each lane, multiplies its phase's weights by the samples from its position on, and adds them.
inline fn weighted_sums(positions: Positions, weights: [Row], taps: Size, window: [F32]) -> Row {
  spec batch = Batch { positions, weights, taps, window }
  proved require taps >= 32 and taps % 2 == 0
  claim batch.has_totals(result)

  (whole_rows, row_count) = (taps / lane_count, taps.ceil_div(lane_count))
  var sums = [zeros; lane_count], leftovers = [zeros; lane_count]
  for lane in 0..lane_count {
    invariant every done in 0..lane { batch.is_summed(done, sums[done], leftovers[done]) }

    (row_at, start) = (Int(positions.phase[lane]) * row_count, Int(positions.sample[lane]))
    rows = weights[row_at..row_at + row_count]
    samples = window[start..start + row_count * lane_count]
    sums[lane] = running_sums(rows, samples, whole_rows, proof_only(batch.terms(lane)))
    if row_count > whole_rows {
      leftovers[lane] = products(rows, samples, whole_rows, proof_only(batch.terms(lane)))
    }
  }

  fold(edit sums, edit leftovers, 8, taps % lane_count, proof_only(batch))
  fold(edit sums, edit leftovers, 4, taps % lane_count, proof_only(batch))
  fold(edit sums, edit leftovers, 2, taps % lane_count, proof_only(batch))
  fold(edit sums, edit leftovers, 1, taps % lane_count, proof_only(batch))
  sums[0]
}

inline fn products(weights: [Row], samples: [F32], at: Size, terms: ProofOnly<List<F32>>) -> Row {
  proved require are_products(terms, weights, samples)
  claim every k in 0..lane_count {
    if at * lane_count + k < terms.size { identical(result[k], terms[at * lane_count + k]) }
  }

  (factors, part) = (weights[at], samples[at * lane_count..at * lane_count + lane_count])
  var row = zeros
  for k in 0..lane_count { row[k] = factors[k] * part[k] }
  row
}

// This and `fold` add in the same order as `plain.total`, so that they round in the same way. That
// keeps 32 running sums and then folds them in half, again and again. At 16, 8 and 4 sums, each
// takes another product if there are enough left, and any last few are added in turn.
inline fn running_sums(
  weights: [Row],
  samples: [F32],
  row_count: Size,
  terms: ProofOnly<List<F32>>,
) -> Row {
  proved require are_products(terms, weights, samples) and row_count == terms.size / lane_count >= 2
  claim every k in 0..lane_count { identical(result[k], model.folded_sum(terms, 16, k)) }

  var low = products(weights, samples, 0, terms), high = products(weights, samples, 1, terms)
  for pair in 1..row_count / 2 {
    invariant every k in 0..lane_count { identical(low[k], model.running_sum(terms, k, pair)) }
    invariant every k in 0..lane_count {
      identical(high[k], model.running_sum(terms, k + 16, pair))
    }

    add(edit low, products(weights, samples, 2 * pair, terms))
    add(edit high, products(weights, samples, 2 * pair + 1, terms))
  }

  add(edit low, high)

  if row_count % 2 == 1 {
    add(edit low, products(weights, samples, row_count - 1, terms))
  }

  low
}

// Halves the running sums of all 16 new samples, so that each has `size` of them and they fill the
// first `size` rows. `leftovers` has each one's last `left` products, an even number, in the same
// layout.
inline fn fold(
  edit sums: Rows,
  edit leftovers: Rows,
  size: Size,
  left: Size,
  batch: ProofOnly<Batch>,
) {
  proved require size is 1 | 2 | 4 | 8
    and batch.taps >= 32
    and batch.taps % 2 == 0
    and left == batch.taps % lane_count
  proved require batch.is_folded(2 * size, sums, leftovers)
  claim if size == 1 { batch.has_totals(sums[0]) } else { batch.is_folded(size, sums, leftovers) }

  for at in 0..size {
    var folded = alternate_runs(sums[2 * at], sums[2 * at + 1], size, 0)
    add(edit folded, alternate_runs(sums[2 * at], sums[2 * at + 1], size, 1))
    if left > 0 {
      first = alternate_runs(leftovers[2 * at], leftovers[2 * at + 1], size, 0)
      second = alternate_runs(leftovers[2 * at], leftovers[2 * at + 1], size, 1)
      leftovers[at] = first
      if size >= 4 and left & size != 0 {
        add(edit folded, first)
        leftovers[at] = second
      } else if size == 1 and left & 2 != 0 {
        add(edit folded, first)
        add(edit folded, second)
      }
    }

    sums[at] = folded
  }

  proof folds(batch, old sums, old leftovers, size, sums, leftovers)
}
