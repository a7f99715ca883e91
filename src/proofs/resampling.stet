// Why each lane comes to the right place in the window, and adds its products in the right order.
part of resampling

// Positions

spec data Position { sample: Int, phase: Int, rest: Int }

spec fn Positions.lane(self, k: Int) -> Position {
  require 0 <= k < lane_count

  Position { sample: @sample[k], phase: @phase[k], rest: @rest[k] }
}

spec fn Position.plus(self, step: Position, to: Int, phases: Int) -> Position {
  rest = @rest + step.rest
  phase = @phase + step.phase + (if rest >= to { 1 } else { 0 })
  Position {
    sample: @sample + step.sample + (if phase >= phases { 1 } else { 0 }),
    phase: if phase >= phases { phase - phases } else { phase },
    rest: if rest >= to { rest - to } else { rest },
  }
}

// It's `distance / to` old samples from the start of the window.
spec fn Position.is_at(self, distance: Int, to: Int, phases: Int) -> Bool {
  opaque

  0 <= @phase < phases
    and 0 <= @rest < to
    and (@sample * phases + @phase) * to + @rest == distance * phases
}

spec fn Positions.is_at(self, k: Int, distance: Int, to: Int, phases: Int) -> Bool {
  0 <= k < lane_count and @lane(k).is_at(distance, to, phases)
}

spec fn Positions.are_at(self, distance: Int, spacing: Int, to: Int, phases: Int) -> Bool {
  every k in 0..lane_count { @is_at(k, distance + k * spacing, to, phases) }
}

spec fn position_at(distance: Int, to: Int, phases: Int) -> Position {
  require to > 0

  Position {
    sample: distance / to,
    phase: distance % to * phases / to,
    rest: distance % to * phases % to,
  }
}

proof fn position_is_unique(position: Position, distance: Int, to: Int, phases: Int) {
  require distance >= 0, to > 0, phases > 0, position.is_at(distance, to, phases)
  claim position == position_at(distance, to, phases)
}

proof fn digits_are_unique(high: Int, low: Int, other_high: Int, other_low: Int, base: Int) {
  require 0 <= low < base, 0 <= other_low < base, high * base + low == other_high * base + other_low
  claim high == other_high and low == other_low
}

proof fn all_advance(
  before: Positions,
  step: Positions,
  after: Positions,
  distance: Int,
  further: Int,
  spacing: Int,
  to: Int,
  phases: Int,
) {
  require before.are_at(distance, spacing, to, phases), step.are_at(further, 0, to, phases)
  require every k in 0..lane_count {
    after.lane(k) == before.lane(k).plus(step.lane(k), to, phases)
  }

  claim after.are_at(distance + further, spacing, to, phases)
}

// Sums

// Counts through the rows as if they were end to end.
spec fn item_at(rows: [Row], at: Int) -> F32 {
  if 0 <= at < rows.size * lane_count { rows[at / lane_count][at % lane_count] } else { 0.0 }
}

// What's needed for one row of new samples.
spec data Batch { positions: Positions, weights: List<Row>, taps: Size, window: List<F32> }

spec fn Batch.first_row(self, lane: Int) -> Int {
  require 0 <= lane < lane_count

  @positions.phase[lane] * @taps.ceil_div(lane_count)
}

spec fn Batch.term(self, lane: Int, tap: Int) -> F32 {
  require 0 <= lane < lane_count

  item_at(@weights, @first_row(lane) * lane_count + tap)
    * sample_at(@window, @positions.sample[lane] + tap)
}

spec fn Batch.terms(self, lane: Int) -> [F32] {
  opaque

  require 0 <= lane < lane_count
  claim result.size == @taps and every tap in 0..@taps { identical(result[tap], @term(lane, tap)) }

  range_list(0, @taps).map(tap => @term(lane, tap))
}

spec fn Batch.is_inside(self, lane: Int) -> Bool {
  0 <= lane < lane_count and @positions.sample[lane] + @taps <= @window.size
}

spec fn Batch.has_totals(self, row: Row) -> Bool {
  every lane in 0..lane_count {
    @is_inside(lane) and identical(row[lane], model.total(@terms(lane)))
  }
}

spec fn are_products(terms: [F32], weights: [Row], samples: [F32]) -> Bool {
  every tap in 0..terms.size {
    identical(terms[tap], item_at(weights, tap) * sample_at(samples, tap))
  }
}

// This is sum number `k` of a lane that has `size` of them, and its product that's left over.
spec fn Batch.is_partial(self, lane: Int, size: Int, k: Int, sum: F32, leftover: F32) -> Bool {
  opaque

  require 0 <= lane < lane_count, size is 2 | 4 | 8 | 16

  left = @taps % max(size, 4)
  @is_inside(lane)
    and identical(sum, model.folded_sum(@terms(lane), size, k))
    and (k >= left or identical(leftover, sample_at(@terms(lane), @taps - left + k)))
}

spec fn Batch.is_summed(self, lane: Int, sums: Row, leftovers: Row) -> Bool {
  0 <= lane < lane_count
    and every k in 0..lane_count { @is_partial(lane, 16, k, sums[k], leftovers[k]) }
}

spec fn Batch.is_folded(self, size: Int, sums: Rows, leftovers: Rows) -> Bool {
  opaque

  require size is 2 | 4 | 8 | 16

  every at in 0..size * lane_count {
    0 <= at / size < lane_count
      and @is_partial(at / size, size, at % size, item_at(sums, at), item_at(leftovers, at))
  }
}

// What a fold makes of two sums, and of the two leftovers that go with them.
spec fn is_fold(
  size: Int,
  left: Int,
  sums: (F32, F32),
  leftovers: (F32, F32),
  sum: F32,
  leftover: F32,
) -> Bool {
  require size is 1 | 2 | 4 | 8, 0 <= left < lane_count

  if size >= 4 and left & size != 0 {
    identical(sum, sums.0 + sums.1 + leftovers.0) and identical(leftover, leftovers.1)
  } else if size == 1 and left & 2 != 0 {
    identical(sum, sums.0 + sums.1 + leftovers.0 + leftovers.1)
  } else {
    identical(sum, sums.0 + sums.1) and (left == 0 or identical(leftover, leftovers.0))
  }
}

// The two items that go into lane `k` of this row.
spec fn pair_for(rows: Rows, size: Int, row: Int, k: Int) -> (F32, F32) {
  require size is 1 | 2 | 4 | 8, 0 <= row < lane_count / 2, 0 <= k < lane_count

  (
    run_item(rows[2 * row], rows[2 * row + 1], size, 0, k),
    run_item(rows[2 * row], rows[2 * row + 1], size, 1, k),
  )
}

spec fn is_folded_row(
  sums: Rows,
  leftovers: Rows,
  size: Int,
  left: Int,
  row: Int,
  new_sums: Row,
  new_leftovers: Row,
) -> Bool {
  opaque

  require size is 1 | 2 | 4 | 8, 0 <= left < lane_count, 0 <= row < size

  every k in 0..lane_count {
    is_fold(
      size,
      left,
      pair_for(sums, size, row, k),
      pair_for(leftovers, size, row, k),
      new_sums[k],
      new_leftovers[k],
    )
  }
}

proof fn pair_is_from_one_lane(rows: Rows, size: Int, at: Int) {
  require size is 1 | 2 | 4 | 8, 0 <= at < size * lane_count

  spec first = at / size * 2 * size + at % size
  claim identical(
    pair_for(rows, size, at / lane_count, at % lane_count),
    (item_at(rows, first), item_at(rows, first + size)),
  )
}

proof fn folds_one(
  batch: Batch,
  lane: Int,
  size: Int,
  k: Int,
  sums: (F32, F32),
  leftovers: (F32, F32),
  sum: F32,
  leftover: F32,
) {
  require 0 <= lane < lane_count, size is 1 | 2 | 4 | 8, 0 <= k < size, batch.taps % 2 == 0
  require batch.is_partial(lane, 2 * size, k, sums.0, leftovers.0)
  require batch.is_partial(lane, 2 * size, k + size, sums.1, leftovers.1)
  require is_fold(size, batch.taps % lane_count, sums, leftovers, sum, leftover)
  claim if size == 1 {
    batch.is_inside(lane) and identical(sum, model.total(batch.terms(lane)))
  } else {
    batch.is_partial(lane, size, k, sum, leftover)
  } by {
    cases size, batch.taps % lane_count
  }
}

proof fn folds_item(
  batch: Batch,
  sums: Rows,
  leftovers: Rows,
  size: Int,
  at: Int,
  new_sums: Row,
  new_leftovers: Row,
) {
  require size is 1 | 2 | 4 | 8, 0 <= at < size * lane_count, batch.taps % 2 == 0
  require batch.is_folded(2 * size, sums, leftovers)
  require is_folded_row(
    sums,
    leftovers,
    size,
    batch.taps % lane_count,
    at / lane_count,
    new_sums,
    new_leftovers,
  )

  spec k = at % lane_count
  claim 0 <= at / size < lane_count
  claim if size == 1 {
    batch.is_inside(at) and identical(new_sums[k], model.total(batch.terms(at)))
  } else {
    batch.is_partial(at / size, size, at % size, new_sums[k], new_leftovers[k])
  }

  (lane, row) = (at / size, at / lane_count)

  pair_is_from_one_lane(sums, size, at)
  folds_one(
    batch,
    lane,
    size,
    at % size,
    pair_for(sums, size, row, k),
    pair_for(leftovers, size, row, k),
    new_sums[k],
    new_leftovers[k],
  )
}

proof fn folds(
  batch: Batch,
  sums: Rows,
  leftovers: Rows,
  size: Int,
  new_sums: Rows,
  new_leftovers: Rows,
) {
  require size is 1 | 2 | 4 | 8, batch.taps % 2 == 0, batch.is_folded(2 * size, sums, leftovers)
  require every row in 0..size {
    is_folded_row(
      sums,
      leftovers,
      size,
      batch.taps % lane_count,
      row,
      new_sums[row],
      new_leftovers[row],
    )
  }

  claim if size == 1 {
    batch.has_totals(new_sums[0])
  } else {
    batch.is_folded(size, new_sums, new_leftovers)
  }

  if size == 1 {
    prove every at in 0..lane_count {
      batch.is_inside(at) and identical(new_sums[0][at], model.total(batch.terms(at)))
    } by {
      folds_item(batch, sums, leftovers, 1, at, new_sums[0], new_leftovers[0])
    }
  } else {
    prove every at in 0..size * lane_count {
      0 <= at / size < lane_count
        and batch.is_partial(
          at / size,
          size,
          at % size,
          item_at(new_sums, at),
          item_at(new_leftovers, at),
        )
    } by {
      folds_item(
        batch,
        sums,
        leftovers,
        size,
        at,
        new_sums[at / lane_count],
        new_leftovers[at / lane_count],
      )
    }
  }
}

// Both together

proof fn has_weight(sinc: Sinc, phase: Int, tap: Int) {
  require 0 <= phase < sinc.phases, 0 <= tap < sinc.taps

  spec row_count = sinc.taps.ceil_div(lane_count)
  claim identical(
    item_at(sinc.weights, phase * row_count * lane_count + tap),
    sinc.rates.weight(phase, tap),
  )

  at = phase * row_count + tap / lane_count
  prove 0 <= at < sinc.weights.size
}

proof fn comes_to_its_place(rates: Rates, first: Int, later: Int, position: Position) {
  require first >= 0, later >= 0
  require position.is_at(
    first * rates.from % rates.to + later * rates.from,
    rates.to,
    rates.phases(),
  )
  claim position.phase == rates.phase(first + later)
  claim position.sample == rates.position(first + later) - rates.position(first)

  to = Int(rates.to)
  distance = first * rates.from % to + later * rates.from
  whole = (first + later) * rates.from
  position_is_unique(position, distance, to, rates.phases())
  digits_are_unique(
    rates.position(first) + distance / to,
    distance % to,
    whole / to,
    whole % to,
    to,
  )
}

proof fn has_terms(
  resampler: Resampler,
  sound: [F32],
  first: Int,
  later: Int,
  batch: Batch,
  lane: Int,
) {
  spec rates = resampler.rates()

  require first >= 0,
    later >= 0,
    is_window(rates, sound, first, batch.window),
    batch.is_inside(lane)
  require identical(batch.weights, resampler.sinc.weights), batch.taps == resampler.sinc.taps
  require batch.positions.is_at(
    lane,
    first * rates.from % rates.to + later * rates.from,
    rates.to,
    rates.phases(),
  )

  claim identical(batch.terms(lane), rates.terms(sound, first + later))

  comes_to_its_place(rates, first, later, batch.positions.lane(lane))
  prove every tap in 0..batch.taps {
    identical(batch.term(lane, tap), rates.term(sound, first + later, tap))
  } by {
    has_weight(resampler.sinc, rates.phase(first + later), tap)
  }
}

proof fn is_resampled(
  resampler: Resampler,
  sound: [F32],
  first: Int,
  window: [F32],
  turn: Int,
  positions: Positions,
  row: Row,
) {
  spec rates = resampler.rates()
  spec batch = Batch {
    positions,
    weights: resampler.sinc.weights,
    taps: resampler.sinc.taps,
    window,
  }

  require first >= 0, turn >= 0, is_window(rates, sound, first, window), batch.has_totals(row)
  require positions.are_at(
    first * rates.from % rates.to + turn * lane_count * rates.from,
    rates.from,
    rates.to,
    rates.phases(),
  )

  claim is_new_row(rates, sound, first + turn * lane_count, row)

  prove every k in 0..lane_count {
    identical(row[k], model.total(rates.terms(sound, first + turn * lane_count + k)))
  } by {
    has_terms(resampler, sound, first, turn * lane_count + k, batch, k)
  }
}
