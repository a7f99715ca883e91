// Why no sound makes a new sample larger than its phase's worst case. Rounding never puts two
// numbers in the other order, so this needs no allowance for it.
part of resampling

spec fn worst_terms(rates: Rates, phase: Int, level: F32) -> [F32] {
  opaque

  require 0 <= phase < rates.phases()
  claim result.size == 2 * rates.reach()
  claim every tap in 0..result.size {
    identical(result[tap], rates.weight(phase, tap).abs() * level)
  }

  range_list(0, 2 * rates.reach())
    .map(tap => rates.weight(phase, tap.clamp(0, 2 * rates.reach() - 1)).abs() * level)
}

spec fn worst_case(rates: Rates, phase: Int, level: F32) -> F32 {
  require 0 <= phase < rates.phases()

  model.total(worst_terms(rates, phase, level))
}

// The worst cases of the first `count` phases are within the limit.
spec fn first_fit(rates: Rates, level: F32, limit: F32, count: Int) -> Bool {
  every phase in 0..min(count, rates.phases()) { worst_case(rates, phase, level).abs() <= limit }
}

pub spec fn keeps_under(rates: Rates, level: F32, limit: F32) -> Bool {
  opaque

  first_fit(rates, level, limit, rates.phases()) and first_fit(rates, -level, limit, rates.phases())
}

spec fn are_magnitudes(sizes: Row, row: Row) -> Bool {
  every k in 0..lane_count { identical(sizes[k], row[k].abs()) }
}

proof fn is_worst_case(resampler: Resampler, batch: Batch, lane: Int, level: F32) {
  spec sinc = resampler.sinc

  require batch.is_inside(lane), batch.taps == sinc.taps, batch.positions.phase[lane] < sinc.phases
  require every at in 0..batch.window.size { identical(batch.window[at], level) }
  require batch.weights.size == sinc.weights.size
  require every at in 0..sinc.weights.size { are_magnitudes(batch.weights[at], sinc.weights[at]) }

  spec phase = Int(batch.positions.phase[lane])
  claim identical(batch.terms(lane), worst_terms(resampler.rates(), phase, level))

  prove every tap in 0..batch.taps {
    identical(batch.term(lane, tap), sinc.rates.weight(phase, tap).abs() * level)
  } by {
    has_weight(sinc, phase, tap)
  }
}

// This is true if either is NaN.
spec fn is_in_order(low: F32, high: F32) -> Bool { not (low > high) }

proof fn sum_keeps_order(low: F32, high: F32, other_low: F32, other_high: F32) {
  require is_in_order(low, high), is_in_order(other_low, other_high)
  claim is_in_order(low + other_low, high + other_high)

  prove not (low + other_low > high + other_low)
}

proof fn product_is_within(weight: F32, sample: F32, level: F32) {
  require not (sample.abs() > level), level >= 0.0
  claim is_in_order(weight * sample, weight.abs() * level)
  claim is_in_order(weight.abs() * -level, weight * sample)

  if weight < 0.0 {
    prove identical(weight * sample, -weight * -sample)
    prove not (-weight * -sample > -weight * level)
    prove not (-weight * -level > -weight * -sample)
  } else {
    prove not (weight * sample > weight * level)
    prove not (weight * -level > weight * sample)
  }
}

spec fn are_in_order(lows: [F32], highs: [F32]) -> Bool {
  lows.size == highs.size and every at in 0..lows.size { is_in_order(lows[at], highs[at]) }
}

proof fn term_keeps_order(lows: [F32], highs: [F32], at: Int, low: F32, high: F32) {
  require are_in_order(lows, highs), is_in_order(low, high)
  claim is_in_order(low + sample_at(lows, at), high + sample_at(highs, at))

  sum_keeps_order(low, high, sample_at(lows, at), sample_at(highs, at))
}

proof fn running_sum_keeps_order(lows: [F32], highs: [F32], k: Int, count: Int) {
  require are_in_order(lows, highs)
  claim is_in_order(model.running_sum(lows, k, count), model.running_sum(highs, k, count))

  if count > 1 {
    running_sum_keeps_order(lows, highs, k, count - 1)
    term_keeps_order(
      lows,
      highs,
      32 * (count - 1) + k,
      model.running_sum(lows, k, count - 1),
      model.running_sum(highs, k, count - 1),
    )
  }
}

proof fn folded_sum_keeps_order(lows: [F32], highs: [F32], size: Int, k: Int) {
  require are_in_order(lows, highs), size is 1 | 2 | 4 | 8 | 16 | 32
  decreases 32 - size
  claim is_in_order(model.folded_sum(lows, size, k), model.folded_sum(highs, size, k))

  if size == 32 {
    running_sum_keeps_order(lows, highs, k, lows.size / 32)
  } else {
    folded_sum_keeps_order(lows, highs, 2 * size, k)
    folded_sum_keeps_order(lows, highs, 2 * size, k + size)
    (low, other_low) =
      (model.folded_sum(lows, 2 * size, k), model.folded_sum(lows, 2 * size, k + size))
    (high, other_high) =
      (model.folded_sum(highs, 2 * size, k), model.folded_sum(highs, 2 * size, k + size))
    sum_keeps_order(low, high, other_low, other_high)
    term_keeps_order(
      lows,
      highs,
      lows.size - lows.size % (2 * size) + k,
      low + other_low,
      high + other_high,
    )
  }
}

proof fn total_keeps_order(lows: [F32], highs: [F32]) {
  require are_in_order(lows, highs)
  claim is_in_order(model.total(lows), model.total(highs))

  folded_sum_keeps_order(lows, highs, 1, 0)
  (low, high, at) = (model.folded_sum(lows, 1, 0), model.folded_sum(highs, 1, 0), lows.size - 2)
  term_keeps_order(lows, highs, at + 1, low + sample_at(lows, at), high + sample_at(highs, at))
}

pub proof fn quiet_stays_quiet(rates: Rates, sound: [F32], at: Int, level: F32, limit: F32) {
  require at >= 0, level >= 0.0, keeps_under(rates, level, limit)

  spec start = rates.position(at) - (rates.reach() - 1)

  require every near in start..start + 2 * rates.reach() {
    not (sample_at(sound, near).abs() > level)
  }

  claim not (model.total(rates.terms(sound, at)).abs() > limit)

  (terms, phase) = (rates.terms(sound, at), rates.phase(at))
  (lows, highs) = (worst_terms(rates, phase, -level), worst_terms(rates, phase, level))
  prove every tap in 0..terms.size {
    is_in_order(lows[tap], terms[tap]) and is_in_order(terms[tap], highs[tap])
  } by {
    product_is_within(rates.weight(phase, tap), sample_at(sound, start + tap), level)
  }

  total_keeps_order(lows, terms)
  total_keeps_order(terms, highs)
  unfold keeps_under(rates, level, limit)
}
