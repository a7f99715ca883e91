// What the levels and the preview are, in words that claims can use. None of this is built. The
// plain code and the fast code are each proved to follow it, and so to agree.
import ./plain { filter_reach, max_phases, windowed_sinc }
import ./pulses { Frame, PulseRate, frame_size, full_swing }
import ./sound { SampleRate, Volume }

// There's silence before and after a sound.
pub spec fn sample_at(samples: [F32], at: Int) -> F32 { samples.get(at) else 0.0 }

// Adding up products. Floats round, so the order matters.

// Term i goes into running sum i % 32, for as long as 32 terms are left.
pub spec fn running_sum(terms: [F32], k: Int, count: Int) -> F32 {
  if count <= 1 { return sample_at(terms, k) }
  running_sum(terms, k, count - 1) + sample_at(terms, 32 * (count - 1) + k)
}

// The sums are folded in half until there are `size` of them. At 16, 8 and 4, each takes another
// term if there are enough left.
pub spec fn folded_sum(terms: [F32], size: Int, k: Int) -> F32 {
  require size is 1 | 2 | 4 | 8 | 16 | 32
  decreases 32 - size

  if size == 32 { return running_sum(terms, k, terms.size / 32) }
  sum = folded_sum(terms, 2 * size, k) + folded_sum(terms, 2 * size, k + size)
  left = terms.size % (2 * size)
  if size >= 4 and left >= size { sum + sample_at(terms, terms.size - left + k) } else { sum }
}

// For an even number of terms, and at least 32.
pub spec fn total(terms: [F32]) -> F32 {
  opaque

  sum = folded_sum(terms, 1, 0)
  if terms.size % 4 == 0 { return sum }
  sum + sample_at(terms, terms.size - 2) + sample_at(terms, terms.size - 1)
}

// Resampling

pub data Rates { from: SampleRate, to: SampleRate }

// How many old samples the filter reaches on each side.
pub spec fn Rates.reach(self) -> Int {
  opaque

  claim filter_reach <= result <= 1000 * filter_reach

  (filter_reach * @from).ceil_div(min(@from, @to))
}

pub spec fn Rates.phases(self) -> Int {
  opaque

  claim 1 <= result <= max_phases

  min(@to / @to.gcd(@from), (max_phases * min(@from, @to)).ceil_div(@from))
}

pub spec fn Rates.weight(self, phase: Int, tap: Int) -> F32 {
  opaque

  require 0 <= phase < @phases(), 0 <= tap < 2 * @reach()

  scale = F64(min(@from, @to)) / F64(@from)
  center = F64(@reach() - 1) + F64(phase) / F64(@phases())
  F32(scale * windowed_sinc(scale * (F64(tap) - center)))
}

// The old sample that new sample `at` follows.
pub spec fn Rates.position(self, at: Int) -> Int { at * @from / @to }

// Where it falls between that one and the next.
pub spec fn Rates.phase(self, at: Int) -> Int {
  require at >= 0
  claim 0 <= result < @phases()

  at * @from % @to * @phases() / @to
}

pub spec fn Rates.term(self, samples: [F32], at: Int, tap: Int) -> F32 {
  require at >= 0, 0 <= tap < 2 * @reach()

  @weight(@phase(at), tap) * sample_at(samples, @position(at) - (@reach() - 1) + tap)
}

pub spec fn Rates.terms(self, samples: [F32], at: Int) -> [F32] {
  opaque

  require at >= 0
  claim result.size == 2 * @reach()
  claim every tap in 0..result.size { identical(result[tap], @term(samples, at, tap)) }

  range_list(0, 2 * @reach())
    .map(tap => if 0 <= tap < 2 * @reach() { @term(samples, at, tap) } else { 0.0 })
}

pub spec fn Rates.resampled(self, samples: [F32]) -> [F32] {
  opaque

  claim result.size == (samples.size * @to).ceil_div(@from)
  claim every at in 0..result.size { identical(result[at], total(@terms(samples, at))) }

  range_list(0, (samples.size * @to).ceil_div(@from)).map(at => total(@terms(samples, max(at, 0))))
}

// Levels

// A NaN doesn't count as larger.
pub spec fn none_exceeds(samples: [F32], limit: F32) -> Bool {
  every at in 0..samples.size { not (samples[at].abs() > limit) }
}

// The largest magnitude of the first `count` samples.
pub spec fn peak_of_first(samples: [F32], count: Int) -> F32 {
  require 0 <= count <= samples.size
  claim result >= 0.0 and every at in 0..count { not (samples[at].abs() > result) }
  claim result == 0.0 or any at in 0..count { samples[at].abs() == result }

  if count == 0 { return 0.0 }
  (earlier, last) = (peak_of_first(samples, count - 1), samples[count - 1].abs())
  if last > earlier { last } else { earlier }
}

pub spec fn peak_of(samples: [F32]) -> F32 {
  opaque

  claim result >= 0.0 and none_exceeds(samples, result)

  peak_of_first(samples, samples.size)
}

pub proof fn peak_is_least(samples: [F32], limit: F32) {
  require limit >= 0.0, none_exceeds(samples, limit)
  claim peak_of(samples) <= limit
}

// Silence stays as it is.
pub spec fn divisor_for(samples: [F32]) -> F32 {
  if peak_of(samples) > 0.0 { peak_of(samples) } else { 1.0 }
}

pub spec fn normalized(samples: [F32]) -> [F32] {
  opaque

  claim result.size == samples.size
  claim every at in 0..samples.size { identical(result[at], samples[at] / divisor_for(samples)) }

  samples.map(sample => sample / divisor_for(samples))
}

pub spec fn loudest_at(volume: Volume) -> F32 { (full_swing - 1.0) * F32(volume) / 100.0 }

pub spec fn level_of(sample: F32, loudest: F32) -> i16 {
  i16((sample * loudest).round_half_even().to_int_clamped(-32_768, 32_767))
}

pub spec fn frame_of(samples: [F32], loudest: F32, at: Int) -> Frame {
  opaque

  claim every k in 0..frame_size {
    result[k] == level_of(sample_at(samples, at * frame_size + k), loudest)
  }

  var frame = [i16(0); frame_size]
  for done in 0..frame_size {
    invariant every k in 0..done {
      frame[k] == level_of(sample_at(samples, at * frame_size + k), loudest)
    }

    frame[done] = level_of(sample_at(samples, at * frame_size + done), loudest)
  }

  frame
}

pub spec fn in_frames(samples: [F32], loudest: F32) -> [Frame] {
  opaque

  claim result.size == samples.size.ceil_div(frame_size)
  claim every at in 0..result.size { result[at] == frame_of(samples, loudest, at) }

  range_list(0, samples.size.ceil_div(frame_size)).map(at => frame_of(samples, loudest, at))
}

pub spec fn levels_of(samples: [F32], from: SampleRate, to: PulseRate, volume: Volume) -> [Frame] {
  in_frames(normalized(Rates { from, to }.resampled(normalized(samples))), loudest_at(volume))
}

// The preview

pub spec fn swing_of(word: u32, at: Int) -> F32 {
  require 0 <= at < frame_size

  if word & (u32(0x8000_0000) >> at) != 0 { 0.7 } else { -0.7 }
}

pub spec fn swings_of(train: [u32]) -> [F32] {
  opaque

  claim result.size == train.size * frame_size
  claim every at in 0..result.size {
    identical(result[at], swing_of(train[at / frame_size], at % frame_size))
  }

  range_list(0, train.size * frame_size)
    .map(at => swing_of(train.get(at / frame_size) else 0, at.floor_mod(frame_size)))
}

pub spec fn preview_of(train: [u32], rate: PulseRate) -> [F32] {
  Rates { from: rate, to: 48_000 }.resampled(swings_of(train))
}
