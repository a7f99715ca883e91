// Chooses the rate at which several sounds fit a toy's flash.
import ./pulses { PulseRate, frame_size }
import ./sound { SampleRate }

pub const max_fit = 16_777_216

// The bytes that there's room for.
pub type Fit = Int where 4 <= it <= max_fit

// A chip times the pulses by dividing its clock.
pub type ClockRate = Int where 100_000 <= it <= 1_000_000_000

pub data Limits { fit: Fit, top_rate: PulseRate, clock: ClockRate? }

// How long a sound is.
pub data Length { samples: Size, rate: SampleRate }

// A sound is padded to a multiple of 32 pulses, and a byte holds eight.
pub spec fn bytes_of(length: Length, rate: Int) -> Int {
  (length.samples * rate).ceil_div(length.rate).ceil_div(32) * 32 / 8
}

pub spec fn total_bytes(lengths: [Length], rate: Int) -> Int {
  lengths.sum(length => bytes_of(length, rate))
}

pub spec fn is_allowed(limits: Limits, rate: Int) -> Bool {
  100_000 <= rate <= limits.top_rate and if limits.clock is some(hz) { hz % rate == 0 }
}

// They fit at this rate, and at no higher one that's allowed.
pub spec fn is_best(limits: Limits, lengths: [Length], rate: Int) -> Bool {
  is_allowed(limits, rate)
    and total_bytes(lengths, rate) <= limits.fit
    and every higher in rate + 1..=limits.top_rate {
      if is_allowed(limits, higher) { total_bytes(lengths, higher) > limits.fit }
    }
}

pub fn Length.bytes_at(self, rate: PulseRate) -> Int {
  claim result == bytes_of(self, rate)

  4 * (@samples * rate).ceil_div(@rate).ceil_div(frame_size)
}

fn Limits.suits_clock(self, rate: PulseRate) -> Bool {
  if @clock is some(hz) { hz % rate == 0 } else { true }
}

// Returns none if no rate divides the clock.
pub fn Limits.lowest_rate(self) -> PulseRate? {
  claim if result is some(lowest) { is_allowed(self, lowest) }
  claim every rate in 100_000..=@top_rate {
    if is_allowed(self, rate) { result is some(lowest) and lowest <= rate }
  }

  for rate in 100_000..@top_rate + 1 {
    if @suits_clock(rate) { return rate }
  }

  none
}

// Returns none if the sounds don't fit at any rate that's allowed.
pub fn Limits.best_rate(self, lengths: [Length]) -> PulseRate? {
  claim if result is some(rate) { is_best(self, lengths, rate) }
  claim if result is none {
    every rate in 100_000..=@top_rate {
      if is_allowed(self, rate) { total_bytes(lengths, rate) > @fit }
    }
  }

  for rate in reverse 100_000..@first_overflowing_rate(lengths) {
    if @suits_clock(rate) { return rate }
  }

  none
}

// Returns one more than the top rate if the sounds fit even at that.
fn Limits.first_overflowing_rate(self, lengths: [Length]) -> Int {
  claim 100_000 <= result <= @top_rate + 1
  claim every rate in 100_000..result { total_bytes(lengths, rate) <= @fit }
  claim every rate in result..=@top_rate { total_bytes(lengths, rate) > @fit }

  var low = 100_000, high: Int = @top_rate + 1
  while low < high {
    // Every rate under `low` fits, and none from `high` on does.
    invariant every rate in 100_000..low { total_bytes(lengths, rate) <= @fit }
    invariant every rate in high..=@top_rate { total_bytes(lengths, rate) > @fit }

    middle = (low + high) / 2
    prove every rate in low..middle {
      total_bytes(lengths, rate) <= total_bytes(lengths, middle)
    } by {
      faster_is_larger(lengths, rate, middle)
    }

    prove every rate in middle..high {
      total_bytes(lengths, middle) <= total_bytes(lengths, rate)
    } by {
      faster_is_larger(lengths, middle, rate)
    }

    if bytes_needed(lengths, middle) <= @fit { low = middle + 1 } else { high = middle }
  }

  low
}

pub fn bytes_needed(lengths: [Length], rate: PulseRate) -> Int {
  claim result == total_bytes(lengths, rate)

  var total = 0
  for length in lengths { total += length.bytes_at(rate) }

  total
}

proof fn faster_is_larger(lengths: [Length], slower: Int, faster: Int) {
  require 0 <= slower <= faster
  claim total_bytes(lengths, slower) <= total_bytes(lengths, faster)

  sum_le(lengths, length => bytes_of(length, slower), length => bytes_of(length, faster))
}
