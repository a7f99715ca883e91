// Finds the steady level that a recording swings about. Its samples may use any scale.

// What one pass over the samples finds. `rise` adds up how far each is above the first, since a
// plain sum would round away a faint sound on a large offset.
pub data Survey { count: F64, first: F64, rise: F64, low: F64, high: F64 }

// The first sample still has to be added.
pub fn Survey.starting_at(first: F64) -> Survey {
  Survey { count: 0.0, first, rise: 0.0, low: first, high: first }
}

pub inline fn Survey.add(edit self, sample: F64) { @add_many(1, sample, sample, sample) }

pub inline fn Survey.add_many(edit self, count: Size, sum: F64, low: F64, high: F64) {
  @count += F64(count)
  @rise += sum - F64(count) * @first
  if low < @low { @low = low }
  if high > @high { @high = high }
}

pub fn Survey.largest(self) -> F64 { max(@low.abs(), @high.abs()) }

// It's at `origin + rise / count`. Dividing would round, and could lose a sample that's right on
// trimming's threshold.
pub type Center { origin: F64, rise: F64, pub readonly count: F64 }

pub const zero = Center { origin: 0.0, rise: 0.0, count: 1.0 }

// Returns the mean, or none if that's at most 2% of the largest sample.
pub fn Survey.center(self) -> Center? {
  sum = @count * @first + @rise
  if 50.0 * sum.abs() <= @count * @largest() { return none }
  Center { origin: @first, rise: @rise, count: @count }
}

// Returns how far the sample is above the center, times `count`.
pub inline fn Center.height_of(self, sample: F64) -> F64 { @count * (sample - @origin) - @rise }
