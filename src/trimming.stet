// Finds the part of a recording that's worth keeping.
import ./sound { SampleRate }

// How loud a sample has to be, as a percentage of the largest.
pub type Trim = Int where 1 <= it <= 50

// Returns where the kept samples start and end: at the first and last loud ones, with a margin.
// `magnitude` may use any scale, and `peak` is the largest that it returns.
pub fn kept_range<E>(
  size: Size,
  rate: SampleRate,
  trim: Trim,
  peak: F64,
  magnitude: fn(Size) -> F64 fails E,
) -> (Size, Size) {
  claim if succeeds { result.0 <= result.1 <= size }

  var first: Size = 0, end = size
  while first < end and is_quiet(magnitude(first), peak, trim) { first += 1 }
  while first < end and is_quiet(magnitude(end - 1), peak, trim) { end -= 1 }

  margin = rate / 100
  (max(first - margin, 0), min(end + margin, size))
}

// Dividing would round, and could lose a sample that's right on the threshold.
fn is_quiet(magnitude: F64, peak: F64, trim: Trim) -> Bool { 100.0 * magnitude < F64(trim) * peak }
