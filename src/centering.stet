// Finds the steady level that a recording swings about, and takes it off.
import ./sound { Sound }
import ./survey { Survey }
import ./wav { Blocks }

// It's at `origin + rise / count`, on the scale of the blocks' totals.
pub type Center { origin: F64, rise: F64, count: F64 }

const zero = Center { origin: 0.0, rise: 0.0, count: 1.0 }

// The center is the mean, or zero if that's at most 2% of the largest sample.
pub fn Center.new(found: Survey) -> Center {
  if is_off_center(found) {
    Center { origin: found.first, rise: found.rise, count: found.count }
  } else {
    zero
  }
}

fn is_off_center(found: Survey) -> Bool {
  sum = found.count * found.first + found.rise
  50.0 * sum.abs() > found.count * found.largest()
}

// Dividing by the count would round, and could lose a sample that's right on trimming's threshold.
pub inline fn Center.height_times_count(self, total: F64) -> F64 {
  @count * (total - @origin) - @rise
}

// Returns the mixed samples less their center, or none if that's zero.
pub fn centered(blocks: Blocks, found: Survey) -> Sound? {
  if not is_off_center(found) { return none }

  // Taking the center off could leave samples too large or too faint for 32-bit floats. Scaling by
  // a power of two changes nothing else, since a sound is scaled to its volume anyway.
  center = Center(found)
  divisor = center.count * blocks.channels() * power_of_two_in(found.high - found.low)
  blocks.decode_by(total => center.height_times_count(total) / divisor)
}

// Returns the largest that's no more than `number`, or 1 for a zero.
fn power_of_two_in(number: F64) -> F64 {
  power = F64.from_bits(number.bits() & 0x7ff0_0000_0000_0000)
  if power > 0.0 { power } else { 1.0 }
}
