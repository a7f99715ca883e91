// Cuts the quiet ends off a recording.
import ./centering { Center }
import ./survey { Survey }
import ./wav { Blocks }

// How loud a sample has to be, as a percentage of the largest.
pub type Trim = Int where 1 <= it <= 50

// Keeps the blocks from the first loud one to the last, with a margin.
pub fn trimmed(blocks: Blocks, found: Survey, trim: Trim) -> Blocks {
  claim never panics

  center = Center(found)
  peak = max(loudness(found.low, center), loudness(found.high, center))
  var first: Size = 0, end = blocks.size()
  while first < end and is_quiet(loudness(blocks.total_at(first), center), peak, trim) {
    first += 1
  }

  while first < end and is_quiet(loudness(blocks.total_at(end - 1), center), peak, trim) {
    end -= 1
  }

  margin = blocks.rate() / 100
  blocks.part(max(first - margin, 0), min(end + margin, blocks.size()))
}

// It's only for comparing with another from the same center.
fn loudness(total: F64, center: Center) -> F64 { center.height_times_count(total).abs() }

// Dividing would round, and could lose a sample that's right on the threshold.
fn is_quiet(level: F64, peak: F64, trim: Trim) -> Bool { 100.0 * level < F64(trim) * peak }
