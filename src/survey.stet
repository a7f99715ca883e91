// The one pass over a recording that silence, trimming and centering are all judged by.
import ./wav { Blocks, piece_size }

// It describes the blocks' totals. `rise` adds up how far each is above the first, since a plain
// sum would round away a faint sound on a large offset.
pub data Survey { count: F64, first: F64, rise: F64, low: F64, high: F64 }

pub fn Survey.new(blocks: Blocks) -> Survey {
  first = if blocks.size() == 0 { 0.0 } else { blocks.total_at(0) }
  var found = Survey { count: F64(blocks.size()), first, rise: 0.0, low: first, high: first }
  var previous: [u8] = []
  for start in 0..blocks.size() by piece_size {
    end = min(start + piece_size, blocks.size())
    bytes = blocks.bytes(start, end)

    // A long silence mostly repeats itself, and comparing is much quicker than mixing.
    if found.is_steady() and bytes == previous { continue }
    previous = bytes
    if blocks.is_playable() {
      found.add_16_bits(bytes, blocks.channels() == 1.0)
    } else {
      var totals = [0.0; piece_size]
      blocks.read_totals(start, edit totals[..end - start])
      for total in totals[..end - start] { found.add(1, total, total, total) }
    }
  }

  found
}

inline fn Survey.add(edit self, count: Size, sum: F64, low: F64, high: F64) {
  @rise += sum - F64(count) * @first
  if low < @low { @low = low }
  if high > @high { @high = high }
}

// Like adding each block's total, but in vectors.
simd fn Survey.add_16_bits(edit self, bytes: [u8], is_mono: Bool) {
  require bytes.size <= 1 << 16

  var sum = 0, low = i32.max_value(), high = i32.min_value()
  if is_mono {
    for at in 0..bytes.size / 2 {
      total = i32(i16.wrap(bytes.load_le16(2 * at)))
      (sum, low, high) = (sum + total, min(low, total), max(high, total))
    }
  } else {
    for at in 0..bytes.size / 4 {
      both = i32.wrap(bytes.load_le32(4 * at))
      total = ((both <<% 16) >> 16) + (both >> 16)
      (sum, low, high) = (sum + total, min(low, total), max(high, total))
    }
  }

  count = bytes.size / if is_mono { 2 } else { 4 }
  @add(count, F64(sum) / 32_768.0, F64(low) / 32_768.0, F64(high) / 32_768.0)
}

pub fn Survey.is_steady(self) -> Bool { @low == @high }

// Ignores signs. It isn't a number if any total isn't, which only shows in `rise`.
pub fn Survey.largest(self) -> F64 {
  if @rise.is_nan() { @rise } else { max(@low.abs(), @high.abs()) }
}
