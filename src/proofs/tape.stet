// What a tape's numbers and nibbles stand for.
part of tape

// A track's levels, after `round` rounds of taking differences.
spec fn difference(frames: [Frame], track: Int, round: Int, at: Int) -> i32 {
  if at < 0 { return 0 }
  if round <= 0 { return level_at(frames, track, at) }
  difference(frames, track, round - 1, at) -% difference(frames, track, round - 1, at - 1)
}

spec fn are_differences(row: Numbers, frames: [Frame], round: Int, at: Int) -> Bool {
  every k in 0..lane_count { row[k] == difference(frames, k, round, at) }
}

// These went into each round just before pulse `at`.
spec fn are_latest(latest: Latest, frames: [Frame], at: Int) -> Bool {
  every round in 0..rounds { are_differences(latest[round], frames, round, at - 1) }
}

// The tile's first `count` rows are what's to be stored of frame `frame_at`.
spec fn has_differences(tile: Tile, frames: [Frame], frame_at: Int, count: Int) -> Bool {
  every at in 0..min(count, frame_size) {
    are_differences(tile[at], frames, rounds, frame_at * frame_size + at)
  }
}

spec fn covers(used_bits: Numbers, tile: Tile, count: Int) -> Bool {
  every k in 0..lane_count {
    used_bits[k] >= 0
      and every at in 0..min(count, frame_size) { -1 - used_bits[k] <= tile[at][k] <= used_bits[k] }
  }
}

spec fn fits(tile: Tile, bits: Int) -> Bool {
  bits >= 1 and every at in 0..frame_size {
    every k in 0..lane_count { -(1 << (bits - 1)) <= tile[at][k] < 1 << (bits - 1) }
  }
}

proof fn fits_in_depth(used_bits: Numbers, tile: Tile, depth: Int) {
  require 1 <= depth <= 8, covers(used_bits, tile, frame_size)
  require every k in 0..lane_count { used_bits[k] < 1 << (4 * depth - 1) }
  claim fits(tile, 4 * depth)
}

spec fn low_nibble(number: i32) -> u32 {
  opaque

  u32.wrap(number) & 15
}

spec fn nibble_at(word: u32, place: Int) -> u32 {
  opaque

  require 0 <= place < 8
  claim if word == 0 { result == 0 }

  (word >> (4 * place)) & 15
}

spec fn has_nibbles(plane: Plane, tile: Tile, shift: Int) -> Bool {
  0 <= shift < 32 and every at in 0..frame_size {
    every k in 0..lane_count {
      nibble_at(plane[at / 8][k], at % 8) == low_nibble(tile[at][k] >> shift)
    }
  }
}

spec fn is_shifted(tile: Tile, stored: Tile, shift: Int) -> Bool {
  0 <= shift < 32 and every at in 0..frame_size {
    every k in 0..lane_count { tile[at][k] == stored[at][k] >> shift }
  }
}

proof fn sets_one_nibble(word: u32, place: Int, number: i32, other: Int) {
  require 0 <= place < 8, 0 <= other < 8, nibble_at(word, place) == 0

  spec after = word | ((u32.wrap(number) & 15) <<% (4 * place))
  claim nibble_at(after, other)
    == if other == place { low_nibble(number) } else { nibble_at(word, other) } by bits
}

proof fn extends_sign(word: u32, place: Int, number: i32, shift: Int) {
  require 0 <= place < 8, 0 <= shift <= 28, -(1 << (shift + 3)) <= number < 1 << (shift + 3)
  require nibble_at(word, place) == low_nibble(number >> shift)
  claim i32.wrap(word <<% (28 - 4 * place)) >> 28 == number >> shift by bits
}

proof fn appends_nibble(word: u32, place: Int, number: i32, shift: Int) {
  require 0 <= place < 8, 0 <= shift <= 24, nibble_at(word, place) == low_nibble(number >> shift)
  claim ((number >> (shift + 4)) <<% 4) | i32.wrap((word >> (4 * place)) & 15)
    == number >> shift by bits
}

// Each tile's differences, and where its planes start and end.
spec data Layout { tiles: List<Tile>, starts: List<Int> }

spec fn Layout.describes(self, frames: [Frame], depths: [u8], planes: [Plane]) -> Bool {
  @tiles.size == depths.size
    and @starts.size == depths.size + 1
    and @starts[0] == 0
    and @starts[depths.size] == planes.size
    and every at in 0..depths.size {
      @starts[at + 1] == @starts[at] + depths[at]
        and is_stored(@tiles[at], frames, at, planes, @starts[at], depths[at])
    }
}

spec fn is_stored(
  tile: Tile,
  frames: [Frame],
  frame_at: Int,
  planes: [Plane],
  start: Int,
  depth: Int,
) -> Bool {
  opaque

  1 <= depth <= 8
    and 0 <= start
    and start + depth <= planes.size
    and has_differences(tile, frames, frame_at, frame_size)
    and fits(tile, 4 * depth)
    and every at in 0..depth { has_nibbles(planes[start + at], tile, 4 * (depth - 1 - at)) }
}
