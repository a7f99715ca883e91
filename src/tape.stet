// Keeps a block of levels in about a quarter of its size, to be played again. The block is cut into
// 16 tracks, which are played side by side, one in each lane.
//
// Levels change smoothly, so what's stored is the difference of their differences, several times
// over. That's usually within a nibble, and a frame takes as many nibbles a level as it needs.
part proofs/tape

import ./pulses { Frame, frame_size }
import ./rows { Square, lane_count, transpose }

pub type Numbers = [i32; lane_count]
const no_numbers: Numbers = [0; lane_count]

// One frame of each track, as a row for each pulse.
pub type Tile = [Numbers; frame_size]

// One nibble of each number in a tile, eight to a word.
type Plane = [[u32; lane_count]; frame_size / 8]

// Differences are taken modulo 2^32, and the sums that play them back undo that exactly. Each round
// can double a number, so they take at most 20 bits.
const rounds = 4

// For each round, the last number that went into it.
type Latest = [Numbers; rounds]

pub type Tape {
  pub readonly frame_count: Size,
  // How many planes each tile has. They go from the highest nibble to the lowest.
  depths: List<u8>,
  planes: List<Plane>,
  // What was recorded, and how it's laid out.
  pub readonly frames: ProofOnly<List<Frame>>,
  layout: ProofOnly<Layout>,
}
  claim @frame_count == @frames.size and @depths.size == frames_per_track(@frames)
  claim @layout.describes(@frames, @depths, @planes)

// Frames in each track. The last tracks are filled up with silence.
pub fn track_size(frame_count: Size) -> Size { frame_count.ceil_div(lane_count) }

pub spec fn frames_per_track(frames: [Frame]) -> Int { frames.size.ceil_div(lane_count) }

// The level of a track's pulse number `at`. There's silence before and after the frames.
pub spec fn level_at(frames: [Frame], track: Int, at: Int) -> i32 {
  frame_at = track * frames_per_track(frames) + at / frame_size
  if at >= 0 and frames.get(frame_at) is some(frame) { frame[at % frame_size] } else { 0 }
}

pub simd fn Tape.new(frames: [Frame]) -> Tape {
  claim result.frames == frames

  size = track_size(frames.size)
  var depths = List<u8>(), planes = List<Plane>()
  var previous = [no_numbers; rounds], tile: Tile = [no_numbers; frame_size]
  spec var layout = Layout { tiles: [], starts: [0] }
  planes.reserve(2 * size)
  for frame_at in 0..size {
    // The planes so far hold the differences of each track's first frames.
    invariant depths.size == frame_at and layout.describes(frames, depths, planes)
    invariant are_latest(previous, frames, frame_at * frame_size)

    var used_bits = no_numbers
    for half in 0..2 {
      var square = read_tracks(frames, size, frame_at, half)
      transpose(edit square)
      for at in 0..lane_count {
        spec done = half * lane_count + at

        invariant are_latest(previous, frames, frame_at * frame_size + done)
        invariant has_differences(tile, frames, frame_at, done) and covers(used_bits, tile, done)

        row = take_differences(
          edit previous,
          square[at],
          proof_only(frames),
          proof_only(frame_at * frame_size + done),
        )
        note_bits(edit used_bits, row)
        tile[half * lane_count + at] = row
      }
    }

    depth = depth_for(used_bits)
    proof fits_in_depth(used_bits, tile, depth)
    depths.push(u8(depth))
    push_planes(edit planes, tile, depth)
    spec layout = Layout { tiles: layout.tiles + [tile], starts: layout.starts + [planes.size] }
  }

  Tape {
    frame_count: frames.size,
    depths,
    planes: copy planes[..],
    frames: proof_only(frames),
    layout: proof_only(layout),
  }
}

// Returns half a frame of each track.
inline fn read_tracks(frames: [Frame], size: Size, frame_at: Size, half: Size) -> Square {
  proved require size == frames_per_track(frames) and half < 2
  claim every track in 0..lane_count {
    every k in 0..lane_count {
      result[track][k] == level_at(frames, track, frame_at * frame_size + half * lane_count + k)
    }
  }

  var square = [no_numbers; lane_count]
  for track in 0..lane_count {
    if frames.get(track * size + frame_at) is some(frame) { square[track] = half_of(frame, half) }
  }

  square
}

inline fn half_of(frame: Frame, half: Size) -> Numbers {
  proved require half < 2
  claim every k in 0..lane_count { result[k] == frame[half * lane_count + k] }

  var row = no_numbers
  for k in 0..lane_count { row[k] = frame[half * lane_count + k] }
  row
}

inline fn take_differences(
  edit previous: Latest,
  levels: Numbers,
  frames: ProofOnly<List<Frame>>,
  at: ProofOnly<Int>,
) -> Numbers {
  proved require at >= 0 and are_latest(previous, frames, at)
  proved require are_differences(levels, frames, 0, at)
  claim are_latest(previous, frames, at + 1) and are_differences(result, frames, rounds, at)

  var row = levels
  for round in 0..rounds {
    invariant are_differences(row, frames, round, at)

    (row, previous[round]) = (minus(row, previous[round]), row)
  }

  row
}

inline fn minus(left: Numbers, right: Numbers) -> Numbers {
  claim every k in 0..lane_count { result[k] == left[k] -% right[k] }

  var row = no_numbers
  for k in 0..lane_count { row[k] = left[k] -% right[k] }
  row
}

inline fn note_bits(edit used_bits: Numbers, row: Numbers) {
  proved require every k in 0..lane_count { used_bits[k] >= 0 }
  claim every k in 0..lane_count {
    used_bits[k] >= (old used_bits)[k] and used_bits[k] >= row[k] and used_bits[k] >= -1 - row[k]
  }

  for k in 0..lane_count { used_bits[k] |= row[k] ^ (row[k] >> 31) }
}

// How many nibbles it takes to hold these bits and a sign.
inline fn depth_for(used_bits: Numbers) -> Size {
  proved require every k in 0..lane_count { used_bits[k] >= 0 }
  claim 1 <= result <= 8 and every k in 0..lane_count { used_bits[k] < 1 << (4 * result - 1) }

  var all_bits = u32(0)
  for k in 0..lane_count {
    invariant all_bits < 1 << 31 and every other in 0..k { used_bits[other] <= all_bits }

    all_bits |= u32.wrap(used_bits[k])
  }

  Int(all_bits.bit_width()) / 4 + 1
}

inline fn push_planes(edit planes: List<Plane>, tile: Tile, depth: Size) {
  proved require depth <= 8
  claim planes.size == old planes.size + depth and (old planes).is_prefix_of(planes)
  claim every at in 0..depth {
    has_nibbles(planes[old planes.size + at], tile, 4 * (depth - 1 - at))
  }

  for nibble in reverse 0..depth { planes.push(plane_of(tile, 4 * nibble)) }
}

inline fn plane_of(tile: Tile, shift: Size) -> Plane {
  require shift < 32
  claim has_nibbles(result, tile, shift)

  var plane: Plane = [[0; lane_count]; frame_size / 8]
  for at in 0..frame_size {
    invariant every other in 0..frame_size {
      every k in 0..lane_count {
        nibble_at(plane[other / 8][k], other % 8)
          == if other < at { low_nibble(tile[other][k] >> shift) } else { 0 }
      }
    }

    put_nibbles(edit plane[at / 8], at % 8, tile[at], shift)
  }

  plane
}

inline fn put_nibbles(edit words: [u32; lane_count], place: Size, row: Numbers, shift: Size) {
  proved require place < 8 and shift < 32
  proved require every k in 0..lane_count { nibble_at(words[k], place) == 0 }
  claim every k in 0..lane_count {
    every other in 0..8 {
      nibble_at(words[k], other)
        == if other == place {
          low_nibble(row[k] >> shift)
        } else {
          nibble_at((old words)[k], other)
        }
    }
  }

  for k in 0..lane_count { words[k] |= (u32.wrap(row[k] >> shift) & 15) << (4 * place) }
  prove every k in 0..lane_count {
    every other in 0..8 {
      nibble_at(words[k], other)
        == if other == place {
          low_nibble(row[k] >> shift)
        } else {
          nibble_at((old words)[k], other)
        }
    }
  } by {
    sets_one_nibble((old words)[k], place, row[k] >> shift, other)
  }
}

// A place on a tape.
pub type Player {
  pub readonly frame_at: Size = 0,
  plane_at: Size = 0,
  levels: Latest = [no_numbers; rounds],
}

pub fn Player.new() -> Player {
  claim result.frame_at == 0 and every tape: Tape { result.is_on(tape) }

  Player {}
}

pub spec fn Player.is_on(self, tape: Tape) -> Bool {
  tape.layout.starts.get(@frame_at) == @plane_at
    and are_latest(@levels, tape.frames, @frame_at * frame_size)
}

// Fills `tile` with the next frame of each track.
pub inline fn Player.play(edit self, tape: Tape, edit tile: Tile) {
  proved require @is_on(tape) and @frame_at < frames_per_track(tape.frames)
  claim @is_on(tape) and @frame_at == old @frame_at + 1

  // The tape plays back the levels that it was given.
  claim every at in 0..frame_size {
    every track in 0..lane_count {
      tile[at][track] == level_at(tape.frames, track, old @frame_at * frame_size + at)
    }
  }

  spec stored = tape.layout.tiles[@frame_at]
  depth = Int(tape.depths[@frame_at])
  read_highest(tape.planes[@plane_at], edit tile, proof_only(stored), proof_only(4 * (depth - 1)))
  for done, plane in tape.planes[@plane_at + 1..@plane_at + depth] {
    read_lower(plane, edit tile, proof_only(stored), proof_only(4 * (depth - 2 - done)))
  }

  spec first = @frame_at * frame_size
  for at in 0..frame_size {
    invariant every other in 0..frame_size {
      are_differences(tile[other], tape.frames, if other < at { 0 } else { rounds }, first + other)
    }

    add_up(edit @levels, edit tile[at], proof_only(tape.frames), proof_only(first + at))
  }

  @plane_at += depth
  @frame_at += 1
}

inline fn read_highest(
  plane: Plane,
  edit tile: Tile,
  stored: ProofOnly<Tile>,
  shift: ProofOnly<Int>,
) {
  proved require 0 <= shift <= 28 and has_nibbles(plane, stored, shift) and fits(stored, shift + 4)
  claim is_shifted(tile, stored, shift)

  for at in 0..frame_size {
    var row = no_numbers
    for k in 0..lane_count {
      row[k] = i32.wrap(plane[at / 8][k] <<% (28 - 4 * (at % 8))) >> 28
    }

    prove every k in 0..lane_count { row[k] == stored[at][k] >> shift } by {
      extends_sign(plane[at / 8][k], at % 8, stored[at][k], shift)
    }

    tile[at] = row
  }
}

inline fn read_lower(
  plane: Plane,
  edit tile: Tile,
  stored: ProofOnly<Tile>,
  shift: ProofOnly<Int>,
) {
  proved require 0 <= shift <= 24
    and has_nibbles(plane, stored, shift)
    and is_shifted(tile, stored, shift + 4)
  claim is_shifted(tile, stored, shift)

  for at in 0..frame_size {
    invariant every other in 0..frame_size {
      every k in 0..lane_count {
        tile[other][k] == stored[other][k] >> (if other < at { shift } else { shift + 4 })
      }
    }

    var row = no_numbers
    for k in 0..lane_count {
      row[k] = (tile[at][k] <<% 4) | i32.wrap((plane[at / 8][k] >> (4 * (at % 8))) & 15)
    }

    prove every k in 0..lane_count { row[k] == stored[at][k] >> shift } by {
      appends_nibble(plane[at / 8][k], at % 8, stored[at][k], shift)
    }

    tile[at] = row
  }
}

// Undoes `take_differences`.
inline fn add_up(
  edit levels: Latest,
  edit row: Numbers,
  frames: ProofOnly<List<Frame>>,
  at: ProofOnly<Int>,
) {
  proved require at >= 0
    and are_latest(levels, frames, at)
    and are_differences(row, frames, rounds, at)
  claim are_latest(levels, frames, at + 1) and are_differences(row, frames, 0, at)

  for round in reverse 0..rounds {
    for k in 0..lane_count { row[k] = row[k] +% levels[round][k] }
    levels[round] = row
  }
}
