// Keeps a block of levels in about a quarter of its size, to be played again. The block is cut into
// 16 tracks, which are played side by side, one in each lane.
//
// Levels change smoothly, so what's stored is the difference of their differences, several times
// over. That's usually within a nibble, and a frame takes as many nibbles a level as it needs.
import ./pulses { Frame, frame_size }
import ./rows { lane_count, transpose }

pub type Numbers = [i32; lane_count]
const no_numbers: Numbers = [0; lane_count]

// One frame of each track, as a row for each pulse.
pub type Tile = [Numbers; frame_size]

// One nibble of each number in a tile, eight to a word.
type Plane = [[u32; lane_count]; frame_size / 8]

// Differences are taken modulo 2^32, and the sums that play them back undo that exactly. Each round
// can double a number, so they take at most 20 bits.
const rounds = 4

pub type Tape {
  pub readonly frame_count: Size,
  // How many planes each tile has. They go from the highest nibble to the lowest.
  depths: List<u8>,
  planes: List<Plane>,
}

// Frames in each track. The last tracks are filled up with silence.
pub fn track_size(frame_count: Size) -> Size { frame_count.ceil_div(lane_count) }

pub simd fn Tape.new(frames: [Frame]) -> Tape {
  size = track_size(frames.size)
  var depths = List<u8>(), planes = List<Plane>()
  var previous = [no_numbers; rounds], tile: Tile = [no_numbers; frame_size]
  planes.reserve(2 * size)
  for frame_at in 0..size {
    var used_bits = no_numbers
    for half in 0..2 {
      var square = [no_numbers; lane_count]
      for track in 0..lane_count {
        if frames.get(track * size + frame_at) is some(frame) {
          for k in 0..lane_count { square[track][k] = frame[half * lane_count + k] }
        }
      }

      transpose(edit square)
      for at in 0..lane_count {
        var row = square[at]
        for round in 0..rounds {
          for k in 0..lane_count {
            (row[k], previous[round][k]) = (row[k] -% previous[round][k], row[k])
          }
        }

        for k in 0..lane_count { used_bits[k] |= row[k] ^ (row[k] >> 31) }
        tile[half * lane_count + at] = row
      }
    }

    var all_bits = u32(0)
    for k in 0..lane_count { all_bits |= u32.wrap(used_bits[k]) }
    depth = Int(all_bits.bit_width()) / 4 + 1  // This leaves room for the sign.
    depths.push(u8(depth))
    for nibble in reverse 0..depth { planes.push(plane_of(tile, 4 * nibble)) }
  }

  Tape { frame_count: frames.size, depths, planes: copy planes[..] }
}

inline fn plane_of(tile: Tile, shift: Size) -> Plane {
  require shift < 32

  var plane: Plane = [[0; lane_count]; frame_size / 8]
  for at in 0..frame_size {
    for k in 0..lane_count {
      plane[at / 8][k] |= (u32.wrap(tile[at][k] >> shift) & 15) << (4 * (at % 8))
    }
  }

  plane
}

// Calls `play` with each tile's number and its levels, in order.
pub inline fn Tape.play(self, play: fn(Size, Tile)) {
  var levels = [no_numbers; rounds], tile: Tile = [no_numbers; frame_size], plane_at: Size = 0
  for frame_at, depth in @depths {
    highest = @planes[plane_at]
    for at in 0..frame_size {
      for k in 0..lane_count {
        tile[at][k] = i32.wrap(highest[at / 8][k] <<% (28 - 4 * (at % 8))) >> 28
      }
    }

    for plane in @planes[plane_at + 1..plane_at + depth] {
      for at in 0..frame_size {
        for k in 0..lane_count {
          tile[at][k] = (tile[at][k] <<% 4) | i32.wrap((plane[at / 8][k] >> (4 * (at % 8))) & 15)
        }
      }
    }

    for edit row in tile {
      for round in reverse 0..rounds {
        for k in 0..lane_count { row[k] = row[k] +% levels[round][k] }
        levels[round] = row
      }
    }

    play(frame_at, tile)
    plane_at += depth
  }
}
