// The vectors that the fast code works on. A row has one number for each lane.
pub const lane_count = 16
pub type Row = [F32; lane_count]
pub const zeros: Row = [0.0; lane_count]

pub inline fn add(edit sums: Row, terms: Row) {
  claim every k in 0..lane_count { identical(sums[k], (old sums)[k] + terms[k]) }

  for k in 0..lane_count { sums[k] += terms[k] }
}

// Puts the two rows end to end, cuts them into runs of `size` lanes, and keeps every other run,
// starting with run `first`.
pub inline fn alternate_runs<T: Plain>(
  left: [T; lane_count],
  right: [T; lane_count],
  size: Size,
  first: Size,
) -> [T; lane_count] {
  proved require size is 1 | 2 | 4 | 8 and first <= 1
  claim every k in 0..lane_count { identical(result[k], run_item(left, right, size, first, k)) }

  var kept = [left[0]; lane_count]
  for k in 0..lane_count {
    at = (k / size * 2 + first) * size + k % size
    kept[k] = if at < lane_count { left[at % lane_count] } else { right[at % lane_count] }
  }

  kept
}

pub spec fn run_item<T: Plain>(
  left: [T; lane_count],
  right: [T; lane_count],
  size: Int,
  first: Int,
  k: Int,
) -> T {
  require size is 1 | 2 | 4 | 8, 0 <= first <= 1, 0 <= k < lane_count

  at = (k / size * 2 + first) * size + k % size
  if at < lane_count { left[at % lane_count] } else { right[at % lane_count] }
}

pub type Square = [[i32; lane_count]; lane_count]

// Swaps rows and columns.
pub inline fn transpose(edit square: Square) {
  claim every row in 0..lane_count {
    every column in 0..lane_count { square[row][column] == (old square)[column][row] }
  }

  unzip(edit square, 1)
  unzip(edit square, 2)
  unzip(edit square, 4)
  unzip(edit square, 8)
}

// Of each two rows that are `step` apart, the first gets the even columns and the second the odd.
inline fn unzip(edit square: Square, step: Size) {
  proved require step is 1 | 2 | 4 | 8
  claim every row in 0..lane_count {
    every column in 0..lane_count {
      square[row][column] == unzipped(old square, step, row, column)
    }
  }

  for pair in 0..lane_count / 2 {
    invariant every row in 0..lane_count {
      every column in 0..lane_count {
        is_done = row / (2 * step) * step + row % step < pair
        square[row][column]
          == if is_done {
            unzipped(old square, step, row, column)
          } else {
            (old square)[row][column]
          }
      }
    } by {
      cases step
    }

    at = pair / step * 2 * step + pair % step
    evens = alternate_runs(square[at], square[at + step], 1, 0)
    odds = alternate_runs(square[at], square[at + step], 1, 1)
    square[at] = evens
    square[at + step] = odds
  }
}

spec fn unzipped(square: Square, step: Int, row: Int, column: Int) -> i32 {
  require step is 1 | 2 | 4 | 8, 0 <= row < lane_count, 0 <= column < lane_count

  side = row / step % 2
  square[(row + (column / 8 - side) * step).floor_mod(lane_count)][column % 8 * 2 + side]
}
