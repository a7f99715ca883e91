// The vectors that the fast code works on. A row has one number for each lane.
pub const lane_count = 16
pub type Row = [F32; lane_count]
pub const zeros: Row = [0.0; lane_count]

pub inline fn add(edit sums: Row, terms: Row) {
  for k in 0..lane_count { sums[k] += terms[k] }
}

// Puts the two rows end to end, cuts them into runs of `size` lanes, and keeps every other run,
// starting with run `first`.
pub inline fn alternate_runs<T: Plain>(
  left: [T; lane_count],
  right: [T; lane_count],
  size: Size,
  first: Size,
) -> [T; lane_count] {
  var kept = [left[0]; lane_count]
  for k in 0..lane_count {
    at = (k / size * 2 + first) * size + k % size
    kept[k] = if at < lane_count { left[at % lane_count] } else { right[at % lane_count] }
  }

  kept
}

// Swaps rows and columns.
pub inline fn transpose<T: Plain>(edit square: [[T; lane_count]; lane_count]) {
  for round in 0..4 {
    step = 1 << round
    for pair in 0..lane_count / 2 {
      at = pair / step * 2 * step + pair % step
      evens = alternate_runs(square[at], square[at + step], 1, 0)
      odds = alternate_runs(square[at], square[at + step], 1, 1)
      square[at] = evens
      square[at + step] = odds
    }
  }
}
