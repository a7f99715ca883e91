// The vectors that the fast code works on. A row has one number for each lane.
pub const lane_count = 16
pub type Row = [F32; lane_count]
pub const zeros: Row = [0.0; lane_count]

pub inline fn add(edit sums: Row, terms: Row) {
  for k in 0..lane_count { sums[k] += terms[k] }
}

// Puts the two rows end to end, cuts them into runs of `size` lanes, and keeps every other run,
// starting with run `first`.
pub inline fn alternate_runs<T: Plain>(
  left: [T; lane_count],
  right: [T; lane_count],
  size: Size,
  first: Size,
) -> [T; lane_count] {
  var kept = [left[0]; lane_count]
  for k in 0..lane_count {
    at = (k / size * 2 + first) * size + k % size
    kept[k] = if at < lane_count { left[at % lane_count] } else { right[at % lane_count] }
  }

  kept
}
