// The weights of the resampling filter: an ideal low-pass filter under a Blackman window.
import math { pi }
import parallel
import ./plain
import ./rows { Row, lane_count, zeros }
import ./sound { SampleRate }
import ./sound_model { Rates }

// These describe the filter, in samples at the lower of the two rates.
const filter_reach = 16
const filter_cutoff = 0.45
const max_phases = 4096

// Each phase has `taps` weights, which are padded with zeros to whole rows.
pub type Sinc {
  pub readonly taps: Size,
  pub readonly phases: Size,
  pub readonly weights: List<Row>,
  pub readonly rates: ProofOnly<Rates>,
}
  claim @taps == 2 * @rates.reach() and @phases == @rates.phases()
  claim @weights.size == @phases * @taps.ceil_div(lane_count)
  claim every at in 0..@weights.size { is_row_of(@rates, at, @weights[at]) }

pub spec fn is_row_of(rates: Rates, at: Int, row: Row) -> Bool {
  opaque

  row_count = (2 * rates.reach()).ceil_div(lane_count)
  (phase, first) = (at / row_count, at % row_count * lane_count)
  at >= 0 and 0 <= phase < rates.phases() and every k in 0..lane_count {
    if first + k < 2 * rates.reach() { identical(row[k], rates.weight(phase, first + k)) }
  }
}

pub fn Sinc.new(from: SampleRate, to: SampleRate) -> Sinc {
  claim result.rates == Rates { from, to }

  rates: ProofOnly<Rates> = proof_only(Rates { from, to })
  lower_rate = min(from, to)
  reach = (filter_reach * from).ceil_div(lower_rate)
  phases = min(to / to.gcd(from), (max_phases * lower_rate).ceil_div(from))
  scale = F64(lower_rate) / F64(from)
  taps = 2 * reach
  row_count = taps.ceil_div(lane_count)
  prove reach == rates.reach() and phases == rates.phases()
  weights = parallel.filled_by(phases * row_count, at => {
    weights_from(at % row_count * lane_count, at / row_count, reach, phases, scale, rates)
  })

  Sinc { taps, phases, weights, rates }
}

// Returns a row of one phase's weights, from tap `first` on.
inline fn weights_from(
  first: Size,
  phase: Size,
  reach: Size,
  phases: Size,
  scale: F64,
  rates: ProofOnly<Rates>,
) -> Row {
  proved require reach == rates.reach() and phase < phases == rates.phases() and first < 2 * reach
  proved require identical(scale, F64(min(rates.from, rates.to)) / F64(rates.from))
  claim every k in 0..lane_count {
    if first + k < 2 * reach { identical(result[k], rates.weight(phase, first + k)) }
  }

  center = F64(reach - 1) + F64(phase) / F64(phases)
  var row = zeros
  for tap in first..min(first + lane_count, 2 * reach) {
    row[tap - first] = F32(scale * windowed_sinc(scale * (F64(tap) - center)))
  }

  row
}

// Adds up the magnitudes of each phase's weights, and returns the largest sum.
pub simd fn Sinc.largest_sum(self) -> F32 {
  var largest = F32(0)
  for rows in @weights.chunks(@taps.ceil_div(lane_count)) {
    var sums = zeros
    for row in rows {
      for k in 0..lane_count { sums[k] += row[k].abs() }
    }

    for k in 0..8 { sums[k] += sums[k + 8] }
    for k in 0..4 { sums[k] += sums[k + 4] }
    largest = max(largest, (sums[0] + sums[1]) + (sums[2] + sums[3]))
  }

  largest
}

// The filter's response at a distance from its center.
fn windowed_sinc(distance: F64) -> F64 {
  claim same as plain.windowed_sinc

  if distance.abs() >= F64(filter_reach) { return 0.0 }
  if distance == 0.0 { return 2.0 * filter_cutoff }
  angle = pi * distance / F64(filter_reach)
  window = 0.42 + 0.5 * angle.cos() + 0.08 * (2.0 * angle).cos()
  window * (2.0 * pi * filter_cutoff * distance).sin() / (pi * distance)
}
