// Sampled sound, and its conversion to the modulators' levels.
import math { pi }
import parallel
import ./pulses { Frame, PulseRate, frame_size, full_swing }

pub type SampleRate = Int where 1000 <= it <= 1_000_000

// The loudest level, as a percentage of the buzzer's swing.
pub type Volume = Int where 1 <= it <= 100

// Full scale is -1 to 1.
pub data Sound { rate: SampleRate, samples: List<F32> }

// Returns the levels for the buzzer to imitate. The last frame is filled up with silence.
pub fn Sound.to_frames(self, rate: PulseRate, volume: Volume) -> List<Frame> {
  // Scaling first keeps huge samples from overflowing. Resampling can raise the peak again.
  samples = Sound { rate: @rate, samples: normalized(@samples) }.resampled(rate).samples
  loudest = (full_swing - 1.0) * F32(volume) / 100.0
  var frames = List.filled(samples.size.ceil_div(frame_size), [i16(0); frame_size])
  for at, sample in normalized(samples) {
    level = (sample * loudest).round_half_even().to_int() else panic("samples are finite")
    frames[at / frame_size][at % frame_size] = i16(level)
  }

  frames
}

// Scales the samples so that the largest is at full scale. Silence stays as it is.
simd fn normalized(take samples: List<F32>) -> List<F32> {
  var peak = F32(0)
  for sample in samples { peak = max(peak, sample.abs()) }
  if peak > 0.0 {
    for edit sample in samples { sample /= peak }
  }

  samples
}

// How many samples it takes to cover this sound at another rate.
pub fn Sound.size_at(self, rate: SampleRate) -> Size { (@samples.size * rate).ceil_div(@rate) }

// These describe the resampling filter, in samples at the lower of the two rates.
const filter_reach = 16
const filter_cutoff = 0.45
const max_phases = 4096

// Each new sample is a weighted sum of the old ones around it. The weights depend on its phase,
// which is where it falls between two old samples, so they're worked out once for each phase.
fn Sound.resampled(self, rate: SampleRate) -> Sound {
  from = @rate
  lower_rate = min(from, rate)
  reach = (filter_reach * from).ceil_div(lower_rate)
  phases = min(rate / rate.gcd(from), (max_phases * lower_rate).ceil_div(from))
  scale = F64(lower_rate) / F64(from)
  weights = List.filled_by(phases, phase => {
    center = F64(reach - 1) + F64(phase) / F64(phases)
    List.filled_by(2 * reach, tap => F32(scale * windowed_sinc(scale * (F64(tap) - center))))
  })

  var padded = List.filled(reach - 1, F32(0))
  padded.reserve(@samples.size + reach)
  padded.extend(@samples)
  padded.grow_by(reach, 0.0)
  samples = parallel.filled_by(@size_at(rate), at => {
    first = at * from / rate
    phase = (at * from % rate) * phases / rate
    math.dot(weights[phase], padded[first..first + 2 * reach])
  })

  Sound { rate, samples }
}

// An ideal low-pass filter's response at a distance from its center, under a Blackman window.
fn windowed_sinc(distance: F64) -> F64 {
  if distance.abs() >= F64(filter_reach) { return 0.0 }
  if distance == 0.0 { return 2.0 * filter_cutoff }
  angle = pi * distance / F64(filter_reach)
  window = 0.42 + 0.5 * angle.cos() + 0.08 * (2.0 * angle).cos()
  window * (2.0 * pi * filter_cutoff * distance).sin() / (pi * distance)
}
