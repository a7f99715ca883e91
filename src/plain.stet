// The plain way to turn a sound into levels, and pulses into a preview. The command doesn't run
// this. It defines the answers, which the fast code has to match to the last bit.
import math { pi }
import ./pulses { Frame, PulseRate, frame_size, full_swing }
import ./sound { SampleRate, Sound, Volume }

// Returns the levels for the buzzer to imitate. The last frame is filled up with silence.
pub fn frames(sound: Sound, rate: PulseRate, volume: Volume) -> List<Frame> {
  // Scaling first keeps huge samples from overflowing. Resampling can raise the peak again.
  samples = resampled(Sound { rate: sound.rate, samples: normalized(sound.samples) }, rate).samples
  loudest = (full_swing - 1.0) * F32(volume) / 100.0
  var levels = List.filled(samples.size.ceil_div(frame_size), [i16(0); frame_size])
  for at, sample in normalized(samples) {
    level = (sample * loudest).round_half_even().to_int() else panic("samples are finite")
    levels[at / frame_size][at % frame_size] = i16(level)
  }

  levels
}

// Scales the samples so that the largest is at full scale. Silence stays as it is.
fn normalized(take samples: List<F32>) -> List<F32> {
  var peak = F32(0)
  for sample in samples { peak = max(peak, sample.abs()) }
  if peak > 0.0 {
    for edit sample in samples { sample /= peak }
  }

  samples
}

// Returns the part of a pulse train that can be heard, as an ideal buzzer would play it.
pub fn preview(train: [u32], rate: PulseRate) -> Sound {
  var samples = List<F32>()
  for word in train {
    for at in 0..frame_size {
      samples.push(if word & (u32(0x8000_0000) >> at) != 0 { 0.7 } else { -0.7 })
    }
  }

  resampled(Sound { rate, samples }, 48_000)
}

// These describe the resampling filter, in samples at the lower of the two rates.
const filter_reach = 16
const filter_cutoff = 0.45
const max_phases = 4096

// Each new sample is a weighted sum of the old ones around it. The weights depend on its phase,
// which is where it falls between two old samples.
pub fn resampled(sound: Sound, rate: SampleRate) -> Sound {
  from = sound.rate
  rows = weights(from, rate)
  reach = rows[0].size / 2
  var padded = List.filled(reach - 1, F32(0))
  padded.extend(sound.samples)
  padded.grow_by(reach, 0.0)
  samples = List.filled_by(sound.size_at(rate), at => {
    first = at * from / rate
    phase = (at * from % rate) * rows.size / rate
    math.dot(rows[phase], padded[first..first + 2 * reach])
  })

  Sound { rate, samples }
}

// Returns the weights for each phase.
pub fn weights(from: SampleRate, to: SampleRate) -> List<List<F32>> {
  lower_rate = min(from, to)
  reach = (filter_reach * from).ceil_div(lower_rate)
  phases = min(to / to.gcd(from), (max_phases * lower_rate).ceil_div(from))
  scale = F64(lower_rate) / F64(from)
  List.filled_by(phases, phase => {
    center = F64(reach - 1) + F64(phase) / F64(phases)
    List.filled_by(2 * reach, tap => F32(scale * windowed_sinc(scale * (F64(tap) - center))))
  })
}

// An ideal low-pass filter's response at a distance from its center, under a Blackman window.
fn windowed_sinc(distance: F64) -> F64 {
  if distance.abs() >= F64(filter_reach) { return 0.0 }
  if distance == 0.0 { return 2.0 * filter_cutoff }
  angle = pi * distance / F64(filter_reach)
  window = 0.42 + 0.5 * angle.cos() + 0.08 * (2.0 * angle).cos()
  window * (2.0 * pi * filter_cutoff * distance).sin() / (pi * distance)
}
