// The hearing filter. It follows ITU-R 468, the curve that broadcasters use to measure how much a
// noise is noticed: it rises to a peak at 6.3 kHz, and falls steeply toward ultrasound.
import math { tau }
import ./model
import ./pulses { PulseRate }

// Two poles of the filter, as the weights of its last two outputs.
pub data Section { last: F32, before_last: F32 }
  where keeps_silence(last) and keeps_silence(before_last)

// Any finite weight does. The lanes rely on it, since they start their filters a few steps early.
pub fn keeps_silence(weight: F32) -> Bool { weight.mul_add(0.0, 0.0).bits() == 0 }

pub const section_count = 3

// A signal passes through each section in turn, and the ear notices the change in the final one's
// output. Taking that difference last keeps a steady error from decaying into subnormal floats,
// which are very slow. The output is `gain` times too large, which is divided out once per score.
pub data Filter { sections: [Section; section_count], gain: F64 }

// The curve is 0 dB at this frequency.
const reference_hz = 1000.0

pub fn Filter.new(rate: PulseRate) -> Filter {
  // These are the poles of the standard's circuit, in radians per second.
  period = 1.0 / F64(rate)
  sections = [
    real_poles(-25_903.70 * period, -62_675.17 * period),
    complex_poles(-23_615.54 * period, 36_379.91 * period),
    complex_poles(-18_743.75 * period, 62_460.16 * period),
  ]

  angle = tau * reference_hz * period
  var gain = 2.0 * (angle / 2.0).sin()
  for section in sections { gain *= section.gain_at(angle) }
  Filter { sections, gain }
}

fn real_poles(first: F64, second: F64) -> Section {
  Section { last: F32(first.exp() + second.exp()), before_last: F32(-(first + second).exp()) }
}

fn complex_poles(real: F64, imaginary: F64) -> Section {
  radius = real.exp()
  Section { last: F32(2.0 * radius * imaginary.cos()), before_last: F32(-radius * radius) }
}

// The gain for a tone that turns by `angle` radians in each pulse.
fn Section.gain_at(self, angle: F64) -> F64 {
  real = 1.0 - F64(@last) * angle.cos() - F64(@before_last) * (2.0 * angle).cos()
  imaginary = F64(@last) * angle.sin() + F64(@before_last) * (2.0 * angle).sin()
  1.0 / real.hypot(imaginary)
}

// The filter's memory of one signal: the last two outputs of each section.
pub data Ear {
  last: [F32; section_count] = [0.0; section_count],
  before_last: [F32; section_count] = [0.0; section_count],
}

// Takes the signal's next sample, and returns what's noticed of it.
pub fn Ear.hear(edit self, filter: Filter, sample: F32) -> F32 {
  claim identical(self, model.next_ear(filter, old self, sample))
  claim identical(result, model.noticed(self))

  var signal = sample
  for at, section in filter.sections {
    signal = section.last.mul_add(@last[at], section.before_last.mul_add(@before_last[at], signal))
    @before_last[at] = @last[at]
    @last[at] = signal
  }

  signal - @before_last[section_count - 1]
}
