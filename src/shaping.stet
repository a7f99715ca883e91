// The feedback settings that are tried, and the weights that each gives a modulator.
import math { pi, tau }
import ./pulses { PulseRate }

pub const max_order = 4
pub type Order = Int where 1 <= it <= max_order

pub data Shaper {
  // How many integrators the error passes through. More make the noise fall off more steeply.
  order: Order,
  // How hard noise is pushed toward ultrasound. More is quieter, until the loop goes unstable.
  strength: F64,
  // A frequency to keep free of noise, at the cost of more in the bass.
  notch_hz: Int? = none,
} where notch_hz is none or order >= 2

pub type Setting = thresholding | shaped(Shaper)

pub fn Setting.label(self) -> Text {
  :shaped(shaper) = self else return "simple thresholding"
  var label = "order {shaper.order}, strength {shaper.strength.to_fixed(1)}"
  if shaper.notch_hz is some(hz) { label.add(", notch at {hz} Hz") }
  label
}

// The best strength is just short of instability, and where that is depends on the sound and its
// volume. So each order sweeps across its own edge. With thresholding these make 48 contestants,
// which is a whole number of vectors.
pub fn shapers() -> List<Shaper> {
  sweep(1, [1.0, 4.0], [none])
    + sweep(2, [0.8, 1.2, 1.6, 2.0, 3.0], [none, 6500, 8000])
    + sweep(3, [0.7, 0.8, 0.9, 1.0, 1.1, 1.2, 1.3, 1.4], [8000, 9500])
    + sweep(4, [0.6, 0.7, 0.8, 0.9, 1.0, 1.1, 1.2], [8000, 10_500])
}

fn sweep(order: Order, strengths: [F64], notches: [Int?]) -> List<Shaper> {
  strengths.flat_map(strength => notches.map(notch_hz => Shaper { order, strength, notch_hz }))
}

pub data Feedback {
  // How much each integrator counts toward the next pulse.
  weights: [F32; max_order] = [0.0; max_order],
  // How much of the second integrator is taken from the first, which makes the pair resonate.
  resonance: F32 = 0.0,
}

// With w = z - 1, the modulator multiplies its noise by
//
//   w^2 (w^2 + resonance) / (w^4 + a w^3 + (b + resonance) w^2 + c w + d)
//
// where a to d are the weights. So the weights can be read off the polynomial of the wanted poles.
pub fn Setting.feedback(self, rate: PulseRate) -> Feedback {
  :shaped(shaper) = self else return Feedback {}
  resonance = match shaper.notch_hz {
    some(hz) => (tau * F64(hz) / F64(rate)).tan().powi(2)
    none => 0.0
  }

  [_, a, b, c, d] = shaper.pole_polynomial()
  Feedback { weights: [F32(a), F32(b - resonance), F32(c), F32(d)], resonance: F32(resonance) }
}

// Coefficients in w, from the highest power down.
type Polynomial = [F64; max_order + 1]

// The poles are those of a Butterworth high-pass filter, whose decay rates add up to the strength.
fn Shaper.pole_polynomial(self) -> Polynomial {
  half_step = pi / F64(2 * @order)
  corner = @strength * half_step.sin()
  var product: Polynomial = [1.0, 0.0, 0.0, 0.0, 0.0]
  if @order % 2 == 1 { product[1] = 1.0 - (-corner).exp() }
  for pair in 0..@order / 2 {
    angle = F64(2 * pair + 1) * half_step
    radius = (-corner * angle.sin()).exp()
    real = 1.0 - radius * (corner * angle.cos()).cos()
    imaginary = radius * (corner * angle.cos()).sin()
    multiply_by_quadratic(edit product, 2.0 * real, real * real + imaginary * imaginary)
  }

  product
}

fn multiply_by_quadratic(edit product: Polynomial, linear: F64, constant: F64) {
  for at in reverse 1..product.size {
    product[at] += linear * product[at - 1]
    if at >= 2 { product[at] += constant * product[at - 2] }
  }
}
