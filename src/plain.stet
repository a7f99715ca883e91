// The plain way to turn a sound into levels, and pulses into a preview. The command doesn't run
// this. It defines the answers, which the fast code has to match to the last bit.
import math { pi }
import ./pulses { Frame, PulseRate, frame_size, full_swing }
import ./sound { SampleRate, Sound, Volume }
import ./sound_model as model { Rates }

// Returns the levels for the buzzer to imitate. The last frame is filled up with silence.
pub fn frames(sound: Sound, rate: PulseRate, volume: Volume) -> List<Frame> {
  claim result == model.levels_of(sound.samples, sound.rate, rate, volume)

  // Scaling first keeps huge samples from overflowing. Resampling can raise the peak again.
  samples = resampled(Sound { rate: sound.rate, samples: normalized(sound.samples) }, rate).samples
  loudest = (full_swing - 1.0) * F32(volume) / 100.0
  var levels = List.filled(samples.size.ceil_div(frame_size), [i16(0); frame_size])
  spec scaled = model.normalized(samples)
  for at, sample in normalized(samples) {
    invariant every i in 0..levels.size {
      every k in 0..frame_size {
        spec place = i * frame_size + k
        levels[i][k] == if place < at { model.level_of(scaled[place], loudest) } else { 0 }
      }
    }

    level = (sample * loudest).round_half_even().to_int() else panic("samples are finite")
    levels[at / frame_size][at % frame_size] = i16(level)
  }

  prove model.level_of(0.0, loudest) == 0
  prove every i in 0..levels.size { levels[i] == model.frame_of(scaled, loudest, i) }
  levels
}

// Scales the samples so that the largest is at full scale. Silence stays as it is.
fn normalized(take samples: List<F32>) -> List<F32> {
  claim identical(result, model.normalized(samples))

  var peak = F32(0)
  for at, sample in samples {
    invariant identical(peak, model.peak_of_first(samples, at))

    if sample.abs() > peak { peak = sample.abs() }
  }

  if peak > 0.0 {
    for edit sample in samples { sample /= peak }
  } else {
    prove every at in 0..samples.size { identical(samples[at] / 1.0, samples[at]) }
  }

  samples
}

// Returns the part of a pulse train that can be heard, as an ideal buzzer would play it.
pub fn preview(train: [u32], rate: PulseRate) -> Sound {
  claim result.rate == 48_000 and identical(result.samples, model.preview_of(train, rate))

  var samples = List<F32>()
  for done, word in train {
    for at in 0..frame_size {
      invariant identical(samples, model.swings_of(train)[..done * frame_size + at])

      samples.push(if word & (u32(0x8000_0000) >> at) != 0 { 0.7 } else { -0.7 })
    }
  }

  resampled(Sound { rate, samples }, 48_000)
}

// These describe the resampling filter, in samples at the lower of the two rates.
pub const filter_reach = 16
const filter_cutoff = 0.45
pub const max_phases = 4096

// Each new sample is a weighted sum of the old ones around it. The weights depend on its phase,
// which is where it falls between two old samples.
pub fn resampled(sound: Sound, rate: SampleRate) -> Sound {
  spec rates = Rates { from: sound.rate, to: rate }
  claim result.rate == rate and identical(result.samples, rates.resampled(sound.samples))

  from = sound.rate
  rows = weights(from, rate)
  reach = rows[0].size / 2
  var padded = List.filled(reach - 1, F32(0))
  padded.extend(sound.samples)
  padded.grow_by(reach, 0.0)

  var samples = List<F32>()
  for at in 0..sound.size_at(rate) {
    invariant identical(samples, rates.resampled(sound.samples)[..at])

    first = at * from / rate
    phase = (at * from % rate) * rows.size / rate
    window = padded[first..first + 2 * reach]
    products = List.filled_by(2 * reach, tap => rows[phase][tap] * window[tap])
    prove identical(products, rates.terms(sound.samples, at))
    samples.push(total(products))
  }

  Sound { rate, samples }
}

// Floats round, so the order of addition is part of the answer. This one suits vectors.
fn total(terms: [F32]) -> F32 {
  require terms.size >= 32 and terms.size % 2 == 0
  claim identical(result, model.total(terms))

  var sums = copy terms[..32]
  for count in 1..terms.size / 32 {
    invariant sums.size == 32
      and every k in 0..32 { identical(sums[k], model.running_sum(terms, k, count)) }

    sums = added(sums, terms[32 * count..][..32])
  }

  while sums.size > 1 {
    invariant sums.size is 1 | 2 | 4 | 8 | 16 | 32
    invariant every k in 0..sums.size { identical(sums[k], model.folded_sum(terms, sums.size, k)) }

    half = sums.size / 2
    left = terms.last_items(terms.size % sums.size)
    sums = added(sums[..half], sums[half..])
    if half >= 4 and left.size >= half { sums = added(sums, left[..half]) }
  }

  if terms.size % 4 == 0 {
    sums[0]
  } else {
    sums[0] + terms[terms.size - 2] + terms[terms.size - 1]
  }
}

fn added(left: [F32], right: [F32]) -> List<F32> {
  require left.size == right.size
  claim result.size == left.size
    and every k in 0..left.size { identical(result[k], left[k] + right[k]) }

  List.filled_by(left.size, k => left[k] + right[k])
}

// Returns the weights for each phase.
pub fn weights(from: SampleRate, to: SampleRate) -> List<List<F32>> {
  spec rates = Rates { from, to }
  claim result.size == rates.phases()
  claim every phase in 0..result.size {
    result[phase].size == 2 * rates.reach() and every tap in 0..2 * rates.reach() {
      identical(result[phase][tap], rates.weight(phase, tap))
    }
  }

  lower_rate = min(from, to)
  reach = (filter_reach * from).ceil_div(lower_rate)
  phases = min(to / to.gcd(from), (max_phases * lower_rate).ceil_div(from))
  scale = F64(lower_rate) / F64(from)
  List.filled_by(phases, phase => {
    center = F64(reach - 1) + F64(phase) / F64(phases)
    List.filled_by(2 * reach, tap => F32(scale * windowed_sinc(scale * (F64(tap) - center))))
  })
}

// An ideal low-pass filter's response at a distance from its center, under a Blackman window.
pub fn windowed_sinc(distance: F64) -> F64 {
  if distance.abs() >= F64(filter_reach) { return 0.0 }
  if distance == 0.0 { return 2.0 * filter_cutoff }
  angle = pi * distance / F64(filter_reach)
  window = 0.42 + 0.5 * angle.cos() + 0.08 * (2.0 * angle).cos()
  window * (2.0 * pi * filter_cutoff * distance).sin() / (pi * distance)
}
