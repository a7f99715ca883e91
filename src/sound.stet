// Sampled sound.
import ./sound_model { sample_at }

pub type SampleRate = Int where 1000 <= it <= 1_000_000

// The loudest level, as a percentage of the buzzer's swing.
pub type Volume = Int where 1 <= it <= 100

// Full scale is -1 to 1.
pub data Sound { rate: SampleRate, samples: List<F32> }

// How many samples it takes to cover this sound at another rate.
pub fn Sound.size_at(self, rate: SampleRate) -> Size { (@samples.size * rate).ceil_div(@rate) }

// A sound that's read where it lies. Most recordings have 16 bits and one or two channels, and
// reading those from the file's bytes saves making a copy of them.
pub data Signal { rate: SampleRate, samples: Samples }
pub type Samples = floats([F32]) | mono16([u8]) | stereo16([u8])

pub fn Sound.signal(self) -> Signal { Signal { rate: @rate, samples: :floats(@samples) } }

spec fn mono_sample(bytes: [u8], at: Int) -> F32 {
  F32(i16.wrap(bytes.le16(2 * at) else 0)) / 32_768.0
}

spec fn stereo_sample(bytes: [u8], at: Int) -> F32 {
  both = i32.wrap(bytes.le32(4 * at) else 0)
  F32(((both <<% 16) >> 16) + (both >> 16)) / 65_536.0
}

pub spec fn Signal.all_samples(self) -> [F32] {
  match @samples {
    :floats(samples) => samples
    :mono16(bytes) => range_list(0, bytes.size / 2).map(at => mono_sample(bytes, at))
    :stereo16(bytes) => range_list(0, bytes.size / 4).map(at => stereo_sample(bytes, at))
  }
}

pub fn Signal.size(self) -> Size {
  claim result == @all_samples().size

  match @samples {
    :floats(samples) => samples.size
    :mono16(bytes) => bytes.size / 2
    :stereo16(bytes) => bytes.size / 4
  }
}

pub fn Signal.size_at(self, rate: SampleRate) -> Size { (@size() * rate).ceil_div(@rate) }

// Fills `out` with the samples from `start` on. There's silence before and after the sound.
pub simd fn Signal.read(self, start: Int, edit out: [F32]) {
  require -(1 << 56) <= start <= 1 << 56
  claim never panics
  claim if @samples is not :floats(_) {
    every sample in out { sample.is_finite() }
  }

  claim every at in 0..out.size { identical(out[at], sample_at(@all_samples(), start + at)) }

  (first, end) = (max(start, 0), min(start + out.size, @size()))
  if end - first < out.size { out.fill(0.0) }
  if end <= first { return }

  edit inside = out[first - start..end - start]
  match @samples {
    :floats(samples) => inside.copy_from(samples[first..end])
    :mono16(bytes) => read_mono(bytes, first, edit inside)
    :stereo16(bytes) => mix_stereo(bytes, first, edit inside)
  }
}

inline fn read_mono(all: [u8], first: Size, edit out: [F32]) {
  require all.size >= 2 * (first + out.size)
  claim every sample in out { sample.is_finite() }
  claim every at in 0..out.size { identical(out[at], mono_sample(all, first + at)) }

  bytes = all[2 * first..]
  for at in 0..out.size { out[at] = F32(i16.wrap(bytes.load_le16(2 * at))) / 32_768.0 }
}

// The sum of two channels is exact in an F32, so this is the same as mixing them in an F64.
inline fn mix_stereo(all: [u8], first: Size, edit out: [F32]) {
  require all.size >= 4 * (first + out.size)
  claim every sample in out { sample.is_finite() }
  claim every at in 0..out.size { identical(out[at], stereo_sample(all, first + at)) }

  bytes = all[4 * first..]
  for at in 0..out.size {
    both = i32.wrap(bytes.load_le32(4 * at))
    out[at] = F32(((both <<% 16) >> 16) + (both >> 16)) / 65_536.0
  }
}

pub fn Signal.to_sound(self) -> Sound {
  claim result.rate == @rate and identical(result.samples, @all_samples())

  var samples = List.filled(@size(), F32(0))
  @read(0, edit samples)
  Sound { rate: @rate, samples }
}
