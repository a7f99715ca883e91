// Sampled sound.

pub type SampleRate = Int where 1000 <= it <= 1_000_000

// The loudest level, as a percentage of the buzzer's swing.
pub type Volume = Int where 1 <= it <= 100

// Full scale is -1 to 1.
pub data Sound { rate: SampleRate, samples: List<F32> }

// How many samples it takes to cover this sound at another rate.
pub fn Sound.size_at(self, rate: SampleRate) -> Size { (@samples.size * rate).ceil_div(@rate) }
