// The units that the modulators work in: levels go in and pulses come out, a frame at a time.

// Pulses per second. The hearing filter is accurate over this range.
pub type PulseRate = Int where 100_000 <= it <= 1_000_000

// A pulse that's on stands for this level, and one that's off for its negative.
pub const full_swing: F32 = 32_768.0

pub const frame_size = 32

// The levels that the buzzer should imitate, one for each pulse.
pub type Frame = [i16; frame_size]

// A word for each frame, with its first pulse in the highest bit. A set bit turns the buzzer on.
pub type Train = List<u32>
