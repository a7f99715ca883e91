// The units that the modulators work in: levels go in and pulses come out, a frame at a time.

// Pulses per second. Toward the low end, the hearing filter overrates noise above 10 kHz.
pub type PulseRate = Int where 100_000 <= it <= 1_000_000

// A pulse that's on stands for this level, and one that's off for its negative.
pub const full_swing: F32 = 32_768.0

pub const frame_size = 32

// The levels that the buzzer should imitate, one for each pulse.
pub type Frame = [i16; frame_size]

// Anything that can give a sound's levels, a part at a time.
pub trait Source {
  // All of its levels.
  spec levels(self) -> [Frame]

  frame_count(self) -> Size
    claim result == @levels().size

  // Fills `frames` with the levels from frame `first` on.
  fill(self, first: Size, edit frames: [Frame])
    claim every at in 0..frames.size {
      if first + at < @levels().size { frames[at] == @levels()[first + at] }
    }
}

pub fn all_frames<S: Source>(source: S) -> List<Frame> {
  claim result == source.levels()

  var frames = List.filled(source.frame_count(), [i16(0); frame_size])
  source.fill(0, edit frames)
  frames
}

// A word for each frame, with its first pulse in the highest bit. A set bit turns the buzzer on.
pub type Train = List<u32>

// The most pulses that a file's header can count, in whole frames.
pub const max_pulses = (1 << 32) - frame_size

// Returns the contents of a pulse file, which README.md describes.
pub fn encode(train: [u32], rate: PulseRate) -> List<u8> {
  require train.size * frame_size <= max_pulses
  claim result.size == 12 + 4 * train.size and result.starts_with("BUZZ")
  claim result.le32(4) == u32(rate) and result.le32(8) == u32(train.size * frame_size)
  claim every at, word in train { result.be32(12 + 4 * at) == word }

  var file = copy "BUZZ".bytes
  file.put_le32(u32(rate))
  file.put_le32(u32(train.size * frame_size))
  for word in train { file.put_be32(word) }
  file
}

expect encode([0x8000_0003], 384_000)
  == ['B', 'U', 'Z', 'Z', 0x00, 0xdc, 0x05, 0x00, 32, 0, 0, 0, 0x80, 0x00, 0x00, 0x03]
