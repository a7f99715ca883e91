// Signals that several modules' tests share.
import math { tau }
import ./pulses { Frame, Source, frame_size }
import ./sound { SampleRate, Sound }

pub const test_rate = 384_000

// A tone at the test rate, whose peak is `volume` times the full swing.
pub fn tone(hz: F64, volume: F64, frame_count: Size) -> List<Frame> {
  var frames = List.filled(frame_count, [i16(0); frame_size])
  for at in 0..frame_count * frame_size {
    level = 32_767.0 * volume * (tau * hz * F64(at) / F64(test_rate)).sin()
    frames[at / frame_size][at % frame_size] = i16(level.round().to_int() else panic("not finite"))
  }

  frames
}

// Ten milliseconds of a tone.
pub fn beep(hz: F64, rate: SampleRate, peak: F32 = 1.0) -> Sound {
  step = tau * hz / F64(rate)
  Sound { rate, samples: List.filled_by(rate / 100, at => peak * F32((step * F64(at)).sin())) }
}

// Levels that are all in memory.
pub data Stored { frames: [Frame] }

pub Stored is Source {
  spec fn levels(self) -> [Frame] { @frames }
  fn frame_count(self) -> Size { @frames.size }
  fn fill(self, first: Size, edit frames: [Frame]) {
    frames.copy_from(@frames[first..][..frames.size])
  }
}
