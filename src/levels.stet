// The levels that the buzzer should imitate. They're worked out on demand, a piece at a time,
// because all of them together are many times the size of the sound.
import parallel
import ./plain
import ./pulses { Frame, PulseRate, Source, all_frames, frame_size, full_swing }
import ./resampling { Resampler }
import ./rows { Row, lane_count, zeros }
import ./sound { Signal, Volume }

const piece_frames = 16
const piece_size = piece_frames * frame_size
const piece_rows = piece_size / lane_count
type Piece = [Row; piece_rows]

// A sound at the pulse rate. It's scaled first, which keeps huge samples from overflowing.
type Resampled { signal: Signal, sample_peak: F32, resampler: Resampler, size: Size }
  claim @sample_peak > 0.0

spec fn Resampled.scaled(self) -> [F32] {
  @signal.all_samples().map(sample => sample / @sample_peak)
}

// Resampling can raise the peak, so that's found and divided out again.
pub type Levels { resampled: Resampled, peak: F32, loudest: F32 }

pub fn Levels.new(signal: Signal, rate: PulseRate, volume: Volume) -> Levels {
  tested claim if signal.to_sound().samples.all(sample => sample.is_finite()) {
    all_frames(result) == plain.frames(signal.to_sound(), rate, volume)
  }

  resampler = Resampler(signal.rate, rate)
  size = signal.size_at(rate)
  var source_peaks = List.filled(size.ceil_div(piece_size), F32(0))
  source_peaks.parallel_chunks(256, (first, edit peaks) => {
    var window = List<F32>()
    for at, edit source_peak in peaks {
      (start, count) = resampler.window((first + at) * piece_size, piece_rows)
      window.grow_to(count, 0.0)
      signal.read(start, edit window[..count])
      source_peak = largest(window[..count])
    }
  })

  sample_peak = as_divisor(largest(source_peaks))
  resampled = Resampled { signal, sample_peak, resampler, size }
  peak = as_divisor(resampled.peak(source_peaks))
  Levels { resampled, peak, loudest: (full_swing - 1.0) * F32(volume) / 100.0 }
}

// Silence stays as it is.
fn as_divisor(peak: F32) -> F32 {
  if peak > 0.0 { peak } else { 1.0 }
}

// Returns the largest magnitude.
simd fn largest(samples: [F32]) -> F32 {
  var peaks = zeros, at = 0
  while at + lane_count <= samples.size {
    for k in 0..lane_count { peaks[k] = larger(samples[at + k].abs(), peaks[k]) }
    at += lane_count
  }

  for k in 0..8 { peaks[k] = larger(peaks[k], peaks[k + 8]) }
  for k in 0..4 { peaks[k] = larger(peaks[k], peaks[k + 4]) }
  var peak = larger(larger(peaks[0], peaks[1]), larger(peaks[2], peaks[3]))
  for sample in samples[at..] { peak = larger(sample.abs(), peak) }
  peak
}

inline fn larger(a: F32, b: F32) -> F32 {
  if a > b { a } else { b }
}

// `source_peaks` has the largest of the old samples behind each piece. Most pieces are skipped,
// since those are too faint to beat the piece that has the sound's largest sample.
fn Resampled.peak(self, source_peaks: [F32]) -> F32 {
  first = source_peaks.find(@sample_peak) else return 0.0
  to_beat = @peak_of([first])
  quiet = @resampler.quiet_level(to_beat)
  var pieces = List<Size>()
  for piece, source_peak in source_peaks {
    if not (quiet is some(level) and source_peak / @sample_peak <= level) { pieces.push(piece) }
  }

  larger(
    largest(parallel.map(pieces.chunks(16).list(), some_pieces => @peak_of(some_pieces))),
    to_beat,
  )
}

fn Resampled.peak_of(self, pieces: [Size]) -> F32 {
  var window = List<F32>(), samples: Piece = [zeros; piece_rows], peak = F32(0)
  for piece in pieces {
    @fill(piece * piece_size, edit window, edit samples)
    peak = larger(largest_in_rows(samples), peak)
  }

  peak
}

simd fn largest_in_rows(samples: Piece) -> F32 {
  var peaks = zeros
  for row in samples {
    for k in 0..lane_count { peaks[k] = larger(row[k].abs(), peaks[k]) }
  }

  largest(peaks)
}

// Fills `out` with the samples from `first` on, and silence once the sound has ended.
simd fn Resampled.fill(self, first: Size, edit window: List<F32>, edit out: Piece) {
  (start, count) = @resampler.window(first, piece_rows)
  window.grow_to(count, 0.0)
  @signal.read(start, edit window)
  sample_peak = @sample_peak
  for edit sample in window { sample /= sample_peak }

  prove identical(0.0 / sample_peak, 0.0)
  @resampler.fill(window, first, edit out, proof_only(@scaled()))
  for at in min(@size - first, piece_size)..piece_size {
    out[at / lane_count][at % lane_count] = 0.0
  }
}

pub Levels is Source {
  // The last frame is filled up with silence.
  fn frame_count(self) -> Size { @resampled.size.ceil_div(frame_size) }

  fn fill(self, first: Size, edit frames: [Frame]) {
    var window = List<F32>(), samples: Piece = [zeros; piece_rows]
    for at in 0..frames.size by piece_frames {
      @resampled.fill((first + at) * frame_size, edit window, edit samples)
      if largest_in_rows(samples) > @peak { panic("no piece is louder than the peak") }
      round(samples, @peak, @loudest, edit frames[at..min(at + piece_frames, frames.size)])
    }
  }
}

// Only the clamping conversion is vectorized. A level that it would change is noted, and panics
// after the loop.
simd fn round(samples: Piece, peak: F32, loudest: F32, edit frames: [Frame]) {
  require frames.size <= piece_frames

  var misfits = [u32(0); lane_count]
  for at, edit frame in frames {
    for half in 0..2 {
      for k in 0..lane_count {
        level = (samples[2 * at + half][k] / peak * loudest).round_half_even()
        misfits[k] |= if level.abs() <= 32_767.0 { 0 } else { 1 }
        frame[half * lane_count + k] = i16(level.to_int_clamped(-32_767, 32_767))
      }
    }
  }

  if misfits != [0; lane_count] { panic("every level fits in 16 bits") }
}
