// The levels that the buzzer should imitate. They're worked out on demand, a piece at a time,
// because all of them together are many times the size of the sound.
part proofs/levels

import parallel
import ./plain
import ./pulses { Frame, PulseRate, Source, all_frames, frame_size, full_swing }
import ./resampling { Resampler, is_new_row, keeps_under, quiet_stays_quiet }
import ./rows { Row, lane_count, zeros }
import ./sound { Signal, Volume }
import ./sound_model as model { Rates, divisor_for, none_exceeds, peak_of, sample_at }

const piece_frames = 16
const piece_size = piece_frames * frame_size
const piece_rows = piece_size / lane_count
type Piece = [Row; piece_rows]

// A sound at the pulse rate. It's scaled first, which keeps huge samples from overflowing.
type Resampled { signal: Signal, sample_peak: F32, resampler: Resampler, size: Size }
  claim identical(@sample_peak, divisor_for(@signal.all_samples()))
  claim @size == @resampler.rates().resampled(model.normalized(@signal.all_samples())).size

// Resampling can raise the peak, so that's found and divided out again.
pub type Levels { resampled: Resampled, peak: F32, loudest: F32 }
  claim identical(@peak, divisor_for(@resampled.samples()))

pub fn Levels.new(signal: Signal, rate: PulseRate, volume: Volume) -> Levels {
  claim result.levels() == model.levels_of(signal.all_samples(), signal.rate, rate, volume)
  claim if signal.to_sound() returns sound {
    if plain.frames(sound, rate, volume) returns frames { result.levels() == frames }
  }

  resampler = Resampler(signal.rate, rate)
  size = signal.size_at(rate)
  var source_peaks = List.filled(size.ceil_div(piece_size), F32(0))
  source_peaks.parallel_chunks(256, (first, edit peaks) => {
    invariant every piece in 0..min(first, source_peaks.size) {
      is_source_peak(resampler.rates(), signal.all_samples(), piece, source_peaks[piece])
    }

    find_source_peaks(signal, resampler, first, edit peaks)
  })

  proof windows_cover_the_sound(resampler.rates(), signal.all_samples(), source_peaks)
  sample_peak = as_divisor(largest(source_peaks))
  resampled = Resampled { signal, sample_peak, resampler, size }
  peak = as_divisor(resampled.peak(source_peaks))
  Levels { resampled, peak, loudest: (full_swing - 1.0) * F32(volume) / 100.0 }
}

// Finds the largest of the old samples behind each piece, from piece `first` on.
fn find_source_peaks(signal: Signal, resampler: Resampler, first: Size, edit peaks: [F32]) {
  spec samples = signal.all_samples()
  claim every at in 0..peaks.size {
    is_source_peak(resampler.rates(), samples, first + at, peaks[at])
  }

  var window = List<F32>()
  for at in 0..peaks.size {
    (start, count) = resampler.window((first + at) * piece_size, piece_rows)
    window.grow_to(count, 0.0)
    signal.read(start, edit window[..count])
    proof window_has_source_peak(resampler.rates(), samples, first + at, window[..count])
    peaks[at] = largest(window[..count])
  }
}

// Silence stays as it is.
fn as_divisor(peak: F32) -> F32 {
  if peak > 0.0 { peak } else { 1.0 }
}

// Returns the largest magnitude.
simd fn largest(samples: [F32]) -> F32 {
  claim result == peak_of(samples)

  var peaks = zeros, at = 0
  while at + lane_count <= samples.size {
    invariant 0 <= at <= samples.size and are_up_to(peaks, peak_of(samples))
    invariant at % lane_count == 0
    invariant every done in 0..at { not (samples[done].abs() > peaks[done % lane_count]) }

    keep_larger(edit peaks, samples[at..at + lane_count])
    at += lane_count
  }

  var peak = largest_lane(peaks)
  for next in at..samples.size {
    invariant 0.0 <= peak <= peak_of(samples)
    invariant every done in 0..next { not (samples[done].abs() > peak) }

    peak = larger(samples[next].abs(), peak)
  }

  peak
}

inline fn keep_larger(edit peaks: Row, samples: [F32]) {
  require samples.size == lane_count
  claim every k in 0..lane_count {
    identical(peaks[k], larger(samples[k].abs(), (old peaks)[k]))
  }

  for k in 0..lane_count { peaks[k] = larger(samples[k].abs(), peaks[k]) }
}

inline fn largest_lane(row: Row) -> F32 {
  proved require every k in 0..lane_count { row[k] >= 0.0 }
  claim every k in 0..lane_count { row[k] <= result }
  claim any k in 0..lane_count { row[k] == result }

  var peaks = row
  for k in 0..8 { peaks[k] = larger(peaks[k], peaks[k + 8]) }
  for k in 0..4 { peaks[k] = larger(peaks[k], peaks[k + 4]) }
  larger(larger(peaks[0], peaks[1]), larger(peaks[2], peaks[3]))
}

inline fn larger(a: F32, b: F32) -> F32 {
  if a > b { a } else { b }
}

// `source_peaks` has the largest of the old samples behind each piece. Most pieces are skipped,
// since those are too faint to beat the piece that has the sound's largest sample.
fn Resampled.peak(self, source_peaks: [F32]) -> F32 {
  proved require are_source_peaks(@resampler.rates(), @signal.all_samples(), source_peaks)

  // Skipping them never loses the peak.
  claim result == peak_of(@samples())

  // Silence has no largest sample.
  to_beat = if source_peaks.find(@sample_peak) is some(first) { @peak_in([first]) } else { 0.0 }
  pieces = @pieces_that_may_beat(to_beat, source_peaks)
  peaks = parallel.filled_by(
    pieces.size.ceil_div(16),
    job => @peak_in(pieces[16 * job..].first_items(16)),
  )

  peak = larger(largest(peaks), to_beat)
  proof search_is_complete(@samples(), to_beat, pieces, peaks, peak)
  peak
}

fn Resampled.pieces_that_may_beat(self, to_beat: F32, source_peaks: [F32]) -> List<Size> {
  proved require are_source_peaks(@resampler.rates(), @signal.all_samples(), source_peaks)
  claim every piece in 0..source_peaks.size {
    result.has(piece) or is_under(@samples(), piece, to_beat)
  }

  quiet = @resampler.quiet_level(to_beat)
  var pieces = List<Size>()
  for piece, source_peak in source_peaks {
    if quiet is some(level) and source_peak / @sample_peak <= level {
      proof faint_piece_is_under(
        @resampler.rates(),
        @signal.all_samples(),
        piece,
        source_peak,
        level,
        to_beat,
      )
      continue
    }

    pieces.push(piece)
  }

  pieces
}

fn Resampled.peak_in(self, pieces: [Size]) -> F32 {
  claim is_peak_in(@samples(), pieces, result)

  var window = List<F32>(), samples: Piece = [zeros; piece_rows], peak = F32(0)
  for piece in pieces {
    @fill(piece * piece_size, edit window, edit samples)
    piece_peak = largest_in_rows(samples, proof_only(peak_of(@samples())))
    proof piece_is_under(@samples(), piece, samples, piece_peak)
    peak = larger(piece_peak, peak)
  }

  peak
}

simd fn largest_in_rows(samples: Piece, limit: ProofOnly<F32>) -> F32 {
  proved require limit >= 0.0 and rows_are_under(samples, limit)
  claim 0.0 <= result <= limit and rows_are_under(samples, result)

  var peaks = zeros
  for at, row in samples {
    invariant are_up_to(peaks, limit)
    invariant every done in 0..at {
      every k in 0..lane_count { not (samples[done][k].abs() > peaks[k]) }
    }

    keep_larger(edit peaks, row)
  }

  largest_lane(peaks)
}

// Fills `out` with the samples from `first` on, and silence once the sound has ended.
simd fn Resampled.fill(self, first: Size, edit window: List<F32>, edit out: Piece) {
  claim is_piece_of(@samples(), first, out) and rows_are_under(out, peak_of(@samples()))

  (start, count) = @resampler.window(first, piece_rows)
  window.grow_to(count, 0.0)
  @signal.read(start, edit window)
  sample_peak = @sample_peak
  for edit sample in window { sample /= sample_peak }

  prove identical(0.0 / sample_peak, 0.0)
  @resampler.fill(window, first, edit out, proof_only(model.normalized(@signal.all_samples())))
  end = min(@size - first, piece_size)
  for at in end..piece_size {
    invariant every row in 0..piece_rows {
      every k in 0..lane_count {
        spec place = row * lane_count + k
        if place < at { identical(out[row][k], sample_at(@samples(), first + place)) }
      }
    }

    out[at / lane_count][at % lane_count] = 0.0
  }
}

pub Levels is Source {
  spec fn levels(self) -> [Frame] {
    model.in_frames(model.normalized(@resampled.samples()), @loudest)
  }

  // The last frame is filled up with silence.
  fn frame_count(self) -> Size { @resampled.size.ceil_div(frame_size) }

  fn fill(self, first: Size, edit frames: [Frame]) {
    var window = List<F32>(), samples: Piece = [zeros; piece_rows]
    for piece in 0..frames.size.ceil_div(piece_frames) {
      at = piece * piece_frames
      @resampled.fill((first + at) * frame_size, edit window, edit samples)
      loudest_sample = largest_in_rows(samples, proof_only(peak_of(@resampled.samples())))

      // No recording can get to this panic.
      prove loudest_sample <= @peak
      if loudest_sample > @peak { panic("no piece is louder than the peak") }
      edit part = frames[at..min(at + piece_frames, frames.size)]
      round(samples, @peak, @loudest, edit part)
      proof rounds_to_frames(@resampled.samples(), first + at, samples, @loudest, part)
    }
  }
}

// Only the clamping conversion is vectorized. A level that it would change is noted, and panics
// after the loop.
simd fn round(samples: Piece, peak: F32, loudest: F32, edit frames: [Frame]) {
  require frames.size <= piece_frames
  claim every at in 0..frames.size { is_rounded(samples, peak, loudest, at, frames[at]) }

  var misfits = [u32(0); lane_count]
  for at in 0..frames.size {
    invariant if all_fit(misfits) {
      every done in 0..at { is_rounded(samples, peak, loudest, done, frames[done]) }
    }

    edit frame = frames[at]
    round_row(samples[2 * at], peak, loudest, edit frame[..lane_count], edit misfits)
    round_row(samples[2 * at + 1], peak, loudest, edit frame[lane_count..], edit misfits)
  }

  if misfits != [0; lane_count] { panic("every level fits in 16 bits") }
}

inline fn round_row(
  row: Row,
  peak: F32,
  loudest: F32,
  edit levels: [i16],
  edit misfits: [u32; lane_count],
) {
  require levels.size == lane_count
  claim if all_fit(misfits) {
    all_fit(old misfits)
      and every k in 0..lane_count { levels[k] == model.level_of(row[k] / peak, loudest) }
  }

  for k in 0..lane_count {
    level = (row[k] / peak * loudest).round_half_even()
    proof clamps_alike(level)
    misfits[k] |= if level.abs() <= 32_767.0 { 0 } else { 1 }
    levels[k] = i16(level.to_int_clamped(-32_767, 32_767))
  }
}
