// Why working a piece at a time finds both peaks, and gives the levels of sound_model.stet.
part of levels

spec fn Resampled.samples(self) -> [F32] {
  @resampler.rates().resampled(model.normalized(@signal.all_samples()))
}

spec fn are_up_to(peaks: Row, limit: F32) -> Bool {
  every k in 0..lane_count { 0.0 <= peaks[k] <= limit }
}

// The peak of the old samples

// No old sample behind this piece is over `peak`, which is no more than the whole sound's.
spec fn is_source_peak(rates: Rates, samples: [F32], piece: Int, peak: F32) -> Bool {
  opaque

  start = rates.position(piece * piece_size) - (rates.reach() - 1)
  end = rates.position((piece + 1) * piece_size) + rates.reach() + 1
  0.0 <= peak <= peak_of(samples)
    and every at in start..end { not (sample_at(samples, at).abs() > peak) }
}

spec fn are_source_peaks(rates: Rates, samples: [F32], peaks: [F32]) -> Bool {
  peaks.size == (samples.size * rates.to).ceil_div(rates.from).ceil_div(piece_size)
    and every piece in 0..peaks.size { is_source_peak(rates, samples, piece, peaks[piece]) }
}

proof fn window_has_source_peak(rates: Rates, samples: [F32], piece: Int, window: [F32]) {
  spec start = rates.position(piece * piece_size) - (rates.reach() - 1)

  require start + window.size > rates.position((piece + 1) * piece_size) + rates.reach()
  require every at in 0..window.size { identical(window[at], sample_at(samples, start + at)) }

  claim every peak: F32 {
    if peak == peak_of(window) { is_source_peak(rates, samples, piece, peak) }
  }
}

proof fn windows_cover_the_sound(rates: Rates, samples: [F32], peaks: [F32]) {
  require are_source_peaks(rates, samples, peaks)
  claim peak_of(peaks) == peak_of(samples)

  windows_cover(rates, samples, peaks, peaks.size)
  prove peaks.size * piece_size * rates.from >= samples.size * rates.to
  prove every piece in 0..peaks.size { 0.0 <= peaks[piece] <= peak_of(samples) }
}

proof fn windows_cover(rates: Rates, samples: [F32], peaks: [F32], count: Int) {
  require are_source_peaks(rates, samples, peaks), 0 <= count <= peaks.size
  claim every at in 0..min(rates.position(count * piece_size), samples.size) {
    not (samples[at].abs() > peak_of(peaks))
  }

  if count > 0 {
    windows_cover(rates, samples, peaks, count - 1)
    prove is_source_peak(rates, samples, count - 1, peaks[count - 1])
  }
}

// The peak of the new samples

spec fn is_piece_of(samples: [F32], first: Int, piece: Piece) -> Bool {
  every row in 0..piece_rows {
    every k in 0..lane_count {
      identical(piece[row][k], sample_at(samples, first + row * lane_count + k))
    }
  }
}

spec fn rows_are_under(piece: Piece, limit: F32) -> Bool {
  every row in 0..piece_rows {
    every k in 0..lane_count { not (piece[row][k].abs() > limit) }
  }
}

spec fn is_under(samples: [F32], piece: Int, limit: F32) -> Bool {
  every at in 0..samples.size {
    if at / piece_size == piece { not (samples[at].abs() > limit) }
  }
}

spec fn is_peak_in(samples: [F32], pieces: [Size], peak: F32) -> Bool {
  0.0 <= peak <= peak_of(samples)
    and every at in 0..pieces.size { is_under(samples, pieces[at], peak) }
}

proof fn piece_is_under(samples: [F32], piece: Int, rows: Piece, limit: F32) {
  require piece >= 0, is_piece_of(samples, piece * piece_size, rows), rows_are_under(rows, limit)
  claim is_under(samples, piece, limit)

  prove every at in 0..samples.size {
    if at / piece_size == piece {
      identical(samples[at], rows[at % piece_size / lane_count][at % lane_count])
    }
  }
}

proof fn faint_piece_is_under(
  rates: Rates,
  samples: [F32],
  piece: Int,
  source_peak: F32,
  level: F32,
  limit: F32,
) {
  require piece >= 0, is_source_peak(rates, samples, piece, source_peak)
  require source_peak / divisor_for(samples) <= level,
    level >= 0.0,
    keeps_under(rates, level, limit)

  spec resampled = rates.resampled(model.normalized(samples))
  claim is_under(resampled, piece, limit)

  prove every at in 0..resampled.size {
    if at / piece_size == piece { not (resampled[at].abs() > limit) }
  } by {
    if at / piece_size == piece {
      prove rates.position(piece * piece_size)
        <= rates.position(at)
        <= rates.position((piece + 1) * piece_size)
      start = rates.position(at) - (rates.reach() - 1)
      prove every near in start..start + 2 * rates.reach() {
        not (sample_at(model.normalized(samples), near).abs() > level)
      } by {
        scaling_keeps_order(sample_at(samples, near), source_peak, divisor_for(samples))
      }

      quiet_stays_quiet(rates, model.normalized(samples), at, level, limit)
    }
  }
}

proof fn scaling_keeps_order(sample: F32, peak: F32, divisor: F32) {
  require not (sample.abs() > peak), peak >= 0.0, divisor > 0.0
  claim not ((sample / divisor).abs() > peak / divisor)
}

proof fn search_is_complete(samples: [F32], to_beat: F32, pieces: [Size], peaks: [F32], peak: F32) {
  require 0.0 <= to_beat <= peak_of(samples), peak == larger(peak_of(peaks), to_beat)
  require every piece in 0..samples.size.ceil_div(piece_size) {
    pieces.has(piece) or is_under(samples, piece, to_beat)
  }

  require peaks.size == pieces.size.ceil_div(16)
  require every job in 0..peaks.size {
    is_peak_in(samples, pieces[16 * job..].first_items(16), peaks[job])
  }

  claim peak == peak_of(samples)

  model.peak_is_least(peaks, peak_of(samples))
  prove every at in 0..pieces.size { is_under(samples, pieces[at], peak) } by {
    job = at / 16
    prove is_under(samples, pieces[at], peaks[job]) and peaks[job] <= peak
  }

  prove every at in 0..samples.size { not (samples[at].abs() > peak) } by {
    prove is_under(samples, at / piece_size, peak)
  }
}

// Rounding

spec fn all_fit(misfits: [u32; lane_count]) -> Bool {
  every k in 0..lane_count { misfits[k] == 0 }
}

proof fn clamps_alike(level: F32) {
  claim if level.abs() <= 32_767.0 {
    level.to_int_clamped(-32_767, 32_767) == level.to_int_clamped(-32_768, 32_767)
  }
}

// This is the piece's frame number `at`.
spec fn is_rounded(samples: Piece, peak: F32, loudest: F32, at: Int, frame: Frame) -> Bool {
  0 <= at < piece_frames and every k in 0..frame_size {
    frame[k] == model.level_of(samples[2 * at + k / lane_count][k % lane_count] / peak, loudest)
  }
}

proof fn rounds_to_frames(samples: [F32], first: Int, piece: Piece, loudest: F32, frames: [Frame]) {
  require is_piece_of(samples, first * frame_size, piece)
  require every at in 0..frames.size {
    is_rounded(piece, divisor_for(samples), loudest, at, frames[at])
  }

  claim every at in 0..frames.size {
    frames[at] == model.frame_of(model.normalized(samples), loudest, first + at)
  }

  prove identical(0.0 / divisor_for(samples), 0.0)
}
