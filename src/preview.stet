// The part of a pulse train that can be heard, as an ideal buzzer would play it.
import ./plain
import ./pulses { PulseRate, frame_size }
import ./resampling { Resampler, is_new_row }
import ./rows { Row, lane_count, zeros }
import ./sound_model as model { Rates, sample_at, swings_of }
import ./wav

pub const preview_rate = 48_000

// Filtered pulses overshoot, so this leaves them room.
const preview_swing: F32 = 0.7

// A piece's pulses fit in the fastest cache, and a core takes several pieces at a time.
const piece_rows = 16
const piece_bytes = 2 * lane_count * piece_rows
const job_bytes = 8 * piece_bytes

// Returns the preview as a WAV file.
pub fn encode(train: [u32], rate: PulseRate) -> List<u8> {
  spec samples = model.preview_of(train, rate)
  claim result == wav.header(preview_rate, samples.size) + wav.encoded(samples)
  claim if plain.preview(train, rate) returns sound {
    if wav.encode(sound) returns plain_file { result == plain_file }
  }

  resampler = Resampler(rate, preview_rate)
  sample_count = (train.size * frame_size * preview_rate).ceil_div(rate)
  header = wav.header(preview_rate, sample_count)
  var file = List.filled(header.size + 2 * sample_count, u8(0))
  file[..header.size].copy_from(header)
  filter_all(resampler, train, edit file[header.size..])
  file
}

spec fn bytes_of(resampler: Resampler, train: [u32]) -> [u8] {
  wav.encoded(resampler.rates().resampled(swings_of(train)))
}

fn filter_all(resampler: Resampler, train: [u32], edit out: [u8]) {
  spec bytes = bytes_of(resampler, train)
  claim if out.size == bytes.size { out == bytes }

  out.parallel_chunks(job_bytes, (job_at, edit job) => {
    filter_part(resampler, train, job_at, edit job)
  })
}

// Fills `out` with the bytes of the preview's samples, from byte `job_at` on.
fn filter_part(resampler: Resampler, train: [u32], job_at: Size, edit out: [u8]) {
  spec bytes = bytes_of(resampler, train)
  require job_at % 2 == 0
  claim every at in 0..out.size { job_at + at >= bytes.size or out[at] == bytes[job_at + at] }

  var swings = List<F32>(), samples = [zeros; piece_rows]
  for piece in 0..out.size.ceil_div(piece_bytes) {
    at = piece * piece_bytes
    first = (job_at + at) / 2
    (start, size) = resampler.window(first, piece_rows)
    skipped = start.floor_mod(frame_size)
    swings.grow_to((skipped + size).round_up(frame_size), 0.0)
    unpack(train, start.floor_div(frame_size), edit swings)
    resampler.fill(swings[skipped..], first, edit samples, proof_only(swings_of(train)))
    proof piece_is_exact(resampler.rates(), swings_of(train), first, samples)
    store(samples, edit out[at..min(at + piece_bytes, out.size)])
  }
}

spec fn byte_at(samples: [Row; piece_rows], at: Int) -> u8 {
  opaque

  require 0 <= at < piece_bytes

  wav.byte_of(samples[at / 2 / lane_count][at / 2 % lane_count], at % 2)
}

proof fn piece_is_exact(rates: Rates, swings: [F32], first: Int, samples: [Row; piece_rows]) {
  require first >= 0
  require every at in 0..piece_rows {
    is_new_row(rates, swings, first + at * lane_count, samples[at])
  }

  spec bytes = wav.encoded(rates.resampled(swings))
  claim every at in 0..piece_bytes {
    2 * first + at >= bytes.size or byte_at(samples, at) == bytes[2 * first + at]
  }
}

// Writes out the pulses from frame `first` on. There's silence before and after the train.
simd fn unpack(train: [u32], first: Int, edit swings: [F32]) {
  proved require swings.size % frame_size == 0
  spec all = swings_of(train)
  claim every at in 0..swings.size {
    identical(swings[at], sample_at(all, first * frame_size + at))
  }

  for at in 0..swings.size / frame_size {
    var frame = [F32(0); frame_size]
    if train.get(first + at) is some(word) {
      for k in 0..frame_size {
        frame[k] = if word & (u32(0x8000_0000) >> k) != 0 { preview_swing } else { -preview_swing }
      }
    }

    swings[at * frame_size..at * frame_size + frame_size].copy_from(frame)
  }
}

// Stores as many of the samples as there's room for.
simd fn store(samples: [Row; piece_rows], edit out: [u8]) {
  claim out.size <= piece_bytes and every at in 0..out.size { out[at] == byte_at(samples, at) }

  var bytes = [u8(0); piece_bytes]
  for at, row in samples {
    for k in 0..lane_count {
      invariant every done in 0..2 * (at * lane_count + k) { bytes[done] == byte_at(samples, done) }

      bytes.store_le16(2 * (at * lane_count + k), wav.encode_sample(row[k]))
    }
  }

  out.copy_from(bytes[..out.size])
}
