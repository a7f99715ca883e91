// The part of a pulse train that can be heard, as an ideal buzzer would play it.
import ./plain
import ./pulses { PulseRate, frame_size }
import ./resampling { Resampler }
import ./rows { Row, lane_count, zeros }
import ./wav

const preview_rate = 48_000

// Filtered pulses overshoot, so this leaves them room.
const preview_swing: F32 = 0.7

// A piece's pulses fit in the fastest cache, and a core takes several pieces at a time.
const piece_rows = 16
const piece_bytes = 2 * lane_count * piece_rows
const job_bytes = 8 * piece_bytes

// Returns the preview as a WAV file.
pub fn encode(train: [u32], rate: PulseRate) -> List<u8> {
  tested claim result == wav.encode(plain.preview(train, rate))

  resampler = Resampler(rate, preview_rate)
  sample_count = (train.size * frame_size * preview_rate).ceil_div(rate)
  header = wav.header(preview_rate, sample_count)
  var file = List.filled(header.size + 2 * sample_count, u8(0))
  file[..header.size].copy_from(header)
  file[header.size..].parallel_chunks(job_bytes, (job_at, edit job) => {
    var swings = List<F32>(), samples = [zeros; piece_rows]
    for at in 0..job.size by piece_bytes {
      first = (job_at + at) / 2
      (start, size) = resampler.window(first, piece_rows)
      skipped = start.floor_mod(frame_size)
      swings.grow_to((skipped + size).round_up(frame_size), 0.0)
      unpack(train, start.floor_div(frame_size), edit swings)
      resampler.fill(swings[skipped..], first, edit samples)
      store(samples, edit job[at..min(at + piece_bytes, job.size)])
    }
  })

  file
}

// Writes out the pulses from frame `first` on. There's silence before and after the train.
simd fn unpack(train: [u32], first: Int, edit swings: [F32]) {
  for at in 0..swings.size / frame_size {
    var frame = [F32(0); frame_size]
    if train.get(first + at) is some(word) {
      for k in 0..frame_size {
        frame[k] = if word & (u32(0x8000_0000) >> k) != 0 { preview_swing } else { -preview_swing }
      }
    }

    swings[at * frame_size..at * frame_size + frame_size].copy_from(frame)
  }
}

// Stores as many of the samples as there's room for.
simd fn store(samples: [Row; piece_rows], edit out: [u8]) {
  var bytes = [u8(0); piece_bytes]
  for at, row in samples {
    for k in 0..lane_count {
      bytes.store_le16(2 * (at * lane_count + k), wav.encode_sample(row[k]))
    }
  }

  out.copy_from(bytes[..out.size])
}
