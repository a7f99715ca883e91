// Why replaying the tracks side by side gives the pulses of one modulator that runs through them
// all.
part of lanes

// One modulator, which starts each track of these frames with the sums in that lane of `starts`.
spec data Tracks { feedback: Feedback, starts: Sums, frames: List<Frame> }

spec fn Tracks.frame(self, track: Int, frame_at: Int) -> Frame {
  @frames.get(track * frames_per_track(@frames) + frame_at) else [0; frame_size]
}

spec fn Tracks.sums(self, track: Int, frame_at: Int) -> Integrators {
  require 0 <= track < lane_count

  if frame_at <= 0 { return sums_in_lane(@starts, track) }
  model.play(@feedback, @sums(track, frame_at - 1), @frame(track, frame_at - 1), frame_size).sums
}

spec fn Tracks.played(self, track: Int, frame_at: Int, count: Int) -> model.Playing {
  require 0 <= track < lane_count, 0 <= count <= frame_size

  model.play(@feedback, @sums(track, frame_at), @frame(track, frame_at), count)
}

spec fn Tracks.word(self, track: Int, frame_at: Int) -> u32 {
  opaque

  require 0 <= track < lane_count

  @played(track, frame_at, frame_size).word
}

spec fn Tracks.have_sums(self, sums: Sums, frame_at: Int) -> Bool {
  every k in 0..lane_count { identical(sums_in_lane(sums, k), @sums(k, frame_at)) }
}

// The train has the first `count` words of each track.
spec fn Tracks.have_words(self, train: [u32], count: Int) -> Bool {
  size = frames_per_track(@frames)
  train.size == @frames.size and every at in 0..train.size {
    if at % size < count {
      at / size < lane_count and train[at] == @word(at / size, at % size)
    }
  }
}

spec fn Tracks.are_partway(self, sums: Sums, words: Words, frame_at: Int, count: Int) -> Bool {
  require 0 <= count <= frame_size

  every k in 0..lane_count {
    played = @played(k, frame_at, count)
    identical(sums_in_lane(sums, k), played.sums) and words[k] == played.word
  }
}

spec fn Feedbacks.replays_pulse(
  self,
  sums: Sums,
  words: Words,
  levels: Numbers,
  next_sums: Sums,
  next_words: Words,
) -> Bool {
  every k in 0..lane_count {
    (feedback, before, level) = (@in_lane(k), sums_in_lane(sums, k), F32(levels[k]))
    identical(sums_in_lane(next_sums, k), model.next_sums(feedback, before, level))
      and next_words[k]
        == (words[k] <<% 1) | (if model.drive_of(feedback, before, level) > 0.0 { 1 } else { 0 })
  }
}

proof fn tracks_keep_pace(
  tracks: Tracks,
  feedbacks: Feedbacks,
  sums: Sums,
  words: Words,
  levels: Numbers,
  next_sums: Sums,
  next_words: Words,
  frame_at: Int,
  count: Int,
) {
  require 0 <= frame_at, 0 <= count < frame_size, tracks.are_partway(sums, words, frame_at, count)
  require every k in 0..lane_count { identical(feedbacks.in_lane(k), tracks.feedback) }
  require every k in 0..lane_count {
    levels[k] == level_at(tracks.frames, k, frame_at * frame_size + count)
  }

  require feedbacks.replays_pulse(sums, words, levels, next_sums, next_words)
  claim tracks.are_partway(next_sums, next_words, frame_at, count + 1)
}

proof fn tracks_end_frame(tracks: Tracks, sums: Sums, words: Words, frame_at: Int) {
  require 0 <= frame_at, tracks.are_partway(sums, words, frame_at, frame_size)
  claim tracks.have_sums(sums, frame_at + 1)
  claim every k in 0..lane_count { words[k] == tracks.word(k, frame_at) }
}

// Frame `frame_at` of the first `count` tracks has been stored, and nothing else has changed.
spec fn has_stored(
  before: [u32],
  words: Words,
  size: Int,
  frame_at: Int,
  after: [u32],
  count: Int,
) -> Bool {
  size > 0 and after.size == before.size and every at in 0..after.size {
    is_stored = at % size == frame_at and at / size < min(count, lane_count)
    after[at] == if is_stored { words[at / size] } else { before[at] }
  }
}

pub spec fn is_replay(feedback: Feedback, starts: Sums, frames: [Frame], train: [u32]) -> Bool {
  opaque

  Tracks { feedback, starts, frames }.have_words(train, frames_per_track(frames))
}

// Each lane of `starts` has the sums that a modulator has at the start of that track, in the block
// of a sound that runs from `first` up to `end`.
pub spec fn are_starts(
  feedback: Feedback,
  sound: [Frame],
  first: Int,
  end: Int,
  starts: Sums,
) -> Bool {
  0 <= first <= end <= sound.size and every track in 0..lane_count {
    at = first + track * (end - first).ceil_div(lane_count)
    if at < end {
      identical(sums_in_lane(starts, track), model.sums_after(feedback, sound, at))
    }
  }
}

pub proof fn replay_is_exact(
  feedback: Feedback,
  sound: [Frame],
  first: Int,
  end: Int,
  starts: Sums,
  train: [u32],
) {
  require are_starts(feedback, sound, first, end, starts)
  require is_replay(feedback, starts, sound[first..end], train)
  claim train.size == end - first
  claim every at in 0..end - first { train[at] == model.word_at(feedback, sound, first + at) }

  size = frames_per_track(sound[first..end])
  prove every at in 0..end - first { train[at] == model.word_at(feedback, sound, first + at) } by {
    track_is_exact(feedback, sound, first, end, starts, at / size, at % size)
  }
}

proof fn track_is_exact(
  feedback: Feedback,
  sound: [Frame],
  first: Int,
  end: Int,
  starts: Sums,
  track: Int,
  frame_at: Int,
) {
  require are_starts(feedback, sound, first, end, starts), 0 <= track < lane_count, 0 <= frame_at

  spec tracks = Tracks { feedback, starts, frames: sound[first..end] }
  spec at = first + track * frames_per_track(tracks.frames) + frame_at

  require at < end
  decreases frame_at

  claim identical(tracks.sums(track, frame_at), model.sums_after(feedback, sound, at))
  claim tracks.frame(track, frame_at) == sound[at]
  claim tracks.word(track, frame_at) == model.word_at(feedback, sound, at)

  if frame_at > 0 {
    track_is_exact(feedback, sound, first, end, starts, track, frame_at - 1)
  }
}
