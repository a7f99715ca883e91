import ./signals { tone }

fn expect_played_back(frames: [Frame]) {
  size = track_size(frames.size)
  var played = List.filled(lane_count * size, [i16(1); frame_size])
  tape = Tape(frames)
  var player = Player(), tile: Tile = [no_numbers; frame_size]
  for frame_at in 0..size {
    player.play(tape, edit tile)
    for track in 0..lane_count {
      for at, row in tile { played[track * size + frame_at][at] = i16(row[track]) }
    }
  }

  expect played[..frames.size] == frames
  expect played[frames.size..].all(frame => frame == [0; frame_size])
}

test "any levels are played back" (frames: List<Frame>) { expect_played_back(frames) }

test "a tone is played back, however full the tracks are" {
  expect_played_back(tone(each(100.0, 9000.0, 40_000.0), 1.0, each(0, 1, 15, 16, 17, 100)))
}

test "the steepest levels are played back, at each size where they need another nibble" {
  level = each(1, 8, 128, 2048, 32_768) - each(0, 1)
  var frame = [i16(0); frame_size]
  for at in 0..frame_size {
    frame[at] = i16(if at % 2 == 0 { -level } else { min(level, 32_767) })
  }

  expect_played_back(List.filled(40, frame))
}

test "a tone takes little more than a nibble a level" {
  expect Tape(tone(1000.0, 0.8, 16 * 50)).planes.size <= 55
}
