import ./sound { Sound }
import ./wav
import ./wav_files { chunk, decode }

fn sound_of(levels: [i16]) -> Sound {
  Sound { rate: 48_000, samples: levels.map(level => F32(level) / 32_768.0) }
}

test "the mark is one more chunk, and the sound stays the same" (levels: List<i16>) {
  plain_file = wav.encode(sound_of(levels))
  marked = added_to(plain_file)
  expect marked == chunk("RIFF", concat([plain_file[8..], chunk("buzz", marked.last_items(4))]))
  expect decode(marked) == sound_of(levels)
  expect is_on(marked) and not is_on(plain_file)
}

test "a marked file that's changed or cut anywhere isn't marked" (levels: List<i16>, at: Size) {
  var file = added_to(wav.encode(sound_of(levels)))
  expect not is_on(file[..at % file.size])

  file[at % file.size] ^= u8(1) << each(0..8)
  expect not is_on(file)
}
