// Short recordings for the tests that run the whole command.
import ./sound { Sound }
import ./wav
import ./wav_files { format_body, stored_integer, wav_file }

pub fn recording_of(levels: [Int], channels: u16 = 1) -> List<u8> {
  wav_file(format_body(1, 16, channels, 4096), levels.flat_map(level => stored_integer(level, 16)))
}

// These two are good recordings, which differ.
pub fn hum() -> List<u8> {
  wav.encode(Sound { rate: 8000, samples: List.filled_by(24, at => (F32(at) / 2.0).sin()) })
}

pub fn bark() -> List<u8> { recording_of([0, 16_446, 0, -16_446, 0, 16_446, 0, -16_446]) }

// The levels of a short sound, and then silence.
pub const peep: List<Int> =
  [0, 0, 0, 16_446, 0, -16_446, 0, 16_446, 0, -16_446] + List.filled(118, 0)

// Makes the file's header give a wrong size for its samples.
pub fn with_data_size(take file: List<u8>, size: u32) -> List<u8> {
  name_at = file.find_bytes("data") else panic("it has samples")
  file.store_le32(name_at + 4, size)
  file
}
