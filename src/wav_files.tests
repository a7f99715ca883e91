// Builds and reads WAV files for several modules' tests.
import ./sound { Sound }
import ./wav

// The file's mixed samples, neither trimmed nor centered.
pub fn decode(file: [u8]) -> Sound { wav.read(file).decode() }

pub fn chunk(name: Str, body: [u8]) -> List<u8> {
  concat([name, u32(body.size).le_bytes(), body, List.filled(body.size % 2, u8(0))])
}

pub fn format_body(tag: u16, bits: u16, channels: u16 = 1, rate: u32 = 8000) -> List<u8> {
  block_size = channels * ((bits + 7) / 8)
  var body = List<u8>()
  body.put_le16(tag)
  body.put_le16(channels)
  body.put_le32(rate)
  body.put_le32(rate * block_size)
  body.put_le16(block_size)
  body.put_le16(bits)
  body
}

// Gives the width in whole bytes, and then how many of those bits are used.
pub fn extensible_body(tag: u16, bits: u16, channels: u16 = 1) -> List<u8> {
  var body = format_body(0xfffe, (bits + 7) / 8 * 8, channels)
  body.put_le16(22)  // The size of the rest.
  body.put_le16(bits)
  body.put_le32(0)  // Where the speakers are.
  body.put_le32(tag)
  body + [0, 0, 0x10, 0, 0x80, 0, 0, 0xaa, 0, 0x38, 0x9b, 0x71]
}

// The chunk in the middle has an odd size, and has to be skipped.
pub fn wav_file(format: [u8], samples: [u8]) -> List<u8> {
  chunk("RIFF", concat([
    "WAVE",
    chunk("fmt ", format),
    chunk("LIST", "odd"),
    chunk("data", samples),
  ]))
}

// A sample lies at the top of the fewest bytes that hold it. It's signed, unless that's one byte.
pub fn stored_integer(level: Int, bits: Int) -> List<u8> {
  size = bits.ceil_div(8)
  stored = if size == 1 { level + 128 } else { level * 2.pow(8 * size - bits) }
  copy u32.wrap(stored).le_bytes()[..size]
}
