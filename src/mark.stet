// The mark that tells a preview from a recording. It's the WAV file's last chunk, and holds a
// checksum of all that comes before, so a preview that has been edited is no longer marked.
import crc

pub const size = 12

// The chunk's name, and the size of the checksum.
const chunk_header: List<u8> = ['b', 'u', 'z', 'z', 4, 0, 0, 0]

pub fn added_to(take file: List<u8>) -> List<u8> {
  require file.size >= 8
  claim is_on(result)

  // Only the size in the file's first header changes, so the format and the samples don't.
  claim result.size == (old file).size + size
  claim result[..4] == (old file)[..4] and result[8..(old file).size] == (old file)[8..]

  file.store_le32(4, u32(file.size - 8 + size))
  file.extend(chunk_header)
  file.put_le32(crc.crc32(0, file))
  file
}

// Tells most other files from marked ones by just their last `size` bytes.
pub fn may_be(ending: [u8]) -> Bool { ending.starts_with(chunk_header) }

pub fn is_on(file: [u8]) -> Bool {
  file.size >= size
    and may_be(file.last_items(size))
    and file.le32(file.size - 4) == crc.crc32(0, file[..file.size - 4])
}
