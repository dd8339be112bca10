// The bytes that are saved: a CRC-32 of the rest, and then the Progress.
import bytes
import crc
import ./progress { Progress }

const checksum_size = 4

pub fn encode(progress: Progress) -> List<u8> {
  body = bytes.encode(progress)
  concat([crc.crc32(0, body).le_bytes(), body])
}

// Returns none if the bytes are damaged, or hold what can't have been played.
pub fn decode(contents: [u8]) -> Progress? {
  checksum = try contents.le32(0)
  body = contents[checksum_size..]
  if checksum != crc.crc32(0, body) { return none }
  progress = try bytes.try_decode<Progress>(body)
  if progress.is_possible() { progress } else { none }
}
