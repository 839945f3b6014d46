// Checksums for everything that's written to the disk.
import crc

// Stored data isn't what was written. `place` names the file or the record.
pub data Damaged { place: Text }

pub Damaged is Shown {
  fn text(self) -> LogLine { "the store is damaged: {@place}" }
}

const checksum_size = 4

// Appends a checksum. `seed` says where the bytes belong, so that they're refused anywhere else.
pub fn seal(edit contents: List<u8>, seed: u32) {
  checksum = crc.crc32c(seed, contents)
  contents.put_le32(checksum)
}

// Returns the bytes without their checksum, or none if it's wrong.
pub fn unseal(take sealed: List<u8>, seed: u32) -> List<u8>? {
  claim if result is some(contents) {
    contents.is_prefix_of(old sealed)
      and contents.size == old sealed.size - 4
      and (old sealed).le32(contents.size) == crc.crc32c(seed, contents)
  }

  size = sealed.size - checksum_size
  checksum = try sealed.le32(size)
  sealed.truncate(size)
  if crc.crc32c(seed, sealed) == checksum { sealed } else { none }
}

// Every checksum that has been tested so far was right.
pub spec fn met_no_damage() -> Bool { unseal never returned none }

test "sealed bytes read back, only in their own place" (contents: List<u8>, seed: u32) {
  var sealed = copy contents
  seal(edit sealed, seed)
  expect unseal(sealed, seed) == contents
  expect unseal(sealed, seed +% 1) is none
}
