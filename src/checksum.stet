// The checksum that ends a saved table or column: the CRC-32 of all before it, little-endian.
//
// Without it, damaged bytes would load, and quietly unpack to the wrong strings.

part proofs/checksum

import crc

pub const size = 4

pub fn put(edit out: List<u8>) {
  claim is_right(out) and out[..out.size - size] == old out

  out.put_le32(crc.crc32(0, out))
}

// Returns the bytes before the checksum, or none if it doesn't match them.
pub fn strip(saved: [u8]) -> [u8]? {
  proved require saved.size >= size
  claim (result is not none) == is_right(saved)
  claim if result is some(checked) { checked == saved[..saved.size - size] }

  end = saved.size - size
  if saved.load_le32(end) == crc.crc32(0, saved[..end]) { saved[..end] } else { none }
}

// The rest of this file defines the checksum for the claims.

pub spec fn is_right(saved: [u8]) -> Bool {
  end = saved.size - size
  end >= 0 and little_endian(saved[end..]) == crc.crc32_of(0, saved[..end])
}
