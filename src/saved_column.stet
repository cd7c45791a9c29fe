// The saved form of a column:
//
//     "SPC", and the version, which is 1     4 bytes
//     the size of the whole saved column     8 bytes
//     the number of fragments                1 byte
//     the size that the fragments take here  2 bytes
//     each fragment's size and its bytes     as in a saved table
//     each packed string's size and bytes    as in records.stet
//     the CRC-32 of all that                 4 bytes
//
// Numbers are little-endian. The strings' count isn't saved, so there's none to forge.
//
// It doesn't hold a whole saved table. A CRC is blind to bytes that end in their own CRC, so any
// other table of the same size could then take that one's place unnoticed.

import crc

import ./format { Fragments }
import ./saved { checksum_size }

const magic = "SPC"
const version = 1
const header_size = 15

// Why some bytes aren't a saved column.
pub type BadColumn = not_a_column | unknown_version(u8) | damaged

BadColumn is Shown {
  fn text(self) -> Text {
    match self {
      :not_a_column => "this isn't a saved column"
      :unknown_version(found) => "the column has version {found}, and only {version} can be read"
      :damaged => "the column is damaged or incomplete"
    }
  }
}

pub fn write(fragments: Fragments, records: [u8]) -> List<u8> {
  claim is_saved(result, fragments, records)

  var listing = List<u8>()
  saved.put_fragments(fragments, edit listing)
  size = header_size + listing.size + records.size + checksum_size

  var out = copy magic.bytes
  out.reserve_exact(size - out.size)
  out.push(version)
  out.put_le64(u64(size))
  out.push(u8(fragments.size))
  out.put_le16(u16(listing.size))
  out.extend(listing)
  out.extend(records)
  out.put_le32(crc.crc32(0, out))
  out
}

// Returns the fragments, and the records, which the caller still has to check.
pub fn read(bytes: [u8]) -> (Fragments, [u8]) fails BadColumn {
  claim if succeeds { is_saved(bytes, result.0, result.1) }
  claim every fragments: Fragments, records: [u8] {
    if is_saved(bytes, fragments, records) {
      succeeds and result.0 == fragments and result.1 == records
    }
  }

  if not bytes.starts_with(magic) { fail :not_a_column }
  if bytes.size < header_size + checksum_size { fail :damaged }
  if bytes[3] != version { fail :unknown_version(bytes[3]) }
  if bytes.load_le64(4) != bytes.size { fail :damaged }

  end = bytes.size - checksum_size
  if bytes.load_le32(end) != crc.crc32(0, bytes[..end]) { fail :damaged }

  records_start = header_size + Int(bytes.load_le16(13))
  if records_start > end { fail :damaged }
  fragments = saved.read_fragments(bytes[header_size..records_start], bytes[12]) else fail :damaged
  (fragments, bytes[records_start..end])
}

// The rest of this file defines the saved form for the claims.

pub spec fn is_saved(bytes: [u8], fragments: Fragments, records: [u8]) -> Bool {
  listing = saved.listed(fragments)
  bytes.size == header_size + listing.size + records.size + checksum_size
    and is_whole(bytes)
    and bytes[12] == fragments.size
    and little_endian(bytes[13..header_size]) == listing.size
    and bytes[header_size..header_size + listing.size] == listing
    and bytes[header_size + listing.size..bytes.size - checksum_size] == records
}

// Whether the bytes say that they're a column, and have their own size and checksum.
pub spec fn is_whole(bytes: [u8]) -> Bool {
  bytes.size >= header_size + checksum_size
    and bytes.starts_with(magic)
    and bytes[3] == version
    and little_endian(bytes[4..12]) == bytes.size
    and saved.has_checksum(bytes)
}
