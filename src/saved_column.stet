// The saved form of a column:
//
//     "SPC", and the version, which is 1     4 bytes
//     the size of the whole saved column     8 bytes
//     the number of fragments                1 byte
//     the size that the fragments take here  2 bytes
//     each fragment's size and its bytes     as in listing.stet
//     each packed string's size and bytes    as in records.stet
//     the checksum of all that               4 bytes, as in checksum.stet
//
// Numbers are little-endian. The strings' count isn't saved, so there's none to forge.
//
// It doesn't hold a whole saved table. A CRC is blind to bytes that end in their own CRC, so any
// other table of the same size could then take that one's place unnoticed.

import ./checksum
import ./format { Fragments }
import ./listing

const magic = "SPC"
const version = 1

// Where the header's fields start, and where it ends.
const version_at = 3
const size_at = 4
const count_at = 12
const listing_size_at = 13
const header_size = 15

// Why some bytes aren't a saved column.
pub type BadColumn = not_a_column | unknown_version(u8) | damaged

BadColumn is Shown {
  fn text(self) -> Text {
    match self {
      :not_a_column => "this isn't a saved column"
      :unknown_version(found) => "the column has version {found}, and only {version} can be read"
      :damaged => "the column is damaged or incomplete"
    }
  }
}

pub fn write(fragments: Fragments, records: [u8]) -> List<u8> {
  claim is_saved(result, fragments, records)

  var listed = List<u8>()
  listing.put(fragments, edit listed)
  size = header_size + listed.size + records.size + checksum.size

  var out = copy magic.bytes
  out.reserve_exact(size - out.size)
  out.push(version)
  out.put_le64(u64(size))
  out.push(u8(fragments.size))
  out.put_le16(u16(listed.size))
  out.extend(listed)
  out.extend(records)
  checksum.put(edit out)
  out
}

// Returns the fragments, and the records, which the caller still has to check.
pub fn read(bytes: [u8]) -> (Fragments, [u8]) fails BadColumn {
  claim if succeeds { is_saved(bytes, result.0, result.1) }
  claim every fragments: Fragments, records: [u8] {
    if is_saved(bytes, fragments, records) {
      succeeds and result.0 == fragments and result.1 == records
    }
  }

  if not bytes.starts_with(magic) { fail :not_a_column }
  if bytes.size < header_size + checksum.size { fail :damaged }
  if bytes[version_at] != version { fail :unknown_version(bytes[version_at]) }
  if bytes.load_le64(size_at) != bytes.size { fail :damaged }

  checked = checksum.strip(bytes) else fail :damaged
  records_at = header_size + Int(bytes.load_le16(listing_size_at))
  if records_at > checked.size { fail :damaged }

  fragments = listing.read(checked[header_size..records_at], bytes[count_at]) else fail :damaged
  (fragments, checked[records_at..])
}

// The rest of this file defines the saved form for the claims.

pub spec fn is_saved(bytes: [u8], fragments: Fragments, records: [u8]) -> Bool {
  listed = listing.listed(fragments)
  bytes.size == header_size + listed.size + records.size + checksum.size
    and is_whole(bytes)
    and bytes[count_at] == fragments.size
    and little_endian(bytes[listing_size_at..header_size]) == listed.size
    and bytes[header_size..header_size + listed.size] == listed
    and bytes[header_size + listed.size..bytes.size - checksum.size] == records
}

// Whether the bytes say that they're a column, and have their own size and checksum.
pub spec fn is_whole(bytes: [u8]) -> Bool {
  bytes.size >= header_size + checksum.size
    and bytes.starts_with(magic)
    and bytes[version_at] == version
    and little_endian(bytes[size_at..count_at]) == bytes.size
    and checksum.is_right(bytes)
}
