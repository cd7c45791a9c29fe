// The saved form of a table:
//
//     "SPK", and the version, which is 1     4 bytes
//     the number of fragments                1 byte
//     each fragment's size and its bytes     2 to 17 bytes each
//     the CRC-32 of all that, little-endian  4 bytes
//
// Without the checksum, a damaged table would load, and quietly unpack to the wrong strings.

import crc

import ./format { Fragment, Fragments, max_fragment_size }

const magic = "SPK"
const version = 1
const header_size = 5
const checksum_size = 4

// Why some bytes aren't a saved table.
pub type BadTable = not_a_table | unknown_version(u8) | damaged

BadTable is Shown {
  fn text(self) -> Text {
    match self {
      :not_a_table => "this isn't a saved table"
      :unknown_version(found) => "the table has version {found}, and only {version} can be read"
      :damaged => "the table is damaged or incomplete"
    }
  }
}

pub fn write(fragments: Fragments) -> List<u8> {
  var out = copy magic.bytes
  out.push(version)
  out.push(u8(fragments.size))
  for fragment in fragments {
    out.push(u8(fragment.size))
    out.extend(fragment)
  }

  out.put_le32(crc.crc32(0, out))
  out
}

pub fn read(saved: [u8]) -> Fragments fails BadTable {
  if not saved.starts_with(magic) { fail :not_a_table }
  if saved.size < header_size + checksum_size { fail :damaged }
  if saved[3] != version { fail :unknown_version(saved[3]) }

  end = saved.size - checksum_size
  if saved.load_le32(end) != crc.crc32(0, saved[..end]) { fail :damaged }
  read_fragments(saved[header_size..end], saved[4]) else fail :damaged
}

// Returns none unless `body` holds just that many fragments.
fn read_fragments(body: [u8], count: u8) -> Fragments? {
  var fragments = List<Fragment>(), rest = body
  for _ in 0..count {
    size = Int(try rest.first())
    if not (1 <= size <= max_fragment_size and size < rest.size) { return none }
    fragments.push(copy rest[1..1 + size])
    rest = rest[1 + size..]
  }

  if rest.is_empty() { fragments } else { none }
}
