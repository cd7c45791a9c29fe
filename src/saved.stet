// The saved form of a table:
//
//     "SPK", and the version, which is 1     4 bytes
//     the number of fragments                1 byte
//     each fragment's size and its bytes     2 to 17 bytes each
//     the CRC-32 of all that, little-endian  4 bytes
//
// Without the checksum, a damaged table would load, and quietly unpack to the wrong strings.

import crc

import ./format { Fragment, Fragments, max_fragment_size }

const magic = "SPK"
const version = 1
const header_size = 5
pub const checksum_size = 4

// Why some bytes aren't a saved table.
pub type BadTable = not_a_table | unknown_version(u8) | damaged

BadTable is Shown {
  fn text(self) -> Text {
    match self {
      :not_a_table => "this isn't a saved table"
      :unknown_version(found) => "the table has version {found}, and only {version} can be read"
      :damaged => "the table is damaged or incomplete"
    }
  }
}

pub fn write(fragments: Fragments) -> List<u8> {
  claim is_saved(result, fragments)
  claim result.size <= header_size + fragments.size * (1 + max_fragment_size) + checksum_size

  var out = copy magic.bytes
  out.push(version)
  out.push(u8(fragments.size))
  put_fragments(fragments, edit out)
  out.put_le32(crc.crc32(0, out))
  out
}

pub fn put_fragments(fragments: Fragments, edit out: List<u8>) {
  claim out == old out + listed(fragments)
  claim out.size <= old out.size + fragments.size * (1 + max_fragment_size)

  for fragment in fragments {
    out.push(u8(fragment.size))
    out.extend(fragment)
  }
}

pub fn read(saved: [u8]) -> Fragments fails BadTable {
  claim if succeeds { is_saved(saved, result) }
  claim every fragments: Fragments {
    if is_saved(saved, fragments) { succeeds and result == fragments }
  }

  if not saved.starts_with(magic) { fail :not_a_table }
  if saved.size < header_size + checksum_size { fail :damaged }
  if saved[3] != version { fail :unknown_version(saved[3]) }

  end = saved.size - checksum_size
  if saved.load_le32(end) != crc.crc32(0, saved[..end]) { fail :damaged }
  read_fragments(saved[header_size..end], saved[4]) else fail :damaged
}

// Returns none unless `body` holds just that many fragments.
pub fn read_fragments(body: [u8], count: u8) -> Fragments? {
  claim if result is some(found) { found.size == count and body == listed(found) }
  claim every original: Fragments {
    if original.size == count and body == listed(original) {
      result is some(found) and found == original
    }
  }

  var fragments = List<Fragment>(), rest = body
  for code in 0..count {
    invariant every original: Fragments {
      if original.size == count and body == listed(original) {
        fragments == original[..code] and rest == listed(original[code..])
      }
    }

    size = Int(try rest.first())
    if not (1 <= size <= max_fragment_size and size < rest.size) { return none }
    fragments.push(copy rest[1..1 + size])
    rest = rest[1 + size..]
  }

  if rest.is_empty() { fragments } else { none }
}

// The rest of this file defines the saved form for the claims.

pub spec fn is_saved(saved: [u8], fragments: Fragments) -> Bool {
  has_checksum(saved)
    and saved[..saved.size - checksum_size] == header(fragments) + listed(fragments)
}

spec fn header(fragments: Fragments) -> [u8] { magic.bytes + [version, u8(fragments.size)] }

pub spec fn listed(fragments: [Fragment]) -> [u8] {
  fragments.flat_map(fragment => [u8(fragment.size)] + fragment)
}

pub spec fn has_checksum(saved: [u8]) -> Bool {
  end = saved.size - checksum_size
  end >= 0 and little_endian(saved[end..]) == crc.crc32_of(0, saved[..end])
}

// Two copies that differ in just one byte can't both have the right checksum.
pub proof fn change_is_noticed(saved: [u8], at: Int, byte: u8) {
  require has_checksum(saved), 0 <= at < saved.size, byte != saved[at]
  claim not has_checksum(saved.with_item_at(at, byte))

  end = saved.size - checksum_size
  if at < end { crc.crc32_shows_change(0, saved[..end], at, byte) }
}

// The count and the sizes say where a saved table ends, so it's never the start of a longer one.
// That doesn't rest on the checksum, which other bytes could match by chance.
pub proof fn none_starts_another(short: [u8], in_short: Fragments, long: [u8], in_long: Fragments) {
  require is_saved(short, in_short), is_saved(long, in_long), long.starts_with(short)
  claim short.size == long.size

  listings_end_together(long[header_size..], in_short, in_long)
}

proof fn listings_end_together(body: [u8], one: [Fragment], other: [Fragment]) {
  require one.size == other.size, body.starts_with(listed(one)), body.starts_with(listed(other))
  decreases one.size
  claim listed(one).size == listed(other).size

  if one.size > 0 {
    prove listed(one) == [u8(one[0].size)] + one[0] + listed(one[1..])
    listings_end_together(body[1 + one[0].size..], one[1..], other[1..])
  }
}
