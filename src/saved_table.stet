// The saved form of a table:
//
//     "SPK", and the version, which is 1     4 bytes
//     the number of fragments                1 byte
//     each fragment's size and its bytes     as in listing.stet
//     the checksum of all that               4 bytes, as in checksum.stet

part proofs/saved_table

import ./checksum
import ./format { Fragments, max_fragment_size }
import ./listing { listed }

const magic = "SPK"
const version = 1

// Where the header's fields start, and where it ends.
const version_at = 3
const count_at = 4
const header_size = 5

// Why some bytes aren't a saved table.
pub type BadTable = not_a_table | unknown_version(u8) | damaged

BadTable is Shown {
  fn text(self) -> Text {
    match self {
      :not_a_table => "this isn't a saved table"
      :unknown_version(found) => "the table has version {found}, and only {version} can be read"
      :damaged => "the table is damaged or incomplete"
    }
  }
}

pub fn write(fragments: Fragments) -> List<u8> {
  claim is_saved(result, fragments)
  claim result.size <= header_size + fragments.size * (1 + max_fragment_size) + checksum.size

  var out = copy magic.bytes
  out.push(version)
  out.push(u8(fragments.size))
  listing.put(fragments, edit out)
  checksum.put(edit out)
  out
}

pub fn read(saved: [u8]) -> Fragments fails BadTable {
  claim if succeeds { is_saved(saved, result) }
  claim every fragments: Fragments {
    if is_saved(saved, fragments) { succeeds and result == fragments }
  }

  if not saved.starts_with(magic) { fail :not_a_table }
  if saved.size < header_size + checksum.size { fail :damaged }
  if saved[version_at] != version { fail :unknown_version(saved[version_at]) }

  checked = checksum.strip(saved) else fail :damaged
  listing.read(checked[header_size..], checked[count_at]) else fail :damaged
}

// The rest of this file defines the saved form for the claims.

pub spec fn is_saved(saved: [u8], fragments: Fragments) -> Bool {
  checksum.is_right(saved)
    and saved[..saved.size - checksum.size] == header(fragments) + listed(fragments)
}

spec fn header(fragments: Fragments) -> [u8] { magic.bytes + [version, u8(fragments.size)] }
