// How a saved table or column lists its fragments: each one's size in a byte, and then its bytes.

part proofs/listing

import ./format { Fragment, Fragments, max_fragment_size }

pub fn put(fragments: Fragments, edit out: List<u8>) {
  claim out == old out + listed(fragments)
  claim out.size <= old out.size + fragments.size * (1 + max_fragment_size)

  for fragment in fragments {
    out.push(u8(fragment.size))
    out.extend(fragment)
  }
}

// Returns none unless `body` holds just that many fragments.
pub fn read(body: [u8], count: u8) -> Fragments? {
  claim if result is some(found) { found.size == count and body == listed(found) }
  claim every original: Fragments {
    if original.size == count and body == listed(original) {
      result is some(found) and found == original
    }
  }

  var fragments = List<Fragment>(), rest = body
  for code in 0..count {
    invariant every original: Fragments {
      if original.size == count and body == listed(original) {
        fragments == original[..code] and rest == listed(original[code..])
      }
    }

    size = Int(try rest.first())
    if not (1 <= size <= max_fragment_size and size < rest.size) { return none }
    fragments.push(copy rest[1..1 + size])
    rest = rest[1 + size..]
  }

  if rest.is_empty() { fragments } else { none }
}

// The rest of this file defines the listing for the claims.

pub spec fn listed(fragments: [Fragment]) -> [u8] {
  fragments.flat_map(fragment => [u8(fragment.size)] + fragment)
}
