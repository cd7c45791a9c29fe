// The packed format. A packed string is a sequence of one-byte codes, each of which is the position
// of a fragment in the table. The exception is `escape`, which is followed by one literal byte.

pub const escape = 255
pub const max_fragments = 255

// One move of the processor copies this many bytes.
pub const max_fragment_size = 16

pub type FragmentSize = u8 where 1 <= it <= max_fragment_size
pub type Fragment = List<u8> where 1 <= it.size <= max_fragment_size
pub type Fragments = List<Fragment> where it.size <= max_fragments

// The rest of this file defines the format for the claims, and is never compiled.

// Whether each code is in the table, and each escape has its byte.
pub spec fn is_packed(fragments: Fragments, packed: [u8]) -> Bool {
  if packed.size == 0 { return true }
  if packed[0] < fragments.size { return is_packed(fragments, packed[1..]) }
  packed[0] == escape and packed.size >= 2 and is_packed(fragments, packed[2..])
}

// The string that some packed bytes stand for.
pub spec fn unpacked(fragments: Fragments, packed: [u8]) -> [u8] {
  if packed.size == 0 { return [] }
  if packed[0] < fragments.size {
    return fragments[packed[0]] + unpacked(fragments, packed[1..])
  }

  if packed.size >= 2 { [packed[1]] + unpacked(fragments, packed[2..]) } else { [] }
}
