// The packed format. A packed string is a sequence of one-byte codes, each of which is the position
// of a fragment in the table. The exception is `escape`, which is followed by one literal byte.

part proofs/format

pub const escape = 255
pub const max_fragments = 255

// One move of the processor copies this many bytes.
pub const max_fragment_size = 16

pub type FragmentSize = u8 where 1 <= it <= max_fragment_size
pub type Fragment = List<u8> where 1 <= it.size <= max_fragment_size
pub type Fragments = List<Fragment> where it.size <= max_fragments

// The rest of this file defines the format for the claims, and is never compiled.

// Whether each code is in the table, and each escape has its byte.
pub spec fn is_packed(fragments: Fragments, packed: [u8]) -> Bool {
  if packed.size == 0 { return true }
  if packed[0] < fragments.size { return is_packed(fragments, packed[1..]) }
  packed[0] == escape and packed.size >= 2 and is_packed(fragments, packed[2..])
}

// The string that some packed bytes stand for.
pub spec fn unpacked(fragments: Fragments, packed: [u8]) -> [u8] {
  if packed.size == 0 { return [] }
  if packed[0] < fragments.size {
    return fragments[packed[0]] + unpacked(fragments, packed[1..])
  }

  if packed.size >= 2 { [packed[1]] + unpacked(fragments, packed[2..]) } else { [] }
}

// Whether an encoding of the text can begin with this code.
pub spec fn fits(fragments: Fragments, text: [u8], code: u8) -> Bool {
  if code < fragments.size {
    text.starts_with(fragments[code])
  } else {
    code == escape and text.size > 0
  }
}

// The number of a string's bytes that a code stands for.
pub spec fn covered(fragments: Fragments, code: u8) -> Int {
  if code < fragments.size { fragments[code].size } else { 1 }
}

// The one encoding that a string is packed to.
pub spec fn encoding(fragments: Fragments, text: [u8]) -> [u8] {
  decreases (text.size, 3, 0)

  if text.size == 0 { return [] }
  encoding_from(fragments, text, best_code(fragments, text, fragments.size))
}

// The best encoding of those that begin with this code.
pub spec fn encoding_from(fragments: Fragments, text: [u8], code: u8) -> [u8] {
  require fits(fragments, text, code)
  decreases (text.size, 0, 0)

  rest = encoding(fragments, text[covered(fragments, code)..])
  if code == escape { [code, text[0]] + rest } else { [code] + rest }
}

// The best code to begin with, out of the escape and the first `count` fragments.
pub spec fn best_code(fragments: Fragments, text: [u8], count: Int) -> u8 {
  require text.size > 0, 0 <= count <= fragments.size
  decreases (text.size, 2, count)
  claim fits(fragments, text, result)

  if count == 0 { return escape }
  code = u8(count - 1)
  other = best_code(fragments, text, count - 1)
  if fits(fragments, text, code) and is_better(fragments, text, code, other) { code } else { other }
}

// The shorter encoding is better. A tie goes to the longer fragment, and then to the lower code.
pub spec fn is_better(fragments: Fragments, text: [u8], code: u8, other: u8) -> Bool {
  require fits(fragments, text, code), fits(fragments, text, other)
  decreases (text.size, 1, 0)

  shorter_by =
    encoding_from(fragments, text, other).size - encoding_from(fragments, text, code).size
  longer_by = covered(fragments, code) - covered(fragments, other)
  if shorter_by != 0 {
    shorter_by > 0
  } else if longer_by != 0 {
    longer_by > 0
  } else {
    code < other
  }
}
