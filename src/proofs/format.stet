// What follows from the format's definitions.

part of format

pub proof fn no_code_is_better(fragments: Fragments, text: [u8], count: Int, code: u8) {
  require 0 <= count <= fragments.size, fits(fragments, text, code), code < count or code == escape
  claim not is_better(fragments, text, code, best_code(fragments, text, count))

  if count > 0 and code != count - 1 { no_code_is_better(fragments, text, count - 1, code) }
}

pub proof fn encoding_unpacks(fragments: Fragments, text: [u8]) {
  decreases text.size
  claim is_packed(fragments, encoding(fragments, text))
  claim unpacked(fragments, encoding(fragments, text)) == text

  if text.size > 0 {
    code = best_code(fragments, text, fragments.size)
    encoding_unpacks(fragments, text[covered(fragments, code)..])
  }
}

pub proof fn encoding_is_shortest(fragments: Fragments, packed: [u8]) {
  require is_packed(fragments, packed)
  decreases packed.size
  claim encoding(fragments, unpacked(fragments, packed)).size <= packed.size

  if packed.size > 0 {
    text = unpacked(fragments, packed)
    rest = packed[if packed[0] == escape { 2 } else { 1 }..]
    encoding_is_shortest(fragments, rest)
    no_code_is_better(fragments, text, fragments.size, packed[0])
  }
}

pub proof fn encoding_at_most_doubles(fragments: Fragments, text: [u8]) {
  decreases text.size
  claim encoding(fragments, text).size <= 2 * text.size

  if text.size > 0 {
    code = best_code(fragments, text, fragments.size)
    encoding_at_most_doubles(fragments, text[covered(fragments, code)..])
  }
}

pub proof fn only_bytes_without_a_code_grow(fragments: Fragments, text: [u8]) {
  decreases text.size
  claim encoding(fragments, text).size <= text.size + text.count(byte => not fragments.has([byte]))

  if text.size > 0 {
    only_bytes_without_a_code_grow(fragments, text[1..])
    code = fragments.find([text[0]]) else escape
    no_code_is_better(fragments, text, fragments.size, u8(code))
  }
}

pub proof fn a_fragment_takes_one_byte(fragments: Fragments, text: [u8]) {
  require fragments.has(text)
  claim encoding(fragments, text).size == 1
}
