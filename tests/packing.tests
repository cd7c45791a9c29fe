// Packing and unpacking, with tables that are chosen by hand or at random.
import random
import shortpack { Table }

test "a fragment takes one byte, and anything else two" {
  table = Table.of(["www.", ".org"])
  expect table.pack("").is_empty()
  expect table.pack("www.x.org") == [0, 255, 'x', 1]
  expect table.pack([255, 0]) == [255, 255, 255, 0]
  expect Table.of([]).pack("ab") == [255, 'a', 255, 'b']
}

test "the longest fragment is passed over if that makes the whole shorter" {
  expect Table.of(["abc", "ab", "cde"]).pack("abcde") == [1, 2]
  expect Table.of(["ab", "bcdef"]).pack("abcdef") == [255, 'a', 1]
}

test "a tie goes to the longest first fragment, and then to the lowest code" {
  expect Table.of(["a", "bc", "ab", "c"]).pack("abc") == [2, 3]
  expect Table.of(["aa", "a"]).pack("aaaaa") == [0, 0, 1]
  expect Table.of(["bcd", "ab", "c", "d"]).pack("abcd") == [1, 2, 3]
  expect Table.of(["x", "ab", "ab"]).pack("ab") == [1]
}

test "zeros aren't confused with padding or the end of the string" {
  table = Table.of(["a\0", "\0\0\0"])
  expect table.pack("a") == [255, 'a']
  expect table.pack("a\0\0\0") == [255, 'a', 1]
  expect table.unpack([0, 1]) == ['a', 0, 0, 0, 0]
}

test "pack_into appends" {
  var out: List<u8> = [7]
  Table.of(["ab"]).pack_into("abc", edit out)
  expect out == [7, 0, 255, 'c']
}

test "codes unpack to their fragments, and an escape to the byte after it" {
  table = Table.of(["www.", "0123456789abcdef"])
  expect table.unpack([]).is_empty()
  expect table.unpack([0, 255, 'x', 1, 0]) == "www.x0123456789abcdefwww.".bytes
  expect table.unpack([255, 255, 255, 0]) == [255, 0]
}

test "bytes that aren't a packed string are refused" {
  table = Table.of(["www."])
  expect table.unpack([0, 1]) fails :unknown_code(1)
  expect table.unpack([255, 255, 255]) fails :unfinished_escape(2)
}

test "unpack_into appends, unless it fails" {
  table = Table.of(["www."])
  var out = copy "at ".bytes
  table.unpack_into([0], edit out)
  expect table.unpack_into([0, 0, 9], edit out) fails :unknown_code(2)
  expect out == "at www.".bytes
}

// A way to encode a string, with the number of bytes that each of its codes covers.
data Encoding { bytes: List<u8>, steps: List<(Int, Int)> }

// Every encoding of the text. A step is the code's size, negated, and then the code.
fn all_encodings(fragments: [[u8]], text: [u8]) -> List<Encoding> {
  if text.is_empty() { return [Encoding { bytes: [], steps: [] }] }

  var found = all_encodings(fragments, text[1..]).map(rest => {
    Encoding { bytes: concat([[255, text[0]], rest.bytes]), steps: [(-1, 255)].list() + rest.steps }
  })

  for code, fragment in fragments {
    after = text.strip_prefix(fragment) else continue
    for rest in all_encodings(fragments, after) {
      steps = [(-fragment.size, code)].list() + rest.steps
      found.push(Encoding { bytes: concat([[u8(code)], rest.bytes]), steps })
    }
  }

  found
}

// With few letters, fragments often overlap. These two also look like an escape and like padding.
fn random_word(edit rng: random.Rng, size: Int) -> List<u8> {
  List.filled_by(size, _ => if rng.chance(0.7) { u8(0) } else { u8(255) })
}

test "no encoding is better than the packed one" (seed: u32) {
  var rng = random.new(seed)
  words = List.filled_by(rng.below(6), _ => random_word(edit rng, 1 + rng.below(4)))
  fragments = words.map(word => word[..])
  text = random_word(edit rng, rng.below(8))
  best = all_encodings(fragments, text).min_by(each => (each.bytes.size, each.steps[..]))
  expect best?.bytes == Table.of(fragments).pack(text)
}

// The plain packer keeps the whole best encoding of each ending of the text.
fn plain_pack(fragments: [[u8]], text: [u8]) -> List<u8> {
  var best = List.filled(text.size + 1, List<u8>())
  for at in reverse 0..text.size {
    var chosen = concat([[255, text[at]], best[at + 1]]), covered = 1
    for code, fragment in fragments {
      if not text[at..].starts_with(fragment) { continue }
      other = concat([[u8(code)], best[at + fragment.size]])
      if (other.size, -fragment.size) < (chosen.size, -covered) {
        (chosen, covered) = (other, fragment.size)
      }
    }

    best[at] = chosen
  }

  best[0]
}

test "it agrees with the plain packer, on full tables and long strings" (seed: u32) {
  var rng = random.new(seed)
  count = rng.choice([1, 10, 60, 255]) else never
  words = List.filled_by(count, _ => random_word(edit rng, 1 + rng.below(16)))
  fragments = words.map(word => word[..])
  table = Table.of(fragments)
  for size in [rng.below(40), 128, 129, rng.below(300)] {
    var text = List<u8>()
    while text.size < size {
      text.extend(fragments[rng.below(count)])
      if rng.chance(0.2) { text.append(rng.bytes(1)) }
    }

    packed = table.pack(text[..size])
    expect packed == plain_pack(fragments, text[..size])
    expect table.unpack(packed) == text[..size]
  }
}

test "any string round trips, and packs to the same bytes only as itself" (
  one: List<u8>,
  other: List<u8>,
) {
  table = Table.of(["\0", "\0\0", "a", "ab", "\u{1}\0"])
  expect table.unpack(table.pack(one)) == one
  expect (table.pack(one) == table.pack(other)) == (one == other)
}

test "a table with as many tails as there can be" {
  words = List.filled_by(255, code => List.filled(16, u8(code)))
  table = Table.of(words.map(word => word[..]))
  expect table.pack(words.flatten()) == List.filled_by(255, code => u8(code))
}
