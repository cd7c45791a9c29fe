import ./format { Fragment }

// The state's tail at each position of the text.
fn tails_along(fragments: Fragments, text: [u8]) -> List<List<u8>> {
  matcher = Matcher(fragments)
  var state = at_end, found = List<List<u8>>()
  for at in reverse 0..text.size {
    state = matcher.step_back(state, text, at)
    found.push(matcher.tails[state])
  }

  found.reversed()
}

test "the state is the longest tail that starts at each position" {
  found = tails_along([copy "nan".bytes, copy "ban".bytes], "bananas")
  expect found.map(tail => tail.utf8_lossy()) == ["ban", "an", "nan", "an", "n", "", ""]
}

// With only two letters, fragments often overlap.
type Bit = u8 where it <= 1
type Word = List<Bit> where 1 <= it.size <= 16
type Words = List<Word> where it.size <= 12

test "a fragment starts at a position just when the tail there starts with it" (
  words: Words,
  bits: List<Bit>,
) {
  fragments: Fragments = words.map(word => Fragment(word.map(bit => u8(bit))))
  text = bits.map(bit => u8(bit)) + fragments.flat_map(fragment => copy fragment[..])
  for at, tail in tails_along(fragments, text) {
    expect fragments.all(fragment => tail.starts_with(fragment) == text[at..].starts_with(fragment))
  }
}
