// A wrong saving costs under 1% on most strings, so these tests look inside.

fn survey_of(fragments: [Str], samples: [Str]) -> Survey {
  table: Fragments = fragments.map(fragment => Fragment(copy fragment.bytes))
  Survey(table, samples.map(sample => sample.bytes))
}

fn savings(candidates: [Candidate]) -> Text {
  candidates.map(each => "{each.fragment.utf8_lossy()} {each.saving}").sorted().join(", ")
}

test "a fragment saves what its uses would cost if they were spelled with the others" {
  // "abcd" would take the 2 bytes of "abc" and "d", and "wxyz" the 8 of four escapes.
  survey = survey_of(["abcd", "abc", "d", "wxyz"], ["abcd", "abcdabcd", "wxyzwxyz"])
  expect savings(survey.long_fragments()) == "abcd 3, wxyz 14"
}

test "a join saves its two tokens' bytes, less its own code" {
  survey = survey_of(["a", "b"], ["ab", "ab", "ab", "ax", "ax", "xy", "xy", "ba"])
  expect savings(survey.joins()) == "ab 3, ax 4, xy 6"
}

test "a byte saves an escape each time that it stands alone" {
  survey = survey_of(["ab", "c"], ["ab", "abb", "ccx"])
  expect savings(survey.single_bytes()) == "a 0, b 1, c 2, x 1"
}

// With few letters, fragments often overlap. These two also look like an escape and like padding.
type Word = List<Bool> where 1 <= it.size <= 6
type Words = List<Word> where it.size <= 8

fn spelled(word: Word) -> Fragment {
  word.map(is_high => if is_high { u8(255) } else { u8(0) })
}

fn packed_with(fragments: Fragments, text: [u8]) -> List<u8> {
  var packed = List<u8>()
  Packer(fragments).pack_into(text, edit packed)
  packed
}

test "a fragment's saving for each use is what the packer loses without it" (words: Words) {
  fragments: Fragments = Set.of(words.map(word => spelled(word))).keys()

  // Each fragment is used twice.
  samples = (fragments + fragments).map(fragment => fragment[..])
  found = Survey(fragments, samples).long_fragments()
  expect found.map(each => each.fragment) == fragments.filter(fragment => fragment.size > 1)
  for candidate in found {
    others: Fragments = fragments.filter(fragment => fragment != candidate.fragment)
    expect candidate.saving == 2 * (packed_with(others, candidate.fragment).size - 1)
  }
}
