// Why loading a saved column finds its strings again.

part of shortpack

// If `body` is the records of some strings, `done` has the first few, and `rest` is the records of
// the others.
spec fn is_loaded_up_to(fragments: Fragments, body: [u8], done: [List<u8>], rest: [u8]) -> Bool {
  every strings: List<List<u8>> {
    if body == records_of(fragments, strings) {
      done.size <= strings.size
        and done == strings[..done.size]
        and rest == records_of(fragments, strings[done.size..])
    }
  }
}

// The next record unpacks to the next string.
proof fn next_string(fragments: Fragments, body: [u8], done: [List<u8>], rest: [u8]) {
  require is_loaded_up_to(fragments, body, done, rest), 0 < rest.size <= max_list_size
  claim every strings: List<List<u8>> {
    if body == records_of(fragments, strings) {
      done.size < strings.size
        and records.cut(rest) is some((first, others))
        and format.is_packed(fragments, first)
        and format.unpacked(fragments, first) == strings[done.size]
        and others == records_of(fragments, strings[done.size + 1..])
    }
  } by {
    left = strings[done.size..]
    records.cut_finds_the_first(left.map(text => format.encoding(fragments, text)), rest)
    format.encoding_unpacks(fragments, left[0])
  }
}
