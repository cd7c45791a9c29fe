// Why loading a saved column finds its strings again.

part of shortpack

proof fn first_string(fragments: Fragments, strings: [List<u8>], bytes: [u8]) {
  require bytes == records_of(fragments, strings), 0 < bytes.size <= max_list_size
  claim strings.size > 0
  claim records.cut(bytes) is some((first, rest))
    and format.is_packed(fragments, first)
    and format.unpacked(fragments, first) == strings[0]
    and rest == records_of(fragments, strings[1..])

  items = strings.map(text => format.encoding(fragments, text))
  records.cut_finds_the_first(items, bytes)
  format.encoding_unpacks(fragments, strings[0])
}
