// Making a table from one's own fragments, and the failures' messages. The rest is in tests/.

test "a table holds up to 255 fragments of 1 to 16 bytes" {
  expect Table.of([]).fragments.is_empty()
  expect Table.of(["a", "0123456789abcdef"]).fragments.map(fragment => fragment.size) == [1, 16]
  expect Table.of(["a", ""]) fails :bad_size(1)
  expect Table.of(["0123456789abcdefg"]) fails :bad_size(0)
  expect Table.of(List.filled(255, "a".bytes)).fragments.size == 255
  expect Table.of(List.filled(256, "a".bytes)) fails :too_many(256)
}

test "too many fragments are reported before a bad size, and then the first bad size is" {
  expect Table.of(["".bytes] + List.filled(255, "a".bytes)) fails :too_many(256)
  expect Table.of(["a", "0123456789abcdefg", ""]) fails :bad_size(1)
}

test "each failure says what's wrong" {
  expect "{BadFragments.too_many(300)}" == "a table holds up to 255 fragments, and not 300"
  expect "{BadFragments.bad_size(2)}" == "fragment 2 isn't 1 to 16 bytes long"
  expect "{BadPacked.unknown_code(4)}" == "the code at byte 4 isn't in this table"
  expect "{BadPacked.unfinished_escape(4)}" == "the escape at byte 4 has nothing after it"
  expect "{BadTable.not_a_table}" == "this isn't a saved table"
  expect "{BadTable.unknown_version(2)}" == "the table has version 2, and only 1 can be read"
  expect "{BadTable.damaged}" == "the table is damaged or incomplete"
}
