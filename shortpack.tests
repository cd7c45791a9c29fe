test "a table holds up to 255 fragments of 1 to 16 bytes" {
  expect Table.of([]).fragments.is_empty()
  expect Table.of(["a", "0123456789abcdef"]).fragments.map(fragment => fragment.size) == [1, 16]
  expect Table.of(["a", ""]) fails :bad_size(1)
  expect Table.of(["0123456789abcdefg"]) fails :bad_size(0)
  expect Table.of(List.filled(255, "a".bytes)).fragments.size == 255
  expect Table.of(List.filled(256, "a".bytes)) fails :too_many(256)
}

test "too many fragments are reported before a bad size, and then the first bad size is" {
  expect Table.of(["".bytes] + List.filled(255, "a".bytes)) fails :too_many(256)
  expect Table.of(["a", "0123456789abcdefg", ""]) fails :bad_size(1)
}

test "codes unpack to their fragments, and an escape to the byte after it" {
  table = Table.of(["www.", "0123456789abcdef"])
  expect table.unpack([]).is_empty()
  expect table.unpack([0, 255, 'x', 1, 0]) == "www.x0123456789abcdefwww.".bytes
  expect table.unpack([255, 255, 255, 0]) == [255, 0]
}

test "bytes that aren't a packed string are refused" {
  table = Table.of(["www."])
  expect table.unpack([0, 1]) fails :unknown_code(1)
  expect table.unpack([255, 255, 255]) fails :unfinished_escape(2)
}

test "unpack_into appends, unless it fails" {
  table = Table.of(["www."])
  var out = copy "at ".bytes
  table.unpack_into([0], edit out)
  expect table.unpack_into([0, 0, 9], edit out) fails :unknown_code(2)
  expect out == "at www.".bytes
}

test "each failure says what's wrong" {
  expect "{BadFragments.too_many(300)}" == "a table holds up to 255 fragments, and not 300"
  expect "{BadFragments.bad_size(2)}" == "fragment 2 isn't 1 to 16 bytes long"
  expect "{BadPacked.unknown_code(4)}" == "the code at byte 4 isn't in this table"
  expect "{BadPacked.unfinished_escape(4)}" == "the escape at byte 4 has nothing after it"
  expect "{BadTable.not_a_table}" == "this isn't a saved table"
  expect "{BadTable.unknown_version(2)}" == "the table has version 2, and only 1 can be read"
  expect "{BadTable.damaged}" == "the table is damaged or incomplete"
}
