// Adding strings to a column, and reading them back.
import random
import shortpack { BadPosition, Column, Table }
import ./column_helpers { expect_holds, six_strings, small_column }

test "a column numbers its strings from 0, and gives each one back" {
  column = small_column()
  expect column.count() == 6 and column.packed_total() == 9
  expect column.read(5) == "xab".bytes and column.read(3).is_empty()
  expect column.table.fragments == Table.of(["ab", "abc", "cd", "a"]).fragments
  expect_holds(column, six_strings.map(text => text.bytes))
}

test "read_into appends, unless there's no such position" {
  column = small_column()
  var out = copy "at ".bytes
  column.read_into(5, edit out)
  position = each(6, 16, -1, Int.max_value(), Int.min_value())
  expect column.read_into(position, edit out) fails BadPosition { count: 6, .. }
  expect out == "at xab".bytes
}

test "a bad position says what's wrong" {
  expect "{BadPosition { position: 7, count: 6 }}"
    == "there's no position 7 in a column whose count is 6"
}

test "strings read back on both sides of each size where their form changes" {
  var rng = random.new(1), strings = List<List<u8>>(), column = Column.new(Table.of(["a", "b"]))
  for size in [0, 1, 127, 128, 254, 255, 256, 511, 65_535, 65_536].repeat(5) {
    strings.push(List.filled_by(size, _ => u8('a' + rng.below(2))))
  }

  rng.shuffle(edit strings)
  for text in strings { column.add(text) }
  expect_holds(column, strings.map(text => text[..]))
}
