// What the tests of columns share.
import shortpack { BadPosition, Column, Table }

pub const six_strings: List<Text> = ["abcd", "abc", "ab", "", "abcd", "xab"]

pub fn small_column() -> Column {
  var column = Column.new(Table.of(["ab", "abc", "cd", "a"]))
  for at, text in six_strings { expect column.add(text) == at }
  column
}

pub fn expect_holds(column: Column, strings: [[u8]]) {
  expect column.count() == strings.size
  expect column.packed_total() == strings.sum(text => column.table.pack(text).size)
  for at, text in strings {
    expect column.read(at) == text
    expect column.read_packed(at) == column.table.pack(text)
  }

  expect column.read(strings.size) fails BadPosition { .. }
  expect column.read_packed(strings.size) fails BadPosition { .. }
}

pub fn expect_searches_match(column: Column, strings: [[u8]], key: [u8]) {
  positions = List.filled_by(strings.size, at => at)
  expect column.find_equal(key) == positions.filter(at => strings[at] == key)
  expect column.find_starting_with(key) == positions.filter(at => strings[at].starts_with(key))
}

// Adds packed bytes to a column and to its model, or expects them to be refused as `unpack` does.
pub fn add_packed_to_both(edit column: Column, edit model: List<List<u8>>, packed: [u8]) {
  text = column.table.unpack(packed) catch expected {
    expect column.add_packed(packed) fails found and found == expected
    return
  }

  expect column.add_packed(packed) == model.size
  model.push(text)
}
