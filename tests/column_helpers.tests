// What the tests of columns share.
import random
import shortpack { BadPosition, Column, Table }

pub const six_strings: List<Text> = ["abcd", "abc", "ab", "", "abcd", "xab"]

pub fn small_column() -> Column {
  var column = Column.new(Table.of(["ab", "abc", "cd", "a"]))
  for at, text in six_strings { expect column.add(text) == at }
  column
}

pub fn expect_holds(column: Column, strings: [[u8]]) {
  expect column.count() == strings.size
  expect column.packed_total() == strings.sum(text => column.table.pack(text).size)
  for at, text in strings {
    expect column.read(at) == text
    expect column.read_packed(at) == column.table.pack(text)
  }

  expect column.read(strings.size) fails BadPosition { .. }
  expect column.read_packed(strings.size) fails BadPosition { .. }
}

pub fn expect_searches_match(column: Column, strings: [[u8]], key: [u8]) {
  positions = List.filled_by(strings.size, at => at)
  expect column.find_equal(key) == positions.filter(at => strings[at] == key)
  expect column.find_starting_with(key) == positions.filter(at => strings[at].starts_with(key))
}

pub fn column_of(strings: [List<u8>]) -> Column { Column.of(strings.map(text => text[..])) }

pub fn order_number(number: Int) -> List<u8> { copy "ORD-2026-{number.zero_pad(7)}".bytes }

pub fn address(number: Int) -> List<u8> { copy "user{number}@example.com".bytes }

pub fn draw_uuids(seed: Int, count: Size) -> List<List<u8>> {
  var rng = random.new(seed)
  List.filled_by(count, _ => {
    [8, 4, 4, 4, 12].map(digits => rng.below(16.pow(digits)).hex(digits)).join("-").into_bytes()
  })
}
