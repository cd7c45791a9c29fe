// Passing strings into and out of a column while they're packed.
import shortpack { BadPosition, Column, Table }
import ./column_helpers { add_packed_to_both, expect_holds, expect_searches_match, small_column }
import ./helpers { address, column_of, every_string, order_number }

test "a position's packed bytes have no size or mark around them" {
  column = small_column()
  expect column.read_packed(0) == [0, 2]
  expect column.read_packed(3).is_empty()
  expect column.read_packed(5) == [255, 120, 0]
}

test "read_packed_into appends, and a bad position fails as it does for an ordinary read" {
  column = small_column()
  var out: List<u8> = [9, 9]
  column.read_packed_into(1, edit out)
  expect out == [9, 9, 1]

  bad = each(6, 16, -1, Int.max_value(), Int.min_value())
  expect column.read_packed(bad) fails BadPosition { position, count: 6 } and position == bad
  expect column.read_packed_into(bad, edit out) fails BadPosition { position, count: 6 }
    and position == bad
  expect out == [9, 9, 1]
}

test "packed bytes follow the table when it's relearned" {
  set_time_limit(120s)
  var column = column_of(List.filled_by(1000, at => order_number(at)))
  for at in 0..10_000 { column.add(address(at)) }
  before = column.read_packed(1042)
  expect before == column.table.pack("user42@example.com")

  column.relearn()
  after = column.read_packed(1042)
  expect after.size < before.size
  expect after == column.table.pack("user42@example.com")
}

test "strings that were added packed are read, counted and found" {
  var column = small_column()
  expect column.add_packed([2, 3]) == 6
  expect column.add_packed([]) == 7
  expect column.read(6) == "cda".bytes and column.read(7).is_empty()
  expect column.count() == 8 and column.packed_total() == 11
  expect column.find_equal("cda") == [6]
  expect column.find_equal("") == [3, 7]
  expect column.find_starting_with("c") == [6]
}

test "bytes that don't unpack are refused as unpack refuses them, and change nothing" {
  var column = small_column()
  saved = column.save()
  expect column.add_packed([0, 4]) fails :unknown_code(1)
  expect column.add_packed([0, 255]) fails :unfinished_escape(1)
  expect column.save() == saved
  expect column.add("ab") == 6
}

test "a table of no fragments takes only escapes" {
  var column = Column.new(Table.of([]))
  expect column.add_packed([255, 255]) == 0
  expect column.read(0) == [255] and Column.load(column.save()).read(0) == [255]
  expect column.packed_total() == 2
  expect column.add_packed([0]) fails :unknown_code(0)
}

test "a column, or a search's results, can be copied packed" {
  set_time_limit(120s)
  column = column_of(List.filled_by(100_000, at => order_number(at)))
  var whole = Column.new(column.table)
  for at in 0..column.count() { whole.add_packed(column.read_packed(at)) }
  expect whole.save() == column.save()

  var found = Column.new(column.table)
  for at in column.find_starting_with("ORD-2026-00123") { found.add_packed(column.read_packed(at)) }
  expect found.count() == 100 and found.read(0) == "ORD-2026-0012300".bytes
}

// These are longer, or as short but with the tie settled otherwise, or use a fragment's second
// code.
test "a spelling that pack wouldn't write is kept as pack would write it" {
  spellings: List<List<u8>> = [[255, 'a', 255, 'b', 255, 'c'], [2, 255, 'b', 3], [2, 1], [4, 3]]
  var column = Column.new(Table.of(["ab", "bc", "a", "c", "ab"]))
  column.add("abc")
  expect column.add_packed(spellings[each(0..spellings.size)]) == 1
  expect column.read_packed(1) == [0, 3] and column.packed_total() == 4
  expect column.find_equal("abc") == [0, 1]
  expect_holds(Column.load(column.save()), ["abc", "abc"])
}

// The bytes are each of the table's codes, the first that it lacks, and the escape.
test "every short run of bytes is added as it unpacks, or refused as unpack refuses it" {
  bytes: List<u8> = [0, 1, 2, 3, 4, 255]
  table = Table.of([[0, 1], [0], [1], [0]])
  var column = Column.new(table), model = List<List<u8>>()
  for packed in every_string(bytes, 4) { add_packed_to_both(edit column, edit model, packed) }
  expect column.table.fragments == table.fragments

  strings = model.map(text => text[..])
  loaded = Column.load(column.save())
  expect_holds(column, strings)
  expect_holds(loaded, strings)
  for key in every_string(bytes, 2) { expect_searches_match(column, strings, key) }
}
