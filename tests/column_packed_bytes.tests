// Passing strings into and out of a column while they're packed.
import shortpack { BadPosition }
import ./column_helpers { address, column_of, order_number, small_column }

test "a position's packed bytes have no size or mark around them" {
  column = small_column()
  expect column.read_packed(0) == [0, 2]
  expect column.read_packed(3).is_empty()
  expect column.read_packed(5) == [255, 120, 0]
}

test "read_packed_into appends, and a bad position fails as it does for an ordinary read" {
  column = small_column()
  var out: List<u8> = [9, 9]
  column.read_packed_into(1, edit out)
  expect out == [9, 9, 1]

  bad = each(6, 16, -1, Int.max_value(), Int.min_value())
  expect column.read_packed(bad) fails BadPosition { position, count: 6 } and position == bad
  expect column.read_packed_into(bad, edit out) fails BadPosition { position, count: 6 }
    and position == bad
  expect out == [9, 9, 1]
}

test "packed bytes follow the table when it's relearned" {
  set_time_limit(120s)
  var column = column_of(List.filled_by(1000, at => order_number(at)))
  for at in 0..10_000 { column.add(address(at)) }
  before = column.read_packed(1042)
  expect before == column.table.pack("user42@example.com")

  column.relearn()
  after = column.read_packed(1042)
  expect after.size < before.size
  expect after == column.table.pack("user42@example.com")
}
