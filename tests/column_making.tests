// Making a column from a list, for which it learns a table.
import random
import shortpack { BadPosition, Column }
import ./column_helpers { expect_holds }
import ./helpers { address, column_of, draw_words, order_number }

test "sorted order numbers pack well, and a prefix finds a run of them" {
  set_time_limit(120s)
  column = column_of(List.filled_by(100_000, at => order_number(at)))
  expect column.packed_total() <= 315_000
  expect column.find_starting_with("ORD-2026-00123") == List.filled_by(100, at => 12_300 + at)
}

test "two kinds in alternation both pack well, and the same list gives the same column" {
  set_time_limit(120s)
  strings = List.filled_by(100_000, at => if at % 2 == 0 { order_number(at) } else { address(at) })
  column = column_of(strings)
  expect column.packed_total() <= 340_000
  expect column_of(strings).save() == column.save()
}

test "a fixed list is learned whole, however rare its values are" {
  set_time_limit(120s)
  words = draw_words(1, 200, 14)
  var strings = List.filled(99_602, words[0]) + words[1..] + words[1..], rng = random.new(1)
  if each(false, true) { rng.shuffle(edit strings) }
  expect column_of(strings).packed_total() == 100_000
}

test "random strings that lack a byte don't grow" {
  set_time_limit(120s)
  var rng = random.new(1)
  strings = List.filled_by(100_000, _ => List.filled_by(16, _ => u8(rng.below(255))))
  expect column_of(strings).packed_total() <= 1_600_000
}

// 254 common bytes leave one code. A pair would save 2 with it and the rare byte 3, but in about
// half of the orders, the samples make a pair look better.
test "a byte that the samples miss doesn't make the column grow" {
  set_time_limit(120s)
  var rng = random.new(each(0..4))
  pairs = List.filled_by(200, at => copy [u8(at % 100), 200][..])
  common = List.filled_by(254 * 2000, at => copy [u8(at % 254)][..])
  var strings = common + pairs + List.filled(3, copy [u8(254)][..])
  rng.shuffle(edit strings)
  expect column_of(strings).packed_total() <= strings.sum(text => text.size)
}

test "spare room goes to bytes that the samples missed" {
  set_time_limit(120s)
  column = Column.of(["z".repeat(4_000_000), "0123456789"])
  expect column.table.pack("0123456789").size == 10
  expect column.packed_total() == 250_010
}

test "a column of no strings finds nothing, and takes any string later" {
  set_time_limit(120s)
  var column = Column.of([]), rng = random.new(1)
  expect column.count() == 0 and column.packed_total() == 0
  expect column.find_equal("").is_empty() and column.find_starting_with("").is_empty()
  expect column.read(0) fails BadPosition { position: 0, count: 0 }

  expect not column.relearn()
  column = Column.load(column.save())
  noise = rng.bytes(1_000_000)
  strings = ["a".bytes, noise[..], "b".bytes]
  for text in strings { column.add(text) }
  expect_holds(column, strings)
  expect_holds(Column.load(column.save()), strings)
}

test "a column of empty strings counts and finds them, and has nothing to learn" {
  var column = Column.of(["", "", ""])
  expect column.count() == 3 and column.packed_total() == 0
  expect column.table.fragments.is_empty()
  expect column.find_equal("") == [0, 1, 2] and column.find_starting_with("a").is_empty()
  expect not column.relearn()
  expect column.save().size == 22
}
