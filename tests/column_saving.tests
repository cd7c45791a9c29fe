import shortpack { BadColumn, Column, Table }
import ./column_helpers { expect_holds, expect_searches_match, six_strings, small_column }
import ./helpers { with_checksum }

// Columns that users have saved must go on loading. The checksum here came from Python's zlib.
const version_1: [u8] = [
  'S', 'P', 'C', 1, 27, 0, 0, 0, 0, 0, 0, 0, 1, 3, 0, 2, 'a', 'b', 3, 0, 255, 'x', 0,
  0x8c, 0x88, 0xd6, 0x2e,
]

test "the saved form, worked by hand" {
  var column = Column.new(Table.of(["ab"]))
  column.add("abx")
  column.add("")
  expect column.save() == version_1
  expect_holds(Column.load(version_1), ["abx", ""])
}

test "a loaded column answers as the original does, and can be added to" {
  saved = small_column().save()
  expect saved.size <= 68

  var loaded = Column.load(saved)
  strings = six_strings.map(text => text.bytes)
  expect_holds(loaded, strings)
  for key in ["abcd", "", "a", "abc", "x", "abcde"] { expect_searches_match(loaded, strings, key) }
  expect loaded.save() == saved
  expect loaded.add("cd") == 6 and loaded.packed_total() == 10
}

test "a column with any byte changed is refused" {
  saved = small_column().save()
  for at in 0..saved.size {
    for flipped in 1..256 {
      var changed = copy saved
      changed[at] ^= u8(flipped)
      match at {
        0..=2 => expect Column.load(changed) fails :not_a_column
        3 => expect Column.load(changed) fails :unknown_version(_)
        else => expect Column.load(changed) fails :damaged
      }
    }
  }
}

test "a column that's cut short or has a byte added is refused, even if its checksum matches" {
  saved = small_column().save()
  for size in 0..3 { expect Column.load(saved[..size]) fails :not_a_column }
  for size in 3..saved.size { expect Column.load(saved[..size]) fails :damaged }
  for size in 4..saved.size - 4 {
    expect Column.load(with_checksum(saved[..size])) fails :damaged
  }

  for byte in 0..256 {
    expect Column.load(concat([saved, [u8(byte)]])) fails :damaged
    expect Column.load(with_checksum(concat([saved[..saved.size - 4], [u8(byte)]]))) fails :damaged
  }
}

test "a version is only reported of bytes that are long enough to be a column" {
  expect Column.load(concat(["SPC", [2], List.filled(14, u8(0))])) fails :damaged
  expect Column.load(concat(["SPC", [2], List.filled(15, u8(0))])) fails :unknown_version(2)
}

test "a saved column isn't a table, and a saved table isn't a column" {
  column = small_column()
  expect Table.load(column.save()) fails :not_a_table
  expect Column.load(column.table.save()) fails :not_a_column
}

// A column with these records, and a table of "ab", "a", "b" and "a" again.
fn forged_column(records: [u8]) -> List<u8> {
  var bytes = concat(["SPC", [1]])
  bytes.put_le64(u64(28 + records.size))
  with_checksum(concat([bytes, [4, 9, 0, 2, 'a', 'b', 1, 'a', 1, 'b', 1, 'a'], records]))
}

test "forged strings that pack wouldn't have written are refused" {
  expect_holds(Column.load(forged_column([1, 0, 1, 1])), ["ab", "a"])
  expect Column.load(forged_column([2, 1, 2])) fails :damaged
  expect Column.load(forged_column([2, 255, 'a'])) fails :damaged
  expect Column.load(forged_column([1, 3])) fails :damaged
  expect Column.load(forged_column([1, 4])) fails :damaged
  expect Column.load(forged_column([1, 255, 1, 0])) fails :damaged
}

test "forged sizes are refused" {
  expect Column.load(forged_column([2, 0])) fails :damaged
  expect Column.load(forged_column([255, 1, 0])) fails :damaged
  expect Column.load(forged_column([255, 1, 0, 0, 0, 0, 0, 0, 0])) fails :damaged
  expect Column.load(forged_column(List.filled(9, u8(255)))) fails :damaged
}

test "with any byte forged, a column is refused or else reads and searches correctly" {
  saved = small_column().save()
  at = each(0..saved.size - 4)
  for byte in [u8(0), 1, 2, 3, 4, 5, 17, 'a', 'b', 'c', 127, 128, 254, 255] {
    var changed = copy saved[..saved.size - 4]
    changed[at] = byte
    column = Column.load(with_checksum(changed)) catch _ { continue }
    strings = List.filled_by(column.count(), position => column.read(position))
    expect_holds(column, strings.map(text => text[..]))
    for key in strings {
      expect_searches_match(column, strings.map(text => text[..]), key)
    }
  }
}

test "a short string's size is saved in one byte, and another's in at most eight" {
  size = each(0, 127, 128, 254, 255, 70_000)
  var column = Column.new(Table.of(["a"]))
  text = List.filled(size, u8('a'))
  for _ in 0..40 { column.add(text) }

  saved = column.save()
  allowed_each = size + if size < 128 { 1 } else { 8 }
  expect saved.size <= column.table.save().size + 40 * allowed_each + 32
  expect_holds(Column.load(saved), List.filled(40, text[..]))
}

// A saved column of one string that packs to this many bytes. Its record starts at offset 17.
fn saved_run(size: Size) -> List<u8> {
  var column = Column.new(Table.of(["a"]))
  column.add("a".repeat(size))
  column.save()
}

test "a string's saved size takes eight bytes from 255 up" {
  expect saved_run(254).size == 276 and saved_run(254)[17] == 254
  expect saved_run(255).size == 284 and saved_run(255)[17..25] == [255, 255, 0, 0, 0, 0, 0, 0]
  expect saved_run(256).size == 285 and saved_run(256)[17..25] == [255, 0, 1, 0, 0, 0, 0, 0]
}

test "each reason for refusing a column says what's wrong" {
  expect "{BadColumn.not_a_column}" == "this isn't a saved column"
  expect "{BadColumn.unknown_version(2)}" == "the column has version 2, and only 1 can be read"
  expect "{BadColumn.damaged}" == "the column is damaged or incomplete"
}
