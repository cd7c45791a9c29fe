// The package's promises, in terms of the calls that a user makes. Each is proved for every table.
// This file has no "pub module" line, so users can't import it.

import ./shortpack { Column, Table }
import ./src/bounds
import ./src/checksum
import ./src/format
import ./src/saved_table

pub proof fn any_string_round_trips(table: Table, text: [u8]) {
  claim table.unpack(table.pack(text)) == text

  format.encoding_unpacks(table.fragments, text)
}

pub proof fn nothing_shorter_unpacks_to_it(table: Table, other: [u8]) {
  claim if table.unpack(other) returns text { table.pack(text).size <= other.size }

  if format.is_packed(table.fragments, other) {
    format.encoding_is_shortest(table.fragments, other)
  }
}

pub proof fn no_string_more_than_doubles(table: Table, text: [u8]) {
  claim table.pack(text).size <= 2 * text.size

  format.encoding_at_most_doubles(table.fragments, text)
}

pub proof fn only_bytes_without_a_code_add_to_a_string(table: Table, text: [u8]) {
  claim table.pack(text).size <= text.size + text.count(byte => not table.fragments.has([byte]))

  format.only_bytes_without_a_code_grow(table.fragments, text)
}

pub proof fn equal_just_when_originals_are(table: Table, one: [u8], other: [u8]) {
  claim (table.pack(one) == table.pack(other)) == (one == other)

  format.encoding_unpacks(table.fragments, one)
  format.encoding_unpacks(table.fragments, other)
}

// Learning keeps to the three bounds in src/bounds.stet. Each is stated for a table, and then for a
// column.

pub proof fn a_table_keeps_the_growth_bound(samples: [[u8]]) {
  claim if Table.learn(samples) returns table {
    bounds.is_within_growth_bound(samples.sum(sample => table.pack(sample).size), samples)
  }
}

pub proof fn a_column_keeps_the_growth_bound(strings: [[u8]]) {
  claim if Column.of(strings) returns column {
    bounds.is_within_growth_bound(column.packed_total(), strings)
  }
}

pub proof fn a_table_keeps_the_whole_value_bound(samples: [[u8]]) {
  require bounds.codes_needed(samples) <= 255
  claim if Table.learn(samples) returns table {
    samples.sum(sample => table.pack(sample).size) <= bounds.whole_value_bound(samples)
  }
}

pub proof fn a_column_keeps_the_whole_value_bound(strings: [[u8]]) {
  require bounds.codes_needed(strings) <= 255
  claim if Column.of(strings) returns column {
    column.packed_total() <= bounds.whole_value_bound(strings)
  }
}

pub proof fn a_table_keeps_the_piece_bound(samples: [[u8]]) {
  claim if Table.learn(samples) returns table {
    bounds.is_within_piece_bound(samples.sum(sample => table.pack(sample).size), samples)
  }
}

pub proof fn a_column_keeps_the_piece_bound(strings: [[u8]]) {
  claim if Column.of(strings) returns column {
    bounds.is_within_piece_bound(column.packed_total(), strings)
  }
}

// This and the next follow from the growth bound. They cover any samples of text, since UTF-8 never
// has the byte 255.
pub proof fn samples_that_lack_a_byte_never_grow(samples: [[u8]], missing: u8) {
  require every sample in samples { not sample.has(missing) }
  claim if Table.learn(samples) returns table {
    samples.sum(sample => table.pack(sample).size) <= samples.sum(sample => sample.size)
  }

  prove bounds.uses(samples, missing) == 0
}

pub proof fn a_column_that_lacks_a_byte_never_grows(strings: [[u8]], missing: u8) {
  require every text in strings { not text.has(missing) }
  claim if Column.of(strings) returns column {
    column.packed_total() <= strings.sum(text => text.size)
  }

  prove bounds.uses(strings, missing) == 0
}

// This follows from the whole-value bound.
pub proof fn each_value_of_a_fixed_list_takes_one_byte(samples: [[u8]]) {
  spec values = samples.filter(sample => sample.size > 0)

  require SpecSet.of(values).size() <= 255
  require every value in values {
    value.size <= 16 and samples.count(each => each == value) >= 2
  }

  claim if Table.learn(samples) returns table {
    every value in values { table.pack(value).size == 1 }
  }

  prove samples.filter(sample => bounds.is_repeated(samples, sample)) == values
  prove bounds.codes_needed(samples) <= 255
  if Table.learn(samples) returns table { bounds.no_value_can_take_more(table.fragments, samples) }
}

pub proof fn saving_changes_nothing(table: Table, text: [u8]) {
  claim Table.load(table.save()).fragments == table.fragments
  claim Table.load(table.save()).pack(text) == table.pack(text)
  claim Table.load(table.save()).unpack(table.pack(text)) == text

  format.encoding_unpacks(table.fragments, text)
}

pub proof fn a_changed_byte_is_refused(table: Table, bytes: [u8], at: Size, byte: u8) {
  require at < table.save().size, byte != table.save()[at]
  require bytes == table.save().with_item_at(at, byte)
  claim Table.load(bytes) fails _

  checksum.change_is_noticed(table.save(), at, byte)
}

pub proof fn a_table_cut_short_is_refused(table: Table, size: Size) {
  require size < table.save().size
  claim Table.load(table.save()[..size]) fails _

  if Table.load(table.save()[..size]) returns loaded {
    saved_table.none_starts_another(
      table.save()[..size],
      loaded.fragments,
      table.save(),
      table.fragments,
    )
  }
}

pub proof fn bytes_after_a_table_are_refused(table: Table, bytes: [u8]) {
  require bytes.starts_with(table.save()), bytes.size > table.save().size
  claim Table.load(bytes) fails _

  if Table.load(bytes) returns loaded {
    saved_table.none_starts_another(table.save(), table.fragments, bytes, loaded.fragments)
  }
}

pub proof fn packed_bytes_unpack_to_the_string(column: Column, position: Size) {
  require position < column.count()
  claim column.table.unpack(column.read_packed(position)) == column.read(position)
  claim column.read_packed(position) == column.table.pack(column.read(position))

  format.encoding_unpacks(column.table.fragments, column.strings[position])
}

// This isn't a lemma, since a claim can't make a call that edits.
pub fn added_bytes_read_as_they_unpack(edit column: Column, packed: [u8]) -> Bool {
  claim succeeds == ((old column).table.unpack(packed) returns _)
  claim if succeeds { result } else { identical(column, old column) }

  position = column.add_packed(packed)
  column.read(position) == column.table.unpack(packed)
}

pub proof fn saving_a_column_changes_nothing(column: Column) {
  claim Column.load(column.save()).strings == column.strings
  claim Column.load(column.save()).table.fragments == column.table.fragments
}

pub proof fn a_column_with_a_changed_byte_is_refused(
  column: Column,
  bytes: [u8],
  at: Size,
  byte: u8,
) {
  require at < column.save().size, byte != column.save()[at]
  require bytes == column.save().with_item_at(at, byte)
  claim Column.load(bytes) fails _

  checksum.change_is_noticed(column.save(), at, byte)
}

pub proof fn a_column_cut_short_is_refused(column: Column, size: Size) {
  require size < column.save().size
  claim Column.load(column.save()[..size]) fails _
}

pub proof fn bytes_after_a_column_are_refused(column: Column, bytes: [u8]) {
  require bytes.starts_with(column.save()), bytes.size > column.save().size
  claim Column.load(bytes) fails _
}

pub proof fn tables_and_columns_are_never_confused(table: Table, column: Column) {
  claim Column.load(table.save()) fails _
  claim Table.load(column.save()) fails _
}
