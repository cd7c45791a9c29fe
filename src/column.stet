// A column keeps any number of strings packed under one table.

part of shortpack

pub type BadColumn = saved_column.BadColumn

// A position that was asked for, and the number of strings that the column had.
pub data BadPosition { position: Int, count: Size }

BadPosition is Shown {
  fn text(self) -> Text {
    "there's no position {@position} in a column whose count is {@count}"
  }
}

// Strings of any bytes and length, packed under one table, at positions counted from 0.
pub type Column {
  pub readonly table: Table,

  // Claims speak of the strings as a plain list, which takes no memory.
  pub readonly strings: ProofOnly<List<List<u8>>>,
  packed: Records,
}
  claim @packed.items == @strings.map(text => format.encoding(@table.fragments, text))

  // Each string was once a real list, though this one has no limit.
  claim every text in @strings { text.size <= max_list_size }

// Starts an empty column that packs with this table. It shares the table's index, so it's cheap.
pub fn Column.new(take table: Table) -> Column {
  claim never panics
  claim terminates
  claim result.strings.size == 0 and result.table.fragments == table.fragments

  Column { table, strings: proof_only([]), packed: Records() }
}

// Makes a column of these strings, with a table that it learns for them. What `Table.learn`
// promises of its samples holds for all of them. The same list always gives the same column.
pub fn Column.of(strings: [[u8]]) -> Column {
  claim never panics
  claim terminates
  claim result.strings == strings
  claim bounds.are_kept(result.table.fragments, strings)

  var column = Column(Table.build(learner.learn_for_column(strings)))
  for text in strings { column.add(text) }
  column.packed.shrink_to_fit()
  column
}

// The number of strings.
pub fn Column.count(self) -> Size {
  claim never panics
  claim terminates
  claim result == @strings.size

  @packed.count
}

// The total size of the strings' shortest encodings.
pub fn Column.packed_total(self) -> Size {
  claim never panics
  claim terminates
  claim result == @strings.sum(text => format.encoding(@table.fragments, text).size)

  @packed.total
}

// Adds a string at the end, and returns its position. The table doesn't change.
pub fn Column.add(edit self, text: [u8]) -> ignorable Size {
  claim never panics
  claim terminates
  claim result == old @strings.size and @strings == old @strings + [text]
  claim @table.fragments == old @table.fragments

  position = @packed.count
  @packed.push(@table.pack(text))
  @strings = proof_only(@strings + [text])
  position
}

// Adds the string that the column's table unpacks these bytes to, and returns its position. Nothing
// changes if the call fails. Bytes have no mark of their table, so be sure that it's this one.
pub fn Column.add_packed(edit self, packed: [u8]) -> ignorable Size fails BadPacked {
  claim never panics
  claim terminates
  claim succeeds == format.is_packed(old @table.fragments, packed)
  claim if succeeds {
    result == old @strings.size
      and @strings == old @strings + [format.unpacked(@table.fragments, packed)]
  } else {
    identical(self, old self)
  }

  claim @table.fragments == old @table.fragments

  // The bytes may spell the string in a way that `pack` doesn't, which `find_equal` would miss and
  // `load` would refuse. So it's packed again.
  @add(@table.unpack(packed))
}

// Returns the string at a position. For a Text, call `into_text()` on the result.
pub fn Column.read(self, position: Int) -> List<u8> fails BadPosition {
  claim never panics
  claim terminates
  claim succeeds == (0 <= position < @strings.size)
  claim if succeeds { result == @strings[position] }

  var text = List<u8>()
  @read_into(position, edit text)
  text
}

// Like `read`, but appends to `out`, which is left as it was if the call fails.
pub fn Column.read_into(self, position: Int, edit out: List<u8>) fails BadPosition {
  claim never panics
  claim terminates
  claim succeeds == (0 <= position < @strings.size)
  claim out == if succeeds { old out + @strings[position] } else { old out }

  packed = @packed_at(position)
  proof format.encoding_unpacks(@table.fragments, @strings[position])
  @table.unpack_into(packed, edit out) catch _ { never }
}

// Returns what the column's table packs the string at a position to. Relearning can change the
// table, and so these bytes.
pub fn Column.read_packed(self, position: Int) -> List<u8> fails BadPosition {
  claim never panics
  claim terminates
  claim succeeds == (0 <= position < @strings.size)
  claim if succeeds {
    result == format.encoding(@table.fragments, @strings[position])
  }

  copy @packed_at(position)
}

// Like `read_packed`, but appends to `out`, which is left as it was if the call fails. Nothing
// marks where a packed string ends, so keep its size.
pub fn Column.read_packed_into(self, position: Int, edit out: List<u8>) fails BadPosition {
  claim never panics
  claim terminates
  claim succeeds == (0 <= position < @strings.size)
  claim out
    == if succeeds {
      old out + format.encoding(@table.fragments, @strings[position])
    } else {
      old out
    }

  out.extend(@packed_at(position))
}

inline fn Column.packed_at(self, position: Int) -> [u8] fails BadPosition {
  if not (0 <= position < @packed.count) { fail BadPosition { position, count: @packed.count } }
  @packed.item(position)
}

// Returns the positions of the strings that equal `text`, in rising order. It unpacks nothing.
pub fn Column.find_equal(self, text: [u8]) -> List<Size> {
  claim never panics
  claim terminates
  claim result == range_list(0, @strings.size).filter(at => @strings[at] == text)

  key = @table.pack(text)
  var found = List<Size>()
  for position, packed in @packed.iter() {
    invariant position <= @strings.size and _rest.remaining() == @packed.items[position..]
    invariant found == range_list(0, position).filter(at => @strings[at] == text)

    proof format.encoding_unpacks(@table.fragments, text)
    proof format.encoding_unpacks(@table.fragments, @strings[position])
    if packed == key { found.push(position) }
  }

  found
}

// Returns the positions of the strings that begin with `prefix`, in rising order.
pub fn Column.find_starting_with(self, prefix: [u8]) -> List<Size> {
  claim never panics
  claim terminates
  claim result == range_list(0, @strings.size).filter(at => @strings[at].starts_with(prefix))

  // Packing the prefix wouldn't do, since what follows it can change how it's packed.
  var found = List<Size>()
  for position, packed in @packed.iter() {
    invariant position <= @strings.size and _rest.remaining() == @packed.items[position..]
    invariant found == range_list(0, position).filter(at => @strings[at].starts_with(prefix))

    proof format.encoding_unpacks(@table.fragments, @strings[position])
    if @table.unpacker.starts_with(packed, prefix) { found.push(position) }
  }

  found
}

// For when the strings have drifted from the table. The column becomes the one that its strings
// would make afresh, if that has a smaller packed total, and the result says whether it did.
pub fn Column.relearn(edit self) -> ignorable Bool {
  claim never panics
  claim terminates
  claim @strings == old @strings
  claim if result { @packed_total() < (old self).packed_total() } else { identical(self, old self) }
  claim every strings: [[u8]] {
    if strings == old @strings and Column.of(strings) returns afresh {
      result == (afresh.packed_total() < (old self).packed_total())
        and (not result or @table.fragments == afresh.table.fragments)
    }
  }

  unpacked = @unpack_all()
  fresh = Column.of(unpacked.iter().list())
  if fresh.packed.total >= @packed.total { return false }
  self = fresh
  true
}

// A list for each string would take several times the memory.
fn Column.unpack_all(self) -> Records {
  claim never panics
  claim result.items == @strings

  var unpacked = Records(), text = List<u8>()
  for position in 0..@packed.count {
    invariant unpacked.items == @strings[..position]

    text.clear()
    @read_into(position, edit text) catch _ { never }
    unpacked.push(text)
  }

  unpacked
}

// Returns the column, with its table, as bytes that `load` reads.
pub fn Column.save(self) -> List<u8> {
  claim never panics
  claim terminates
  claim is_saved_column(result, @table.fragments, @strings)
  claim result.size
    <= @table.save().size + @packed_total() + 32 + @strings.sum(text => {
      if format.encoding(@table.fragments, text).size < 128 { 1 } else { 8 }
    })

  proof records.headers_are_small(@packed.items)
  saved_column.write(@table.fragments, @packed.bytes)
}

// Reads a column that was saved, which then behaves just as the original does.
pub fn Column.load(bytes: [u8]) -> Column fails BadColumn {
  claim never panics
  claim terminates
  claim if succeeds {
    is_saved_column(bytes, result.table.fragments, result.strings)
  }

  claim every fragments: Fragments, strings: List<List<u8>> {
    if is_saved_column(bytes, fragments, strings) {
      succeeds and result.table.fragments == fragments and result.strings == strings
    }
  }

  (fragments, body) = saved_column.read(bytes)

  // Forged bytes could spell a string in a way that `pack` doesn't, and `find_equal` would miss it.
  // So each string is packed again, and has to come out the same.
  var column = Column.repack(Table.build(fragments), body) else fail :damaged
  if column.packed.bytes != body { fail :damaged }
  column.packed.shrink_to_fit()
  column
}

// A column of the strings that some records unpack to, or none if they don't.
fn Column.repack(take table: Table, body: [u8]) -> Column? {
  spec fragments = (old table).fragments

  claim never panics
  claim if result is some(column) { column.table.fragments == fragments }
  claim every strings: List<List<u8>> {
    if body == records_of(fragments, strings) {
      result is some(column) and column.strings == strings
    }
  }

  var column = Column(table), rest = body, text = List<u8>()
  while not rest.is_empty() {
    decreases rest.size
    invariant is_loaded_up_to(fragments, body, column.strings, rest)

    proof next_string(fragments, body, column.strings, rest)
    (packed, after) = try records.cut(rest)
    text.clear()
    column.table.unpack_into(packed, edit text) catch _ { return none }
    column.add(text)
    rest = after
  }

  column
}

// The rest of this file is only for the claims.

pub spec fn is_saved_column(bytes: [u8], fragments: Fragments, strings: [List<u8>]) -> Bool {
  saved_column.is_saved(bytes, fragments, records_of(fragments, strings))
}

spec fn records_of(fragments: Fragments, strings: [List<u8>]) -> [u8] {
  records.listed(strings.map(text => format.encoding(fragments, text)))
}
