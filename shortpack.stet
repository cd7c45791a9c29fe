// Compresses short strings one at a time, with a table of their common fragments.

pub module

part src/column, src/proofs/column

import ./src/bounds
import ./src/format { max_fragment_size, max_fragments }
import ./src/learner
import ./src/limits { max_list_size }
import ./src/packer { Packer }
import ./src/records { Records }
import ./src/saved_column
import ./src/saved_table
import ./src/unpacker { Unpacker }

pub type Fragment = format.Fragment
pub type Fragments = format.Fragments

pub type BadPacked = unpacker.BadPacked
pub type BadTable = saved_table.BadTable

// `too_many` has the number of fragments, and `bad_size` has the position of the one at fault.
pub type BadFragments = too_many(Size) | bad_size(Size)

BadFragments is Shown {
  fn text(self) -> Text {
    match self {
      :too_many(count) => "a table holds up to {max_fragments} fragments, and not {count}"
      :bad_size(at) => "fragment {at} isn't 1 to {max_fragment_size} bytes long"
    }
  }
}

// Up to 255 fragments of 1 to 16 bytes. A fragment's position is its code. A table never changes.
pub type Table {
  pub readonly fragments: Fragments,

  // This takes up to 3 MB, so the table's copies share it. The rest is under 25 KB.
  packer: Frozen<Packer>,
  unpacker: Unpacker,
}
  claim @packer.fragments == @fragments and @unpacker.fragments == @fragments

fn Table.build(take fragments: Fragments) -> Table {
  claim result.fragments == fragments

  Table { packer: Frozen.of(Packer(fragments)), unpacker: Unpacker(fragments), fragments }
}

// Learns a table from strings like those that it will pack. A few thousand are plenty, and the
// time that it takes grows with their total size. Their order doesn't matter. If they're up to 255
// different strings of 1 to 16 bytes, each given at least twice, each packs to one byte. README.md
// gives the bounds for lists with longer values or with strays.
pub fn Table.learn(samples: [[u8]]) -> Table {
  claim never panics
  claim terminates
  claim bounds.are_kept(result.fragments, samples)

  Table.build(learner.learn(samples))
}

// Makes a table from fragments that you chose yourself.
pub fn Table.of(fragments: [[u8]]) -> Table fails BadFragments {
  claim never panics
  claim terminates
  claim succeeds == (fragments.size <= 255 and every each in fragments { 1 <= each.size <= 16 })
  claim if succeeds { result.fragments == fragments }

  if fragments.size > max_fragments { fail :too_many(fragments.size) }

  var checked = List<Fragment>()
  for at, fragment in fragments {
    if not (1 <= fragment.size <= max_fragment_size) { fail :bad_size(at) }
    checked.push(copy fragment)
  }

  Table.build(checked)
}

// Returns the shortest encoding of any string. Of several that are as short, it's the one that
// takes the longest fragment first. Under one table, the results are equal just when the strings
// are, so you can compare or hash them without unpacking.
pub fn Table.pack(self, text: [u8]) -> List<u8> {
  claim never panics
  claim terminates
  claim result == format.encoding(@fragments, text)

  var packed = List<u8>()
  @pack_into(text, edit packed)
  packed
}

// Like `pack`, but appends to `out`. Nothing marks where a packed string ends, so keep its size.
pub fn Table.pack_into(self, text: [u8], edit out: List<u8>) {
  claim never panics
  claim terminates
  claim out == old out + format.encoding(@fragments, text)

  @packer.pack_into(text, edit out)
}

// Returns the string that was packed. For a Text, call `into_text()` on the result.
pub fn Table.unpack(self, packed: [u8]) -> List<u8> fails BadPacked {
  claim never panics
  claim terminates
  claim succeeds == format.is_packed(@fragments, packed)
  claim if succeeds { result == format.unpacked(@fragments, packed) }

  var text = List<u8>()
  @unpack_into(packed, edit text)
  text
}

// Like `unpack`, but appends to `out`, which is left as it was if the call fails.
pub fn Table.unpack_into(self, packed: [u8], edit out: List<u8>) fails BadPacked {
  claim never panics
  claim terminates
  claim succeeds == format.is_packed(@fragments, packed)
  claim out == if succeeds { old out + format.unpacked(@fragments, packed) } else { old out }

  @unpacker.unpack_into(packed, edit out)
}

// Returns the table as bytes that `load` reads. There are at most 4,344 of them.
pub fn Table.save(self) -> List<u8> {
  claim never panics
  claim terminates
  claim saved_table.is_saved(result, @fragments)
  claim result.size <= 4344

  saved_table.write(@fragments)
}

// Reads a table that was saved, which then packs and unpacks just as the original does.
pub fn Table.load(bytes: [u8]) -> Table fails BadTable {
  claim never panics
  claim terminates
  claim if succeeds { saved_table.is_saved(bytes, result.fragments) }
  claim every fragments: Fragments {
    if saved_table.is_saved(bytes, fragments) { succeeds and result.fragments == fragments }
  }

  Table.build(saved_table.read(bytes))
}
