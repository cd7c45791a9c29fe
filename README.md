# shortpack
A Stet package that compresses names, addresses, identifiers and other strings that are too short for an ordinary compressor. It learns a table of up to 255 common fragments from samples, and then packs each string on its own, so that any one can be read back or compared alone. A [column](#columns) keeps a whole list of them packed, and searches and saves it.

Add it to your project with `stet add PATH/TO/THIS/FOLDER local/shortpack`, and then:

```stet
import local/shortpack { Table }

fn main() {
  samples = "ann@example.com\nbo@example.com\ncy@example.com".lines()
  table = Table.learn(samples.map(sample => sample.bytes))

  packed = table.pack("bonny@example.com")
  Console.print("{packed.size} bytes")  // 6 bytes
  Console.print("{packed == table.pack("bonny@example.com")}")  // true

  // Packed strings mean nothing without their table, so store it with them.
  loaded = Table.load(table.save())
  Console.print(loaded.unpack(packed).utf8_lossy())  // bonny@example.com
}
```

demo/main.stet is a longer example, which searches a packed list.

| Call | What it does |
|-|-|
| `Table.learn(samples)` | Learns a table. A few thousand samples are plenty. |
| `Table.of(fragments)` | Makes a table from your own fragments, or fails with `BadFragments`. |
| `table.pack(text)` | Returns the shortest encoding of any text or bytes. |
| `table.unpack(packed)` | Returns the original bytes, or fails with `BadPacked`. |
| `table.pack_into(text, edit out)`, `table.unpack_into(packed, edit out)` | Do the same, but append to a list that you can reuse. |
| `table.save()`, `Table.load(bytes)` | Write a table in at most 4,344 bytes, and read it back or fail with `BadTable`. |
| `table.fragments` | The fragments, in the order of their codes. |

To test packed strings for equality, use `==`, or make them the keys of a Map. That works for what `pack` returned under one table. It doesn't keep their order, and other bytes can unpack to the same string, so unpack and repack bytes from someone you don't trust before you compare them.

## Columns
A column holds strings of any bytes and length under one table, at positions counted from 0. It picks its own samples, keeps the sizes and has a saved form.

```stet
import local/shortpack { Column }

fn main() {
  orders = List.filled_by(100_000, number => "ORD-2026-{number.zero_pad(7)}")
  var column = Column.of(orders.map(order => order.bytes))
  Console.print("{column.count()} strings in {column.packed_total()} bytes")  // 100000 strings in 286994 bytes

  position = column.add("ann@example.com")  // 100000
  Console.print(column.read(position).utf8_lossy())  // ann@example.com
  Console.print("{column.find_equal("ORD-2026-0000042")}")  // [42]
  Console.print("{column.find_starting_with("ORD-2026-00123").size}")  // 100

  // Adding never changes the table, so relearn once many new strings are unlike the old.
  column.relearn()

  // The saved bytes include the table.
  loaded = Column.load(column.save())
  Console.print(loaded.read(42).utf8_lossy())  // ORD-2026-0000042
}
```

| Call | What it does |
|-|-|
| `Column.of(strings)` | Makes a column, and learns a table for it. The same list always gives the same column. |
| `Column.new(table)` | Starts an empty column with your table. |
| `column.count()`, `column.table`, `column.packed_total()` | The number of strings, the table, and the total size of the strings' shortest encodings. |
| `column.read(position)` | Returns a string's bytes, or fails with `BadPosition`. |
| `column.read_into(position, edit out)` | Does the same, but appends to a list that you can reuse. |
| `column.add(text)` | Adds a string at the end, and returns its position. |
| `column.read_packed(position)`, `column.read_packed_into(position, edit out)` | Return or append what the column's table packs that string to, with no size or mark, or fail with `BadPosition`. |
| `column.add_packed(packed)` | Adds the string that the column's table unpacks these bytes to, and returns its position, or fails with `BadPacked` and changes nothing. |
| `column.find_equal(text)`, `column.find_starting_with(prefix)` | Return the positions of the strings that match, in rising order. |
| `column.relearn()` | Becomes the column that its strings would make afresh, if that has a smaller packed total, and returns whether it did. While it runs, it holds the strings unpacked. |
| `column.save()`, `Column.load(bytes)` | Write a column with its table, and read it back or fail with `BadColumn`. |

Call a string *short* if it packs to under 128 bytes. A saved column takes at most its saved table, its packed total, 1 byte for each short string, 8 for each other, and 32 more. In memory, apart from its table, a large column of short strings takes its packed total and about 1.5 bytes a string, when it was just made, loaded or changed by relearning. Adding may leave spare room.

Columns that are started with the same table share its index, so each takes at most 25 KB while it's empty. They're still independent: changing or dropping one affects neither another nor your table.

`Column.of` picks its samples by their positions. That works about as well as random samples do in a sorted, shuffled or alternating list, but a specially built order can pack several times worse, and relearning won't mend it. You can then learn a table from your own random samples, start a column with `Column.new(table)`, and add the strings to it.

Strings can go in and out packed, as when you copy a search's results:

```stet
var found = Column.new(column.table)
for position in column.find_starting_with("ORD-2026-00123") {
  found.add_packed(column.read_packed(position))
}
```

**Packed bytes carry no mark of their table, so it's up to you to use the right one.** Under another table they can stand for another string, and be added without failing. Relearning can change a column's table, so bytes that you read before it still need the old one.

`add_packed` takes any bytes that `unpack` does, and keeps the string as `pack` would write it. So `read_packed` may return other bytes than you added, and under one table its results are equal just when the strings are. Since `add_packed` unpacks the string and packs it again, it's no faster than `add`.

## Fixed lists of values
Countries, towns and product codes are learned whole. If your samples are up to 255 different strings of 1 to 16 bytes, each given at least twice, each packs to exactly one byte.

Longer values, such as UUIDs, are learned in pieces, and strays don't crowd a list out. A sample's *pieces* are its size divided by 16, rounded up. For any N of 2 or more, call a sample *common* if it's given, whole, at least N times. If the different common samples have at most 255 pieces in all, the samples pack in total to no more than one byte for each piece of a common sample, each time that it's given, plus twice the unpacked size of the others. That holds for every such N, and for `Column.of`, with all of its strings as the samples. So 60 UUIDs that are each given 800 times take at most 144,000 bytes, or 144,014 with one `unknown` among them.

Strays don't even grow in total, if there's room for their bytes. Call a sample *repeated* if it has 1 to 16 bytes and is among the samples, whole, at least twice. Add the number of different repeated samples to the number of different byte values in all the other samples. If that comes to 255 or less, the samples pack in total to no more than one byte for each repeated sample, each time that it's given, plus the unpacked size of the others.

Nothing more is promised. The limit of 255 pieces is 255 values of up to 16 bytes, or 85 UUIDs, and past it the change can be sudden. If they're all given equally often, 255 random words of 16 letters pack to 1 byte each, and 256 to about 11. A long list also leaves little room for single bytes, so strings that aren't on it can double.

## The format
A byte from 0 to 254 stands for the table's fragment at that position, which has 1 to 16 bytes. The byte 255 is an escape, and the next byte stands for itself. Of two encodings that are as short, `pack` takes the one with the longer fragment where they first differ, and then the one with the lower code. src/saved.stet describes a saved table, and src/saved_column.stet a saved column.

A packed string has no length, checksum or mark of its table. So keep its size yourself, and know that the wrong table or a damaged byte can unpack to another string without failing.

## What's proved
These hold for every table and string, as long as memory lasts, and are about the code that runs. proved.stet, shortpack.stet and src/column.stet state them.

Every call that's listed above for a `Table` or a `Column` ends without a panic, on any input.

For packing:
- Any string unpacks to exactly what was packed.
- No shorter bytes unpack to that string under the same table, and ties are settled as "The format" says.
- A string grows by at most one byte for each of its bytes that isn't a fragment by itself, so none more than doubles.
- Under one table, `pack` gives two strings the same bytes exactly when they're equal. Bytes from elsewhere can differ and still unpack to the same string.
- `unpack` refuses just the bytes that have an unknown code or an unfinished escape, and `unpack_into` then leaves its list as it was.

For learning, both by `Table.learn` and by `Column.of`, where all of the column's strings count as samples. These sizes leave out the table itself.
- A learned table doesn't make its own samples larger in total, unless they use all 256 byte values, which UTF-8 text never does. Then they grow by at most one byte for each use of the rarest value. This holds because learning measures its tables, and falls back on one of single bytes.
- Up to 255 different samples of 1 to 16 bytes, each given at least twice, pack to exactly one byte each, with or without empty samples.
- The total keeps to both bounds in "Fixed lists of values": the one on common samples, for every N, and the one on repeated samples. Each holds only within the limit that's given there.

For columns:
- Each position gives back exactly the string that was put there, whatever has since been added, relearned, saved or loaded.
- `read_packed` returns what the column's present table packs that string to, which unpacks to the string.
- Reading a position that the column doesn't have fails, packed or not, and appends nothing.
- The count and the packed total are right, and adding leaves the table alone.
- `add_packed` accepts just the bytes that the column's table can unpack, and the new position reads as that table unpacks them. If it fails, nothing changes. It can't tell that bytes were packed with another table.
- Each search returns the position of every string that matches, and no other, in rising order.
- Relearning never makes the packed total larger. It switches to the table that `Column.of` would learn for the strings if that makes the total smaller, and otherwise changes nothing.

For saving:
- A table that's saved and loaded has the same fragments, and packs and unpacks as it did before. It saves to at most 4,344 bytes.
- A column that's saved and loaded has the same strings and fragments, and its saved size keeps to the bound in "Columns".
- A saved table or column is refused if any one byte is changed, if it's cut short, or if it has bytes after it. Neither loads as the other.
- Any bytes that load as a column, even forged ones, give one that reads and searches correctly. That's checked on every load, which packs each string again.

Other damage to a saved table or column is left to its CRC-32, which is checked on every load. It can match by chance, and is no defense against forgery, so forged bytes can load with other fragments or strings than you saved.

## What's only tested
Apart from fixed lists, no proof says that learning makes anything smaller. It's a heuristic, so it may not find the best table, and it can't help strings that have nothing in common. Random 16-byte identifiers typically grow by about half with a table learned from 10 others, by 3 or 4% with 100, and by about 0.4% with 2,000.
- How much strings like the samples shrink. test/quality.stet makes up paths, email addresses, URLs, identifiers and UUIDs, and fails if any kind packs about 0.5% worse than it does now.
- That learning keeps its best round, and what it reckons each fragment saves.
- That the samples' order doesn't matter, that fragments are pieces of the samples, that a pair seen once isn't joined, and that spare room goes to the samples' single bytes.
- That what `pack` returns holds little more memory than its bytes. No claim sees a list's spare room.
- That a column of those kinds packs to at most a tenth more than with 2,000 random samples, whether it's sorted, shuffled or two kinds in alternation. It was within about 3% in what was tried.
- That the same list gives the same column.
- A column's memory and speed, that columns share their table's index, and that a search doesn't hold a column unpacked.
- Which failure a call reports, and its message.

`stet prove --thorough` checks the proofs, and `stet test --thorough --scripts` runs all of the tests.

## Speed
`stet build bench/main.stet -o tmp/bench` builds a benchmark, and `tmp/bench FILE` runs it on a file's lines. On one core of a shared server, with 2,000 of each file's lines as samples:

| Strings | Average bytes | Times smaller | With deflate on each | Pack | Unpack |
|-|-:|-:|-:|-:|-:|
| 100,000 identifiers | 16 | 1.5 | 0.9 | 80 MB/s | 550 MB/s |
| 20,000 UUIDs | 36 | 1.8 | 1.0 | 80 MB/s | 900 MB/s |
| 8,900 URLs | 49 | 2.3 | 1.0 | 90 MB/s | 1,150 MB/s |
| 100,000 file paths | 77 | 3.5 | 1.2 | 90 MB/s | 1,450 MB/s |

Learning took 40 to 100 ms, and it reads every sample up to 41 times. While it runs, it may also keep a count for each different sample. In memory, a table has an index of a few hundred KB, and at most about 3 MB, so load it once and keep it. Its copies share that index, which is why a `const` can't hold a table or a column. Keep the saved bytes there instead.

test/large_column.stet times a column of a million 50-byte URLs. Making it takes about 1.2 s, or 2.2 s with random bytes, and relearning about the same. Loading takes 0.4 s, reading every string 30 ms, and either search under 10 ms. Reading every string packed takes 20 ms, and adding those to another column 0.5 s. The rounds of learning read only about 256 KB of a column, picked from all over it.

A search for equals packs the sought string once, and apart from that it's faster than reading every string. In a column of a few long strings, the packing is most of the time: with 20 strings of 97 KB, the search takes about 0.8 ms, and reading them all 0.3 ms.
