# shortpack
shortpack is a Stet package that compresses names, addresses, identifiers and other strings that are too short for an ordinary compressor. You give it *samples* of your strings, and it learns a *table* of up to 255 *fragments*, which are runs of 1 to 16 bytes that the samples often have. It then *packs* each string on its own, with one byte for each fragment, so that any string can be read back or compared without the others. A [column](#columns) keeps a whole list of strings packed, and searches and saves it.

Read [Limits](#limits) before you store packed strings, or load bytes from strangers.

## Getting started
Add the package to your project with `stet add PATH/TO/THIS/FOLDER local/shortpack`. Each example on this page is a whole program, so you can save it as src/main.stet and run it with `stet run src/main.stet`.

```stet
import local/shortpack { Table }

fn main() {
  samples = "ann@example.com\nbo@example.com\ncy@example.com".lines()
  table = Table.learn(samples.map(sample => sample.bytes))

  packed = table.pack("bonny@example.com")
  Console.print("{packed.size} bytes")  // 6 bytes
  Console.print("{packed == table.pack("bonny@example.com")}")  // true

  // Packed strings mean nothing without their table, so store it with them.
  loaded = Table.load(table.save())
  Console.print(loaded.unpack(packed).utf8_lossy())  // bonny@example.com
}
```

For a longer example, which searches a packed list, run `stet run demo/main.stet` in this folder.

| Call | What it does |
|-|-|
| `Table.learn(samples)` | Learns a table. A few thousand samples are plenty. |
| `Table.of(fragments)` | Makes a table from your own fragments, or fails with `BadFragments`. |
| `table.pack(text)` | Returns the shortest encoding of any text or bytes. |
| `table.unpack(packed)` | Returns the original bytes, or fails with `BadPacked`. |
| `table.pack_into(text, edit out)`, `table.unpack_into(packed, edit out)` | Do the same, but append to a list that you can reuse. |
| `table.save()`, `Table.load(bytes)` | Write a table in at most 4,344 bytes, and read it back or fail with `BadTable`. |
| `table.fragments` | Lists the fragments, in the order of their codes. |

To test strings that one table packed for equality, use `==`, or make them the keys of a Map.

## Columns
A column holds strings of any bytes and length under one table, at positions counted from 0. It picks its own samples, keeps each string's size and has a saved form.

```stet
import local/shortpack { Column }

fn main() {
  orders = List.filled_by(100_000, number => "ORD-2026-{number.zero_pad(7)}")
  var column = Column.of(orders.map(order => order.bytes))
  Console.print("{column.count()} strings in {column.packed_total()} bytes")  // 100000 strings in 286994 bytes

  position = column.add("ann@example.com")  // 100000
  Console.print(column.read(position).utf8_lossy())  // ann@example.com
  Console.print("{column.find_equal("ORD-2026-0000042")}")  // [42]
  Console.print("{column.find_starting_with("ORD-2026-00123").size}")  // 100

  // Adding never changes the table, so relearn once many new strings are unlike the old.
  column.relearn()

  // The saved bytes include the table.
  loaded = Column.load(column.save())
  Console.print(loaded.read(42).utf8_lossy())  // ORD-2026-0000042
}
```

| Call | What it does |
|-|-|
| `Column.of(strings)` | Makes a column, and learns a table for it. The same list always gives the same column. |
| `Column.new(table)` | Starts an empty column with your table. |
| `column.count()`, `column.table`, `column.packed_total()` | Give the number of strings, the table, and the total size of the strings' shortest encodings. |
| `column.read(position)` | Returns a string's bytes, or fails with `BadPosition`. |
| `column.read_into(position, edit out)` | Does the same, but appends to a list that you can reuse. |
| `column.add(text)` | Adds a string at the end, and returns its position. |
| `column.read_packed(position)`, `column.read_packed_into(position, edit out)` | Return or append what the column's table packs that string to, with no size or mark, or fail with `BadPosition`. |
| `column.add_packed(packed)` | Adds the string that the column's table unpacks these bytes to, and returns its position, or fails with `BadPacked` and changes nothing. |
| `column.find_equal(text)`, `column.find_starting_with(prefix)` | Return the positions of the strings that match, in rising order. |
| `column.relearn()` | Becomes the column that its strings would make afresh, if that has a smaller packed total, and returns whether it did. |
| `column.save()`, `Column.load(bytes)` | Write a column with its table, and read it back or fail with `BadColumn`. |

Strings can go in and out packed, as when you copy a search's results to another column:

```stet
import local/shortpack { Column }

fn main() {
  column = Column.of(["ORD-2026-001", "INV-2026-001", "ORD-2026-002"])

  // The bytes only mean the same in a column with the same table.
  var found = Column.new(column.table)
  for position in column.find_starting_with("ORD-") {
    found.add_packed(column.read_packed(position))
  }

  Console.print("{found.count()} strings")  // 2 strings
  Console.print(found.read(1).utf8_lossy())  // ORD-2026-002
}
```

`add_packed` takes any bytes that `unpack` does, and keeps the string as `pack` would write it. So `read_packed` may return other bytes than you added, and under one table its results are equal just when the strings are.

Columns that are started with the same table share its index, which is what makes packing fast and takes most of a table's memory. They're still independent: changing or dropping one affects neither another nor your table.

## What learning promises
Learning keeps to three bounds on the total size that its own samples pack to, leaving out the table itself. They hold for `Table.learn`, and for `Column.of` with all of its strings as the samples.

**The growth bound** holds for any samples. They don't get larger in total, unless they use all 256 byte values, which UTF-8 text never does. Then they grow by at most one byte for each use of the rarest value.

The other two are for samples that mostly come from a fixed list of values, such as countries, product codes or a few UUIDs. A *stray* is a sample that isn't on the list, such as a typo or a rare `unknown`. Each bound has its own test of what's on the list.

**The whole-value bound** is for short values. Call a sample *repeated* if it has 1 to 16 bytes and is among the samples, whole, at least twice. Any other is a stray. Add the number of different repeated samples to the number of different byte values in the strays. If that comes to 255 or less, the samples pack in total to no more than one byte for each repeated sample, each time that it's given, plus the unpacked size of the strays. So if your samples are up to 255 different strings of 1 to 16 bytes, each given at least twice, each packs to exactly one byte.

**The piece bound** is for values of any size, and needs no room for the strays' bytes, but it lets the strays double. A sample is cut into *pieces* of 16 bytes, of which the last may be shorter. For any N of 2 or more, call a sample *common* if it's given, whole, at least N times. Any other is a stray. If the different common samples have at most 255 pieces in all, the samples pack in total to no more than one byte for each piece of a common sample, each time that it's given, plus twice the unpacked size of the strays. That holds for every such N. So 60 UUIDs that are each given 800 times take at most 144,000 bytes, or 144,014 with one `unknown` among them.

## Limits

### Packed bytes
- **Packed bytes carry no mark of their table, so it's up to you to use the right one.** Under another table they can unpack to another string, or be added to a column, without failing. Relearning can change a column's table, so bytes that you read before it still need the old one.
- A packed string has no length or checksum either. Keep its size yourself, and know that a damaged byte can unpack to another string without failing.
- Comparing packed strings only works for what `pack` returned under one table, and doesn't keep their order. `unpack` also reads spellings that `pack` wouldn't write, such as one that's all escapes, so unpack and repack bytes from someone you don't trust before you compare them.

### How much strings shrink
- Learning promises nothing beyond its three bounds. It's a heuristic, so it may not find the best table, and it can't help strings that have nothing in common. Random 16-byte identifiers typically grow by about half with a table learned from 10 others, by 3 or 4% with 100, and by about 0.4% with 2,000.
- A fixed list has to fit in 255 pieces, which is 255 values of up to 16 bytes, or 85 UUIDs. Past that, the change can be sudden. If they're all given equally often, 255 random words of 16 letters pack to 1 byte each, and 256 to about 11. A long list also leaves little room for single bytes, so strings that aren't on it can double.
- `Column.of` picks its samples by their positions. That works about as well as random samples do in a sorted, shuffled or alternating list, but a specially built order can pack several times worse, and relearning won't mend it. You can then learn a table from your own random samples, start a column with `Column.new(table)`, and add the strings to it.

### Memory
- A table's index takes a few hundred KB, and at most about 3 MB, so load a table once and keep it. Each column that you start with it takes at most 25 KB more while it's empty.
- Call a string *short* if it packs to under 128 bytes. Apart from its table, a large column of short strings takes its packed total and about 1.5 bytes a string, when it was just made, loaded or changed by relearning. Adding may leave spare room.
- While learning runs, it may keep a count for each different sample.
- Relearning holds the strings unpacked, and its peak memory is about five times their unpacked size.
- Loading a column can briefly take over 30 times its saved size, which matters for bytes from strangers. `Column.load` takes no limit, so check their size first.

### Saved tables and columns
- A saved table takes at most 4,344 bytes. A saved column takes at most its saved table, its packed total, 1 byte for each short string, 8 for each other, and 32 more.
- A changed byte, a missing end or extra bytes are always refused. Other damage is left to a CRC-32, which is checked on every load. It can match by chance, and is no defense against forgery, so forged bytes can load with other fragments or strings than you saved.

### Time
- Learning reads every sample up to 41 times. For a column, most of those passes read only about 256 KB, picked from all over it.
- `add_packed` unpacks the string and packs it again, so it's no faster than `add`.
- A search for equals packs the sought string once, and apart from that it's faster than reading every string. In a column of a few long strings, the packing is most of the time: with 20 strings of 97 KB, the search takes about 0.8 ms, and reading them all 0.3 ms.

### Building your program
- A `const` can't hold a table or a column, since a table's copies share its index. Keep the saved bytes in the constant instead, and load them when your program starts.
- `stet release` refuses a caller that says `must not panic`, though no call panics. Say `must only panic explicitly` or `claim never panics` instead.

## What's proved
The statements below hold for every table and string, as long as memory lasts, and are about the code that runs. The claims in proved.stet, shortpack.stet and src/column.stet state them, and `stet prove --thorough` checks them.

Every call that's listed above for a `Table` or a `Column` ends without a panic, on any input.

For packing:
- Any string unpacks to exactly what was packed.
- No shorter bytes unpack to that string under the same table, and ties are settled as "The format" says.
- A string grows by at most one byte for each of its bytes that isn't a fragment by itself, so none more than doubles.
- Under one table, `pack` gives two strings the same bytes exactly when they're equal. Bytes from elsewhere can differ and still unpack to the same string.
- `unpack` refuses just the bytes that have an unknown code or an unfinished escape, and `unpack_into` then leaves its list as it was.

For learning, both by `Table.learn` and by `Column.of`:
- The samples' packed total keeps to the growth bound. That holds because learning measures its tables, and falls back on one of single bytes.
- It keeps to the whole-value bound, and to the piece bound for every N. Each holds only within the limit of 255 that's given with it.
- It follows that up to 255 different samples of 1 to 16 bytes, each given at least twice, pack to exactly one byte each, with or without empty samples.

For columns:
- Each position gives back exactly the string that was put there, whatever has since been added, relearned, saved or loaded.
- `read_packed` returns what the column's present table packs that string to, which unpacks to the string.
- Reading a position that the column doesn't have fails, packed or not, and appends nothing.
- The count and the packed total are right, and adding leaves the table alone.
- `add_packed` accepts just the bytes that the column's table can unpack, and the new position reads as that table unpacks them. If it fails, nothing changes. It can't tell that bytes were packed with another table.
- Each search returns the position of every string that matches, and no other, in rising order.
- Relearning never makes the packed total larger. It switches to the table that `Column.of` would learn for the strings if that makes the total smaller, and otherwise changes nothing.

For saving:
- A table that's saved and loaded has the same fragments, and packs and unpacks as it did before. It saves to at most 4,344 bytes.
- A column that's saved and loaded has the same strings and fragments, and its saved size keeps to the bound in "Columns".
- A saved table or column is refused if any one byte is changed, if it's cut short, or if it has bytes after it. Neither loads as the other.
- Any bytes that load as a column, even forged ones, give one that reads and searches correctly. That's checked on every load, which packs each string again.

## What's only tested
Apart from fixed lists, no proof says that learning makes anything smaller. The statements below are only tested, and `stet test --thorough --scripts` runs all of the tests.
- Strings like the samples shrink. test/quality.stet makes up paths, email addresses, URLs, identifiers and UUIDs, and fails if any kind packs about 0.5% worse than it does now.
- A column of those kinds packs to at most a tenth more than with 2,000 random samples, whether it's sorted, shuffled or two kinds in alternation. It was within about 3% in what was tried.
- Learning grows its table over several rounds, and keeps the best round's table. It reckons correctly what each fragment saves.
- The samples' order doesn't change the table that `Table.learn` returns, and the same list always gives the same column.
- Every fragment comes from the samples, two neighbors that were seen together only once aren't joined, and spare room in a table goes to the samples' single bytes.
- What `pack` returns holds little more memory than its bytes. No claim can see a list's spare room.
- A large column of short strings takes at most its packed total and 2 bytes a string, columns share their table's index, and a search doesn't hold a column unpacked.
- A column of a million strings is made in a few seconds, and a search for equals is faster than reading it all, apart from packing the sought string. The exact times on this page, and the peak memory of relearning and loading, were only measured by hand.
- A call that fails reports the right failure, with the right message.

## Speed
`stet build bench/main.stet -o tmp/bench` builds a benchmark, and `tmp/bench FILE` runs it on a file's lines. These figures are from one core of a shared server, with 2,000 of each file's lines as samples. Learning took 40 to 100 ms.

| Strings | Average bytes | Times smaller | With deflate on each | Pack | Unpack |
|-|-:|-:|-:|-:|-:|
| 100,000 identifiers | 16 | 1.5 | 0.9 | 80 MB/s | 550 MB/s |
| 20,000 UUIDs | 36 | 1.8 | 1.0 | 80 MB/s | 900 MB/s |
| 8,900 URLs | 49 | 2.3 | 1.0 | 90 MB/s | 1,150 MB/s |
| 100,000 file paths | 77 | 3.5 | 1.2 | 90 MB/s | 1,450 MB/s |

test/large_column.stet times a column of a million 50-byte URLs. Making it takes about 1.2 s, or 2.2 s with random bytes, and relearning about the same. Loading takes 0.4 s, reading every string 30 ms, and either search under 10 ms. Reading every string packed takes 20 ms, and adding those to another column 0.5 s.

## The format
A byte from 0 to 254 stands for the table's fragment at that position, which has 1 to 16 bytes. The byte 255 is an escape, and the next byte stands for itself. Of two encodings that are as short, `pack` takes the one with the longer fragment where they first differ, and then the one with the lower code. src/saved_table.stet describes a saved table, and src/saved_column.stet a saved column.

## Finding your way in the code
shortpack.stet and src/column.stet have the public calls. Each other file in src/ begins by saying what it does, and its lemmas are in src/proofs/ under the same name. Start at src/format.stet for packing, at src/learner.stet and src/bounds.stet for learning, and at src/saved_table.stet for saving. The tests of the public calls are in tests/, and the scripts in test/ run the package on large inputs. NOTES.md lists the rules that a change has to keep.
