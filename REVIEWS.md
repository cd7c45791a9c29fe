# Reviews

## 2027-01-07, at 7f730a3
I found no wrong string, wrong search result, lost data or panic. Two promises in NOTES.md, about speed and size, don't hold. Both are minor.

### What I tried
All of it ran in a separate program that added the package.
- README.md's examples, and its figures for random identifiers, 255 and 256 words, and a table's memory.
- 1,500 columns against a plain list and a slow shortest encoder, through adding, adding packed bytes (bad ones and long spellings too), relearning, saving and loading. Tables had 0 to 255 fragments, with duplicates and many ties. Strings had the bytes 0 and 255, and sizes around 16, 128 and 255.
- 60,000 saved columns that were changed and given a matching size and checksum. The 28,571 that loaded saved to the same bytes again, and a tenth of those were searched, all correctly.
- Columns of rule 8's kinds, of 100 to 400,000 strings: shuffled, sorted, sorted by size and alternating. None was over 3% larger than with 2,000 random samples. Nor were order numbers, dates or IP addresses.
- Time, with a million empty, equal, random or repetitive strings, five million identifiers, and one string of 50 MB. No call took over 4 s. Loaded columns of short strings took their packed total and 1.5 bytes a string.

### Bugs
1. **A search for equals is slower than reading every string, in a column 20 times the size of the string that's sought.**
   - Input: `Column.of` 20 strings. String `d` is 2,000 lines joined by `"\n"`, where line `i` is `"https://shop{d}.example.com/orders/{i * 7919}?page={i % 9}"`, about 97 KB in all. Time `find_equal` of string 0, and `read` of every position.
   - Right answer: the search is faster. Rule 17 and the last ticket excuse only a column that's "hardly larger than the string that's sought".
   - Seen, as the best of 50 tries: 0.8 ms to search, and 0.4 ms to read. With 10 such strings, it's 1.1 ms and 0.2 ms. The two are level at about 50 strings. Ten strings of 20 lines (921 bytes) show it too, at 7 µs and 2 µs. Strings of one line don't.
2. **In one order, a column of URLs packs to three times the size that random samples give.** The order is built against the sampler, and no ordinary one did this.
   - Input: draw 200,000 strings by test/quality.stet's `draw(edit rng, :url)`, from `random.new(1)`, and sort them. Their `total` size is 11,632,891. With `r = random.new(0)`, fill each position in turn with the first string that's left if `i128(r.next()) % total < 262_144`, and otherwise with the last. Give that list to `Column.of`.
   - Right answer: at most about 2,790,000 bytes. Rule 14 allows a tenth more "in any order", and 2,000 random samples give 2,533,461. The column's ticket and README.md name only sorted, shuffled and alternating lists, so it may be the rule that says too much.
   - Seen: 7,751,485 bytes, and `relearn` returns false. Sorted, the same strings take 2,574,182.

### For the owner to decide
These gaps are known or deliberate, but could hurt a user.
- **A few strays can make a fixed list's column several times larger.** 100,000 strings that cycle through the 226 country names of up to 16 bytes in tzdata's iso3166.tab pack to 100,000 bytes. With its first five longer names added once each, `Column.of` gives 343,413, where a table learned without those five packs them all to 100,113. With 102,000 strings that cycle through 255 random words of 16 letters, one `?` takes the total from 102,000 to 1,094,002, where 102,002 is possible. Both are past rule 10's limit. Should rare strays be able to cost that much?
- **Packed bytes from before a relearn can be added as another string, with no failure.** In the last ticket's case 6, read position 42 packed, relearn, and add those bytes. `ORD-2026-0000042` comes back as `ORD-2026-0000user49`. The ticket accepts this, and README.md warns of it.
- **Loading can take over 30 times a file's size in memory.** A valid 32 MB column, whose one string is 512 MB of `a`, took 4 s and 1 GB to load, though it then holds 32 MB. Rule 15 rules out only false numbers, and a caller can't give `load` or `add_packed` a limit. Is one wanted, for bytes from strangers?

## 2027-01-07, at 4dbc1dd
I found no new bug. The code hasn't changed since the review above, so its two bugs still stand, and I didn't repeat its runs.

### What I tried
All of it ran in separate programs that added the package.
- Real strings: Debian's file paths, the public suffix list, Unicode's character names, and iso-codes' names in English and eight other languages, such as Thai, Arabic and Chinese. Each column read back after saving and loading, and 100 searches of each kind matched a plain list. Sorted or not, none was over 3% larger than with 2,000 random samples. Hashes, base64, bits, DNA and padded fields read and searched correctly too.
- 3,000 sets of samples, with 1 to 256 byte values and many ties, against the rules of learning that aren't proved. Shuffling never changed `Table.learn`'s table. In its tables and `Column.of`'s, no fragment was there twice, missing from the samples or joined from one sighting, and no room was left while a sample's byte had no code.
- A column that saves to 4.4 GB, which is past 32-bit sizes. It loaded, and read and searched correctly near its end.
- Rule 16's memory, in loaded columns of 5,000 to a million strings that pack to 3, 20 or 127 bytes. None took over 1.6 bytes a string beside its packed total.
- Millions of appends to one list, of failing `add_packed` calls, and of adding a column's own strings and fragments to it. The time grew in step with the count.
- Saved columns and a table as the strings of another column, two saved columns end to end, the lowest and highest Int as positions, and eight tasks sharing a table and making the same column.
- `stet release` of the package, which passes, and of callers. I didn't run a JavaScript or Wasm build.

### For the owner to decide
None of these breaks a rule, but each could hurt a user.
- **A short list of values over 16 bytes can pack to five times what a table allows.** Give `Column.of` 48,000 strings that cycle through 60 UUIDs, drawn by test/quality.stet's `draw(edit rng, :uuid)` from `random.new(1)`. They take 768,800 bytes, where a table of each UUID's three 12-byte parts takes 144,000. 20 UUIDs take 146,400, 40 take 328,800, and 80 take 906,600. Likewise 100 random words of 17 letters take 347,520 bytes, and cut to 16 letters they take 48,000. Rule 10 stops at 16 bytes, but a column of tenant IDs is a common thing. Should learning cover it?
- **A caller that says `must not panic` can't be released.** With that line, `stet release` refuses a `main` that calls `Table.of(["a"]).pack("abc")`, saying that "`pack` may panic" at src/packer.stet:155. It refuses `learn`, `add` and `find_equal` too. I saw no panic, and the same call is released under `claim never panics` or `must only panic explicitly`, so this may be the toolchain's limit. But README.md's proof that no call panics would lead such a user to expect it to work.
- **Each column has its own copy of its table's index.** 2,000 columns of one string each, made by `Column.new(table)` with one table of file paths, took 780 MB, or about 390 KB each. README.md says to load a table once and keep it, and its example starts a new column for a search's results, but it doesn't say that this copies the table. Should columns be able to share one?
- **Relearning takes about five times the strings' unpacked size.** With ten million different 16-byte order numbers, which are 160 MB unpacked, the peak rose from 160 MB to 930 MB, for a column that then packs to 39 MB. With 30 million it rose from 460 MB to 2.6 GB. README.md's line on `relearn` says only that it holds the strings unpacked.
