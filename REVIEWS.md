# Reviews

## 2027-01-07, at 7f730a3
I found no wrong string, wrong search result, lost data or panic. Two promises in NOTES.md, about speed and size, don't hold. Both are minor.

### What I tried
All of it ran in a separate program that added the package.
- README.md's examples, and its figures for random identifiers, 255 and 256 words, and a table's memory.
- 1,500 columns against a plain list and a slow shortest encoder, through adding, adding packed bytes (bad ones and long spellings too), relearning, saving and loading. Tables had 0 to 255 fragments, with duplicates and many ties. Strings had the bytes 0 and 255, and sizes around 16, 128 and 255.
- 60,000 saved columns that were changed and given a matching size and checksum. The 28,571 that loaded saved to the same bytes again, and a tenth of those were searched, all correctly.
- Columns of rule 8's kinds, of 100 to 400,000 strings: shuffled, sorted, sorted by size and alternating. None was over 3% larger than with 2,000 random samples. Nor were order numbers, dates or IP addresses.
- Time, with a million empty, equal, random or repetitive strings, five million identifiers, and one string of 50 MB. No call took over 4 s. Loaded columns of short strings took their packed total and 1.5 bytes a string.

### Bugs
1. **A search for equals is slower than reading every string, in a column 20 times the size of the string that's sought.**
   - Input: `Column.of` 20 strings. String `d` is 2,000 lines joined by `"\n"`, where line `i` is `"https://shop{d}.example.com/orders/{i * 7919}?page={i % 9}"`, about 97 KB in all. Time `find_equal` of string 0, and `read` of every position.
   - Right answer: the search is faster. Rule 17 and the last ticket excuse only a column that's "hardly larger than the string that's sought".
   - Seen, as the best of 50 tries: 0.8 ms to search, and 0.4 ms to read. With 10 such strings, it's 1.1 ms and 0.2 ms. The two are level at about 50 strings. Ten strings of 20 lines (921 bytes) show it too, at 7 µs and 2 µs. Strings of one line don't.
2. **In one order, a column of URLs packs to three times the size that random samples give.** The order is built against the sampler, and no ordinary one did this.
   - Input: draw 200,000 strings by test/quality.stet's `draw(edit rng, :url)`, from `random.new(1)`, and sort them. Their `total` size is 11,632,891. With `r = random.new(0)`, fill each position in turn with the first string that's left if `i128(r.next()) % total < 262_144`, and otherwise with the last. Give that list to `Column.of`.
   - Right answer: at most about 2,790,000 bytes. Rule 14 allows a tenth more "in any order", and 2,000 random samples give 2,533,461. The column's ticket and README.md name only sorted, shuffled and alternating lists, so it may be the rule that says too much.
   - Seen: 7,751,485 bytes, and `relearn` returns false. Sorted, the same strings take 2,574,182.

### For the owner to decide
These gaps are known or deliberate, but could hurt a user.
- **A few strays can make a fixed list's column several times larger.** 100,000 strings that cycle through the 226 country names of up to 16 bytes in tzdata's iso3166.tab pack to 100,000 bytes. With its first five longer names added once each, `Column.of` gives 343,413, where a table learned without those five packs them all to 100,113. With 102,000 strings that cycle through 255 random words of 16 letters, one `?` takes the total from 102,000 to 1,094,002, where 102,002 is possible. Both are past rule 10's limit. Should rare strays be able to cost that much?
- **Packed bytes from before a relearn can be added as another string, with no failure.** In the last ticket's case 6, read position 42 packed, relearn, and add those bytes. `ORD-2026-0000042` comes back as `ORD-2026-0000user49`. The ticket accepts this, and README.md warns of it.
- **Loading can take over 30 times a file's size in memory.** A valid 32 MB column, whose one string is 512 MB of `a`, took 4 s and 1 GB to load, though it then holds 32 MB. Rule 15 rules out only false numbers, and a caller can't give `load` or `add_packed` a limit. Is one wanted, for bytes from strangers?
