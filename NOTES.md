# Notes

## Open questions
- **How long may a fragment be?** SPEC.md doesn't say. Here it's 1 to 16 bytes, so that one move of the processor unpacks it. Strings themselves can have any length.
- **Does "equal exactly when their originals are" cover bytes that `pack` didn't write?** Here it doesn't. `unpack` also reads a longer spelling of a string, such as one that's all escapes, and that spelling isn't equal to the packed one. Refusing those would mean packing each string again as it's unpacked, which is about ten times slower.
- **How much damage to a saved table has to be noticed?** Its checksum is a CRC-32. One changed byte, a cut or extra bytes are always refused, but about one in four billion wider changes would match it, and anyone can forge one.
- **Should unpacking with the wrong table fail?** Here it often returns another string, since a packed string has no mark of its table. A mark would add at least a byte to each string.
- **How close to the best table does learning have to get?** It can be far off when many whole strings repeat. With 2,000 samples drawn from 50 random 14-letter words, each word packs to 1 byte. From 100 words it's about 3.6 bytes, and from 200 about 9, though `Table.of` on the words gives 1. Going from 32 rounds to 64 mends the case of 100, and can double learning's time. The case of 200 would need whole samples to compete as fragments.
- **Should spare room go to bytes that the samples lack?** Here it doesn't, so a table holds only pieces of its samples, and each unseen byte takes two. Filling it would stop most of the growth with few samples, but even a tiny table would then save as about 500 bytes.

## Rules that must always hold
1. I get back exactly the string that I packed, from its packed bytes and the table alone, however unlike the samples it is.
2. No shorter bytes would unpack to my string under the same table.
3. Under one table, two packed strings are equal exactly when their originals are.
4. A table that I saved and loaded packs and unpacks just as it did before.
5. A damaged table is refused, and no bytes that I load or unpack crash my program.
6. A table learned from my samples doesn't make those samples larger in total, unless they use all 256 byte values, which UTF-8 text never does. Then they grow by at most one byte for each use of the rarest value.
7. A string grows by at most one byte for each of its bytes that isn't a fragment by itself.
8. Learning doesn't get worse: the paths, email addresses, URLs, identifiers and UUIDs that test/quality.stet makes up shrink by at least its ratios, with tables learned from others like them. How much my own strings shrink depends on how much they share.
9. Keeping my strings packed saves memory: what `pack` returns holds little more than its packed bytes, however long the original was.

## Other rules
- Strings with nothing in common don't shrink. Random 16-byte identifiers typically grow by about half with a table learned from 10 others, by 3 or 4% with 100, and by about 0.4% with 2,000.
- Learning joins two neighbors only if it saw them together at least twice, and never across two samples.
- Room that's left in a learned table goes to the single bytes of the samples.
- Learning from no samples gives an empty table, which escapes every byte.
- A table's fragments are pieces of its samples, so a saved table is as private as they are.
- `Table.of` and `Table.load` accept a fragment that's there twice. Both of its codes unpack, and `pack` uses the lower.
- The empty string packs to no bytes.
- A saved table with any bytes after it is refused.
