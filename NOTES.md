# Notes

## Rules that must always hold

### Packing
1. I get back exactly the string that I packed, from its packed bytes and the table alone, however unlike the samples it is.
2. No shorter bytes would unpack to my string under the same table.
3. Under one table, two strings that `pack` wrote are equal exactly when their originals are.
4. A string grows by at most one byte for each of its bytes that isn't a fragment by itself.
5. Keeping my strings packed saves memory: what `pack` returns holds little more than its packed bytes, however long the original was.

### Learning
6. My samples' packed total keeps to three bounds, both with a table that's learned from them and in a column that's made from them, where all of its strings count as samples.
   - **The growth bound.** The samples don't get larger in total, unless they use all 256 byte values, which UTF-8 text never does. Then they grow by at most one byte for each use of the rarest value.
   - **The whole-value bound.** Call a sample *repeated* if it has 1 to 16 bytes and is among the samples, whole, at least twice. If the different repeated samples and the different byte values in all the others come to 255 or less, the total is at most one byte for each repeated sample, each time that it's given, plus the unpacked size of the others. So up to 255 different strings of 1 to 16 bytes, each given at least twice, pack to one byte each.
   - **The piece bound.** A sample's *pieces* are its size divided by 16, rounded up. For any N of 2 or more, call a sample *common* if it's given, whole, at least N times. If the different common samples have at most 255 pieces in all, the total is at most one byte for each piece of a common sample, each time that it's given, plus twice the unpacked size of the others. That holds for every such N.
7. Learning doesn't get worse. The paths, email addresses, URLs, identifiers and UUIDs that test/quality.stet makes up shrink by at least its ratios, with tables learned from others like them. A column of them that's sorted, shuffled or alternating packs to at most about a tenth more than with 2,000 random samples, though a specially built order can pack several times worse. Learning promises nothing about size beyond this rule and the last.

### Columns
8. Each position of my column gives back exactly the string that I put there, whatever I've since added, relearned, saved or loaded. Its packed bytes are what the column's present table packs that string to, however it was added. Packed bytes that I add, in any spelling, put there the string that the table unpacks them to, and the table doesn't change. If they don't unpack, I get the failure that unpacking gives, and nothing changes.
9. A search of my column finds every position whose string matches, and no other, in rising order.
10. The same list always makes the same column. Relearning gives the column that my strings would make afresh if its packed total is smaller, and otherwise changes nothing, so it never makes that total larger.
11. Call a string *short* if it packs to under 128 bytes. My saved column takes at most its saved table, its packed total, 1 byte for each short string, 8 for each other, and 32 more. In memory, apart from its table, a large column of short strings that was just made, loaded or changed by relearning takes at most its packed total plus 2 bytes a string.
12. Each column that I start with a table that I already hold takes at most 25 KB more while it's empty. Changing or dropping a column affects neither another nor my table.
13. Reading a position takes no longer as my column grows, and nor does adding a string, on average, whether it's packed or not. A search never holds the whole column unpacked. Apart from the time to pack the sought string once, one for equals is faster than reading every string. Making a column of a million 50-byte strings, even if they're all different, takes a few seconds at most.

### Saving and loading
14. A table that I saved and loaded packs and unpacks just as it did before.
15. A saved table or column is always refused if one byte is changed, if it's cut short or if it has extra bytes, and neither loads as the other. Other damage is left to its checksum, a CRC-32, which is no defense against forgery. Bytes that were forged to match a column's checksum are either refused, or give a column that reads and searches correctly throughout, and no number in them can exhaust my memory. No bytes that I load or unpack crash my program.

## Other rules
- Learning joins two neighbors only if it saw them together at least twice, and never across two samples.
- Room that's left in a learned table goes to the single bytes of the samples, and never to bytes that they lack. If a fixed list leaves room for only some, the commonest get it, and the lower byte wins a tie.
- Learning from no samples gives an empty table, which escapes every byte.
- A table's fragments are taken from its samples, so a saved table is as private as they are.
- `Table.of` and `Table.load` accept a fragment that's there twice. Both of its codes unpack, and `pack` uses the lower.
- The empty string packs to no bytes.
- A negative position fails as one past the end does.
- `Column.load` refuses a string that's spelled in a way that `pack` wouldn't write, though `unpack` reads it.
- A column's strings can get a different table in a different order.
