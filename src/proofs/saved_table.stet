// Why a saved table is refused if it's cut short, or has bytes after it.

part of saved_table

// The count and the sizes say where a saved table ends, so it's never the start of a longer one.
// That doesn't rest on the checksum, which other bytes could match by chance.
pub proof fn none_starts_another(short: [u8], in_short: Fragments, long: [u8], in_long: Fragments) {
  require is_saved(short, in_short), is_saved(long, in_long), long.starts_with(short)
  claim short.size == long.size

  listing.listings_end_together(long[header_size..], in_short, in_long)
}
