// What the checksum is sure to notice.

part of checksum

// Two copies that differ in just one byte can't both have the right checksum.
pub proof fn change_is_noticed(saved: [u8], at: Int, byte: u8) {
  require is_right(saved), 0 <= at < saved.size, byte != saved[at]
  claim not is_right(saved.with_item_at(at, byte))

  end = saved.size - size
  if at < end { crc.crc32_shows_change(0, saved[..end], at, byte) }
}
