// Picks the samples that a column's table is grown from.

import random
import ./limits { Total }

// Growing a table reads its samples up to 36 times, once in each of the 32 rounds and four times
// around them. So it gets about this many bytes.
const budget = 256 * 1024

// A long string is picked a part at a time, so that it has its share and can't take all the time.
const part_size = 512

// Returns all of the strings if they're within the budget. Otherwise each part has the same chance,
// since the first few or every nth would be unlike the rest of a sorted or alternating list. The
// seed is fixed, so the same strings give the same samples.
pub fn draw(strings: [[u8]]) -> List<[u8]> {
  claim never panics

  total = total_size(strings)
  var rng = random.new(0), samples = List<[u8]>()
  for text in strings {
    for part in text.chunks(part_size) {
      if total <= budget or Total(rng.next()) % total < budget { samples.push(part) }
    }
  }

  samples
}

pub fn total_size(strings: [[u8]]) -> Total {
  claim never panics
  claim result == strings.sum(text => text.size)

  var total: Total = 0
  for text in strings { total += text.size }
  total
}
