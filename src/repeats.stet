// Finds the samples that come from a fixed list of values, such as countries or product codes.
//
// A sample is *repeated* if it could be a fragment and is given at least twice. Any other is a
// *stray*. Joining neighbors seldom builds many repeated samples whole, since the steps on the way
// would need more room than a table has.

import ./format { Fragment, Fragments, max_fragment_size, max_fragments }

// `fragments` has each repeated sample and each byte of the strays. Any table that has them all
// packs the samples to `max_packed_size` or less.
pub data FixedList { fragments: Fragments, max_packed_size: i128 }

// Returns none if the fragments wouldn't fit in a table.
pub fn fixed_list(samples: [[u8]]) -> FixedList? {
  var sightings = Map<[u8], Int>(), stray_bytes = [false; 256], max_packed_size: i128 = 0
  for sample in samples {
    if 1 <= sample.size <= max_fragment_size {
      sightings.increment(sample)
    } else {
      mark(edit stray_bytes, sample)
      max_packed_size += sample.size
    }
  }

  var needed = Set<Fragment>()
  for sample, count in sightings {
    if count >= 2 {
      needed.add(copy sample)
      max_packed_size += count
    } else {
      mark(edit stray_bytes, sample)
      max_packed_size += sample.size
    }

    if needed.size > max_fragments { return none }
  }

  for byte, is_stray in stray_bytes {
    if is_stray { needed.add([u8(byte)]) }
  }

  if needed.size > max_fragments { return none }

  // They were found in the samples' order, which mustn't matter.
  FixedList { fragments: needed.keys().sorted(), max_packed_size }
}

fn mark(edit seen: [Bool; 256], sample: [u8]) {
  for byte in sample { seen[byte] = true }
}
