// Finds the samples that come from a fixed list of values, such as countries or product codes.
//
// A sample is *repeated* if it could be a fragment and is given at least twice. Any other is a
// *stray*. Joining neighbors seldom builds many repeated samples whole, since the steps on the way
// would need more room than a table has.

part proofs/repeats

import ./bounds {
  codes_needed, is_repeated, is_stray_byte, stray_bytes_below, whole_value_allowance,
  whole_value_bound,
}
import ./format { Fragment, Fragments, encoding, max_fragment_size, max_fragments }
import ./limits { Total, max_list_size }

// `fragments` has each repeated sample and each byte of the strays. Any table that has them all
// packs the samples to `max_packed_size` or less.
pub data FixedList { fragments: Fragments, max_packed_size: Total }

// Returns none if the fragments wouldn't fit in a table.
pub fn fixed_list(samples: [[u8]]) -> FixedList? {
  claim never panics
  claim if codes_needed(samples) <= 255 { result is not none }
  claim if result is some(list) {
    covers(list.fragments, samples) and list.max_packed_size == whole_value_bound(samples)
  }

  var sightings = Map<[u8], Int>(), stray_bytes = [false; 256], max_packed_size: Total = 0
  var needed = Set<Fragment>()
  for at, sample in samples {
    // The short samples so far are counted, and the others' bytes and sizes are noted.
    invariant are_sightings(sightings, samples[..at]) and 0 <= max_packed_size <= at * max_list_size
    invariant are_long_strays(stray_bytes, max_packed_size, samples[..at])
    invariant are_repeated(needed, samples[..at])

    if 1 <= sample.size <= max_fragment_size {
      edit count = sightings.get_or_insert(sample, 0)
      count += 1
      if count == 2 { needed.add(copy sample) }

      // Counting millions of different samples is slow, so this stops as soon as it's no use.
      if needed.size > max_fragments {
        proof no_more_than_are_repeated(needed, samples, at + 1)
        return none
      }
    } else {
      mark(edit stray_bytes, sample)
      max_packed_size += sample.size
    }
  }

  for sample, count in sightings {
    // Only strays' bytes are marked, and all of those of the strays that are done.
    invariant every byte: u8 { not stray_bytes[byte] or is_stray_byte(samples, byte) }
    invariant every each in samples {
      _rest.has(each) or is_repeated(samples, each) or each.all(byte => stray_bytes[byte])
    }

    invariant max_packed_size == allowance_so_far(samples, each => _rest.has(each))

    proof counting_one_value(samples, sample, each => _rest.has(each))
    if count >= 2 {
      max_packed_size += count
    } else {
      mark(edit stray_bytes, sample)
      max_packed_size += sample.size
    }
  }

  prove max_packed_size == whole_value_bound(samples)
  spec repeated = needed
  for byte, is_stray in stray_bytes {
    // Each stray byte so far is added, and takes at most one more code.
    invariant every fragment in repeated { needed.has(fragment) }
    invariant every done in 0..byte {
      if stray_bytes[done] { needed.has([u8(done)]) }
    }

    invariant needed.size <= repeated.size + stray_bytes_below(samples, byte)

    if is_stray { needed.add([u8(byte)]) }
  }

  proof no_more_than_are_repeated(repeated, samples, samples.size)
  if needed.size > max_fragments { return none }

  // They were found in the samples' order, which mustn't matter.
  FixedList { fragments: needed.keys().sorted(), max_packed_size }
}

fn mark(edit seen: [Bool; 256], sample: [u8]) {
  claim every byte: u8 { seen[byte] == ((old seen)[byte] or sample.has(byte)) }

  for byte in sample { seen[byte] = true }
}

// The rest of this file defines a term for the claims.

// Whether a table has each repeated sample, and each byte of the strays.
pub spec fn covers(fragments: Fragments, samples: [[u8]]) -> Bool {
  every sample in samples {
    if is_repeated(samples, sample) {
      fragments.has(sample)
    } else {
      every byte in sample { fragments.has([byte]) }
    }
  }
}
