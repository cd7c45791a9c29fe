// The three bounds that learning promises on its samples' packed total.
//
// This file only defines terms for the claims, and is never compiled. It has README.md's own
// numbers, and shares nothing with the code that learns, so that one slip can't change both.

part proofs/bounds

import ./format { Fragments, encoding }

// Whether a table keeps to all three bounds on these samples.
pub spec fn are_kept(fragments: Fragments, samples: [[u8]]) -> Bool {
  total = packed_total(fragments, samples)
  is_within_growth_bound(total, samples)
    and is_within_whole_value_bound(total, samples)
    and is_within_piece_bound(total, samples)
}

pub spec fn packed_total(fragments: Fragments, samples: [[u8]]) -> Int {
  samples.sum(sample => encoding(fragments, sample).size)
}

// The growth bound: the samples grow by at most one byte for each use of their rarest byte, and so
// not at all if there's one that they lack.
pub spec fn is_within_growth_bound(total: Int, samples: [[u8]]) -> Bool {
  every byte: u8 {
    total <= samples.sum(sample => sample.size) + uses(samples, byte)
  }
}

// How many times a byte is in the samples.
pub spec fn uses(samples: [[u8]], byte: u8) -> Int {
  samples.sum(sample => sample.count(each => each == byte))
}

// The other two bounds are for a fixed list of values, among other samples that are *strays*.
// Neither follows from the other. The whole-value bound allows the strays only their own size, but
// it's just for values of up to 16 bytes, and needs a code for each of the strays' bytes. The piece
// bound is for values of any size and needs no such codes, but it lets the strays double.

// The whole-value bound: if there are codes enough, a repeated sample takes one byte each time that
// it's given, and the strays take no more than their size.
pub spec fn is_within_whole_value_bound(total: Int, samples: [[u8]]) -> Bool {
  if codes_needed(samples) <= 255 { total <= whole_value_bound(samples) }
}

pub spec fn whole_value_bound(samples: [[u8]]) -> Int {
  samples.sum(sample => whole_value_allowance(samples, sample))
}

pub spec fn whole_value_allowance(samples: [[u8]], sample: [u8]) -> Int {
  if is_repeated(samples, sample) { 1 } else { sample.size }
}

pub spec fn is_repeated(samples: [[u8]], sample: [u8]) -> Bool {
  1 <= sample.size <= 16 and samples.count(each => each == sample) >= 2
}

// The number of different repeated samples, plus the number of different bytes in the strays.
pub spec fn codes_needed(samples: [[u8]]) -> Int {
  SpecSet.of(samples.filter(sample => is_repeated(samples, sample))).size()
    + stray_bytes_below(samples, 256)
}

pub spec fn stray_bytes_below(samples: [[u8]], end: Int) -> Int {
  range_list(0, end).count(byte => is_stray_byte(samples, byte))
}

pub spec fn is_stray_byte(samples: [[u8]], byte: Int) -> Bool {
  any sample in samples {
    not is_repeated(samples, sample) and sample.any(each => each == byte)
  }
}

// The piece bound: for any number of times whose common samples' pieces fit in a table, a common
// sample takes one byte a piece each time that it's given, and the strays at most double.
pub spec fn is_within_piece_bound(total: Int, samples: [[u8]]) -> Bool {
  every times: Int {
    if times >= 2 and pieces_needed(samples, times) <= 255 { total <= piece_bound(samples, times) }
  }
}

pub spec fn piece_bound(samples: [[u8]], times: Int) -> Int {
  samples.sum(sample => piece_allowance(samples, sample, times))
}

pub spec fn piece_allowance(samples: [[u8]], sample: [u8], times: Int) -> Int {
  if is_common(samples, sample, times) { piece_count(sample) } else { 2 * sample.size }
}

pub spec fn is_common(samples: [[u8]], sample: [u8], times: Int) -> Bool {
  samples.count(each => each == sample) >= times
}

// The pieces of the different samples that are given at least this many times.
pub spec fn pieces_needed(samples: [[u8]], times: Int) -> Int {
  different = SpecSet.of(samples.filter(sample => is_common(samples, sample, times)))
  different.keys().sum(sample => piece_count(sample))
}

pub spec fn piece_count(sample: [u8]) -> Int { (sample.size + 15) / 16 }
