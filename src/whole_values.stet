// Offers the table that keeps the whole-value bound, for a fixed list of short values, such as
// countries or product codes. It has each repeated sample whole, and each byte of the strays.
//
// A sample is *repeated* if it could be a fragment and is given at least twice. The rounds seldom
// build many of those whole, since the steps on the way would need more room than a table has.
// pieces.stet does the same job for the piece bound, and bounds.stet says why both are needed.

part proofs/whole_values

import ./bounds {
  codes_needed, is_repeated, is_stray_byte, is_within_whole_value_bound, packed_total,
  stray_bytes_below, whole_value_allowance, whole_value_bound,
}
import ./format { Fragment, Fragments, encoding, max_fragment_size, max_fragments }
import ./limits { Total, max_list_size }
import ./offer { Offer }
import ./single_bytes

// How many times each different sample is given, of those that could be fragments.
type Counts = Map<[u8], Int>

// Offers a smaller total than `total`, unless that keeps to the bound already.
pub fn offer_below(total: Total, samples: [[u8]]) -> Offer? {
  claim never panics
  claim if result is some(offer) {
    offer.holds_for(samples)
      and offer.total < total
      and is_within_whole_value_bound(offer.total, samples)
  } else {
    is_within_whole_value_bound(total, samples)
  }

  (counts, repeated) = try count_each(samples)
  bound = bound_for(samples, counts)
  if total <= bound { return none }

  needed = try with_stray_bytes(repeated, samples, counts)
  fragments = single_bytes.fill_spare_room(needed, samples)
  proof covered_samples_keep_the_bound(fragments, samples)
  Offer { fragments, total: bound }
}

// Returns the counts and the repeated samples. Counting millions of different samples is slow, so
// this returns none as soon as more are repeated than a table holds.
fn count_each(samples: [[u8]]) -> (Counts, Set<Fragment>)? {
  claim never panics
  claim if result is some((counts, repeated)) {
    are_counts(counts, samples) and are_repeated(repeated, samples)
  } else {
    codes_needed(samples) > 255
  }

  var counts = Counts(), repeated = Set<Fragment>()
  for at, sample in samples {
    invariant are_counts(counts, samples[..at]) and are_repeated(repeated, samples[..at])

    if not could_be_fragment(sample) { continue }
    edit count = counts.get_or_insert(sample, 0)
    count += 1
    if count == 2 { repeated.add(copy sample) }
    if repeated.size > max_fragments {
      proof no_more_than_are_repeated(repeated, samples, at + 1)
      return none
    }
  }

  (counts, repeated)
}

// This goes through the counts, which is faster than looking each sample up in them.
fn bound_for(samples: [[u8]], counts: Counts) -> Total {
  proved require are_counts(counts, samples)
  claim never panics
  claim result == whole_value_bound(samples)

  var bound = samples.sum(sample => if could_be_fragment(sample) { 0 } else { Total(sample.size) })
  for sample, count in counts {
    invariant bound == allowance_so_far(samples, each => _rest.has(each))

    proof counting_one_value(samples, sample, each => _rest.has(each))
    bound += if count >= 2 { count } else { sample.size }
  }

  bound
}

// The repeated samples and each byte of the strays, or none if they wouldn't fit in a table.
fn with_stray_bytes(repeated: Set<Fragment>, samples: [[u8]], counts: Counts) -> Fragments? {
  proved require are_counts(counts, samples) and are_repeated(repeated, samples)
  claim never panics
  claim if result is some(fragments) {
    covers(fragments, samples)
  } else {
    codes_needed(samples) > 255
  }

  is_stray = stray_bytes(samples, counts)
  var needed = copy repeated
  for byte in 0..256 {
    // Each stray byte so far is added, and takes at most one more code.
    invariant every fragment in repeated { needed.has(fragment) }
    invariant every done in 0..byte {
      if is_stray[done] { needed.has([u8(done)]) }
    }

    invariant needed.size <= repeated.size + stray_bytes_below(samples, byte)

    if is_stray[byte] { needed.add([u8(byte)]) }
  }

  proof no_more_than_are_repeated(repeated, samples, samples.size)
  if needed.size > max_fragments { return none }

  // They were found in the samples' order, which mustn't matter.
  needed.keys().sorted()
}

// For each byte, whether a stray has it.
fn stray_bytes(samples: [[u8]], counts: Counts) -> [Bool; 256] {
  proved require are_counts(counts, samples)
  claim never panics
  claim are_stray_bytes(result, samples, _ => false)

  var seen = [false; 256]
  for at, sample in samples {
    invariant are_uncounted_bytes(seen, samples[..at])

    if not could_be_fragment(sample) { mark(edit seen, sample) }
  }

  for sample, count in counts {
    invariant are_stray_bytes(seen, samples, each => _rest.has(each))

    if count == 1 { mark(edit seen, sample) }
  }

  seen
}

fn mark(edit seen: [Bool; 256], sample: [u8]) {
  claim every byte: u8 { seen[byte] == ((old seen)[byte] or sample.has(byte)) }

  for byte in sample { seen[byte] = true }
}

fn could_be_fragment(sample: [u8]) -> Bool { 1 <= sample.size <= max_fragment_size }
