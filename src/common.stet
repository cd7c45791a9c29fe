// Cuts the samples that are given most often into *pieces* of 16 bytes, to make a table of.
//
// A sample is *common* if it's given at least some number of times. The fewer times that is, the
// more is promised, so the fewest are used with which the pieces fit. Unlike in repeats.stet, the
// other samples get no codes set aside, so at worst they double, and they can't crowd the list out.

import ./format { Fragment, Fragments, max_fragment_size, max_fragments }

// How many times each different sample is given.
type Counts = Map<[u8], Int>

// Any table with these fragments keeps to the bound for samples that are given this many times.
pub data Pieces { fragments: Fragments, times: Int }

// Returns the common samples' pieces, unless a packed total of `total` keeps to the bound already.
pub fn pieces_to_beat(samples: [[u8]], total: i128) -> Pieces? {
  counts = try count_each(samples, total)
  times = fewest_times(counts)

  var promised: i128 = 0
  for sample in samples {
    promised += if counts[sample] >= times { pieces_in(sample) } else { 2 * sample.size }
  }

  if total <= promised { return none }
  Pieces { fragments: cut_up(counts, times), times }
}

// Counting millions of different samples takes time and memory. All but a table's worth of them are
// allowed to double, so this returns none as soon as they alone would allow `total`.
fn count_each(samples: [[u8]], total: i128) -> Counts? {
  var counts = Counts(), different_size: i128 = 0
  for sample in samples {
    edit count = counts.get_or_insert(sample, 0)
    count += 1
    if count == 1 { different_size += sample.size }
    if total <= 2 * (different_size - max_fragments * max_fragment_size) { return none }
  }

  counts
}

// The fewest times, from 2 up, for which the common samples' pieces fit in a table.
fn fewest_times(counts: Counts) -> Int {
  // A sample stays for fewer passes than its count, so they cost no more than the counting did.
  var times = 2, common = counts.entry_list()
  loop {
    common.retain(entry => entry.value >= times)
    if common.sum(entry => i128(pieces_in(entry.key))) <= max_fragments { return times }
    times += 1
  }
}

fn cut_up(counts: Counts, times: Int) -> Fragments {
  var pieces = Set<Fragment>()
  for sample, count in counts {
    if count < times { continue }
    for piece in sample.chunks(max_fragment_size) { pieces.add(copy piece) }
  }

  // They were found in the samples' order, which mustn't matter.
  pieces.keys().sorted()
}

fn pieces_in(sample: [u8]) -> Int { sample.size.ceil_div(max_fragment_size) }

// The rest of this file defines terms for the claims, with README.md's own numbers.

spec fn piece_count(sample: [u8]) -> Int { (sample.size + 15) / 16 }

spec fn is_common(samples: [[u8]], sample: [u8], times: Int) -> Bool {
  samples.count(each => each == sample) >= times
}

// The pieces of the different samples that are given at least this many times.
pub spec fn pieces_needed(samples: [[u8]], times: Int) -> Int {
  different = SpecSet.of(samples.filter(sample => is_common(samples, sample, times)))
  different.keys().sum(sample => piece_count(sample))
}

// One byte for each piece of a common sample, each time that it's given, plus twice the size of the
// others.
pub spec fn promised_size(samples: [[u8]], times: Int) -> Int {
  samples.sum(sample => allowance(samples, sample, times))
}

spec fn allowance(samples: [[u8]], sample: [u8], times: Int) -> Int {
  if is_common(samples, sample, times) { piece_count(sample) } else { 2 * sample.size }
}

// Whether a packed total is as promised, for every number of times whose common samples fit.
pub spec fn is_within_bound(total: Int, samples: [[u8]]) -> Bool {
  every times: Int {
    if times >= 2 and pieces_needed(samples, times) <= 255 {
      total <= promised_size(samples, times)
    }
  }
}
