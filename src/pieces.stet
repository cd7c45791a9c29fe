// Offers the table that keeps the piece bound, for a fixed list of values of any size, such as
// UUIDs. It has each common sample, cut into *pieces* of 16 bytes, and sets no codes aside for the
// strays, so they can't crowd the list out.
//
// A sample is *common* if it's given at least some number of times. The fewer times that is, the
// more is promised, so the fewest are used with which the pieces fit. whole_values.stet does the
// same job for the whole-value bound, and bounds.stet says why both are needed.

part proofs/pieces

import ./bounds {
  is_common, is_within_piece_bound, packed_total, piece_allowance, piece_bound, piece_count,
  pieces_needed,
}
import ./format { Fragment, Fragments, encoding, max_fragment_size, max_fragments }
import ./limits { Total, max_list_size }
import ./offer { Offer }
import ./single_bytes

// How many times each different sample is given.
type Counts = Map<[u8], Int>
type Tally = MapEntry<[u8], Int>

// Offers a smaller total than `total`, unless that keeps to the bound already.
pub fn offer_below(total: Total, samples: [[u8]]) -> Offer? {
  claim never panics
  claim if result is some(offer) {
    offer.holds_for(samples) and offer.total < total and is_within_piece_bound(offer.total, samples)
  } else {
    is_within_piece_bound(total, samples)
  }

  counts = try count_each(samples, total)
  var common = counts.entry_list()
  times = keep_common(edit common)
  proof fewest_times_promise_most(counts, samples, times)
  bound = bound_for(samples, counts, times)
  if total <= bound { return none }

  needed = cut_up(common)
  prove covers(needed, samples, times)
  fragments = single_bytes.fill_spare_room(needed, samples)
  proof covered_samples_keep_the_bound(fragments, samples, times)
  Offer { fragments, total: bound }
}

// Counting millions of different samples takes time and memory. All but a table's worth of them are
// allowed to double, so this returns none as soon as they alone would allow `total`.
fn count_each(samples: [[u8]], total: Total) -> Counts? {
  claim never panics
  claim if result is some(counts) {
    are_counts(counts, samples)
  } else {
    is_within_piece_bound(total, samples)
  }

  var counts = Counts(), different_size: Total = 0
  for at, sample in samples {
    invariant are_counts(counts, samples[..at])
    invariant different_size == counts.entry_list().sum(tally => tally.key.size)
    invariant 0 <= different_size <= at * max_list_size and counts.size <= at

    edit count = counts.get_or_insert(sample, 0)
    count += 1
    if count == 1 { different_size += sample.size }
    if total <= 2 * (different_size - max_fragments * max_fragment_size) {
      proof most_may_double(counts, samples, total)
      return none
    }
  }

  counts
}

// Keeps the common samples, for the fewest times from 2 up with which their pieces fit in a table,
// and returns those times.
fn keep_common(edit tallies: List<Tally>) -> Int {
  proved require every tally in tallies { tally.value <= max_list_size }
  claim never panics
  claim tallies == given_at_least(old tallies, result) and pieces_of(tallies) <= max_fragments
  claim every fewer in 2..result {
    pieces_of(given_at_least(old tallies, fewer)) > max_fragments
  }

  // A sample stays for fewer passes than its count, so they cost no more than the counting did.
  var times = 2
  tallies.retain(tally => tally.value >= times)
  while tallies.sum(tally => Total(pieces_in(tally.key))) > max_fragments {
    decreases max_list_size + 1 - times
    invariant times >= 2 and tallies == given_at_least(old tallies, times)
    invariant every fewer in 2..times {
      pieces_of(given_at_least(old tallies, fewer)) > max_fragments
    }

    prove tallies.size > 0 and times <= tallies[0].value <= max_list_size
    proof one_more_time(old tallies, times)
    times += 1
    tallies.retain(tally => tally.value >= times)
  }

  times
}

fn bound_for(samples: [[u8]], counts: Counts, times: Int) -> Total {
  proved require are_counts(counts, samples)
  claim never panics
  claim result == piece_bound(samples, times)

  var bound: Total = 0
  for sample in samples {
    bound += if counts[sample] >= times { pieces_in(sample) } else { 2 * sample.size }
  }

  bound
}

fn cut_up(common: [Tally]) -> Fragments {
  proved require pieces_of(common) <= max_fragments
  claim never panics
  claim every tally in common { has_pieces(result, tally.key) }

  var pieces = Set<Fragment>()
  for done, tally in common {
    invariant pieces.size + pieces_of(common[done..]) <= max_fragments
    invariant every earlier in common[..done] { has_pieces(pieces.keys(), earlier.key) }

    spec before = pieces
    for at in 0..pieces_in(tally.key) {
      invariant pieces.size <= before.size + at and every earlier in before { pieces.has(earlier) }
      invariant every cut in 0..at { pieces.has(piece(tally.key, cut)) }

      pieces.add(copy tally.key[at * max_fragment_size..].first_items(max_fragment_size))
    }
  }

  // They were found in the samples' order, which mustn't matter.
  pieces.keys().sorted()
}

fn pieces_in(sample: [u8]) -> Int { sample.size.ceil_div(max_fragment_size) }
