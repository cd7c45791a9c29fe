// Chooses the table to learn.
//
// The rounds grow a table that suits most strings. If the samples come from a fixed list, a table
// of the values themselves, whole or cut up, can beat every round.

import ./bounds { is_within_growth_bound }
import ./common
import ./format { Fragments }
import ./offer { Offer }
import ./repeats
import ./rounds
import ./sampler
import ./single_bytes

pub fn learn(samples: [[u8]]) -> Fragments {
  claim never panics
  claim bounds.are_kept(result, samples)

  or_fixed_list(rounds.grow(samples), samples)
}

// Like `learn`, but the rounds only read some of the strings.
pub fn learn_for_column(strings: [[u8]]) -> Fragments {
  claim never panics
  claim bounds.are_kept(result, strings)

  sampled = rounds.grow(sampler.draw(strings))
  var grown = Offer.measured(single_bytes.fill_spare_room(sampled.fragments, strings), strings)

  // The samples may have missed bytes that then cost more in escapes than the fragments save.
  if grown.total > sampler.total_size(strings) {
    bytes = Offer.measured(single_bytes.all_but_rarest(strings), strings)
    if bytes.total < grown.total { grown = bytes }
  }

  or_fixed_list(grown, strings)
}

// Returns the table that was grown, unless a table of a fixed list is sure to beat it.
fn or_fixed_list(take grown: Offer, samples: [[u8]]) -> Fragments {
  proved require grown.holds_for(samples) and is_within_growth_bound(grown.total, samples)
  claim never panics
  claim bounds.packed_total(result, samples) <= grown.total
  claim bounds.are_kept(result, samples)

  // A list's table isn't measured, since its index can take a third as long as all the rounds.
  var best = grown.fragments, max_size = grown.total
  if repeats.fixed_list(samples) is some(list) and list.max_packed_size < max_size {
    best = single_bytes.fill_spare_room(list.fragments, samples)
    max_size = list.max_packed_size
    proof repeats.covered_samples_keep_the_promise(best, samples)
  }

  if common.pieces_to_beat(samples, max_size) is some(pieces) {
    spec times = pieces.times
    best = single_bytes.fill_spare_room(pieces.fragments, samples)
    proof common.covered_samples_keep_the_promise(best, samples, times)
  }

  best
}
