// Chooses the table to learn.
//
// The rounds grow a table that suits most strings. If the samples come from a fixed list, a table
// of the values themselves, whole or cut up, can beat every round.

import ./bounds { is_within_growth_bound }
import ./format { Fragments }
import ./offer { Offer }
import ./pieces
import ./rounds
import ./sampler
import ./single_bytes
import ./whole_values

pub fn learn(samples: [[u8]]) -> Fragments {
  claim never panics
  claim bounds.are_kept(result, samples)

  choose(rounds.grow(samples), samples)
}

// Like `learn`, but the rounds only read some of the strings.
pub fn learn_for_column(strings: [[u8]]) -> Fragments {
  claim never panics
  claim bounds.are_kept(result, strings)

  sampled = rounds.grow(sampler.draw(strings))
  var grown = Offer.measured(single_bytes.fill_spare_room(sampled.fragments, strings), strings)

  // The samples may have missed bytes that then cost more in escapes than the fragments save.
  if grown.total > sampler.total_size(strings) {
    bytes = Offer.measured(single_bytes.all_but_rarest(strings), strings)
    if bytes.total < grown.total { grown = bytes }
  }

  choose(grown, strings)
}

// Returns the table that was grown, unless it misses a bound that a table of a fixed list keeps.
// Those tables offer their bounds as their totals. They aren't measured, since the index of one can
// take a third as long as all the rounds.
fn choose(take grown: Offer, samples: [[u8]]) -> Fragments {
  proved require grown.holds_for(samples) and is_within_growth_bound(grown.total, samples)
  claim never panics
  claim bounds.packed_total(result, samples) <= grown.total
  claim bounds.are_kept(result, samples)

  // The total only falls, so a bound that's been met stays met.
  var best = grown
  if whole_values.offer_below(best.total, samples) is some(offer) { best = offer }
  if pieces.offer_below(best.total, samples) is some(offer) { best = offer }
  best.fragments
}
