// Grows a table from sample strings. Each round surveys the samples with the table so far, and
// takes the fragments that should save most as the next.

import ./bounds { is_within_growth_bound, packed_total }
import ./offer { Offer }
import ./single_bytes
import ./survey { Survey }

const rounds = 32

// Joins that overlap, such as "th" and "he", both count the same bytes as saved, so letting them
// all in would push out better fragments. The first round admits this many, and each later one
// fewer, so that the table settles.
const first_round_joins = 64

// Savings are estimates, so a round can make the table worse. Only a table that was measured is
// offered, and it's no worse than one of single bytes.
pub fn grow(samples: [[u8]]) -> Offer {
  claim never panics
  claim result.total == packed_total(result.fragments, samples)
  claim is_within_growth_bound(result.total, samples)

  var best = Offer.measured(single_bytes.all_but_rarest(samples), samples), tidied = best.fragments
  var survey = Survey([], samples)
  for round in 0..rounds {
    // The best table's total was measured, and it's no worse than that of the single bytes.
    invariant best.total == packed_total(best.fragments, samples)
    invariant is_within_growth_bound(best.total, samples)

    next = survey.next_table(joins_in(round))
    if next == survey.fragments { break }
    survey = Survey(next, samples)
    if survey.packed_size <= best.total {
      best = Offer { fragments: survey.fragments, total: survey.packed_size }
      tidied = survey.next_table(0)
    }
  }

  // The best round's table may have fragments that it never used, and lack bytes that it escaped.
  if tidied == best.fragments { return best }
  last = Offer.measured(tidied, samples)
  if last.total <= best.total { last } else { best }
}

fn joins_in(round: Int) -> Size {
  require 0 <= round < rounds

  first_round_joins * (rounds - round) / rounds
}
