// Grows a table from sample strings.
//
// If the samples come from a fixed list, a table of the values themselves, whole or cut up, can
// beat every round.

part proofs/learner

import ./bounds { is_within_growth_bound, packed_total, uses }
import ./candidates { Candidate, keep_best }
import ./common
import ./format {
  Fragment, Fragments, encoding, escape, is_packed, max_fragment_size, max_fragments,
}
import ./limits { Total, max_list_size, max_total }
import ./packer { Packer }
import ./repeats
import ./sampler
import ./survey { Survey }

const rounds = 32

// Joins that overlap, such as "th" and "he", both count the same bytes as saved, so letting them
// all in would push out better fragments. The first round admits this many, and each later one
// fewer, so that the table settles.
const first_round_joins = 64

pub fn learn(samples: [[u8]]) -> Fragments {
  claim never panics
  claim bounds.are_kept(result, samples)

  (grown, grown_size) = grow(samples)
  or_fixed_list(grown, grown_size, samples)
}

// Like `learn`, and with the same promises, but the rounds only read some of the strings.
pub fn learn_for_column(strings: [[u8]]) -> Fragments {
  claim never panics
  claim bounds.are_kept(result, strings)

  (sampled, _) = grow(sampler.draw(strings))
  var best: Fragments = sampled + spare_bytes(sampled, strings), best_size = measure(best, strings)

  // The samples may have missed bytes that then cost more in escapes than the fragments save.
  if best_size > sampler.total_size(strings) {
    bytes = commonest_bytes(strings)
    bytes_size = measure(bytes, strings)
    if bytes_size < best_size { (best, best_size) = (bytes, bytes_size) }
  }

  or_fixed_list(best, best_size, strings)
}

// Returns the table that was grown, unless a table of a fixed list is sure to beat it.
fn or_fixed_list(take grown: Fragments, grown_size: Total, samples: [[u8]]) -> Fragments {
  proved require grown_size == packed_total(grown, samples)
  proved require is_within_growth_bound(grown_size, samples)
  claim never panics
  claim packed_total(result, samples) <= grown_size
  claim bounds.are_kept(result, samples)

  // A list's table isn't measured, since its index can take a third as long as all the rounds.
  var best = grown, max_size = grown_size
  if repeats.fixed_list(samples) is some(list) and list.max_packed_size < max_size {
    best = list.fragments + spare_bytes(list.fragments, samples)
    max_size = list.max_packed_size
    proof repeats.covered_samples_keep_the_promise(best, samples)
  }

  if common.pieces_to_beat(samples, max_size) is some(pieces) {
    spec times = pieces.times
    best = pieces.fragments + spare_bytes(pieces.fragments, samples)
    proof common.covered_samples_keep_the_promise(best, samples, times)
  }

  best
}

// As many of the samples' other bytes as the table has room for, with the commonest first.
fn spare_bytes(fragments: Fragments, samples: [[u8]]) -> List<Fragment> {
  claim never panics
  claim fragments.size + result.size <= max_fragments

  var candidates = List<Candidate>()
  for byte, count in byte_counts(samples) {
    fragment: Fragment = [u8(byte)]
    if count > 0 and not fragments.has(fragment) {
      candidates.push(Candidate { fragment, saving: count })
    }
  }

  keep_best(edit candidates, max_fragments - fragments.size)
  candidates.map(candidate => candidate.fragment)
}

// Runs the rounds, and returns a table and the samples' packed size with it. Savings are estimates,
// so a round can make the table worse. Only measured tables are returned.
fn grow(samples: [[u8]]) -> (Fragments, Total) {
  claim never panics
  claim result.1 == packed_total(result.0, samples)
  claim is_within_growth_bound(packed_total(result.0, samples), samples)

  var best = commonest_bytes(samples), best_size = measure(best, samples), tidied = best
  var survey = Survey([], samples)
  for round in 0..rounds {
    // The best table's size was measured, and it's no worse than the single bytes that it replaced.
    invariant best_size == packed_total(best, samples)
    invariant is_within_growth_bound(packed_total(best, samples), samples)

    next = survey.next_table(joins_in(round))
    if next == survey.fragments { break }
    survey = Survey(next, samples)
    if survey.packed_size <= best_size {
      (best, best_size, tidied) = (survey.fragments, survey.packed_size, survey.next_table(0))
    }
  }

  // The best round's table may have fragments that it never used, and lack bytes that it escaped.
  tidied_size = if tidied == best { best_size } else { measure(tidied, samples) }
  if tidied_size <= best_size { (tidied, tidied_size) } else { (best, best_size) }
}

fn joins_in(round: Int) -> Size {
  require 0 <= round < rounds

  first_round_joins * (rounds - round) / rounds
}

// The table to beat. It has each of the samples' bytes, or all but the rarest if there are 256.
fn commonest_bytes(samples: [[u8]]) -> Fragments {
  claim never panics
  claim is_within_growth_bound(packed_total(result, samples), samples)

  counts = byte_counts(samples)
  rarest = counts.find_min_by(count => count) else never
  var fragments = List<Fragment>()
  for byte, count in counts {
    // Leaving one byte out is what makes the rest fit.
    invariant fragments.size <= if byte > rarest { byte - 1 } else { byte }

    if count > 0 and byte != rarest { fragments.push([u8(byte)]) }
  }

  proof one_byte_left_out(fragments, samples, u8(rarest))
  fragments
}

fn byte_counts(samples: [[u8]]) -> [Total; 256] {
  claim never panics
  claim every byte, count in result { count == uses(samples, u8(byte)) }

  var counts = [Total(0); 256]
  for done, sample in samples {
    invariant every byte, count in counts { count == uses(samples[..done], u8(byte)) }
    invariant every count in counts { 0 <= count <= done * max_list_size }

    for at, next in sample {
      invariant every byte, count in counts {
        count == uses(samples[..done], u8(byte)) + sample[..at].count(each => each == u8(byte))
      }

      invariant every count in counts { 0 <= count <= done * max_list_size + at }

      counts[next] += 1
    }
  }

  counts
}

// The total size of the samples when they're packed with this table.
fn measure(fragments: Fragments, samples: [[u8]]) -> Total {
  claim never panics
  claim result == packed_total(fragments, samples)

  packer = Packer(fragments)
  var total: Total = 0, packed = List<u8>()
  for sample in samples {
    packed.clear()
    packer.pack_into(sample, edit packed)
    total += packed.size
  }

  total
}
