// Gives codes to the samples' single bytes, which would otherwise each cost an escape.

part proofs/single_bytes

import ./bounds { is_within_growth_bound, packed_total, uses }
import ./candidates { Candidate, keep_best }
import ./format { Fragment, Fragments, max_fragments }
import ./limits { Total, max_list_size }

// A table of each of the samples' bytes, or of all but the rarest if there are 256. It's what
// learning falls back on to keep the growth bound.
pub fn all_but_rarest(samples: [[u8]]) -> Fragments {
  claim never panics
  claim is_within_growth_bound(packed_total(result, samples), samples)

  counts = byte_counts(samples)
  rarest = counts.find_min_by(count => count) else never
  var fragments = List<Fragment>()
  for byte, count in counts {
    // Leaving one byte out is what makes the rest fit.
    invariant fragments.size <= if byte > rarest { byte - 1 } else { byte }

    if count > 0 and byte != rarest { fragments.push([u8(byte)]) }
  }

  proof one_byte_left_out(fragments, samples, u8(rarest))
  fragments
}

// Adds as many of the samples' other bytes as the table has room for, with the most used first.
pub fn fill_spare_room(fragments: Fragments, samples: [[u8]]) -> Fragments {
  claim never panics
  claim every fragment in fragments { result.has(fragment) }

  var candidates = List<Candidate>()
  for byte, count in byte_counts(samples) {
    fragment: Fragment = [u8(byte)]
    if count > 0 and not fragments.has(fragment) {
      candidates.push(Candidate { fragment, saving: count })
    }
  }

  keep_best(edit candidates, max_fragments - fragments.size)
  fragments + candidates.map(candidate => candidate.fragment)
}

fn byte_counts(samples: [[u8]]) -> [Total; 256] {
  claim never panics
  claim every byte, count in result { count == uses(samples, u8(byte)) }

  var counts = [Total(0); 256]
  for done, sample in samples {
    invariant every byte, count in counts { count == uses(samples[..done], u8(byte)) }
    invariant every count in counts { 0 <= count <= done * max_list_size }

    for at, next in sample {
      invariant every byte, count in counts {
        count == uses(samples[..done], u8(byte)) + sample[..at].count(each => each == u8(byte))
      }

      invariant every count in counts { 0 <= count <= done * max_list_size + at }

      counts[next] += 1
    }
  }

  counts
}
