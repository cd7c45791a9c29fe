// Why the pieces that are found keep to the bound for every number of times whose pieces fit.

part of pieces

spec fn piece(sample: [u8], at: Int) -> [u8] {
  require 0 <= at < piece_count(sample)

  sample[16 * at..min(16 * at + 16, sample.size)]
}

spec fn has_pieces(fragments: [Fragment], sample: [u8]) -> Bool {
  every at in 0..piece_count(sample) { fragments.has(piece(sample, at)) }
}

// Whether `counts` has just the samples, each with the number of times that it's given.
spec fn are_counts(counts: Counts, samples: [[u8]]) -> Bool {
  (every sample in samples { counts.has(sample) }) and every sample, count in counts {
    count >= 1 and count == samples.count(each => each == sample)
  }
}

spec fn given_at_least(tallies: [Tally], times: Int) -> [Tally] {
  tallies.filter(tally => tally.value >= times)
}

spec fn pieces_of(tallies: [Tally]) -> Int { tallies.sum(tally => piece_count(tally.key)) }

// Whether a table has each piece of each common sample.
spec fn covers(fragments: Fragments, samples: [[u8]], times: Int) -> Bool {
  every sample in samples {
    not is_common(samples, sample, times) or has_pieces(fragments, sample)
  }
}

proof fn covered_samples_keep_the_bound(fragments: Fragments, samples: [[u8]], times: Int) {
  require covers(fragments, samples, times)
  claim packed_total(fragments, samples) <= piece_bound(samples, times)

  prove every sample in samples {
    encoding(fragments, sample).size <= piece_allowance(samples, sample, times)
  } by {
    format.encoding_at_most_doubles(fragments, sample)
    if is_common(samples, sample, times) { each_piece_takes_a_byte(fragments, sample, 0) }
  }
}

proof fn each_piece_takes_a_byte(fragments: Fragments, sample: [u8], at: Int) {
  require has_pieces(fragments, sample), 0 <= at <= piece_count(sample)
  decreases piece_count(sample) - at
  claim encoding(fragments, sample[min(16 * at, sample.size)..]).size <= piece_count(sample) - at

  if at < piece_count(sample) {
    each_piece_takes_a_byte(fragments, sample, at + 1)
    code = fragments.find(piece(sample, at)) else never
    format.no_code_is_better(fragments, sample[16 * at..], fragments.size, u8(code))
  }
}

proof fn one_more_time(tallies: [Tally], times: Int) {
  decreases tallies.size
  claim given_at_least(given_at_least(tallies, times), times + 1)
    == given_at_least(tallies, times + 1)

  if tallies.size > 0 { one_more_time(tallies[1..], times) }
}

// With more times, fewer samples are common, and each of the others is allowed more.
proof fn fewest_times_promise_most(counts: Counts, samples: [[u8]], fewest: Int) {
  require are_counts(counts, samples)
  require every times in 2..fewest { pieces_of(given_at_least(counts.entry_list(), times)) > 255 }
  claim is_within_piece_bound(piece_bound(samples, fewest), samples)

  prove every times: Int {
    if times >= 2 and pieces_needed(samples, times) <= 255 {
      piece_bound(samples, fewest) <= piece_bound(samples, times)
    }
  } by {
    common = given_at_least(counts.entry_list(), times)
    no_more_than_are_needed(common, samples, times)
    sum_le(
      samples,
      each => piece_allowance(samples, each, fewest),
      each => piece_allowance(samples, each, times),
    )
  }
}

// The common samples have at most 255 pieces of 16 bytes, and the others are allowed twice their
// size.
proof fn most_may_double(counts: Counts, samples: [[u8]], total: Int) {
  require every sample, _ in counts { samples.has(sample) }
  require total <= 2 * (counts.entry_list().sum(tally => tally.key.size) - 255 * 16)
  claim is_within_piece_bound(total, samples)

  tallies = counts.entry_list()
  prove every times: Int {
    if times >= 2 and pieces_needed(samples, times) <= 255 { total <= piece_bound(samples, times) }
  } by {
    no_more_than_are_needed(
      tallies.filter(tally => is_common(samples, tally.key, times)),
      samples,
      times,
    )
    sum_of_some(tallies, samples, each => piece_allowance(samples, each, times))
    size_is_allowed_or_cut(tallies, samples, times)
  }
}

proof fn size_is_allowed_or_cut(tallies: [Tally], samples: [[u8]], times: Int) {
  decreases tallies.size
  claim 2 * tallies.sum(tally => tally.key.size)
    <= tallies.sum(tally => piece_allowance(samples, tally.key, times))
      + 32 * tallies
        .filter(tally => is_common(samples, tally.key, times))
        .sum(tally => piece_count(tally.key))

  if tallies.size > 0 { size_is_allowed_or_cut(tallies[1..], samples, times) }
}

proof fn no_more_than_are_needed(tallies: [Tally], samples: [[u8]], times: Int) {
  require times >= 1, tallies.all_distinct(tally => tally.key)
  require every tally in tallies { is_common(samples, tally.key, times) }
  claim tallies.sum(tally => piece_count(tally.key)) <= pieces_needed(samples, times)

  different = SpecSet.of(samples.filter(sample => is_common(samples, sample, times)))
  sum_of_some(tallies, different.keys(), sample => piece_count(sample))
}

// Different samples from a list add up to no more than the whole list does.
proof fn sum_of_some(tallies: [Tally], samples: [[u8]], f: fn([u8]) -> Int) {
  require tallies.all_distinct(tally => tally.key),
    every tally in tallies { samples.has(tally.key) }
  require every sample in samples { f(sample) >= 0 }
  decreases tallies.size
  claim tallies.sum(tally => f(tally.key)) <= samples.sum(f)

  if tallies.size > 0 {
    at = samples.find(tallies[0].key) else never
    sum_of_some(tallies[1..], samples.without(at), f)
  }
}
