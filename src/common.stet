// Defines terms for the claims about common samples, with README.md's own numbers.

spec fn piece_count(sample: [u8]) -> Int { (sample.size + 15) / 16 }

spec fn is_common(samples: [[u8]], sample: [u8], times: Int) -> Bool {
  samples.count(each => each == sample) >= times
}

// The pieces of the different samples that are given at least this many times.
pub spec fn pieces_needed(samples: [[u8]], times: Int) -> Int {
  different = SpecSet.of(samples.filter(sample => is_common(samples, sample, times)))
  different.keys().sum(sample => piece_count(sample))
}

// One byte for each piece of a common sample, each time that it's given, plus twice the size of the
// others.
pub spec fn promised_size(samples: [[u8]], times: Int) -> Int {
  samples.sum(sample => allowance(samples, sample, times))
}

spec fn allowance(samples: [[u8]], sample: [u8], times: Int) -> Int {
  if is_common(samples, sample, times) { piece_count(sample) } else { 2 * sample.size }
}

// Whether a packed total is as promised, for every number of times whose common samples fit.
pub spec fn is_within_bound(total: Int, samples: [[u8]]) -> Bool {
  every times: Int {
    if times >= 2 and pieces_needed(samples, times) <= 255 {
      total <= promised_size(samples, times)
    }
  }
}
