// Why the repeated samples are found whenever they fit, and keep to the whole-value bound.

part of whole_values

spec fn is_counted(sample: [u8]) -> Bool { 1 <= sample.size <= max_fragment_size }

// Whether `counts` has just the samples that are counted, each with the times that it's given.
spec fn are_counts(counts: Counts, samples: [[u8]]) -> Bool {
  (every sample in samples {
    if is_counted(sample) { counts.has(sample) }
  })
    and every sample, count in counts {
      is_counted(sample) and count >= 1 and count == samples.count(each => each == sample)
    }
}

// Whether `seen` has just the bytes of the samples that aren't counted.
spec fn are_uncounted_bytes(seen: [Bool; 256], samples: [[u8]]) -> Bool {
  every byte: u8 {
    seen[byte] == any sample in samples { not is_counted(sample) and sample.has(byte) }
  }
}

// Whether `seen` has only strays' bytes, and has all of them apart from the strays that are left.
spec fn are_stray_bytes(seen: [Bool; 256], samples: [[u8]], is_left: fn([u8]) -> Bool) -> Bool {
  (every byte: u8 { not seen[byte] or is_stray_byte(samples, byte) }) and every sample in samples {
    is_left(sample) or is_repeated(samples, sample) or sample.all(byte => seen[byte])
  }
}

// Whether `found` has just the repeated samples.
spec fn are_repeated(found: Set<Fragment>, samples: [[u8]]) -> Bool {
  (every fragment in found { is_repeated(samples, fragment) })
    and every sample in samples { not is_repeated(samples, sample) or found.has(sample) }
}

spec fn allowance_so_far(samples: [[u8]], is_left: fn([u8]) -> Bool) -> Int {
  samples.sum(sample => if is_left(sample) { 0 } else { whole_value_allowance(samples, sample) })
}

// Whether a table has each repeated sample, and each byte of the strays.
spec fn covers(fragments: Fragments, samples: [[u8]]) -> Bool {
  every sample in samples {
    if is_repeated(samples, sample) {
      fragments.has(sample)
    } else {
      every byte in sample { fragments.has([byte]) }
    }
  }
}

proof fn covered_samples_keep_the_bound(fragments: Fragments, samples: [[u8]]) {
  require covers(fragments, samples)
  claim packed_total(fragments, samples) <= whole_value_bound(samples)

  prove every sample in samples {
    encoding(fragments, sample).size <= whole_value_allowance(samples, sample)
  } by {
    format.only_bytes_without_a_code_grow(fragments, sample)
    if is_repeated(samples, sample) { format.a_fragment_takes_one_byte(fragments, sample) }
  }
}

// What's repeated in the first `done` samples is repeated in them all.
proof fn no_more_than_are_repeated(found: Set<Fragment>, samples: [[u8]], done: Int) {
  spec repeated = SpecSet.of(samples.filter(sample => is_repeated(samples, sample)))

  require 0 <= done <= samples.size, are_repeated(found, samples[..done])

  claim found.size <= repeated.size()

  prove every fragment in found { is_repeated(samples, fragment) }

  pigeonhole(found.keys(), fragment => fragment[..], repeated.keys())
}

// All the sightings of one value are added to the total at once.
proof fn counting_one_value(samples: [[u8]], value: [u8], is_left: fn([u8]) -> Bool) {
  require is_left(value)
  claim allowance_so_far(samples, each => is_left(each) and each != value)
    == allowance_so_far(samples, is_left)
      + samples.count(each => each == value) * whole_value_allowance(samples, value)

  sum_differs_on(
    samples,
    value,
    each => if is_left(each) { 0 } else { whole_value_allowance(samples, each) },
    each => if is_left(each) and each != value { 0 } else { whole_value_allowance(samples, each) },
  )
}

proof fn sum_differs_on(samples: [[u8]], value: [u8], f: fn([u8]) -> Int, g: fn([u8]) -> Int) {
  require every each in samples { each == value or f(each) == g(each) }
  decreases samples.size
  claim samples.sum(g)
    == samples.sum(f) + samples.count(each => each == value) * (g(value) - f(value))

  if samples.size > 0 { sum_differs_on(samples[1..], value, f, g) }
}
