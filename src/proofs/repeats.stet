// Why a fixed list's fragments are found whenever they fit, and keep to the promised size.

part of repeats

spec fn is_short(sample: [u8]) -> Bool { 1 <= sample.size <= max_fragment_size }

// Whether `sightings` has just the short samples, each with the number of times that it's given.
spec fn are_sightings(sightings: Map<[u8], Int>, samples: [[u8]]) -> Bool {
  (every sample in samples {
    if is_short(sample) { sightings.has(sample) }
  })
    and every sample, count in sightings {
      is_short(sample) and count >= 1 and count == samples.count(each => each == sample)
    }
}

// Whether these are the bytes and the total size of the samples that aren't short.
spec fn are_long_strays(bytes: [Bool; 256], size: Int, samples: [[u8]]) -> Bool {
  size == samples.sum(sample => if is_short(sample) { 0 } else { sample.size }) and every byte: u8 {
    bytes[byte] == any sample in samples { not is_short(sample) and sample.has(byte) }
  }
}

// Whether `found` has just the repeated samples.
spec fn are_repeated(found: Set<Fragment>, samples: [[u8]]) -> Bool {
  (every fragment in found { is_repeated(samples, fragment) })
    and every sample in samples { not is_repeated(samples, sample) or found.has(sample) }
}

spec fn allowance_so_far(samples: [[u8]], is_left: fn([u8]) -> Bool) -> Int {
  samples.sum(sample => if is_left(sample) { 0 } else { whole_value_allowance(samples, sample) })
}

pub proof fn covered_samples_keep_the_promise(fragments: Fragments, samples: [[u8]]) {
  require covers(fragments, samples)
  claim samples.sum(sample => encoding(fragments, sample).size) <= whole_value_bound(samples)

  prove every sample in samples {
    encoding(fragments, sample).size <= whole_value_allowance(samples, sample)
  } by {
    format.only_bytes_without_a_code_grow(fragments, sample)
    if is_repeated(samples, sample) { format.a_fragment_takes_one_byte(fragments, sample) }
  }
}

// What's repeated in the first `done` samples is repeated in them all.
proof fn no_more_than_are_repeated(found: Set<Fragment>, samples: [[u8]], done: Int) {
  spec repeated = SpecSet.of(samples.filter(sample => is_repeated(samples, sample)))

  require 0 <= done <= samples.size, are_repeated(found, samples[..done])

  claim found.size <= repeated.size()

  prove every fragment in found { is_repeated(samples, fragment) }

  pigeonhole(found.keys(), fragment => fragment[..], repeated.keys())
}

// All the sightings of one value are added to the total at once.
proof fn counting_one_value(samples: [[u8]], value: [u8], is_left: fn([u8]) -> Bool) {
  require is_left(value)
  claim allowance_so_far(samples, each => is_left(each) and each != value)
    == allowance_so_far(samples, is_left)
      + samples.count(each => each == value) * whole_value_allowance(samples, value)

  sum_differs_on(
    samples,
    value,
    each => if is_left(each) { 0 } else { whole_value_allowance(samples, each) },
    each => if is_left(each) and each != value { 0 } else { whole_value_allowance(samples, each) },
  )
}

proof fn sum_differs_on(samples: [[u8]], value: [u8], f: fn([u8]) -> Int, g: fn([u8]) -> Int) {
  require every each in samples { each == value or f(each) == g(each) }
  decreases samples.size
  claim samples.sum(g)
    == samples.sum(f) + samples.count(each => each == value) * (g(value) - f(value))

  if samples.size > 0 { sum_differs_on(samples[1..], value, f, g) }
}
