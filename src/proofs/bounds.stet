// What follows from the bounds' definitions.

part of bounds

// Only an empty string packs to nothing, so if the others average a byte, each takes just that.
pub proof fn no_value_can_take_more(fragments: Fragments, samples: [[u8]]) {
  decreases samples.size
  claim packed_total(fragments, samples) >= samples.sum(sample => min(sample.size, 1))
  claim if packed_total(fragments, samples) <= samples.sum(sample => min(sample.size, 1)) {
    every sample in samples { encoding(fragments, sample).size == min(sample.size, 1) }
  }

  if samples.size > 0 { no_value_can_take_more(fragments, samples[1..]) }
}
