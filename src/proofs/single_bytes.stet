// Why a table of single bytes keeps to the growth bound.

part of single_bytes

// If only one of the samples' bytes has no code, they grow by no more than that byte's uses.
proof fn one_byte_left_out(fragments: Fragments, samples: [[u8]], left_out: u8) {
  require every byte: u8 {
    byte == left_out or uses(samples, byte) == 0 or fragments.has([byte])
  }

  decreases samples.size
  claim packed_total(fragments, samples)
    <= samples.sum(sample => sample.size) + uses(samples, left_out)

  if samples.size > 0 {
    sample = samples[0]
    prove every byte: u8 {
      uses(samples, byte) == sample.count(each => each == byte) + uses(samples[1..], byte)
    }

    one_byte_left_out(fragments, samples[1..], left_out)
    format.only_bytes_without_a_code_grow(fragments, sample)
    prove every byte in sample { sample.count(each => each == byte) > 0 }
  }
}
