// Why learning's indexes and totals stay in range, and why its samples hardly grow.

part of learner

spec fn is_piece_of(fragments: Fragments, piece: Int) -> Bool {
  piece < fragments.size or piece >= literal
}

// Whether only real pieces were counted, and none more than `most` times.
spec fn are_piece_uses(piece_uses: [Total; piece_count], fragments: Fragments, most: Int) -> Bool {
  every piece, count in piece_uses {
    0 <= count <= most and (count == 0 or is_piece_of(fragments, piece))
  }
}

spec fn are_pairs(pairs: [Pair], fragments: Fragments, most: Int) -> Bool {
  every pair in pairs {
    0 <= pair.uses <= most
      and is_piece_of(fragments, pair.first)
      and is_piece_of(fragments, pair.second)
  }
}

// Whether each slot is empty or leads to a pair, and there are no more pairs than full slots.
spec fn are_slots(slots: [u32], pair_count: Int) -> Bool {
  slots.size == piece_count * piece_count
    and slots.count(slot => slot > 0) == pair_count
    and every slot in slots { slot <= pair_count }
}

// If only one of the samples' bytes has no code, they grow by no more than that byte's uses.
proof fn one_byte_left_out(fragments: Fragments, samples: [[u8]], left_out: u8) {
  require every byte: u8 {
    byte == left_out or uses(samples, byte) == 0 or fragments.has([byte])
  }

  decreases samples.size
  claim packed_total(fragments, samples)
    <= samples.sum(sample => sample.size) + uses(samples, left_out)

  if samples.size > 0 {
    sample = samples[0]
    prove every byte: u8 {
      uses(samples, byte) == sample.count(each => each == byte) + uses(samples[1..], byte)
    }

    prove every byte: u8 { uses(samples[1..], byte) >= 0 }
    one_byte_left_out(fragments, samples[1..], left_out)
    format.only_bytes_without_a_code_grow(fragments, sample)
    prove every byte in sample { sample.count(each => each == byte) > 0 }
  }
}
