// Why learning's indexes and totals stay in range.

part of learner

spec fn is_piece_of(fragments: Fragments, piece: Int) -> Bool {
  piece < fragments.size or piece >= literal
}

// Whether only real pieces were counted, and none more than `most` times.
spec fn are_piece_uses(piece_uses: [Total; piece_count], fragments: Fragments, most: Int) -> Bool {
  every piece, count in piece_uses {
    0 <= count <= most and (count == 0 or is_piece_of(fragments, piece))
  }
}

spec fn are_pairs(pairs: [Pair], fragments: Fragments, most: Int) -> Bool {
  every pair in pairs {
    0 <= pair.uses <= most
      and is_piece_of(fragments, pair.first)
      and is_piece_of(fragments, pair.second)
  }
}

// Whether each slot is empty or leads to a pair, and there are no more pairs than full slots.
spec fn are_slots(slots: [u32], pair_count: Int) -> Bool {
  slots.size == piece_count * piece_count
    and slots.count(slot => slot > 0) == pair_count
    and every slot in slots { slot <= pair_count }
}
