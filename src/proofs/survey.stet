// Why a survey's indexes and totals stay in range.

part of survey

spec fn is_token_of(fragments: Fragments, token: Int) -> Bool {
  token < fragments.size or token >= literal
}

// Whether only real tokens were counted, and none more than `most` times.
spec fn are_token_uses(token_uses: [Total; token_count], fragments: Fragments, most: Int) -> Bool {
  every token, count in token_uses {
    0 <= count <= most and (count == 0 or is_token_of(fragments, token))
  }
}

spec fn are_pairs(pairs: [Pair], fragments: Fragments, most: Int) -> Bool {
  every pair in pairs {
    0 <= pair.uses <= most
      and is_token_of(fragments, pair.first)
      and is_token_of(fragments, pair.second)
  }
}

// Whether each slot is empty or leads to a pair, and there are no more pairs than full slots.
spec fn are_slots(slots: [u32], pair_count: Int) -> Bool {
  slots.size == token_count * token_count
    and slots.count(slot => slot > 0) == pair_count
    and every slot in slots { slot <= pair_count }
}
