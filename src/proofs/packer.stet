// Why the packer's ranks pick the encoding that format.stet defines.

part of packer

// Whether `codes` has the first `count` fragments, each with its lowest code, and nothing else.
spec fn are_lowest_codes(fragments: Fragments, codes: Map<List<u8>, u8>, count: Int) -> Bool {
  count <= fragments.size
    and (every text, code in codes { code < count and fragments[code] == text })
    and every code in 0..count {
      codes.get(fragments[code]) is some(lowest) and lowest <= code
    }
}

// What a code adds to the rank of the rest.
spec fn own_rank(fragments: Fragments, code: u8) -> Int {
  price = if code == escape { 2 } else { 1 }
  price * rank_per_byte + (max_fragment_size - covered(fragments, code)) * 256 + code
}

spec fn Move.code(self) -> u8 { u8(@rank % 256) }

// Whether this is a real code's move, and any text that starts with `tail` can begin with it.
spec fn Move.is_open(self, fragments: Fragments, tail: [u8]) -> Bool {
  (@code() == escape or fits(fragments, tail, @code()))
    and @size == covered(fragments, @code())
    and @rank == own_rank(fragments, @code())
}

// Whether this move leaves the same rest as the code does, and is at least as good.
spec fn Move.stands_for(self, fragments: Fragments, code: u8) -> Bool {
  @size == covered(fragments, code) and @rank <= own_rank(fragments, code)
}

spec fn Moves.are_open(self, fragments: Fragments, tail: [u8]) -> Bool {
  (every move in @first_four { move.is_open(fragments, tail) })
    and every move in @extra { move.is_open(fragments, tail) }
}

// Whether there's a move for the escape, and for each fragment under `size` bytes that fits.
spec fn Moves.miss_none(self, fragments: Fragments, tail: [u8], size: Int) -> Bool {
  @first_four[0].stands_for(fragments, escape) and every code, fragment in fragments {
    if fragment.size < size and tail.starts_with(fragment) {
      (any move in @first_four { move.stands_for(fragments, u8(code)) })
        or any move in @extra { move.stands_for(fragments, u8(code)) }
    }
  }
}

spec fn Move.total(self, ahead: [Int; max_fragment_size], at: Int) -> Int {
  ahead[(at + @size).floor_mod(max_fragment_size)] + @rank
}

// Whether `rank` is the lowest total of the four moves and the first `count` extra ones.
spec fn Moves.has_lowest(
  self,
  ahead: [Int; max_fragment_size],
  at: Int,
  rank: Int,
  count: Int,
) -> Bool {
  count <= @extra.size
    and (every move in @first_four { rank <= move.total(ahead, at) })
    and (every done in 0..count { rank <= @extra[done].total(ahead, at) })
    and ((any move in @first_four { rank == move.total(ahead, at) })
      or any move in @extra { rank == move.total(ahead, at) })
}

// Whether the plan is right from `start` on.
spec fn is_plan(fragments: Fragments, text: [u8], plan: [u8], start: Int) -> Bool {
  0 <= start and plan.size == text.size and every at in start..text.size {
    plan[at] == best_code(fragments, text[at..], fragments.size)
  }
}

// Whether `ahead` has the packed size from `start`, and from each of the 15 positions after it.
spec fn looks_ahead(
  fragments: Fragments,
  text: [u8],
  ahead: [Int; max_fragment_size],
  start: Int,
) -> Bool {
  0 <= start and every at in start..min(start + max_fragment_size, text.size + 1) {
    ahead[at % max_fragment_size] == encoding(fragments, text[at..]).size * rank_per_byte
  }
}

// The rank of the best encoding that begins with this code.
spec fn rank_of(fragments: Fragments, text: [u8], code: u8) -> Int {
  require fits(fragments, text, code)

  encoding(fragments, text[covered(fragments, code)..]).size * rank_per_byte
    + own_rank(fragments, code)
}

proof fn rank_decides(fragments: Fragments, text: [u8], code: u8) {
  require text.size > 0, fits(fragments, text, code)
  require rank_of(fragments, text, code)
    <= rank_of(fragments, text, best_code(fragments, text, fragments.size))
  claim code == best_code(fragments, text, fragments.size)
  claim rank_of(fragments, text, code) % 256 == code
  claim rank_of(fragments, text, code) / rank_per_byte == encoding(fragments, text).size

  format.no_code_is_better(fragments, text, fragments.size, code)
}

proof fn lowest_rank_is_best(
  packer: Packer,
  text: [u8],
  at: Int,
  state: Int,
  ahead: [Int; max_fragment_size],
  rank: Int,
) {
  spec fragments = packer.fragments

  require 0 <= at < text.size, is_longest(packer.matcher.tails, state, text[at..])
  require looks_ahead(fragments, text, ahead, at + 1)
  require packer.moves[state].has_lowest(ahead, at, rank, packer.moves[state].extra.size)

  claim rank >= 0 and rank % 256 == best_code(fragments, text[at..], fragments.size)
  claim rank / rank_per_byte == encoding(fragments, text[at..]).size

  moves = packer.moves[state]
  tail = packer.matcher.tails[state]
  best = best_code(fragments, text[at..], fragments.size)
  prove best == escape or tail.starts_with(fragments[best])
  all = moves.first_four + moves.extra

  prove rank <= rank_of(fragments, text[at..], best)
  if all.first_where(move => move.total(ahead, at) == rank) is some(winner) {
    prove winner.is_open(fragments, tail)
    rank_decides(fragments, text[at..], winner.code())
  }
}
