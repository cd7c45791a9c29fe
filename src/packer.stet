// Finds the shortest encoding of a string.
//
// Taking the longest fragment at each position isn't always best, so the packer plans from the end
// of the string to its start. At each position it tries every fragment that starts there, followed
// by the best encoding of the rest, which it already knows.

part proofs/packer

import ./format {
  Fragments, FragmentSize, best_code, covered, encoding, escape, fits, max_fragment_size,
}
import ./matcher { Matcher, at_end, is_longest }

// A *rank* is one number that orders the ways to encode a string, with the best lowest. It goes by
// the packed size, then by the longest first fragment, and then by the lowest first code, which is
// the rank's low byte. Each packed byte adds this much.
const rank_per_byte = max_fragment_size * 256

// Strings up to this size are planned on the stack.
const short_size = 128

// One code, with the bytes of the string that it covers and what it adds to the rank of the rest.
type Move { size: FragmentSize, rank: u16 }

fn Move.new(code: u8, size: FragmentSize) -> Move {
  price = if code == escape { 2 } else { 1 }
  Move { size, rank: u16(price * rank_per_byte + (max_fragment_size - Int(size)) * 256 + code) }
}

// The moves that are open in one state. Few states have more than four, so `first_four` is padded
// with escapes, and trying them takes no branch that depends on the string.
type Moves { first_four: [Move; 4], extra: List<Move> }

// Each fragment's lowest code.
type Codes { fragments: ProofOnly<Fragments>, by_text: Map<List<u8>, u8> }
  claim are_lowest_codes(@fragments, @by_text, @fragments.size)

fn Codes.new(fragments: Fragments) -> Codes {
  claim result.fragments == fragments

  var by_text = Map<List<u8>, u8>()
  for code, fragment in fragments {
    if not by_text.has(fragment) { by_text[fragment] = u8(code) }
  }

  Codes { fragments: proof_only(fragments), by_text }
}

fn Moves.new(tail: [u8], codes: Codes) -> Moves {
  claim result.are_open(codes.fragments, tail)
  claim result.miss_none(codes.fragments, tail, max_fragment_size + 1)

  var moves = Moves { first_four: [Move(escape, 1); 4], extra: [] }, count: Size = 1
  for size in 1..min(tail.size, max_fragment_size) + 1 {
    invariant moves.miss_none(codes.fragments, tail, size)
    invariant 1 <= count <= 4
      and every slot in count..4 { moves.first_four[slot] == Move(escape, 1) }

    code = codes.by_text.get(tail[..size]) else continue
    move = Move(code, u8(size))
    if size == 1 {
      moves.first_four[0] = move  // This always beats the escape.
    } else if count < 4 {
      moves.first_four[count] = move
      count += 1
    } else {
      moves.extra.push(move)
    }
  }

  moves
}

// `moves` goes by state, and `sizes` has the number of bytes that each code covers.
pub type Packer {
  pub readonly fragments: ProofOnly<Fragments>,
  matcher: Matcher,
  moves: List<Moves>,
  sizes: [FragmentSize; 256],
}
  claim every fragment in @fragments { @matcher.tails.has(fragment) }
  claim every code, size in @sizes { size == covered(@fragments, u8(code)) }
  claim @moves.size == @matcher.tails.size
  claim every state, tail in @matcher.tails {
    @moves[state].are_open(@fragments, tail)
      and @moves[state].miss_none(@fragments, tail, max_fragment_size + 1)
  }

pub fn Packer.new(fragments: Fragments) -> Packer {
  claim result.fragments == fragments

  var sizes: [FragmentSize; 256] = [1; 256]
  for code, fragment in fragments { sizes[code] = u8(fragment.size) }

  matcher = Matcher(fragments)
  codes = Codes(fragments)
  moves = matcher.tails.map(tail => Moves(tail, codes))
  Packer { fragments: proof_only(fragments), matcher, moves, sizes }
}

// Appends the packed string to `out`. It reserves the packed size first, so a new list has no more
// room than it needs.
pub fn Packer.pack_into(self, text: [u8], edit out: List<u8>) {
  claim out == old out + encoding(@fragments, text)

  if text.size <= short_size {
    var plan = [u8(0); short_size]
    packed_size = @make_plan(text, edit plan[..text.size])
    out.reserve(packed_size)
    @follow_plan(text, plan[..text.size], edit out)
  } else {
    var plan = List.filled(text.size, u8(0))
    packed_size = @make_plan(text, edit plan)
    out.reserve(packed_size)
    @follow_plan(text, plan, edit out)
  }
}

// Sets `plan[at]` to the code that the best encoding of `text[at..]` begins with, and returns the
// whole text's packed size.
fn Packer.make_plan(self, text: [u8], edit plan: [u8]) -> Int {
  require plan.size == text.size
  claim is_plan(@fragments, text, plan, 0)
  claim result == encoding(@fragments, text).size

  // The packed size of the rest of the text from each of the next 16 positions, as a rank.
  var ahead = [0; max_fragment_size], state = at_end
  for at in reverse 0..text.size {
    // The automaton is in step with the text.
    invariant is_longest(@matcher.tails, state, text[at..])

    // The rest of the text is planned, and `ahead` has the sizes that a move from here can reach.
    invariant is_plan(@fragments, text, plan, at) and looks_ahead(@fragments, text, ahead, at)
    invariant every rank in ahead { 0 <= rank <= 2 * rank_per_byte * (text.size - at) }

    state = @matcher.step_back(state, text, at)
    best = @moves[state].best_rank(ahead, at)
    proof lowest_rank_is_best(self, text, at, state, ahead, best)
    plan[at] = u8(best % 256)
    ahead[at % max_fragment_size] = best - best % rank_per_byte
  }

  ahead[0] / rank_per_byte
}

inline fn Moves.best_rank(self, ahead: [Int; max_fragment_size], at: Size) -> Int {
  claim @has_lowest(ahead, at, result, @extra.size)

  var best = @first_four[0].rank_at(ahead, at)
  for slot in 1..4 { best = min(best, @first_four[slot].rank_at(ahead, at)) }
  for move in @extra { best = min(best, move.rank_at(ahead, at)) }
  best
}

inline fn Move.rank_at(self, ahead: [Int; max_fragment_size], at: Size) -> Int {
  ahead[(at + @size) % max_fragment_size] + @rank
}

fn Packer.follow_plan(self, text: [u8], plan: [u8], edit out: List<u8>) {
  require plan.size == text.size
  proved require is_plan(@fragments, text, plan, 0)
  claim out == old out + encoding(@fragments, text)

  var at: Size = 0
  while at < text.size {
    invariant out + encoding(@fragments, text[at..]) == old out + encoding(@fragments, text)

    code = plan[at]
    out.push(code)
    if code == escape { out.push(text[at]) }
    at += @sizes[code]
  }
}
