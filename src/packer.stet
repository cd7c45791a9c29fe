// Finds the shortest encoding of a string.
//
// Taking the longest fragment at each position isn't always best, so the packer plans from the end
// of the string to its start. At each position it tries every fragment that starts there, followed
// by the best encoding of the rest, which it already knows.

import ./format { Fragments, FragmentSize, escape, max_fragment_size }
import ./matcher { Matcher, at_end }

// A *rank* is one number that orders the ways to encode a string, with the best lowest. It goes by
// the packed size, then by the longest first fragment, and then by the lowest first code, which is
// the rank's low byte. Each packed byte adds this much.
const rank_per_byte = max_fragment_size * 256

// Strings up to this size are planned on the stack.
const short_size = 128

// One code, with the bytes of the string that it covers and what it adds to the rank of the rest.
type Move { size: FragmentSize, rank: u16 }

fn Move.new(code: u8, size: FragmentSize) -> Move {
  price = if code == escape { 2 } else { 1 }
  Move { size, rank: u16(price * rank_per_byte + (max_fragment_size - Int(size)) * 256 + code) }
}

// The moves that are open in one state. Few states have more than four, so `common` is padded to
// that many with escapes, and trying them takes no branch that depends on the string.
type Moves { common: [Move; 4], rare: List<Move> }

// `codes` has each fragment's lowest code.
fn Moves.new(tail: [u8], codes: Map<List<u8>, u8>) -> Moves {
  var moves = Moves { common: [Move(escape, 1); 4], rare: [] }, count: Size = 1
  for size in 1..min(tail.size, max_fragment_size) + 1 {
    code = codes.get(tail[..size]) else continue
    move = Move(code, u8(size))
    if size == 1 {
      moves.common[0] = move  // This always beats the escape.
    } else if count < 4 {
      moves.common[count] = move
      count += 1
    } else {
      moves.rare.push(move)
    }
  }

  moves
}

// `moves` goes by state, and `sizes` has the number of bytes that each code covers.
pub type Packer { matcher: Matcher, moves: List<Moves>, sizes: [FragmentSize; 256] }

pub fn Packer.new(fragments: Fragments) -> Packer {
  var codes = Map<List<u8>, u8>(), sizes: [FragmentSize; 256] = [1; 256]
  for code, fragment in fragments {
    if not codes.has(fragment) { codes[fragment] = u8(code) }
    sizes[code] = u8(fragment.size)
  }

  matcher = Matcher(fragments)
  Packer { moves: matcher.tails.map(tail => Moves(tail, codes)), matcher, sizes }
}

// Appends the packed string to `out`.
pub fn Packer.pack_into(self, text: [u8], edit out: List<u8>) {
  if text.size <= short_size {
    var plan = [u8(0); short_size]
    @make_plan(text, edit plan[..text.size])
    @follow_plan(text, plan[..text.size], edit out)
  } else {
    var plan = List.filled(text.size, u8(0))
    @make_plan(text, edit plan)
    @follow_plan(text, plan, edit out)
  }
}

// Sets `plan[at]` to the code that the best encoding of `text[at..]` begins with.
fn Packer.make_plan(self, text: [u8], edit plan: [u8]) {
  require plan.size == text.size

  // The packed size of the rest of the text from each of the next 16 positions, as a rank.
  var ahead = [0; max_fragment_size], state = at_end
  for at in reverse 0..text.size {
    state = @matcher.step_back(state, text, at)
    best = @moves[state].best_rank(ahead, at)
    plan[at] = u8(best % 256)
    ahead[at % max_fragment_size] = best - best % rank_per_byte
  }
}

inline fn Moves.best_rank(self, ahead: [Int; max_fragment_size], at: Size) -> Int {
  var best = @common[0].rank_at(ahead, at)
  for slot in 1..4 { best = min(best, @common[slot].rank_at(ahead, at)) }
  for move in @rare { best = min(best, move.rank_at(ahead, at)) }
  best
}

inline fn Move.rank_at(self, ahead: [Int; max_fragment_size], at: Size) -> Int {
  ahead[(at + @size) % max_fragment_size] + @rank
}

fn Packer.follow_plan(self, text: [u8], plan: [u8], edit out: List<u8>) {
  require plan.size == text.size

  var at: Size = 0
  while at < text.size {
    code = plan[at]
    out.push(code)
    if code == escape { out.push(text[at]) }
    at += @sizes[code]
  }
}
