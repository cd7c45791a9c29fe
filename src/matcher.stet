// Finds the fragments that start at each position of a string, with one lookup for each byte.
//
// This is an Aho-Corasick automaton that reads backward, as the packer does. Its states are the
// fragments' *tails*: each fragment without its first 0, 1, 2 or more bytes. At each position, the
// state is the longest tail that starts there. So a fragment starts there exactly when that tail
// starts with it.

import ./format { Fragments, max_fragment_size }

// There are at most 16 tails for each fragment, and the empty one.
pub type State = u16

// The state at the end of a string, which is the empty tail.
pub const at_end: State = 0

// A state for each byte.
type Row = [State; 256]

pub type Matcher { pub readonly tails: List<List<u8>>, rows: List<Row> }
  claim @rows.size == @tails.size and has_all_tails(@tails)
  claim every state, row in @rows { is_row_for(@tails, row, @tails[state]) }

pub fn Matcher.new(fragments: Fragments) -> Matcher {
  claim every fragment in fragments { result.tails.has(fragment) }

  tails = Tails(fragments)
  longer = tails.one_byte_longer()
  Matcher { rows: tails.texts.map(text => tails.row_for(text, longer)), tails: tails.texts }
}

// Given the state at `at + 1`, returns the state at `at`.
pub inline fn Matcher.step_back(self, state: State, text: [u8], at: Size) -> State {
  require at < text.size
  proved require at < text.size and is_longest(@tails, state, text[at + 1..])
  claim is_longest(@tails, result, text[at..])

  @rows[state][text[at]]
}

// Each distinct tail, by its state and by its text.
type Tails { texts: List<List<u8>>, states: Map<List<u8>, State> }
  claim has_all_tails(@texts) and @texts.size <= 1 << 16
  claim every state, text in @texts { @states.get(text) is some(found) and found == state }
  claim every text, state in @states { state < @texts.size and @texts[state] == text }

fn Tails.new(fragments: Fragments) -> Tails {
  claim every fragment in fragments { result.texts.has(fragment) }

  var tails = Tails { texts: [[]], states: Map.of_pairs([(List<u8>(), at_end)]) }
  for code, fragment in fragments {
    invariant tails.texts.size <= 1 + code * max_fragment_size

    for start in reverse 0..fragment.size {
      // Shorter tails go in first, so each one's own tail is there already.
      invariant tails.texts.has(fragment[start..])

      tails.add(fragment[start..])
    }
  }

  tails
}

fn Tails.add(edit self, text: [u8]) {
  proved require text.size > 0 and @texts.has(text[1..]) and @texts.size < 1 << 16
  claim @texts.has(text) and (@texts == old @texts or @texts == old @texts + [text])

  if @states.has(text) { return }
  @states[copy text] = State(@texts.size)
  @texts.push(copy text)
}

// For each tail and byte, the tail that is that byte followed by it, or `at_end` if there's none.
fn Tails.one_byte_longer(self) -> List<Row> {
  claim lists_longer(@texts, result, @texts.size)

  var longer = List.filled(@texts.size, [at_end; 256])
  for state, text in @texts {
    if text.is_empty() { continue }
    shorter = @states.get(text[1..]) else never
    longer[shorter][text[0]] = State(state)
  }

  longer
}

// For each byte, the longest tail that starts with that byte and goes on as `text` does.
fn Tails.row_for(self, text: [u8], longer: [Row]) -> Row {
  proved require lists_longer(@texts, longer, @texts.size)
  claim is_row_for(@texts, result, text)

  var row = [at_end; 256]
  for size in 0..text.size + 1 {
    invariant every byte in 0..256 { is_longest(@texts, row[byte], ([u8(byte)] + text)[..size]) }

    state = @states.get(text[..size]) else continue
    row = overlaid(row, longer[state])
  }

  row
}

inline fn overlaid(below: Row, above: Row) -> Row {
  claim every byte in 0..256 {
    result[byte] == if above[byte] == at_end { below[byte] } else { above[byte] }
  }

  var row = below
  for byte in 0..256 {
    row[byte] = if above[byte] == at_end { below[byte] } else { above[byte] }
  }

  row
}

// The rest of this file is only for the proofs.

// Whether this state's tail is the longest that the text starts with.
pub spec fn is_longest(tails: [List<u8>], state: Int, text: [u8]) -> Bool {
  0 <= state < tails.size and text.starts_with(tails[state]) and every tail in tails {
    if text.starts_with(tail) { tail.size <= tails[state].size }
  }
}

// The empty tail comes first, and a tail without its first byte is a tail too.
spec fn has_all_tails(tails: [List<u8>]) -> Bool {
  tails.size > 0 and tails[0].size == 0 and every tail in tails {
    if tail.size > 0 { tails.has(tail[1..]) }
  }
}

spec fn is_row_for(tails: [List<u8>], row: Row, text: [u8]) -> Bool {
  every byte in 0..256 { is_longest(tails, row[byte], [u8(byte)] + text) }
}

// Whether `longer` has only right entries, and has one for each of the first `count` tails.
spec fn lists_longer(tails: [List<u8>], longer: [Row], count: Int) -> Bool {
  longer.size == tails.size
    and count <= tails.size
    and (every state, row in longer {
      every byte, found in row {
        found == at_end or (found < tails.size and tails[found] == [u8(byte)] + tails[state])
      }
    })
    and every done in 0..count {
      every state, shorter in tails {
        if tails[done].size > 0 and tails[done][1..] == shorter {
          longer[state][tails[done][0]] != at_end
        }
      }
    }
}
