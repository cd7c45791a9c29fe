// Finds the fragments that start at each position of a string, with one lookup for each byte.
//
// This is an Aho-Corasick automaton that reads backward, as the packer does. Its states are the
// fragments' *tails*: each fragment without its first 0, 1, 2 or more bytes. At each position, the
// state is the longest tail that starts there. So a fragment starts there exactly when that tail
// starts with it.

import ./format { Fragments }

// There are at most 16 tails for each fragment, and the empty one.
pub type State = u16

// The state at the end of a string, which is the empty tail.
pub const at_end: State = 0

// A state for each byte.
type Row = [State; 256]

pub type Matcher { pub readonly tails: List<List<u8>>, rows: List<Row> }

pub fn Matcher.new(fragments: Fragments) -> Matcher {
  tails = Tails(fragments)
  longer = tails.one_byte_longer()
  Matcher { rows: tails.texts.map(text => tails.row_for(text, longer)), tails: tails.texts }
}

// Given the state at one position, returns the state at the one before it, which holds `byte`.
pub inline fn Matcher.step_back(self, state: State, byte: u8) -> State { @rows[state][byte] }

// Each distinct tail, by its state and by its text.
type Tails { texts: List<List<u8>>, states: Map<List<u8>, State> }

fn Tails.new(fragments: Fragments) -> Tails {
  var tails = Tails { texts: [], states: Map() }
  tails.add([])
  for fragment in fragments {
    for start in reverse 0..fragment.size { tails.add(fragment[start..]) }
  }

  tails
}

fn Tails.add(edit self, text: [u8]) {
  if @states.has(text) { return }
  @states[copy text] = State(@texts.size)
  @texts.push(copy text)
}

// For each tail and byte, the tail that is that byte followed by it, or `at_end` if there's none.
fn Tails.one_byte_longer(self) -> List<Row> {
  var longer = List.filled(@texts.size, [at_end; 256])
  for state, text in @texts {
    if text.is_empty() { continue }
    shorter = @states.get(text[1..]) else panic("a tail's tails are tails too")
    longer[shorter][text[0]] = State(state)
  }

  longer
}

// For each byte, the longest tail that starts with that byte and goes on as `text` does.
fn Tails.row_for(self, text: [u8], longer: [Row]) -> Row {
  var row = [at_end; 256]
  for size in 0..text.size + 1 {
    state = @states.get(text[..size]) else continue
    found = longer[state]
    for byte in 0..256 {
      row[byte] = if found[byte] == at_end { row[byte] } else { found[byte] }
    }
  }

  row
}
