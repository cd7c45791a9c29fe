// Works out a better table from how the samples pack with the last one.
//
// A survey packs the samples, and counts how often each token is used and which token follows it.
// The fragments then compete for the next table with the escaped bytes and with neighbors joined
// into one, by how many bytes each would save.

part proofs/survey

import ./bounds { packed_total }
import ./candidates { Candidate, keep_best }
import ./format { Fragment, Fragments, escape, is_packed, max_fragment_size, max_fragments }
import ./limits { Total, max_list_size, max_total }
import ./packer { Packer }

// A pair that was seen only once says nothing about other strings.
const min_pair_count = 2

// A *token* is a fragment's code, or `literal + byte` for a byte that was escaped.
const literal = 256
const token_count = 512

type Token = Int where 0 <= it < token_count

// What happened when the samples were packed with one table.
pub type Survey {
  pub readonly fragments: Fragments,
  packer: Packer,
  pub readonly packed_size: Total = 0,
  token_uses: [Total; token_count] = [0; token_count],
  pairs: List<Pair> = [],

  // Each pair's position in `pairs` plus 1, or 0 if it's unseen, by `first * token_count + second`.
  // Keeping the totals themselves here would make it four times as large, and learning slower.
  pair_slots: List<u32>,
}
  claim @packer.fragments == @fragments and 0 <= @packed_size <= max_total
  claim are_token_uses(@token_uses, @fragments, @packed_size)
  claim are_pairs(@pairs, @fragments, @packed_size) and are_slots(@pair_slots, @pairs.size)

type Pair { first: Token, second: Token, uses: Total }

pub fn Survey.new(take fragments: Fragments, samples: [[u8]]) -> Survey {
  claim never panics
  claim result.packed_size == packed_total(result.fragments, samples)

  pair_slots = List.filled(token_count * token_count, u32(0))
  var survey = Survey { packer: Packer(fragments), fragments, pair_slots }, packed = List<u8>()
  for at, sample in samples {
    invariant survey.packed_size <= at * max_list_size

    packed.clear()
    survey.packer.pack_into(sample, edit packed)
    proof format.encoding_unpacks(survey.fragments, sample)
    survey.count(packed)
  }

  survey
}

fn Survey.count(edit self, packed: [u8]) {
  proved require is_packed(@fragments, packed) and @packed_size + packed.size <= max_total
  claim never panics
  claim @fragments == old @fragments and @packed_size == old @packed_size + packed.size

  @packed_size += packed.size
  var at: Size = 0, previous: Token? = none
  while at < packed.size {
    invariant at <= packed.size and is_packed(@fragments, packed[at..])
    invariant if previous is some(first) { is_token_of(@fragments, first) }
    invariant are_token_uses(@token_uses, @fragments, old @packed_size + at)
    invariant are_pairs(@pairs, @fragments, old @packed_size + at)

    token: Token = if packed[at] == escape { literal + Int(packed[at + 1]) } else { packed[at] }
    at += price(token)
    @token_uses[token] += 1
    if previous is some(first) {
      edit slot = @pair_slots[first * token_count + token]
      if slot == 0 {
        @pairs.push(Pair { first, second: token, uses: 1 })
        slot = u32(@pairs.size)
      } else {
        @pairs[slot - 1].uses += 1
      }
    }

    previous = token
  }
}

// The number of packed bytes that a token takes.
fn price(token: Token) -> Int {
  if token >= literal { 2 } else { 1 }
}

fn Survey.bytes_of(self, token: Token) -> List<u8> {
  proved require is_token_of(@fragments, token)

  if token >= literal { [u8(token - literal)] } else { @fragments[token] }
}

// The fragments that should save most, of which at most `max_joins` are newly joined.
pub fn Survey.next_table(self, max_joins: Size) -> Fragments {
  var candidates = if max_joins > 0 { @joins() } else { List<Candidate>() }
  keep_best(edit candidates, max_joins)
  candidates.append(@long_fragments())
  candidates.append(@single_bytes())
  keep_best(edit candidates, max_fragments)
  candidates.map(candidate => candidate.fragment)
}

// None of these is in the table yet, or the packer would have used it in place of the pair.
fn Survey.joins(self) -> List<Candidate> {
  claim never panics
  claim every candidate in result { candidate.saving >= 0 }

  var savings = Map<Fragment, Total>()
  for at, pair in @pairs {
    invariant every _, saving in savings { 0 <= saving <= at * 3 * max_total }

    if pair.uses < min_pair_count { continue }
    joined = @bytes_of(pair.first) + @bytes_of(pair.second)
    if joined.size > max_fragment_size { continue }
    saved_each = price(pair.first) + price(pair.second) - 1
    savings.get_or_insert(joined, 0) += pair.uses * saved_each
  }

  savings.map((fragment, saving) => Candidate { fragment, saving })
}

// The table's fragments of two or more bytes, apart from those that were never used.
fn Survey.long_fragments(self) -> List<Candidate> {
  claim never panics
  claim every candidate in result { candidate.saving > -2 * max_total }

  var candidates = List<Candidate>()
  for code, fragment in @fragments {
    count = @token_uses[code]
    if fragment.size > 1 and count > 0 {
      candidates.push(Candidate { fragment, saving: count * (@size_without(fragment) - 1) })
    }
  }

  candidates
}

// How many packed bytes a fragment would take if it had to be spelled with the others.
fn Survey.size_without(self, fragment: Fragment) -> Int {
  claim 0 <= result <= 2 * fragment.size

  var least = 2 * fragment.size, packed = List<u8>()
  for cut in 1..fragment.size {
    packed.clear()
    @packer.pack_into(fragment[..cut], edit packed)
    @packer.pack_into(fragment[cut..], edit packed)
    least = min(least, packed.size)
  }

  least
}

// Every byte that's in the samples. A code for one saves an escape each time that it stands alone.
// One that never does still fills spare room, since it may stand alone in other strings.
fn Survey.single_bytes(self) -> List<Candidate> {
  claim never panics
  claim every candidate in result { candidate.saving >= 0 }

  var savings = Map<u8, Total>()
  for token, count in @token_uses {
    invariant every _, saving in savings { 0 <= saving <= token * max_total }

    if count == 0 { continue }
    bytes = @bytes_of(token)
    for at, byte in bytes {
      invariant every _, saving in savings { 0 <= saving <= (token + min(at, 1)) * max_total }

      savings.get_or_insert(byte, 0) += if bytes.size == 1 { count } else { 0 }
    }
  }

  savings.map((byte, saving) => Candidate { fragment: [byte], saving })
}
