// Grows a table from sample strings.
//
// Each round packs the samples with the table so far, and counts how often each piece is used and
// which piece follows it. The fragments then compete for the next table with the escaped bytes and
// with neighbors joined into one, by how many bytes each would save.
//
// If the samples come from a fixed list, a table of the values themselves, whole or cut up, can
// beat every round.

part proofs/learner

import sorted
import ./bounds { is_within_growth_bound, packed_total, uses }
import ./common
import ./format {
  Fragment, Fragments, encoding, escape, is_packed, max_fragment_size, max_fragments,
}
import ./limits { Total, max_list_size, max_total }
import ./packer { Packer }
import ./repeats
import ./sampler

const rounds = 32

// Joins that overlap, such as "th" and "he", both count the same bytes as saved, so letting them
// all in would push out better fragments. The first round admits this many, and each later one
// fewer, so that the table settles.
const first_round_joins = 64

// A pair that was seen only once says nothing about other strings.
const min_pair_count = 2

// A *piece* is a fragment's code, or `literal + byte` for a byte that was escaped.
const literal = 256
const piece_count = 512

type Piece = Int where 0 <= it < piece_count

pub fn learn(samples: [[u8]]) -> Fragments {
  claim never panics
  claim bounds.are_kept(result, samples)

  (grown, grown_size) = grow(samples)
  or_fixed_list(grown, grown_size, samples)
}

// Like `learn`, and with the same promises, but the rounds only read some of the strings.
pub fn learn_for_column(strings: [[u8]]) -> Fragments {
  claim never panics
  claim bounds.are_kept(result, strings)

  (sampled, _) = grow(sampler.draw(strings))
  var best: Fragments = sampled + spare_bytes(sampled, strings), best_size = measure(best, strings)

  // The samples may have missed bytes that then cost more in escapes than the fragments save.
  if best_size > sampler.total_size(strings) {
    bytes = commonest_bytes(strings)
    bytes_size = measure(bytes, strings)
    if bytes_size < best_size { (best, best_size) = (bytes, bytes_size) }
  }

  or_fixed_list(best, best_size, strings)
}

// Returns the table that was grown, unless a table of a fixed list is sure to beat it.
fn or_fixed_list(take grown: Fragments, grown_size: Total, samples: [[u8]]) -> Fragments {
  proved require grown_size == packed_total(grown, samples)
  proved require is_within_growth_bound(grown_size, samples)
  claim never panics
  claim packed_total(result, samples) <= grown_size
  claim bounds.are_kept(result, samples)

  // A list's table isn't measured, since its index can take a third as long as all the rounds.
  var best = grown, max_size = grown_size
  if repeats.fixed_list(samples) is some(list) and list.max_packed_size < max_size {
    best = list.fragments + spare_bytes(list.fragments, samples)
    max_size = list.max_packed_size
    proof repeats.covered_samples_keep_the_promise(best, samples)
  }

  if common.pieces_to_beat(samples, max_size) is some(pieces) {
    spec times = pieces.times
    best = pieces.fragments + spare_bytes(pieces.fragments, samples)
    proof common.covered_samples_keep_the_promise(best, samples, times)
  }

  best
}

// As many of the samples' other bytes as the table has room for, with the commonest first.
fn spare_bytes(fragments: Fragments, samples: [[u8]]) -> List<Fragment> {
  claim never panics
  claim fragments.size + result.size <= max_fragments

  var candidates = List<Candidate>()
  for byte, count in byte_counts(samples) {
    fragment: Fragment = [u8(byte)]
    if count > 0 and not fragments.has(fragment) {
      candidates.push(Candidate { fragment, saving: count })
    }
  }

  keep_best(edit candidates, max_fragments - fragments.size)
  candidates.map(candidate => candidate.fragment)
}

// Runs the rounds, and returns a table and the samples' packed size with it. Savings are estimates,
// so a round can make the table worse. Only measured tables are returned.
fn grow(samples: [[u8]]) -> (Fragments, Total) {
  claim never panics
  claim result.1 == packed_total(result.0, samples)
  claim is_within_growth_bound(packed_total(result.0, samples), samples)

  var best = commonest_bytes(samples), best_size = measure(best, samples), tidied = best
  var survey = Survey([], samples)
  for round in 0..rounds {
    // The best table's size was measured, and it's no worse than the single bytes that it replaced.
    invariant best_size == packed_total(best, samples)
    invariant is_within_growth_bound(packed_total(best, samples), samples)

    next = survey.next_table(joins_in(round))
    if next == survey.fragments { break }
    survey = Survey(next, samples)
    if survey.packed_size <= best_size {
      (best, best_size, tidied) = (survey.fragments, survey.packed_size, survey.next_table(0))
    }
  }

  // The best round's table may have fragments that it never used, and lack bytes that it escaped.
  tidied_size = if tidied == best { best_size } else { measure(tidied, samples) }
  if tidied_size <= best_size { (tidied, tidied_size) } else { (best, best_size) }
}

fn joins_in(round: Int) -> Size {
  require 0 <= round < rounds

  first_round_joins * (rounds - round) / rounds
}

// The table to beat. It has each of the samples' bytes, or all but the rarest if there are 256.
fn commonest_bytes(samples: [[u8]]) -> Fragments {
  claim never panics
  claim is_within_growth_bound(packed_total(result, samples), samples)

  counts = byte_counts(samples)
  rarest = counts.find_min_by(count => count) else never
  var fragments = List<Fragment>()
  for byte, count in counts {
    // Leaving one byte out is what makes the rest fit.
    invariant fragments.size <= if byte > rarest { byte - 1 } else { byte }

    if count > 0 and byte != rarest { fragments.push([u8(byte)]) }
  }

  proof one_byte_left_out(fragments, samples, u8(rarest))
  fragments
}

fn byte_counts(samples: [[u8]]) -> [Total; 256] {
  claim never panics
  claim every byte, count in result { count == uses(samples, u8(byte)) }

  var counts = [Total(0); 256]
  for done, sample in samples {
    invariant every byte, count in counts { count == uses(samples[..done], u8(byte)) }
    invariant every count in counts { 0 <= count <= done * max_list_size }

    for at, next in sample {
      invariant every byte, count in counts {
        count == uses(samples[..done], u8(byte)) + sample[..at].count(each => each == u8(byte))
      }

      invariant every count in counts { 0 <= count <= done * max_list_size + at }

      counts[next] += 1
    }
  }

  counts
}

// The total size of the samples when they're packed with this table.
fn measure(fragments: Fragments, samples: [[u8]]) -> Total {
  claim never panics
  claim result == packed_total(fragments, samples)

  packer = Packer(fragments)
  var total: Total = 0, packed = List<u8>()
  for sample in samples {
    packed.clear()
    packer.pack_into(sample, edit packed)
    total += packed.size
  }

  total
}

type Candidate { fragment: Fragment, saving: Total }

// Keeps the `count` that save most, in order. Most are dropped, so only the rest are sorted.
fn keep_best(edit candidates: List<Candidate>, count: Size) {
  if count < candidates.size { sorted.select_nth(edit candidates, count, is_better) }
  candidates.truncate(count)
  candidates.sort_with(is_better)
}

// Ties go by the bytes, so the samples' order doesn't matter.
fn is_better(one: Candidate, other: Candidate) -> Bool {
  if one.saving == other.saving { one.fragment < other.fragment } else { one.saving > other.saving }
}

// What happened when the samples were packed with one table.
type Survey {
  fragments: Fragments,
  packer: Packer,
  packed_size: Total = 0,
  piece_uses: [Total; piece_count] = [0; piece_count],
  pairs: List<Pair> = [],

  // Each pair's position in `pairs` plus 1, or 0 if it's unseen, by `first * piece_count + second`.
  // Keeping the totals themselves here would make it four times as large, and learning slower.
  pair_slots: List<u32>,
}
  claim @packer.fragments == @fragments and 0 <= @packed_size <= max_total
  claim are_piece_uses(@piece_uses, @fragments, @packed_size)
  claim are_pairs(@pairs, @fragments, @packed_size) and are_slots(@pair_slots, @pairs.size)

type Pair { first: Piece, second: Piece, uses: Total }

fn Survey.new(take fragments: Fragments, samples: [[u8]]) -> Survey {
  claim never panics
  claim result.packed_size == packed_total(result.fragments, samples)

  pair_slots = List.filled(piece_count * piece_count, u32(0))
  var survey = Survey { packer: Packer(fragments), fragments, pair_slots }, packed = List<u8>()
  for at, sample in samples {
    invariant survey.packed_size <= at * max_list_size

    packed.clear()
    survey.packer.pack_into(sample, edit packed)
    proof format.encoding_unpacks(survey.fragments, sample)
    survey.count(packed)
  }

  survey
}

fn Survey.count(edit self, packed: [u8]) {
  proved require is_packed(@fragments, packed) and @packed_size + packed.size <= max_total
  claim never panics
  claim @fragments == old @fragments and @packed_size == old @packed_size + packed.size

  @packed_size += packed.size
  var at: Size = 0, previous: Piece? = none
  while at < packed.size {
    invariant at <= packed.size and is_packed(@fragments, packed[at..])
    invariant if previous is some(first) { is_piece_of(@fragments, first) }
    invariant are_piece_uses(@piece_uses, @fragments, old @packed_size + at)
    invariant are_pairs(@pairs, @fragments, old @packed_size + at)

    piece: Piece = if packed[at] == escape { literal + Int(packed[at + 1]) } else { packed[at] }
    at += price(piece)
    @piece_uses[piece] += 1
    if previous is some(first) {
      edit slot = @pair_slots[first * piece_count + piece]
      if slot == 0 {
        @pairs.push(Pair { first, second: piece, uses: 1 })
        slot = u32(@pairs.size)
      } else {
        @pairs[slot - 1].uses += 1
      }
    }

    previous = piece
  }
}

// The number of packed bytes that a piece takes.
fn price(piece: Piece) -> Int {
  if piece >= literal { 2 } else { 1 }
}

fn Survey.bytes_of(self, piece: Piece) -> List<u8> {
  proved require is_piece_of(@fragments, piece)

  if piece >= literal { [u8(piece - literal)] } else { @fragments[piece] }
}

// The fragments that should save most, of which at most `max_joins` are newly joined.
fn Survey.next_table(self, max_joins: Size) -> Fragments {
  var candidates = if max_joins > 0 { @joins() } else { List<Candidate>() }
  keep_best(edit candidates, max_joins)
  candidates.append(@long_fragments())
  candidates.append(@single_bytes())
  keep_best(edit candidates, max_fragments)
  candidates.map(candidate => candidate.fragment)
}

// None of these is in the table yet, or the packer would have used it in place of the pair.
fn Survey.joins(self) -> List<Candidate> {
  claim never panics
  claim every candidate in result { candidate.saving >= 0 }

  var savings = Map<Fragment, Total>()
  for at, pair in @pairs {
    invariant every _, saving in savings { 0 <= saving <= at * 3 * max_total }

    if pair.uses < min_pair_count { continue }
    joined = @bytes_of(pair.first) + @bytes_of(pair.second)
    if joined.size > max_fragment_size { continue }
    saved_each = price(pair.first) + price(pair.second) - 1
    savings.get_or_insert(joined, 0) += pair.uses * saved_each
  }

  savings.map((fragment, saving) => Candidate { fragment, saving })
}

// The table's fragments of two or more bytes, apart from those that were never used.
fn Survey.long_fragments(self) -> List<Candidate> {
  claim never panics
  claim every candidate in result { candidate.saving > -2 * max_total }

  var candidates = List<Candidate>()
  for code, fragment in @fragments {
    count = @piece_uses[code]
    if fragment.size > 1 and count > 0 {
      candidates.push(Candidate { fragment, saving: count * (@size_without(fragment) - 1) })
    }
  }

  candidates
}

// How many packed bytes a fragment would take if it had to be spelled with the others.
fn Survey.size_without(self, fragment: Fragment) -> Int {
  claim 0 <= result <= 2 * fragment.size

  var least = 2 * fragment.size, packed = List<u8>()
  for cut in 1..fragment.size {
    packed.clear()
    @packer.pack_into(fragment[..cut], edit packed)
    @packer.pack_into(fragment[cut..], edit packed)
    least = min(least, packed.size)
  }

  least
}

// Every byte that's in the samples. A code for one saves an escape each time that it stands alone.
// One that never does still fills spare room, since it may stand alone in other strings.
fn Survey.single_bytes(self) -> List<Candidate> {
  claim never panics
  claim every candidate in result { candidate.saving >= 0 }

  var savings = Map<u8, Total>()
  for piece, count in @piece_uses {
    invariant every _, saving in savings { 0 <= saving <= piece * max_total }

    if count == 0 { continue }
    bytes = @bytes_of(piece)
    for at, byte in bytes {
      invariant every _, saving in savings { 0 <= saving <= (piece + min(at, 1)) * max_total }

      savings.get_or_insert(byte, 0) += if bytes.size == 1 { count } else { 0 }
    }
  }

  savings.map((byte, saving) => Candidate { fragment: [byte], saving })
}
