// Turns packed bytes back into the string that they stand for.

import ./format {
  Fragment, Fragments, FragmentSize, escape, is_packed, max_fragment_size, unpacked,
}

// Why some bytes aren't a packed string. Each case has the offset of the byte at fault.
pub type BadPacked = unknown_code(Size) | unfinished_escape(Size)

BadPacked is Shown {
  fn text(self) -> Text {
    match self {
      :unknown_code(offset) => "the code at byte {offset} isn't in this table"
      :unfinished_escape(offset) => "the escape at byte {offset} has nothing after it"
    }
  }
}

// Copying a whole block and cutting off the padding is twice as fast as copying `size` bytes.
type Padded { block: [u8; max_fragment_size], size: FragmentSize }

fn Padded.new(fragment: Fragment) -> Padded {
  claim result.block[..result.size] == fragment

  var block = [u8(0); max_fragment_size]
  block[..fragment.size].copy_from(fragment)
  Padded { block, size: u8(fragment.size) }
}

pub type Unpacker { pub readonly fragments: ProofOnly<Fragments>, padded: List<Padded> }
  claim @padded.size == @fragments.size
  claim every code, padded in @padded { padded.block[..padded.size] == @fragments[code] }

pub fn Unpacker.new(fragments: Fragments) -> Unpacker {
  claim result.fragments == fragments

  Unpacker { fragments: proof_only(fragments), padded: fragments.map(fragment => Padded(fragment)) }
}

// Appends the unpacked string to `out`, which is left as it was if the call fails.
pub fn Unpacker.unpack_into(self, packed: [u8], edit out: List<u8>) fails BadPacked {
  claim succeeds == is_packed(@fragments, packed)
  claim out == if succeeds { old out + unpacked(@fragments, packed) } else { old out }

  start = out.size
  var at: Size = 0
  while at < packed.size {
    // What's been written, and what the rest stands for, make up the whole string.
    invariant out + unpacked(@fragments, packed[at..]) == old out + unpacked(@fragments, packed)

    code = packed[at]
    if @padded.get(code) is some(fragment) {
      end = out.size + fragment.size
      out.extend(fragment.block)
      out.truncate(end)
      at += 1
    } else if code == escape and at + 1 < packed.size {
      out.push(packed[at + 1])
      at += 2
    } else {
      out.truncate(start)
      if code == escape { fail :unfinished_escape(at) } else { fail :unknown_code(at) }
    }
  }
}

// Whether the unpacked string begins with `prefix`. It stops at the first fragment that settles it.
pub fn Unpacker.starts_with(self, packed: [u8], prefix: [u8]) -> Bool {
  proved require is_packed(@fragments, packed)
  claim never panics
  claim result == unpacked(@fragments, packed).starts_with(prefix)

  var codes = packed, wanted = prefix
  while not wanted.is_empty() {
    decreases codes.size
    invariant unpacked(@fragments, packed).starts_with(prefix)
      == unpacked(@fragments, codes).starts_with(wanted)

    code = codes.first() else return false
    if @padded.get(code) is some(fragment) {
      size = min(fragment.size, wanted.size)
      if fragment.block[..size] != wanted[..size] { return false }
      (codes, wanted) = (codes[1..], wanted[size..])
    } else {
      if codes[1] != wanted[0] { return false }
      (codes, wanted) = (codes[2..], wanted[1..])
    }
  }

  true
}
