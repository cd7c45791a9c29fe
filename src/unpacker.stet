// Turns packed bytes back into the string that they stand for.

import ./format { Fragments, FragmentSize, escape, max_fragment_size }

// Why some bytes aren't a packed string. Each case has the offset of the byte at fault.
pub type BadPacked = unknown_code(Size) | unfinished_escape(Size)

BadPacked is Shown {
  fn text(self) -> Text {
    match self {
      :unknown_code(offset) => "the code at byte {offset} isn't in this table"
      :unfinished_escape(offset) => "the escape at byte {offset} has nothing after it"
    }
  }
}

// Copying a whole block and cutting off the padding is twice as fast as copying `size` bytes.
type Padded { block: [u8; max_fragment_size], size: FragmentSize }

pub type Unpacker { fragments: List<Padded> }

pub fn Unpacker.new(fragments: Fragments) -> Unpacker {
  Unpacker {
    fragments: fragments.map(fragment => {
      var block = [u8(0); max_fragment_size]
      block[..fragment.size].copy_from(fragment)
      Padded { block, size: u8(fragment.size) }
    }),
  }
}

// Appends the unpacked string to `out`, which is left as it was if the call fails.
pub fn Unpacker.unpack_into(self, packed: [u8], edit out: List<u8>) fails BadPacked {
  start = out.size
  var at: Size = 0
  while at < packed.size {
    code = packed[at]
    if @fragments.get(code) is some(fragment) {
      end = out.size + fragment.size
      out.extend(fragment.block)
      out.truncate(end)
      at += 1
    } else if code == escape and at + 1 < packed.size {
      out.push(packed[at + 1])
      at += 2
    } else {
      out.truncate(start)
      if code == escape { fail :unfinished_escape(at) } else { fail :unknown_code(at) }
    }
  }
}
