// Keeps many byte strings in one list, so that each costs about a byte and a half beside its own.
//
// The items lie end to end, each as a *record*: its size, and then its bytes. A size under 255
// takes one byte. Any other is the byte 255, and then seven bytes, little-endian.

part proofs/records

import ./limits { max_list_size }

const long_mark = 255
const long_header_size = 8

// The start of every 16th record is kept, so finding an item steps over at most 15 others. Keeping
// every 8th would take all of the two bytes that a column may spend on a string.
const stride = 16

pub type Records {
  pub readonly items: ProofOnly<List<List<u8>>>,
  pub readonly bytes: List<u8>,
  pub readonly count: Size,

  // The total of the items' sizes.
  pub readonly total: Size,
  starts: List<Size>,
}
  claim @bytes == listed(@items) and @count == @items.size
  claim @total == @items.sum(item => item.size) and @total + @count <= @bytes.size
  claim are_starts(@starts, @items)

pub fn Records.new() -> Records {
  claim result.items.size == 0

  Records { items: proof_only([]), bytes: [], count: 0, total: 0, starts: [] }
}

pub fn Records.push(edit self, item: [u8]) {
  claim never panics
  claim @items == old @items + [item]

  proof one_more(@starts, @items, item)
  if @count % stride == 0 { @starts.push(@bytes.size) }
  if item.size < long_mark {
    @bytes.push(u8(item.size))
  } else {
    @bytes.put_le64(u64(item.size * 256 + long_mark))
  }

  @bytes.extend(item)
  @items = proof_only(@items + [item])
  @count += 1
  @total += item.size
}

// Gives back the room that `push` kept for more items.
pub fn Records.shrink_to_fit(edit self) {
  claim @items == old @items

  @bytes.shrink_to_fit()
  @starts.shrink_to_fit()
}

pub fn Records.item(self, position: Size) -> [u8] {
  require position < @count
  claim never panics
  claim result == @items[position]

  spec first = position / stride * stride
  proof listed_splits(@items, first)
  var rest = @bytes[@starts[position / stride]..]
  for skipped in 0..position % stride {
    invariant rest == listed(@items[first + skipped..])

    rest = (cut(rest) else never).1
  }

  (cut(rest) else never).0
}

// Goes through the items in order, which is faster than finding each one.
pub type Items { left: ProofOnly<List<List<u8>>>, rest: [u8] }
  claim @rest == listed(@left)

pub fn Records.iter(self) -> Items {
  claim result.remaining() == @items

  Items { left: @items, rest: @bytes }
}

pub Items is Iterator {
  inline fn next(edit self) -> [u8]? {
    claim if result is some(item) {
      (old self).remaining() == [item] + @remaining()
    } else {
      (old self).remaining().size == 0
    }

    proof first_record(@left)
    (item, rest) = try cut(@rest)
    self = Items { left: proof_only(@left[1..]), rest }
    item
  }
}

// Returns the first item and the bytes after it, or none if they don't begin with a whole record.
pub inline fn cut(bytes: [u8]) -> ([u8], [u8])? {
  claim never panics
  claim if result is some((_, rest)) { rest.size < bytes.size }
  claim every items: List<List<u8>> {
    if items.size > 0 and bytes == listed(items) {
      result is some((item, rest)) and item == items[0] and rest == listed(items[1..])
    }
  } by {
    first_record(items)
  }

  var size = Int(try bytes.first()), start = 1
  if size == long_mark {
    (size, start) = (Int((try bytes.le64(0)) / 256), long_header_size)
  }

  if size > bytes.size - start { return none }
  (bytes[start..start + size], bytes[start + size..])
}

// The rest of this file defines the records for the claims.

pub spec fn Items.remaining(self) -> [List<u8>] { @left }

pub spec fn listed(items: [List<u8>]) -> [u8] { items.flat_map(item => header(item.size) + item) }

spec fn header(size: Int) -> [u8] {
  if size < long_mark { [u8.wrap(size)] } else { u64.wrap(size * 256 + long_mark).le_bytes()[..] }
}
