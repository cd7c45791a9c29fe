// Keeps many byte strings in one list, so that each costs about a byte and a half beside its own.
//
// The items lie end to end, each as a *record*: its size, and then its bytes. A size under 255
// takes one byte. Any other is the byte 255, and then seven bytes, little-endian.

const long_mark = 255
const long_header_size = 8

// The start of every 16th record is kept, so finding an item steps over at most 15 others. Keeping
// every 8th would take all of the two bytes that a column may spend on a string.
const stride = 16

pub type Records {
  pub readonly bytes: List<u8>,
  pub readonly count: Size,

  // The total of the items' sizes.
  pub readonly total: Size,
  starts: List<Size>,
}

pub fn Records.new() -> Records { Records { bytes: [], count: 0, total: 0, starts: [] } }

pub fn Records.push(edit self, item: [u8]) {
  if @count % stride == 0 { @starts.push(@bytes.size) }
  if item.size < long_mark {
    @bytes.push(u8(item.size))
  } else {
    @bytes.put_le64(u64(item.size * 256 + long_mark))
  }

  @bytes.extend(item)
  @count += 1
  @total += item.size
}

// Gives back the room that `push` kept for more items.
pub fn Records.shrink_to_fit(edit self) {
  @bytes.shrink_to_fit()
  @starts.shrink_to_fit()
}

pub fn Records.item(self, position: Size) -> [u8] {
  require position < @count

  var rest = @bytes[@starts[position / stride]..]
  for _ in 0..position % stride { rest = (cut(rest) else never).1 }
  (cut(rest) else never).0
}

// The positions of the items that pass the test, in rising order.
pub inline fn Records.positions_where(self, matches: fn([u8]) -> Bool) -> List<Size> {
  var positions = List<Size>(), rest = @bytes[..]
  for position in 0..@count {
    (item, after) = cut(rest) else never
    if matches(item) { positions.push(position) }
    rest = after
  }

  positions
}

// Returns the first item and the bytes after it, or none if they don't begin with a whole record.
pub inline fn cut(bytes: [u8]) -> ([u8], [u8])? {
  var size = Int(try bytes.first()), start = 1
  if size == long_mark {
    (size, start) = (Int((try bytes.le64(0)) / 256), long_header_size)
  }

  if size > bytes.size - start { return none }
  (bytes[start..start + size], bytes[start + size..])
}
