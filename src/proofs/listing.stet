// Why a listing's count and sizes say where it ends.

part of listing

pub proof fn listings_end_together(body: [u8], one: [Fragment], other: [Fragment]) {
  require one.size == other.size, body.starts_with(listed(one)), body.starts_with(listed(other))
  decreases one.size
  claim listed(one).size == listed(other).size

  if one.size > 0 {
    prove listed(one) == [u8(one[0].size)] + one[0] + listed(one[1..])
    listings_end_together(body[1 + one[0].size..], one[1..], other[1..])
  }
}
