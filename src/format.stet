// The packed format. A packed string is a sequence of one-byte codes, each of which is the position
// of a fragment in the table. The exception is `escape`, which is followed by one literal byte.

pub const escape = 255
pub const max_fragments = 255

// One move of the processor copies this many bytes.
pub const max_fragment_size = 16

pub type FragmentSize = u8 where 1 <= it <= max_fragment_size
pub type Fragment = List<u8> where 1 <= it.size <= max_fragment_size
pub type Fragments = List<Fragment> where it.size <= max_fragments
