// How large sizes and their totals can get, which the proofs need to rule out overflow.

// Stet lets a list hold up to this many items. That goes for a list of samples, for each sample and
// for its packed bytes.
pub const max_list_size = 1 << 48

// Samples can share their memory, so an Int might not hold a total over all of them.
pub type Total = i128

pub const max_total: Total = max_list_size * max_list_size
