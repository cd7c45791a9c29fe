// Why each item is found where it was put.

part of records

// Whether `starts` has the offset of every 16th record.
spec fn are_starts(starts: [Size], items: [List<u8>]) -> Bool {
  starts.size == (items.size + stride - 1) / stride
    and every group, start in starts { start == listed(items[..group * stride]).size }
}

proof fn listed_splits(items: [List<u8>], at: Int) {
  require 0 <= at <= items.size
  claim listed(items) == listed(items[..at]) + listed(items[at..])
}

proof fn one_more(starts: [Size], items: [List<u8>], item: [u8]) {
  require are_starts(starts, items)
  claim listed(items + [item]) == listed(items) + header(item.size) + item
  claim every group, start in starts { start == listed((items + [item])[..group * stride]).size }
}

proof fn first_record(items: [List<u8>]) {
  claim if items.size > 0 {
    listed(items) == header(items[0].size) + items[0] + listed(items[1..])
  }
}

pub proof fn cut_finds_the_first(items: [List<u8>], bytes: [u8]) {
  require items.size > 0, bytes == listed(items), bytes.size <= max_list_size
  claim cut(bytes) is some((item, rest)) and item == items[0] and rest == listed(items[1..])

  first_record(items)
}

pub proof fn headers_are_small(items: [List<u8>]) {
  decreases items.size
  claim listed(items).size
    <= items.sum(item => item.size) + items.sum(item => if item.size < 128 { 1 } else { 8 })

  if items.size > 0 { headers_are_small(items[1..]) }
}
