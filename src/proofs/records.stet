// Why each item is found where it was put.

part of records

// Whether `starts` has the offset of every 16th record.
spec fn are_starts(starts: [Size], items: [List<u8>]) -> Bool {
  starts.size == (items.size + stride - 1) / stride
    and every group, start in starts { start == listed(items[..group * stride]).size }
}

proof fn listed_splits(items: [List<u8>], at: Int) {
  require 0 <= at <= items.size
  claim listed(items) == listed(items[..at]) + listed(items[at..])
}

proof fn one_more(starts: [Size], items: [List<u8>], item: [u8]) {
  require are_starts(starts, items)
  claim listed(items + [item]) == listed(items) + header(item.size) + item
  claim every group, start in starts { start == listed((items + [item])[..group * stride]).size }
}

proof fn first_record(items: [List<u8>]) {
  claim if items.size > 0 {
    listed(items) == header(items[0].size) + items[0] + listed(items[1..])
  }
}
