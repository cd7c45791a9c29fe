// Ranks the fragments that compete for room in a table.

import sorted
import ./format { Fragment }
import ./limits { Total }

// A fragment, and how many packed bytes it should save.
pub data Candidate { fragment: Fragment, saving: Total }

// Keeps the `count` that save most, in order. Most are dropped, so only the rest are sorted.
pub fn keep_best(edit candidates: List<Candidate>, count: Size) {
  if count < candidates.size { sorted.select_nth(edit candidates, count, is_better) }
  candidates.truncate(count)
  candidates.sort_with(is_better)
}

// Ties go by the bytes, so the samples' order doesn't matter.
fn is_better(one: Candidate, other: Candidate) -> Bool {
  if one.saving == other.saving { one.fragment < other.fragment } else { one.saving > other.saving }
}
