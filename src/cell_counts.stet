// Adds up a run of a table's counts.

import ./axis { max_cells }

// It's inline so that a `simd` caller adds with vectors, and makes no call for each short row.
pub inline fn sum_of(counts: [u32]) -> Int {
  require counts.size <= max_cells
  claim result == counts.sum()

  var sum = 0
  for count in counts { sum += count }
  sum
}
