// The two-dimensional Haar transform, in whole numbers. It takes sums and differences along the
// lead times, and then along the dates, and never divides, so nothing is rounded.

import ./axis { Axis }

pub data Shape { dates: Axis, leads: Axis }

pub data Term { date_node: u32, lead_node: u32, value: Int }

// Estimates are fractions, which are kept exact as whole numbers with this many binary places.
pub fn Shape.fraction_bits(self) -> Int { @dates.levels + @leads.levels }

// Where a term is in the transform, which has a row for each date node.
pub fn Shape.position(self, date_node: Int, lead_node: Int) -> Int {
  date_node * @leads.padded() + lead_node
}

// Returns every term of the table that has these rows, one for each date.
pub simd fn transform(shape: Shape, rows: [[u32]]) -> List<Int> {
  require rows.size == shape.dates.size

  width = shape.leads.padded()
  var terms = List.filled(shape.dates.padded() * width, 0)
  var sums = List.filled(width, 0), scratch = List.filled(2 * width, 0)
  for date in 0..shape.dates.padded() {
    if date < rows.size { transform_row(rows[date], edit scratch, edit sums) } else { sums.fill(0) }

    // A first half's sums wait in its parent's row, until the second half arrives to turn them into
    // differences. So the table is read once, and nearly all the work is on rows that are in cache.
    var node = shape.dates.padded() + date
    while node > 1 and node % 2 == 1 {
      node /= 2
      combine(edit terms[node * width..(node + 1) * width], edit sums)
    }

    parent = node / 2
    terms[parent * width..(parent + 1) * width].copy_from(sums)
  }

  terms
}

// Transforms one date's counts. `sums` gets each block's sum, at its node's number. Its second half
// is for the counts themselves, and the padding there has to be zero already.
inline fn transform_row(counts: [u32], edit sums: [Int], edit terms: [Int]) {
  require counts.size <= terms.size, sums.size == 2 * terms.size

  edit leaves = sums[terms.size..terms.size + counts.size]
  for lead, count in counts { leaves[lead] = count }

  var first = terms.size / 2
  while first > 0 {
    halve(sums[2 * first..4 * first], edit sums[first..2 * first], edit terms[first..2 * first])
    first /= 2
  }

  terms[0] = sums[1]
}

inline fn halve(pairs: [Int], edit sums: [Int], edit differences: [Int]) {
  require pairs.size == 2 * sums.size, differences.size == sums.size

  for at in 0..sums.size {
    sums[at] = pairs[2 * at] + pairs[2 * at + 1]
    differences[at] = pairs[2 * at] - pairs[2 * at + 1]
  }
}

// Leaves the differences in `first`, and the sums in `second`.
inline fn combine(edit first: [Int], edit second: [Int]) {
  require first.size == second.size

  for at in 0..first.size {
    (first[at], second[at]) = (first[at] - second[at], first[at] + second[at])
  }
}
