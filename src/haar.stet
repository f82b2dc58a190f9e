// The two-dimensional Haar transform. It takes sums and differences along the lead times, and then
// along the dates, and never divides, so nothing is rounded.

import ./axis { Axis }

pub data Shape { dates: Axis, leads: Axis }

// Estimates are fractions, which are kept exact as whole numbers with this many binary places.
pub fn Shape.fraction_bits(self) -> Int { @dates.levels + @leads.levels }

// One booking, with those places.
pub spec fn Shape.one(self) -> Int { 1 << (@dates.levels + @leads.levels) }

// Whether an estimate with those places is off by at most so many bookings.
pub spec fn Shape.is_near(self, truth: Int, estimate: Int, margin: Int) -> Bool {
  opaque

  (truth * @one() - estimate).abs() <= margin * @one()
}

// What the transform counts in. An F32 is quicker, but is only exact up to a point.
pub trait Count {
  of_cell(count: u32) -> Self
  whole(self) -> Int
}

// Every sum and difference is exact as an F32, if the table's total is less than this.
pub const f32_limit = 1 << 24

pub F32 is Count {
  fn of_cell(count: u32) -> F32 { F32(count) }
  fn whole(self) -> Int { @to_int() else panic("a term is finite") }
}

pub Int is Count {
  fn of_cell(count: u32) -> Int { count }
  fn whole(self) -> Int { self }
}

// Rows are worked on so many lead times at once.
pub const lanes = 16

// The size of a row of terms, which is a whole number of vectors.
pub fn row_size(leads: Axis) -> Int { max(leads.padded(), lanes) }

// Transforms one date's counts, and leaves each term at its lead node's number. `sums` gets each
// block's sum in the same way. Both have to be zero already where a block is all padding.
pub simd fn transform_row<N: Count + Number>(
  leads: Axis,
  counts: [u32],
  edit sums: [N],
  edit terms: [N],
) {
  var first = leads.padded() / 2, used = counts.size.ceil_div(2)
  halve_cells(counts, edit sums[first..first + used], edit terms[first..first + used])
  while first > lanes {
    (first, used) = (first / 2, used.ceil_div(2))
    halve_level(used, sums[2 * first..], edit sums[first..2 * first], edit terms[first..])
  }

  if first == lanes {
    finish_row(sums[lanes..2 * lanes], edit terms[..lanes])
  } else {
    for node in reverse 1..first {
      sums[node] = sums[2 * node] + sums[2 * node + 1]
      terms[node] = sums[2 * node] - sums[2 * node + 1]
    }

    terms[0] = sums[1]
  }
}

inline fn halve_cells<N: Count + Number>(counts: [u32], edit sums: [N], edit differences: [N]) {
  pairs = counts.size / 2
  if pairs >= lanes {
    // The last vector may overlap the one before it.
    for chunk in 0..pairs.ceil_div(lanes) {
      at = min(chunk * lanes, pairs - lanes)
      part = counts[2 * at..2 * at + 2 * lanes]
      var cells: [N; 2 * lanes] = [0; 2 * lanes]
      for k in 0..2 * lanes { cells[k] = N.of_cell(part[k]) }
      halve(cells, edit sums[at..at + lanes], edit differences[at..at + lanes])
    }
  } else {
    for at in 0..pairs {
      (first, second) = (N.of_cell(counts[2 * at]), N.of_cell(counts[2 * at + 1]))
      (sums[at], differences[at]) = (first + second, first - second)
    }
  }

  if counts.size % 2 == 1 {
    sums[pairs] = N.of_cell(counts[2 * pairs])
    differences[pairs] = sums[pairs]
  }
}

inline fn halve_level<N: Number>(used: Int, pairs: [N], edit sums: [N], edit differences: [N]) {
  for at in 0..used by lanes {
    end = at + lanes
    halve(pairs[2 * at..2 * end], edit sums[at..end], edit differences[at..end])
  }
}

inline fn halve<N: Number>(pairs: [N], edit sums: [N], edit differences: [N]) {
  require pairs.size == 2 * lanes, sums.size == lanes, differences.size == lanes

  var low: [N; lanes] = [0; lanes], high: [N; lanes] = [0; lanes]
  for k in 0..lanes { low[k] = pairs[k] }
  for k in 0..lanes { high[k] = pairs[lanes + k] }
  var firsts: [N; lanes] = [0; lanes], seconds: [N; lanes] = [0; lanes]
  for k in 0..lanes {
    firsts[k] = if k < lanes / 2 { low[2 * k % lanes] } else { high[2 * k % lanes] }
  }

  for k in 0..lanes {
    seconds[k] = if k < lanes / 2 { low[(2 * k + 1) % lanes] } else { high[(2 * k + 1) % lanes] }
  }

  for k in 0..lanes { sums[k] = firsts[k] + seconds[k] }
  for k in 0..lanes { differences[k] = firsts[k] - seconds[k] }
}

// Makes the first 16 terms, from the sums of the 16 blocks that are below them.
inline fn finish_row<N: Number>(sums: [N], edit terms: [N]) {
  require sums.size == lanes, terms.size == lanes

  var row: [N; lanes] = [0; lanes]
  for k in 0..lanes { row[k] = sums[k] }
  terms.copy_from(halve_start<N, 1>(halve_start<N, 2>(halve_start<N, 4>(halve_start<N, 8>(row)))))
}

// Replaces the first `half` pairs with their sums, followed by their differences.
inline fn halve_start<N: Number, half>(row: [N; lanes]) -> [N; lanes] {
  var firsts: [N; lanes] = [0; lanes], seconds: [N; lanes] = [0; lanes]
  for k in 0..lanes {
    firsts[k] = row[if k < 2 * half { 2 * (k % half) } else { k }]
  }

  for k in 0..lanes {
    seconds[k] = if k < 2 * half { row[2 * (k % half) + 1] } else { 0 }
  }

  for k in 0..lanes {
    firsts[k] = if k < half { firsts[k] + seconds[k] } else { firsts[k] - seconds[k] }
  }

  firsts
}
