// What the vectors hold, if they're read as numbers that wrap.

part of narrow_sweep

// Whether two numbers are the same once they've wrapped.
spec fn is_like(a: Int, b: Int) -> Bool { (a - b) % (1 << 64) == 0 }

spec fn lane_at(rows: [Row], at: Int, edge: Int) -> Int {
  if 0 <= at < rows.size and edge >= 0 { rows[at][edge % lanes] } else { 0 }
}

// Which row of the largest errors is a chunk's.
spec fn group_of(full_chunks: Int, at: Int) -> Int {
  if not (0 <= at <= full_chunks <= axis.max_cells) { return 0 }
  if at == full_chunks { at.bit_width() + 1 } else { at.bit_width() }
}

spec fn steps_before(chunks: [Chunk], at: Int) -> Int {
  decreases at

  if 1 <= at <= chunks.size { steps_before(chunks, at - 1) + chunks[at - 1].step } else { 0 }
}

spec fn estimate_at(chunks: [Chunk], lead: Int) -> Int {
  if not (0 <= lead < lanes * chunks.size) { return 0 }
  steps_before(chunks, lead / lanes + 1) + chunks[lead / lanes].parts[lead % lanes]
}

spec fn has_made(chunks: [Chunk], made: Changes<Int>) -> Bool {
  size = made.shape.leads.size
  chunks.size == size / lanes + 1
    and every lead in 0..size { is_like(estimate_at(chunks, lead), made.cell(lead)) }
}

// The error of a date's cells before an edge.
spec fn row_error(chunks: [Chunk], counts: [u32], one: Int, edge: Int) -> Int {
  decreases edge

  if edge <= 0 { return 0 }
  row_error(chunks, counts, one, edge - 1)
    + (counts.get(edge - 1) else 0) * one
    - estimate_at(chunks, edge - 1)
}

spec fn Progress.is_at(self, chunks: [Chunk], counts: [u32], one: Int, at: Int) -> Bool {
  is_like(@estimate, steps_before(chunks, at)) and every k in 0..lanes {
    is_like(@before[k], row_error(chunks, counts, one, at * lanes))
  }
}

spec fn is_above(row: Row, other: Row) -> Bool {
  every k in 0..lanes { row[k] >= other[k] }
}

// Whether a chunk's errors have taken in a date, and `largest` has taken them in.
spec fn is_added(
  chunks: [Chunk],
  counts: [u32],
  one: Int,
  at: Int,
  before: Row,
  after: Row,
  largest: Row,
) -> Bool {
  every k in 0..lanes {
    is_like(after[k], before[k] + row_error(chunks, counts, one, at * lanes + k))
      and (after[k] == Int.min_value() or largest[k] >= after[k].abs())
  }
}

// A row's error at each edge of a chunk.
spec data Totals { values: [Int] }

spec fn totals_from(chunks: [Chunk], counts: [u32], one: Int, first: Int) -> Totals {
  claim result.values.size == lanes + 1
  claim every k in 0..=lanes {
    result.values[k] == row_error(chunks, counts, one, first + k)
  }

  Totals { values: range_list(0, lanes + 1).map(k => row_error(chunks, counts, one, first + k)) }
}

// Whether each lane has the error of so many cells, up to its own.
spec fn spans(row: Row, totals: Totals, width: Int) -> Bool {
  width >= 0 and totals.values.size == lanes + 1 and every k in 0..lanes {
    is_like(row[k], totals.values[k + 1] - totals.values[max(k + 1 - width, 0)])
  }
}

proof fn has_cell_errors(
  own: Row,
  chunks: [Chunk],
  counts: [u32],
  places: Int,
  at: Int,
  estimate: Int,
) {
  require 0 <= at < chunks.size, 0 <= places < 64, Int.min_value() <= estimate <= Int.max_value()
  require is_like(estimate, steps_before(chunks, at + 1))
  require every k in 0..lanes {
    own[k] == (Int(counts.get(at * lanes + k) else 0) <<% places) -% chunks[at].parts[k] -% estimate
  }

  claim spans(own, totals_from(chunks, counts, 1 << places, at * lanes), 1)
}

proof fn adds_lane(
  error: Int,
  before: Int,
  through: Int,
  own: Int,
  first: Int,
  start: Int,
  end: Int,
) {
  require every n in [error, before, through, own] { Int.min_value() <= n <= Int.max_value() }
  require is_like(before, first), is_like(through, end - first), is_like(own, end - start)
  claim is_like(error +% before +% (through -% own), error + start)
}

proof fn finds_error(chunks: [Chunk], source: Source, date: Int, edge: Int) {
  require source.is_valid(), 0 <= date < source.rows.size, 0 <= edge <= source.shape.leads.size
  require every lead in 0..source.shape.leads.size {
    is_like(estimate_at(chunks, lead), cell_of(source.terms, source.shape, date, lead))
  }

  decreases edge
  claim is_like(
    row_error(chunks, source.rows[date], source.shape.one(), edge),
    source.error(date + 1, edge) - source.error(date, edge),
  )

  if edge > 0 {
    finds_error(chunks, source, date, edge - 1)
    sweep.error_of_cell(source, date, edge - 1)
  } else {
    sweep.no_error_at_start(source, date, 0)
  }
}

// The edges of a group of full chunks, after the first, are all in one zone.
proof fn shares_zone(leads: Axis, edge: Int, group: Int) {
  spec full = leads.size / lanes

  require 1 <= edge <= leads.size, 0 <= group <= full.bit_width()

  claim if group_of(full, edge / lanes) == group {
    (1 << group) / 2 < full
      and (group == 0 or zone_of(leads, edge) == zone_of(leads, (1 << group) / 2 * lanes))
  } by {
    cases group
  }
}
