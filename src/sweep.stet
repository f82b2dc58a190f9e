// Works out each corner's error, a date at a time, and never holds more than a row of them.

import ./changes { Changes }
import ./haar { Shape }
import ./kept { Kept }

pub trait Sweep {
  new(shape: Shape, terms: Kept) -> Self
    proved require terms.is_ordered()

  // Moves on to the corners after a date. Dates have to come in order, from 0.
  add_date(edit self, date: Int, counts: [u32])

  // Gives `visit` the largest errors since the last call, rounded up to whole bookings. Each comes
  // with an edge of the lead times, and may stand for others that have the same bit width, but not
  // for the far edge.
  take_largest(edit self, visit: fn(Int, Int))
}

// Takes one cell at a time, in numbers that are wide enough for any table.
pub type Wide {
  places: Int,
  changes: Changes<i128>,
  steps: List<i128>,   // How each cell's estimate differs from the one before it in the row.
  errors: List<i128>,  // For the corner after each cell.
  runs: List<Run>,
}

// The cells whose corners are in one zone of lead times.
data Run { start: Int, end: Int, largest: i128 = 0 }

pub Wide is Sweep {
  fn new(shape: Shape, terms: Kept) -> Wide {
    size = shape.leads.size
    var runs = List<Run>(), start = 0
    while start < size {
      end = if start == size - 1 { size } else { min(2 * start + 1, size - 1) }
      runs.push(Run { start, end })
      start = end
    }

    Wide {
      places: shape.fraction_bits(),
      changes: Changes<i128>.new(shape, terms),
      steps: List.filled(size, i128(0)),
      errors: List.filled(size, i128(0)),
      runs,
    }
  }

  inline fn add_date(edit self, date: Int, counts: [u32]) {
    @changes.each_jump(date, (lead, step) => { @steps[lead] += step })
    one = 1 << @places
    var estimate = i128(0), row_error = i128(0)
    for edit run in @runs {
      var largest = run.largest
      for lead in run.start..run.end {
        estimate += @steps[lead]
        row_error += i128(counts[lead]) * one - estimate
        @errors[lead] += row_error
        largest = max(largest, @errors[lead].abs())
      }

      run.largest = largest
    }
  }

  inline fn take_largest(edit self, visit: fn(Int, Int)) {
    for edit run in @runs {
      visit(run.end, -Int(-run.largest >> @places))
      run.largest = 0
    }
  }
}

const lanes = 8

// Takes a vector of cells at a time. Its sums may wrap on the way, which needs no guards, so it's
// right as long as the errors themselves fit in an Int.
pub type Narrow {
  shape: Shape,
  changes: Changes<Int>,
  chunks: List<Chunk>,  // The last isn't full, and has the far edge.

  // The largest errors so far, for the full chunks by their number's bit width, and for the last.
  largest: List<[Int; lanes]>,
}

// The state of so many lead times in a row.
data Chunk {
  errors: [Int; lanes] = [0; lanes],  // For the corner before each cell.

  // A cell's estimate is its own part, and the steps of its chunk and all those before.
  parts: [Int; lanes] = [0; lanes],
  step: Int = 0,
}

pub Narrow is Sweep {
  fn new(shape: Shape, terms: Kept) -> Narrow {
    full_chunks = shape.leads.size / lanes
    Narrow {
      shape,
      changes: Changes<Int>.new(shape, terms),
      chunks: List.filled(full_chunks + 1, Chunk {}),
      largest: List.filled(full_chunks.bit_width() + 2, [0; lanes]),
    }
  }

  simd fn add_date(edit self, date: Int, counts: [u32]) {
    @changes.each_jump(date, (lead, step) => jump(edit @chunks, lead, step))
    places = @shape.fraction_bits()
    full_chunks = counts.size / lanes
    var estimate = 0, before = [0; lanes], start = 0
    for group in 0..@largest.size - 1 {
      end = min(1 << group, full_chunks)
      var largest = copy @largest[group]
      for at, edit chunk in @chunks[start..end] {
        cells = counts[(start + at) * lanes..][..lanes]
        chunk.add(cells, places, edit estimate, edit before, edit largest)
      }

      @largest[group] = largest
      start = end
    }

    var cells = [u32(0); lanes]
    for k, count in counts[full_chunks * lanes..] { cells[k] = count }
    last = @largest.size - 1
    @chunks[full_chunks].add(cells, places, edit estimate, edit before, edit @largest[last])
  }

  inline fn take_largest(edit self, visit: fn(Int, Int)) {
    (size, places) = (@shape.leads.size, @shape.fraction_bits())
    full_chunks = size / lanes
    for group, largest in @largest {
      is_last = group == @largest.size - 1
      first = if is_last { full_chunks } else { (1 << group) / 2 }
      if is_last or (group == 0 and full_chunks > 0) {
        for edge in max(first * lanes, 1)..min((first + 1) * lanes, size + 1) {
          visit(edge, in_bookings(largest[edge % lanes], places))
        }
      } else if first < full_chunks {
        var most = 0
        for error in largest { most = max(most, error) }

        visit(first * lanes, in_bookings(most, places))
      }
    }

    @largest.fill([0; lanes])
  }
}

fn in_bookings(error: Int, places: Int) -> Int { error.ceil_div(1 << places) }

// Adds `step` to the estimate of each cell from `lead` on.
inline fn jump(edit chunks: [Chunk], lead: Int, step: Int) {
  if lead % lanes == 0 {
    chunks[lead / lanes].step +%= step
    return
  }

  edit chunk = chunks[lead / lanes]
  for k in 0..lanes {
    chunk.parts[k] +%= if k >= lead % lanes { step } else { 0 }
  }

  if edit chunks.get(lead / lanes + 1) is some(next) { next.step +%= step }
}

// Adds a date's counts. `before` has, in every lane, the error of that date's earlier cells.
inline fn Chunk.add(
  edit self,
  counts: [u32],
  places: Int,
  edit estimate: Int,
  edit before: [Int; lanes],
  edit largest: [Int; lanes],
) {
  require counts.size == lanes, 0 <= places < 64

  estimate +%= @step
  var cells = [0; lanes], errors = [0; lanes]
  for k in 0..lanes {
    cells[k] = (Int(counts[k]) <<% places) -% @parts[k] -% estimate
  }

  sums = add_earlier<4>(add_earlier<2>(add_earlier<1>(cells)))
  for k in 0..lanes { errors[k] = @errors[k] +% before[k] +% (sums[k] -% cells[k]) }
  for k in 0..lanes { @errors[k] = errors[k] }
  for k in 0..lanes { before[k] +%= sums[lanes - 1] }
  for k in 0..lanes { largest[k] = max(largest[k], max(errors[k], 0 -% errors[k])) }
}

inline fn add_earlier<distance>(row: [Int; lanes]) -> [Int; lanes] {
  var sums = [0; lanes]
  for k in 0..lanes {
    sums[k] = row[k] +% if k >= distance { row[(k + lanes - distance) % lanes] } else { 0 }
  }

  sums
}
