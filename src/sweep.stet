// Works out each corner's error, a date at a time, and never holds more than a row of them.
//
// What the kept terms give each cell only changes at the ends and the middles of their blocks. So a
// date's estimates are the last date's, with a few jumps, and the errors are their running sums.

import ./axis { Axis }
import ./haar { Shape }
import ./kept { Kept }

pub const lanes = 8

// What the sweep counts in. Its unit is one booking divided by the padded table's size, so every
// number is whole. A term's jumps along one axis add up to at most three times that axis's padded
// size, so it's counted at most nine times over in any of them, and the table's total once.
pub trait Amount {
  of_int(n: Int) -> Self
  times(self, other: Self) -> Self
  size(self) -> Self

  // Divides by 2^places, and rounds up.
  in_bookings(self, places: Int) -> Int
  running_sums(row: [Self; lanes]) -> [Self; lanes]
}

pub F64 is Amount {
  fn of_int(n: Int) -> F64 { F64(n) }
  fn times(self, other: F64) -> F64 { self * other }
  fn size(self) -> F64 { @abs() }

  fn in_bookings(self, places: Int) -> Int {
    (@to_int() else panic("an error is finite")).ceil_div(1 << places)
  }

  fn running_sums(row: [F64; lanes]) -> [F64; lanes] {
    add_earlier<4>(add_earlier<2>(add_earlier<1>(row)))
  }
}

inline fn add_earlier<distance>(row: [F64; lanes]) -> [F64; lanes] {
  var sums = [0.0; lanes]
  for k in 0..lanes {
    sums[k] = row[k] + if k >= distance { row[(k + lanes - distance) % lanes] } else { 0.0 }
  }

  sums
}

pub i128 is Amount {
  fn of_int(n: Int) -> i128 { n }
  fn times(self, other: i128) -> i128 { self * other }
  fn size(self) -> i128 { @abs() }
  fn in_bookings(self, places: Int) -> Int { -Int(-self >> places) }

  fn running_sums(row: [i128; lanes]) -> [i128; lanes] {
    var sums = copy row
    for k in 1..lanes { sums[k] += sums[k - 1] }
    sums
  }
}

// From this date on, the term of this lead node is `step` more on each date.
data Change<N> { date: u32, lead_node: u32, step: N }

// Where a term's block begins and ends. Each is the middle of an ancestor, whose change it shares.
data Reach { date_node: u32, column: u32, first: u32, last: u32 }

// Returns the changes that the kept terms make, in order of date.
inline fn changes_of<N: Amount + Number>(dates: Axis, terms: Kept) -> List<Change<N>> {
  (spine_size, count) = (terms.spine_size, terms.values.size)
  lead_nodes = terms.lead_nodes()

  // Each term has a change at its block's middle, or for the spine at the first date. Each term of
  // the spine has another at the end of the padding.
  var changes = List.filled(count + spine_size, Change<N> { date: 0, lead_node: 0, step: 0 })
  var reaches = List.filled(count + 2, Reach { date_node: 0, column: 0, first: 0, last: 0 })
  for column, lead_node in lead_nodes {
    changes[column] = Change { date: 0, lead_node, step: N.of_int(terms.values[column]) }
    changes[count + column] = Change { date: u32(dates.padded()), lead_node, step: 0 }
    reaches[spine_size + column] = Reach {
      date_node: 1,
      column: u32(column),
      first: u32(column),
      last: u32(count + column),
    }
  }

  var next = 2 * spine_size
  for at in spine_size..count {
    reach = copy reaches[at]
    node = Int(reach.date_node)
    height = dates.height(node)
    middle = dates.block_start(node) + (1 << (height - 1))
    step = N.of_int(terms.values[at]).times(N.of_int(1 << (dates.levels - height)))
    changes[reach.first].step += step
    changes[reach.last].step += step
    changes[at] = Change {
      date: u32(middle),
      lead_node: lead_nodes[reach.column],
      step: 0 - step - step,
    }

    // A child is written whether or not it's there, which needs no branch.
    reaches[next] = Reach { ..reach, date_node: 2 * reach.date_node, last: u32(at) }
    next += terms.children[at] & 1
    reaches[next] = Reach { ..reach, date_node: 2 * reach.date_node + 1, first: u32(at) }
    next += terms.children[at] >> 1
  }

  // A span that reaches the far edge takes in the padding, so that counts as the last date's.
  for at in 0..count {
    column = if at < spine_size { at } else { Int(reaches[at].column) }
    in_padding = dates.padded() - max(Int(changes[at].date), dates.size)
    if at < spine_size { changes[count + column].step = 0 }
    changes[count + column].step += changes[at].step.times(N.of_int(in_padding))
    if at < spine_size { changes[count + column].date = u32(dates.size - 1) }
  }

  by_date(changes, dates.size)
}

// A counting sort, which drops the changes that are in the padding.
inline fn by_date<N: Number>(changes: [Change<N>], dates: Int) -> List<Change<N>> {
  var places = List.filled(dates + 2, u32(0))
  for change in changes { places[min(Int(change.date), dates) + 1] += 1 }
  for date in 1..places.size { places[date] += places[date - 1] }

  var sorted = List.filled(changes.size, changes[0])
  for change in changes {
    edit place = places[min(Int(change.date), dates)]
    sorted[place] = change
    place += 1
  }

  sorted.truncate(places[dates - 1])
  sorted
}

// The state of so many lead times in a row.
data Chunk<N: Number> {
  errors: [N; lanes] = [0; lanes],  // For the corner before each cell.

  // A cell's estimate is its own part, and the steps of its chunk and all those before.
  parts: [N; lanes] = [0; lanes],
  step: N = 0,
}

pub type Sweep<N: Number> {
  shape: Shape,
  changes: List<Change<N>>,
  next_change: Size,
  chunks: List<Chunk<N>>,  // The last isn't full, and has the far edge.

  // The largest errors so far, for the full chunks by their number's bit width, and for the last.
  largest: List<[N; lanes]>,
}

pub simd fn Sweep.new<N: Amount + Number>(shape: Shape, terms: Kept) -> Sweep<N> {
  require shape.dates.size > 0, shape.leads.size > 0

  full_chunks = shape.leads.size / lanes
  Sweep {
    shape,
    changes: changes_of<N>(shape.dates, terms),
    next_change: 0,
    chunks: List.filled(full_chunks + 1, Chunk<N> {}),
    largest: List<[N; lanes]>.filled(full_chunks.bit_width() + 2, [0; lanes]),
  }
}

// Adds `step` to the estimate of each cell from `lead` on.
inline fn Sweep.jump<N: Number>(edit self, lead: Int, step: N) {
  if lead >= @shape.leads.size { return }
  if lead % lanes == 0 {
    @chunks[lead / lanes].step += step
    return
  }

  edit chunk = @chunks[lead / lanes]
  for k in 0..lanes {
    chunk.parts[k] += if k >= lead % lanes { step } else { 0 }
  }

  if edit @chunks.get(lead / lanes + 1) is some(next) { next.step += step }
}

inline fn Sweep.apply<N: Amount + Number>(edit self, change: Change<N>) {
  leads = @shape.leads
  node = Int(change.lead_node)
  height = leads.height(node)
  start = leads.block_start(node)
  end = start + (1 << height)
  middle = if node == 0 { end } else { (start + end) / 2 }
  step = change.step.times(N.of_int(1 << (leads.levels - height)))
  @jump(start, step)
  @jump(middle, 0 - step - step)
  @jump(end, step)

  // As with dates, the padding counts as the last lead time's.
  if end > leads.size {
    in_padding = 2 * max(middle, leads.size) - max(start, leads.size) - end
    @chunks[(leads.size - 1) / lanes].parts[(leads.size - 1) % lanes] += step.times(
      N.of_int(in_padding)
    )
  }
}

// Moves on to the corners after a date. Dates have to come in order, from 0.
pub simd fn Sweep.add_date<N: Amount + Number>(edit self, date: Int, counts: [u32]) {
  while @next_change < @changes.size and @changes[@next_change].date == date {
    @apply(copy @changes[@next_change])
    @next_change += 1
  }

  one = N.of_int(1 << @shape.fraction_bits())
  full_chunks = counts.size / lanes
  var estimate: N = 0, before: [N; lanes] = [0; lanes], start = 0
  for group in 0..@largest.size - 1 {
    end = min(1 << group, full_chunks)
    var largest = copy @largest[group]
    for at, edit chunk in @chunks[start..end] {
      cells = counts[(start + at) * lanes..][..lanes]
      chunk.add(cells, one, edit estimate, edit before, edit largest)
    }

    @largest[group] = largest
    start = end
  }

  var cells = [u32(0); lanes]
  for k, count in counts[full_chunks * lanes..] { cells[k] = count }
  last = @largest.size - 1
  @chunks[full_chunks].add(cells, one, edit estimate, edit before, edit @largest[last])
}

// Adds a date's counts. `before` has, in every lane, the error of that date's earlier cells.
inline fn Chunk.add<N: Amount + Number>(
  edit self,
  counts: [u32],
  one: N,
  edit estimate: N,
  edit before: [N; lanes],
  edit largest: [N; lanes],
) {
  require counts.size == lanes

  estimate += @step
  var cells: [N; lanes] = [0; lanes], errors: [N; lanes] = [0; lanes]
  for k in 0..lanes {
    cells[k] = N.of_int(counts[k]).times(one) - @parts[k] - estimate
  }

  sums = N.running_sums(cells)
  for k in 0..lanes { errors[k] = @errors[k] + before[k] + (sums[k] - cells[k]) }
  for k in 0..lanes { @errors[k] = errors[k] }
  for k in 0..lanes { before[k] += sums[lanes - 1] }
  for k in 0..lanes {
    size = errors[k].size()
    largest[k] = if size > largest[k] { size } else { largest[k] }
  }
}

// Gives `visit` the largest errors since the last call, in whole bookings. Each comes with an edge
// of the lead times, and may stand for others that have the same bit width, but not for the far
// edge.
pub inline fn Sweep.take_largest<N: Amount + Number>(edit self, visit: fn(Int, Int)) {
  (size, places) = (@shape.leads.size, @shape.fraction_bits())
  full_chunks = size / lanes
  for group, largest in @largest {
    is_last = group == @largest.size - 1
    first = if is_last { full_chunks } else { (1 << group) / 2 }
    if is_last or (group == 0 and full_chunks > 0) {
      for edge in max(first * lanes, 1)..min((first + 1) * lanes, size + 1) {
        visit(edge, largest[edge % lanes].in_bookings(places))
      }
    } else if first < full_chunks {
      var most: N = 0
      for error in largest {
        most = if error > most { error } else { most }
      }

      visit(first * lanes, most.in_bookings(places))
    }
  }

  @largest.fill([0; lanes])
}
