// What the kept terms give each cell, as changes from one date to the next.
//
// That only changes at the ends and the middles of the terms' blocks. So a date's estimates are the
// last date's, with a few *jumps*, each of which adds to every cell from some lead time on.

import ./axis { Axis }
import ./haar { Shape }
import ./kept { Kept }

// What estimates are counted in. The unit is one booking divided by the padded table's size, so
// every number is whole. The arithmetic here never wraps.
pub trait Amount {
  of_int(n: Int) -> Self
  times(self, factor: Int) -> Self
}

pub Int is Amount {
  fn of_int(n: Int) -> Int { n }
  fn times(self, factor: Int) -> Int { self * factor }
}

pub i128 is Amount {
  fn of_int(n: Int) -> i128 { n }
  fn times(self, factor: Int) -> i128 { self * factor }
}

pub type Changes<N: Number> { leads: Axis, all: List<Change<N>>, next: Size }

pub simd fn Changes.new<N: Amount + Number>(shape: Shape, terms: Kept) -> Changes<N> {
  require shape.dates.size > 0, shape.leads.size > 0

  Changes { leads: shape.leads, all: changes_of<N>(shape.dates, terms), next: 0 }
}

// Visits a date's jumps, each with its lead time and its step. Dates have to come in order, from 0.
pub inline fn Changes.each_jump<N: Amount + Number>(edit self, date: Int, visit: fn(Int, N)) {
  size = @leads.size
  while @next < @all.size and @all[@next].date == date {
    node = Int(@all[@next].lead_node)
    height = @leads.height(node)
    start = @leads.block_start(node)
    end = start + (1 << height)
    middle = if node == 0 { end } else { (start + end) / 2 }
    step = @all[@next].step.times(1 << (@leads.levels - height))
    @next += 1
    if start < size { visit(start, step) }
    if middle < size { visit(middle, 0 - step - step) }
    if end < size { visit(end, step) }

    // As with dates, the padding counts as the last lead time's.
    if end > size {
      visit(size - 1, step.times(2 * max(middle, size) - max(start, size) - end))
    }
  }
}

// From this date on, the term of this lead node is `step` more on each date.
data Change<N> { date: u32, lead_node: u32, step: N }

// Where a term's block begins and ends. Each is the middle of an ancestor, whose change it shares.
data Reach { date_node: u32, column: u32, first: u32, last: u32 }

// Returns the changes that the kept terms make, in order of date.
inline fn changes_of<N: Amount + Number>(dates: Axis, terms: Kept) -> List<Change<N>> {
  (spine_size, count) = (terms.spine_size, terms.values.size)
  lead_nodes = terms.lead_nodes()

  // Each term has a change at its block's middle, or for the spine at the first date. A span that
  // reaches the far edge takes in the padding, so each term of the spine has another change that
  // gives that to the last date. The blocks that end with the padding share a spare one.
  spare = count + spine_size
  var changes =
    List.filled(spare + 1, Change<N> { date: u32(dates.padded()), lead_node: 0, step: 0 })
  var reaches = List.filled(count + 2, Reach { date_node: 0, column: 0, first: 0, last: 0 })
  for column, lead_node in lead_nodes {
    step = N.of_int(terms.values[column])
    changes[column] = Change { date: 0, lead_node, step }
    changes[count + column] = Change {
      date: u32(dates.size - 1),
      lead_node,
      step: step.times(dates.padded() - dates.size),
    }

    reaches[spine_size + column] = Reach {
      date_node: 1,
      column: u32(column),
      first: u32(column),
      last: u32(spare),
    }
  }

  var next = 2 * spine_size
  for at in spine_size..count {
    reach = copy reaches[at]
    node = Int(reach.date_node)
    height = dates.height(node)
    half = 1 << (height - 1)
    middle = dates.block_start(node) + half
    step = N.of_int(terms.values[at]).times(1 << (dates.levels - height))
    changes[reach.first].step += step
    changes[reach.last].step += step
    changes[at] = Change {
      date: u32(middle),
      lead_node: lead_nodes[reach.column],
      step: 0 - step - step,
    }

    // A block's halves cancel, so the padding has the opposite of what comes before it.
    changes[count + reach.column].step -= step.times(max(half - (middle - dates.size).abs(), 0))

    // A child is written whether or not it's there, which needs no branch.
    reaches[next] = Reach { ..reach, date_node: 2 * reach.date_node, last: u32(at) }
    next += terms.children[at] & 1
    reaches[next] = Reach { ..reach, date_node: 2 * reach.date_node + 1, first: u32(at) }
    next += terms.children[at] >> 1
  }

  by_date(changes, dates.size)
}

// A counting sort, which drops the changes that are in the padding.
inline fn by_date<N: Number>(changes: [Change<N>], dates: Int) -> List<Change<N>> {
  var places = List.filled(dates + 2, u32(0))
  for change in changes { places[min(Int(change.date), dates) + 1] += 1 }
  for date in 1..places.size { places[date] += places[date - 1] }

  var sorted = List.filled(changes.size, changes[0])
  for change in changes {
    edit place = places[min(Int(change.date), dates)]
    sorted[place] = change
    place += 1
  }

  sorted.truncate(places[dates - 1])
  sorted
}
