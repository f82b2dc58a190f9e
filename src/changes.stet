// What the kept terms give each cell, as changes from one date to the next.
//
// That only changes at the ends and the middles of the terms' blocks. So a date's estimates are the
// last date's, with a few *jumps*, each of which adds to every cell from some lead time on.

part proofs/changes

import ./axis { Axis, blocks_like }
import ./haar { Shape }
import ./kept { Kept }

// What estimates are counted in. The unit is one booking divided by the padded table's size, so
// every number is whole. The arithmetic here never wraps.
pub trait Amount: Number {
  of_int(n: Int) -> Self
  times(self, factor: Int) -> Self
  wide(self) -> i128
  spec exact(self) -> Int
}

pub Int is Amount {
  fn of_int(n: Int) -> Int { n }
  fn times(self, factor: Int) -> Int { self * factor }
  fn wide(self) -> i128 { self }
  spec fn exact(self) -> Int { self }
}

pub i128 is Amount {
  fn of_int(n: Int) -> i128 { n }
  fn times(self, factor: Int) -> i128 { self * factor }
  fn wide(self) -> i128 { self }
  spec fn exact(self) -> Int { self }
}

// The changes before `next` have been made.
pub type Changes<N: Amount> {
  pub readonly shape: Shape,
  pub readonly terms: ProofOnly<Kept>,
  all: List<Change<N>>,
  next: Size,
}
  claim @next <= @all.size and is_in_order(@all)
  claim stand_for(@all, @shape, @terms, @terms.values.size)

// Whether all the changes before this date have been made, and none after it.
pub spec fn Changes.is_at<N: Amount>(self, date: Int) -> Bool {
  every at, change in @all {
    if at < @next { change.date <= date } else { change.date >= date }
  }
}

// What the changes so far give one cell.
pub spec fn Changes.cell<N: Amount>(self, lead: Int) -> Int {
  @all[..min(@next, @all.size)].sum(change => change.cell(@shape.leads, lead))
}

// What the terms give one cell.
pub spec fn cell_of(terms: Kept, shape: Shape, date: Int, lead: Int) -> Int {
  terms.corner(shape, date + 1, lead + 1)
    - terms.corner(shape, date, lead + 1)
    - (terms.corner(shape, date + 1, lead) - terms.corner(shape, date, lead))
}

pub simd fn Changes.new<N: Amount>(shape: Shape, terms: Kept) -> Changes<N> {
  require shape.dates.size > 0, shape.leads.size > 0
  proved require terms.is_ordered()
  claim result.shape == shape and result.terms == terms and result.is_at(0)
  claim every lead in 0..shape.leads.size { result.cell(lead) == 0 }

  changes = changes_of<N>(shape, terms)
  Changes { shape, terms: proof_only(terms), all: by_date(changes, shape), next: 0 }
}

// Returns the next of a date's changes, or none if they've all been made.
pub inline fn Changes.next_on<N: Amount>(edit self, date: Int) -> Change<N>? {
  proved require @is_at(date), 0 <= date < @shape.dates.size
  claim @shape == old @shape and @terms == old @terms
  claim @left() == (old self).left() - Int(result is not none)
  claim if result is some(change) {
    @is_at(date) and every lead in 0..@shape.leads.size {
      @cell(lead) == (old self).cell(lead) + change.cell(@shape.leads, lead)
    }
  } else {
    @is_at(date + 1) and every lead in 0..@shape.leads.size {
      @cell(lead) == (old self).cell(lead) and @cell(lead) == cell_of(@terms, @shape, date, lead)
    }
  }

  if @next == @all.size or @all[@next].date != date {
    prove every lead in 0..@shape.leads.size {
      @cell(lead) == cell_of(@terms, @shape, date, lead)
    } by {
      gives_cell(@all, @next, @shape.leads, date, lead)
    }

    return none
  }

  @next += 1
  @all[@next - 1]
}

// How many changes are still to be made.
pub inline fn Changes.left<N: Amount>(self) -> Int { @all.size - @next }

// From this date on, the term of this lead node is `step` more on each date.
pub type Change<N> { date: u32, lead_node: u32, step: N }

pub spec fn Change.cell<N: Amount>(self, leads: Axis, lead: Int) -> Int {
  @step.exact() * (leads.share(@lead_node, lead + 1) - leads.share(@lead_node, lead))
}

// Adds `step` to each cell from `lead` on, if there are any.
pub data Jump<N> { lead: Size, step: N }

// What the first so many jumps add to one cell.
pub spec fn added_by<N: Amount>(jumps: [Jump<N>; 4], count: Int, lead: Int) -> Int {
  if not (1 <= count <= 4) { return 0 }
  last = jumps[count - 1]
  added_by(jumps, count - 1, lead) + if last.lead <= lead { last.step.exact() } else { 0 }
}

pub inline fn Change.jumps<N: Amount>(self, leads: Axis) -> [Jump<N>; 4] {
  require leads.size > 0
  claim every lead in 0..leads.size { added_by(result, 4, lead) == @cell(leads, lead) } by {
    jumps_give_share(leads, @lead_node, @step.exact(), lead)
  }

  (node, size) = (Int(@lead_node), leads.size)
  height = leads.height(node)
  start = leads.block_start(node)
  end = start + (1 << height)
  middle = if node == 0 { end } else { start + (1 << (height - 1)) }
  step = @step.times(1 << (leads.levels - height))

  // As with dates, the padding counts as the last lead time's.
  in_padding = 2 * max(middle, size) - max(start, size) - max(end, size)
  [
    Jump { lead: start, step },
    Jump { lead: middle, step: 0 - step - step },
    Jump { lead: end, step },
    Jump { lead: if end > size { size - 1 } else { size }, step: step.times(in_padding) },
  ]
}

// What a change adds to all that comes before a date and a lead time.
spec fn Change.effect<N: Amount>(self, leads: Axis, date: Int, lead: Int) -> Int {
  @step.exact() * max(date - @date, 0) * leads.share(@lead_node, lead)
}

spec fn corner<N: Amount>(changes: [Change<N>], leads: Axis, date: Int, lead: Int) -> Int {
  changes.sum(change => change.effect(leads, date, lead))
}

// Whether the changes give every corner what so many of the first terms do.
spec fn stand_for<N: Amount>(changes: [Change<N>], shape: Shape, terms: Kept, count: Int) -> Bool {
  every date in 0..=shape.dates.size {
    every lead in 0..=shape.leads.size {
      corner(changes, shape.leads, date, lead) == terms.sum_before(shape, count, date, lead)
    }
  }
}

spec fn is_in_order<N: Amount>(changes: [Change<N>]) -> Bool {
  every j in 0..changes.size {
    every i in 0..j { changes[i].date <= changes[j].date }
  }
}

// Where a term's block begins and ends. Each is the middle of an ancestor, whose change it shares.
data Reach { date_node: u32, column: u32, first: u32, last: u32 }

// Returns the changes that the kept terms make. Each term has one at its block's middle, or for the
// spine at the first date. A span that reaches the far edge takes in the padding, so each term of
// the spine has another, which gives that to the last date. The blocks that end with the padding
// share a spare one.
inline fn changes_of<N: Amount>(shape: Shape, terms: Kept) -> List<Change<N>> {
  proved require terms.is_ordered(), shape.dates.size > 0
  claim stand_for(result, shape, terms, terms.values.size)

  (spine_size, count) = (terms.spine_size, terms.values.size)
  lead_nodes = terms.lead_nodes()
  var changes = spine_changes<N>(shape, terms, lead_nodes)
  var reaches = List.filled(count + 2, Reach { date_node: 0, column: 0, first: 0, last: 0 })
  for column in 0..spine_size {
    reaches[spine_size + column] = Reach {
      date_node: 1,
      column: u32(column),
      first: u32(column),
      last: u32(count + spine_size),
    }
  }

  var next = 2 * spine_size
  for at in spine_size..count {
    invariant reaches.size == count + 2 and next == terms.first_child(at) and next <= count

    // The changes so far stand for the terms so far.
    invariant is_laid_out(changes, shape.dates, terms, at) and stand_for(changes, shape, terms, at)
    invariant every k in at..next { reaches[k].is_of(k, changes, shape.dates, terms, at) }

    reach = copy reaches[at]
    add_term(edit changes, shape, terms, at, reach, lead_nodes[reach.column])
    proof kept.finds_children(terms, at)

    // A child is written whether or not it's there, which needs no branch.
    first = Reach { ..reach, date_node: 2 * reach.date_node, last: u32(at) }
    second = Reach { ..reach, date_node: 2 * reach.date_node + 1, first: u32(at) }
    reaches[next] = first
    next += terms.children[at] & 1
    reaches[next] = second
    next += terms.children[at] >> 1
  }

  changes
}

inline fn spine_changes<N: Amount>(
  shape: Shape,
  terms: Kept,
  lead_nodes: [u32],
) -> List<Change<N>> {
  proved require terms.is_ordered(), shape.dates.size > 0, lead_nodes.size == terms.spine_size
  proved require every at, node in lead_nodes { node == terms.lead_node(at) }
  claim is_laid_out(result, shape.dates, terms, terms.spine_size)
  claim stand_for(result, shape, terms, terms.spine_size)

  (dates, count) = (shape.dates, terms.values.size)
  spare = Change<N> { date: u32(dates.padded()), lead_node: 0, step: 0 }
  var changes = List.filled(count + lead_nodes.size + 1, spare)
  for column, lead_node in lead_nodes {
    invariant every k in column..count { changes[k].date == dates.padded() }
    invariant every k in count + column..changes.size { changes[k].date == dates.padded() }

    spec before = changes
    step = N.of_int(terms.values[column])
    changes[column] = Change { date: 0, lead_node, step }
    changes[count + column] = Change {
      date: u32(dates.size - 1),
      lead_node,
      step: step.times(dates.padded() - dates.size),
    }

    proof adds_column(before, changes, shape, terms, column)
  }

  changes
}

// Adds the changes of a term that isn't in the spine.
inline fn add_term<N: Amount>(
  edit changes: [Change<N>],
  shape: Shape,
  terms: Kept,
  at: Int,
  reach: Reach,
  lead_node: u32,
) {
  proved require terms.is_ordered(),
    terms.spine_size <= at < terms.values.size,
    shape.dates.size > 0
  proved require is_laid_out(changes, shape.dates, terms, at), stand_for(changes, shape, terms, at)
  proved require reach.is_of(at, changes, shape.dates, terms, at), lead_node == terms.lead_node(at)
  claim stand_for(changes, shape, terms, at + 1)
    and is_laid_out(changes, shape.dates, terms, at + 1)
  claim changes[at].lead_node == lead_node
  claim changes[at].date
    == shape.dates.start_of(reach.date_node) + shape.dates.size_of(reach.date_node) / 2
  claim shape.dates.size_of(reach.date_node) % 2 == 0
  claim every k in 0..changes.size {
    k == at
      or (changes[k].date == (old changes)[k].date
        and changes[k].lead_node == (old changes)[k].lead_node)
  }

  (dates, node) = (shape.dates, Int(reach.date_node))
  height = dates.height(node)
  half = 1 << (height - 1)
  middle = dates.block_start(node) + half
  step = N.of_int(terms.values[at]).times(1 << (dates.levels - height))
  prove dates.size_of(node) == 2 * half
  spec at_first = changes
  changes[reach.first].step += step
  spec at_last = changes
  changes[reach.last].step += step
  spec at_middle = changes
  changes[at] = Change { date: u32(middle), lead_node, step: 0 - step - step }

  // A block's halves cancel, so the padding has the opposite of what comes before it.
  spec at_padding = changes
  padding = terms.values.size + reach.column
  before_padding = max(half - (middle - dates.size).abs(), 0)
  changes[padding].step -= step.times(before_padding)
  prove every date in 0..=dates.size {
    every lead in 0..=shape.leads.size {
      corner(changes, shape.leads, date, lead) == terms.sum_before(shape, at + 1, date, lead)
    }
  } by {
    adds_step(
      at_first,
      at_last,
      shape.leads,
      reach.first,
      middle - half,
      lead_node,
      step.exact(),
      date,
      lead,
    )
    adds_step(
      at_last,
      at_middle,
      shape.leads,
      reach.last,
      middle + half,
      lead_node,
      step.exact(),
      date,
      lead,
    )
    adds_step(
      at_middle,
      at_padding,
      shape.leads,
      at,
      middle,
      lead_node,
      -2 * step.exact(),
      date,
      lead,
    )
    adds_step(
      at_padding,
      changes,
      shape.leads,
      padding,
      dates.size - 1,
      lead_node,
      -step.exact() * before_padding,
      date,
      lead,
    )
    steps_give_share(dates, node, terms.values[at], date, shape.leads.share(lead_node, lead))
  }
}

// A counting sort, which drops the changes that are in the padding.
inline fn by_date<N: Amount>(changes: [Change<N>], shape: Shape) -> List<Change<N>> {
  proved require shape.dates.size > 0
  claim is_in_order(result)
  claim have_same_corners(result, changes, shape)

  dates = shape.dates.size
  var places = first_places(changes, dates)
  var sorted = List.filled(changes.size, Change<N> { date: u32(dates), lead_node: 0, step: 0 })
  for at, change in changes {
    // Each change takes the place of one that had no effect, so none is lost.
    invariant is_sorting(sorted, places, changes, dates, at)
    invariant have_same_corners(sorted, changes[..at], shape)

    spec (old_sorted, old_places) = (sorted, places)
    date = min(Int(change.date), dates)
    sorted[places[date]] = change
    places[date] += 1
    proof places_change(old_sorted, old_places, sorted, places, changes, shape, at)
  }

  proof ends_sorted(sorted, places, changes, shape)
  sorted.truncate(places[dates - 1])
  sorted
}

// Where each date's changes begin, once they're sorted.
inline fn first_places<N: Amount>(changes: [Change<N>], dates: Size) -> List<u32> {
  claim result.size == dates + 2
    and every date in 0..=dates { result[date] == count_before(changes, dates, date) }

  var places = List.filled(dates + 2, u32(0))
  for at, change in changes {
    invariant places.size == dates + 2 and places[0] == 0
    invariant every date in 0..=dates { places[date + 1] == count_on(changes, dates, date, at) }

    places[min(Int(change.date), dates) + 1] += 1
  }

  for date in 1..dates + 2 {
    invariant every k in 0..date { places[k] == count_before(changes, dates, k) }

    places[date] += places[date - 1]
  }

  places
}
