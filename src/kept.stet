// The terms that were kept, in the order that they're saved, but not packed.
//
// The terms of date node 0 are the *spine*, a binary tree of lead nodes. From each of those hangs a
// binary tree of date nodes, which always has its node 1. A term is only kept along with its
// parent, so it needs no address, but only two bits that say which of its children are there.
//
// The order is breadth first: the spine, then each of its terms' date node 1, and then all their
// children, in the order of their parents.

part proofs/kept

import ./axis { Span }
import ./haar { Shape }

// Padding at most doubles each side of a table.
pub const max_terms = 4 * axis.max_cells

// Bit 0 is for the first child, and bit 1 for the second.
pub type Children = u8 where it <= 3

// No term is larger than its table's total.
pub type Value = Int where -(1 << 55) <= it < 1 << 55

pub data Kept { spine_size: Size, values: List<Value>, children: List<Children> }

// How many children the first so many terms have.
pub spec fn children_before(children: [Children], at: Int) -> Int {
  claim 0 <= result <= 2 * max(at, 0)

  if at <= 0 {
    0
  } else {
    children_before(children, at - 1) + (Int(children.get(at - 1) else 0) + 1) / 2
  }
}

// Where a term's children begin.
pub spec fn Kept.first_child(self, at: Int) -> Int {
  1 + children_before(@children, at) + if at < @spine_size { 0 } else { @spine_size }
}

// Whether the bits give each term one parent, which comes before it.
pub spec fn Kept.is_ordered(self) -> Bool {
  @values.size == @children.size
    and 1 <= @spine_size <= @values.size / 2
    and @children[0] & 1 == 0
    and @first_child(@spine_size) == 2 * @spine_size
    and @first_child(@values.size) == @values.size
    and every at in 0..@values.size { at < @first_child(at) }
}

pub spec fn Kept.has_lead_nodes_of(self, shape: Shape) -> Bool {
  every at in 0..@spine_size { @lead_node(at) < 1 << shape.leads.levels }
}

// How many terms so many levels have, if the first has `roots`.
spec fn level_end(children: [Children], roots: Int, levels: Int) -> Int {
  if levels <= 0 {
    0
  } else {
    roots + children_before(children, level_end(children, roots, levels - 1))
  }
}

// The last term before `end` whose children don't begin after this one.
spec fn Kept.parent(self, at: Int, end: Int) -> Int {
  decreases end
  claim 0 <= result < max(end, 1)

  if end <= 1 { 0 } else if @first_child(end - 1) <= at { end - 1 } else { @parent(at, end - 1) }
}

// 0 if a term is its parent's first child, and 1 if it's the second.
spec fn Kept.side(self, at: Int) -> Int {
  parent = @parent(at, at)
  Int(at > @first_child(parent) or (@children.get(parent) else 0) & 1 == 0)
}

pub spec fn Kept.date_node(self, at: Int) -> Int {
  opaque

  decreases at
  claim result >= 0

  if at < max(@spine_size, 1) { return 0 }
  if at < 2 * @spine_size { 1 } else { 2 * @date_node(@parent(at, at)) + @side(at) }
}

pub spec fn Kept.lead_node(self, at: Int) -> Int {
  opaque

  decreases at
  claim result >= 0

  if at <= 0 { return 0 }
  if at < @spine_size { return 2 * @lead_node(@parent(at, at)) + @side(at) }
  @lead_node(if at < 2 * @spine_size { at - @spine_size } else { @parent(at, at) })
}

// What the first so many terms give for all that comes before a date and a lead time, with the
// shape's binary places.
pub spec fn Kept.sum_before(self, shape: Shape, count: Int, date: Int, lead: Int) -> Int {
  decreases count

  if not (1 <= count <= @values.size) { return 0 }
  at = count - 1
  @sum_before(shape, at, date, lead)
    + @values[at] * shape.dates.share(@date_node(at), date)
      * shape.leads.share(@lead_node(at), lead)
}

// The same for all of them.
pub spec fn Kept.corner(self, shape: Shape, date: Int, lead: Int) -> Int {
  @sum_before(shape, @values.size, date, lead)
}

// What the terms give a rectangle.
pub spec fn Kept.estimate(self, shape: Shape, dates: Span, leads: Span) -> Int {
  @corner(shape, dates.end, leads.end)
    - @corner(shape, dates.end, leads.start)
    - (@corner(shape, dates.start, leads.end) - @corner(shape, dates.start, leads.start))
}

// The lead node of each term of the spine.
pub fn Kept.lead_nodes(self) -> List<u32> {
  proved require @is_ordered()
  claim result.size == @spine_size and every at, node in result { node == @lead_node(at) }

  // A child is written whether or not it's there, which needs no branch, but a spare place.
  var nodes = List.filled(@spine_size + 1, u32(0)), next = 1
  for at, children in @children[..@spine_size] {
    invariant nodes.size == @spine_size + 1 and next == 1 + children_before(@children, at)
    invariant every k in 0..min(next, nodes.size) { nodes[k] == @lead_node(k) }

    proof finds_children(self, at)
    nodes[next] = 2 * nodes[at]
    next += children & 1
    nodes[next] = 2 * nodes[at] + 1
    next += children >> 1
  }

  nodes.truncate(@spine_size)
  nodes
}

// Whether an Int can count each term 16 times over, with the shape's binary places.
pub spec fn Kept.fits(self, shape: Shape) -> Bool {
  16 * @values.sum(value => value.abs()) < (1 << 63) >> (shape.dates.levels + shape.leads.levels)
}

pub fn Kept.fits_in_ints(self, shape: Shape) -> Bool {
  claim result == @fits(shape)
  claim never panics

  16 * @values.sum(value => i128(value.abs())) < (i128(1) << 63) >> shape.fraction_bits()
}

// Whether the bits give each term one parent, and no term is below the last level of either axis.
pub fn Kept.is_tree_of(self, shape: Shape) -> Bool {
  claim if result {
    @is_ordered() and @values.size <= max_terms and @has_lead_nodes_of(shape)
  }

  claim never panics

  proof counts_part(@children, min(@spine_size, @children.size), @children.size)
  if @values.size != @children.size or @values.size > max_terms { return false }
  if not (1 <= @spine_size <= @children.size / 2) or @children[0] & 1 != 0 { return false }
  if not has_levels(@children[..@spine_size], 1, shape.leads.levels + 1) { return false }
  if not has_levels(@children[@spine_size..], @spine_size, shape.dates.levels) { return false }
  proof spine_has_levels(self, shape.leads.levels)
  true
}

// Whether these are the terms of so many roots and their descendants, in at most so many levels.
simd fn has_levels(children: [Children], roots: Size, levels: Int) -> Bool {
  proved require 0 <= levels
  claim never panics
  claim if result { level_end(children, roots, levels) == children.size }
  claim if result {
    roots + children_before(children, children.size) == children.size
  }

  claim if result {
    every at in 0..children.size { at < roots + children_before(children, at) }
  }

  var start = 0, end = roots
  for level in 0..levels {
    invariant start == level_end(children, roots, level)
    invariant 0 <= start <= end and end == roots + children_before(children, start)
    invariant every at in 0..end { at < roots + children_before(children, at) }

    if end > children.size { return false }
    proof counts_children(children, start, end)

    (start, end) = (end, end + children[start..end].sum(sides => Int((sides + 1) / 2)))
  }

  start == end and end == children.size
}
