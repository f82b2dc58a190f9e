// Adds up the terms of a tree that a rectangle's edges touch.

part of tree

// Two edges touch node 0, and at most two nodes of each level.
const max_touched = 2 * axis.max_levels + 1

data Touched { term: u32 = 0, lead_weight: i32 = 0 }

// The kept terms of one date node that touch the edges of a span of lead times.
data Frontier { touched: [Touched; max_touched] = [Touched {}; max_touched], size: Int = 0 }

// What the kept terms add up to in a rectangle, with the shape's `fraction_bits` binary places.
// It's `simd` for the sake of the newer instructions that count and shift bits.
pub simd fn Tree.estimate(self, shape: Shape, dates: Span, leads: Span) -> i128 {
  proved require @is_safe(),
    0 <= dates.start < dates.end <= shape.dates.size,
    0 <= leads.start < leads.end <= shape.leads.size
  claim result == @sum(shape, shape.dates.edges(dates), shape.leads.edges(leads))
  claim -(1 << 126) <= result <= 1 << 126
  claim never panics

  edges = shape.dates.edges(dates)
  spec (trees, columns) = (@by_date(shape.dates), @columns(shape.dates, edges))
  var top = @walk_spine(shape.leads, shape.leads.edges(leads), proof_only(columns))
  spec spine = top
  var total = @leave_spine(edit top, edges.sum_weight())
  (shared, first, last) = edges.legs()
  proof leaves_spine(self, shape.dates, edges, spine, top, spine.size)
  total += @walk_dates(edit top, shared, proof_only(shape.dates))
  proof parts_ways(trees, top, edges, shared.node(shared.bottom), top.size)
  var other = copy top
  total += @walk_dates(edit top, first, proof_only(shape.dates))
  total += @walk_dates(edit other, last, proof_only(shape.dates))
  proof leaves_nothing(trees, top, first, top.size)
  proof leaves_nothing(trees, other, last, other.size)
  total
}

// Finds the terms of the spine that the edges touch.
inline fn Tree.walk_spine(self, leads: Axis, edges: Edges, columns: ProofOnly<Values>) -> Frontier {
  proved require @is_safe(), edges.is_on(leads)
  claim result.is_valid(self, @spine_size)
    and result.weighs(columns, 0, result.size) == @spine_sum(columns, leads, edges)
  claim never panics

  spec spine = @by_lead(columns, leads)
  var frontier = Frontier {}
  frontier.add(0, edges.sum_weight(), columns)
  (has_root, before) = @child(0, 1)
  if not has_root { return frontier }
  (shared, first, last) = edges.legs()
  if @walk_leads(edit frontier, before + 1, shared, proof_only(spine)) is some(fork) {
    first_end = @walk_leads(edit frontier, fork, first, proof_only(spine))
    last_end = @walk_leads(edit frontier, fork, last, proof_only(spine))
    proof splits_edges(spine, edges.start, edges.end, fork, shared.node(shared.bottom))
    proof ends_leg(spine, first, first_end else 0)
    proof ends_leg(spine, last, last_end else 0)
  }

  frontier
}

// Adds the spine's terms along a leg, and returns the one that comes after them, if it was kept.
inline fn Tree.walk_leads(
  self,
  edit frontier: Frontier,
  top: u32,
  leg: Leg,
  spine: ProofOnly<Search>,
) -> u32? {
  spec whole =
    (old frontier).weighs(spine.values, 0, old frontier.size) + spine.left(leg, top, leg.top)
  proved require @is_safe(),
    spine.tree == self,
    spine.offset == 0,
    leg.is_on(spine.along),
    top + @spine_size < @capacity()
  proved require frontier.is_valid(self, @spine_size), frontier.size + leg.top <= max_touched
  claim frontier.is_valid(self, @spine_size)
    and frontier.size <= old frontier.size + leg.top - leg.bottom
  claim whole
    == frontier.weighs(spine.values, 0, frontier.size)
      + if result is some(next) { spine.left(leg, next, leg.bottom) } else { 0 }
  claim if result is some(next) { next + @spine_size < @capacity() }
  claim never panics

  var term = top
  for height in reverse leg.bottom + 1..leg.top + 1 {
    invariant term + @spine_size < @capacity()
    invariant whole
      == frontier.weighs(spine.values, 0, frontier.size) + spine.left(leg, term, height - 1)

    proof takes_step(spine, leg, term, height)
    frontier.add(term, leg.weight(height), proof_only(spine.values))
    (has_child, before) = @child(term, leg.side(height))
    if not has_child { return none }
    term = before + 1
  }

  term
}

inline fn Frontier.add(edit self, term: u32, lead_weight: axis.Weight, values: ProofOnly<Values>) {
  proved require 0 <= @size < max_touched
  claim @size == old @size + 1
    and @touched[old @size].term == term
    and @touched[old @size].lead_weight == lead_weight
  claim every at in 0..old @size { @touched[at] == (old @touched)[at] }
  claim @weighs(values, 0, @size)
    == (old self).weighs(values, 0, old @size) + lead_weight * values.at(term)

  claim never panics

  @touched[@size] = Touched { term, lead_weight: i32(lead_weight) }
  @size += 1
}

// Returns what the spine's terms add up to, and moves on to their date nodes 1.
inline fn Tree.leave_spine(self, edit frontier: Frontier, date_weight: axis.Weight) -> i128 {
  proved require @is_safe(), frontier.is_valid(self, @spine_size)
  claim frontier.is_below(old frontier, @spine_size) and frontier.is_valid(self, 0)
  claim result == date_weight * (old frontier).weighs(@all_values(), 0, old frontier.size)
  claim is_within_products(result, max_touched)
  claim never panics

  var total = i128(0)
  for at in 0..frontier.size {
    invariant frontier.size == old frontier.size and is_within_products(total, at)

    edit touched = frontier.touched[at]
    total += @product(touched, date_weight)
    touched.term += @spine_size
  }

  total
}

// Moves the frontier down a leg, and returns what the terms on the way add up to.
inline fn Tree.walk_dates(self, edit frontier: Frontier, leg: Leg, dates: ProofOnly<Axis>) -> i128 {
  spec trees = @by_date(dates)
  spec whole = (old frontier).left(trees, leg, leg.top)
  proved require @is_safe(), frontier.is_valid(self, 0), leg.is_on(dates)
  claim frontier.is_valid(self, 0) and whole == result + frontier.left(trees, leg, leg.bottom)
  claim is_within_products(result, max_touched * axis.max_levels)
  claim never panics

  var total = i128(0)
  for height in reverse leg.bottom + 1..leg.top + 1 {
    invariant frontier.is_valid(self, 0) and whole == total + frontier.left(trees, leg, height - 1)
    invariant is_within_products(total, max_touched * (leg.top + 1 - height))

    if frontier.size == 0 { break }
    total += @step_down(edit frontier, leg, height, dates)
  }

  total
}

// All the trees of dates are walked side by side, so that no step waits for the one before it, and
// a path that ends is dropped without a branch.
inline fn Tree.step_down(
  self,
  edit frontier: Frontier,
  leg: Leg,
  height: axis.Height,
  dates: ProofOnly<Axis>,
) -> i128 {
  spec trees = @by_date(dates)
  spec here = trees.all_left(leg, height)
  spec next = trees.all_left(leg, height - 1)
  proved require @is_safe(),
    frontier.is_valid(self, 0),
    leg.is_on(dates),
    leg.bottom < height <= leg.top
  claim frontier.is_valid(self, 0) and is_within_products(result, max_touched)
  claim (old frontier).left(trees, leg, height) == result + frontier.left(trees, leg, height - 1)
  claim never panics

  (date_weight, side) = (leg.weight(height), leg.side(height))
  var total = i128(0), left = 0
  for at in 0..frontier.size {
    invariant 0 <= left <= at
      and frontier.size == old frontier.size
      and is_within_products(total, at)
    invariant every k in at..frontier.size { frontier.touched[k] == (old frontier).touched[k] }
    invariant (old frontier).weighs(here, 0, at) == total + frontier.weighs(next, 0, left)

    spec earlier = frontier
    touched = copy frontier.touched[at]
    proof takes_step(trees, leg, touched.term, height)
    total += @product(touched, date_weight)
    (has_child, before) = @child(touched.term, side)
    frontier.touched[left] = Touched { ..touched, term: before + 1 + @spine_size }
    proof weighs_alike(earlier, frontier, next, 0, left)
    left += Int(has_child)
  }

  frontier.size = left
  total
}

inline fn Tree.product(self, touched: Touched, date_weight: axis.Weight) -> i128 {
  proved require touched.is_valid(self, 0)
  claim result == @value_at(touched.term) * date_weight * touched.lead_weight
    and is_within_products(result, 1)
  claim never panics

  i128(@value(touched.term)) * (date_weight * touched.lead_weight)
}
