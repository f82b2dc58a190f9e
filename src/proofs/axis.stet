// Where a node's block is, and which blocks a span's edges cut.

part of axis

// A block is inside the padded axis, and those like it don't overlap.
pub proof fn block_is_inside(along: Axis, node: Int) {
  claim along.start_of(node) + along.size_of(node) <= 1 << along.levels
  claim along.size_of(node) * blocks_like(node) <= 1 << along.levels

  if node > 1 { block_is_inside(along, node / 2) }
}

pub proof fn share_is_bounded(along: Axis, node: Int, edge: Int) {
  require 0 <= edge <= along.size
  claim 0 <= along.share(node, edge) <= 1 << along.levels
  claim if edge == 0 < along.size { along.share(node, edge) == 0 }

  block_is_inside(along, node)
}

proof fn finds_block(along: Axis, node: Int) {
  spec depth = (node >> 1).bit_width()

  require 0 <= node < 1 << along.levels
  decreases node

  claim depth < along.levels and blocks_like(node) == 1 << depth
  claim along.size_of(node) == 1 << (along.levels - depth)
  claim node == 0 or along.start_of(node) == (node - (1 << depth)) << (along.levels - depth)

  if node > 1 { finds_block(along, node / 2) }
}

proof fn drops_top_bit(node: Int, levels: Height) {
  spec depth = (node >> 1).bit_width()

  require 0 <= node < 1 << levels, depth < levels

  claim node == 0
    or (node << (levels - depth)) & ((1 << levels) - 1)
      == (node - (1 << depth)) << (levels - depth) by bits
}

pub spec fn weight_of(edge: Length, height: Height, levels: Height) -> Int {
  offset = edge & ((1 << height) - 1)
  min(offset, (1 << height) - offset) << max(levels - height, 0)
}

pub spec fn Leg.node(self, height: Depth) -> Int { ((1 << @levels) + @guide) >> height }

spec fn Leg.holds(self, edge: Length, height: Depth) -> Bool {
  first = (@guide >> height) << height
  edge == 0 or first <= edge <= first + (1 << height)
}

spec fn Leg.has_end(self, edge: Length) -> Bool { edge & ((1 << @bottom) - 1) == 0 }

pub spec fn Leg.is_valid(self) -> Bool {
  @bottom <= @top <= @levels
    and @guide < 1 << @levels
    and @holds(@start, @bottom)
    and @holds(@end, @bottom)
}

// Whether its edges are those of the padded axis.
pub spec fn Leg.is_on(self, along: Axis) -> Bool {
  @is_valid()
    and @levels == along.levels
    and @start < along.size
    and (@end < along.size or @end == 1 << @levels)
}

// Whether no block below it is cut.
pub spec fn Leg.is_last(self) -> Bool { @has_end(@start) and @has_end(@end) }

pub spec fn Edges.has_legs(self, shared: Leg, first: Leg, last: Leg) -> Bool {
  shared.is_valid()
    and first.is_valid()
    and last.is_valid()
    and first.is_last()
    and last.is_last()
    and shared.levels == @levels
    and first.levels == @levels
    and last.levels == @levels
    and shared.start == @start
    and shared.end == @end
    and first.start == @start
    and first.end == 0
    and last.start == 0
    and last.end == @end
    and shared.top == @levels
    and shared.node(shared.top) == 1
    and first.top == shared.bottom
    and first.node(first.top) == shared.node(shared.bottom)
    and last.top == shared.bottom
    and last.node(last.top) == shared.node(shared.bottom)
}

proof fn forks(start: Length, end: Length, levels: Height) {
  require start < end <= 1 << levels

  spec fork = (start ^ (end - 1)).bit_width()
  spec first = min(u64(start).trailing_zeros(), fork)
  spec last = min(u64(end).trailing_zeros(), fork)
  claim fork <= levels by bits
  claim ((1 << levels) + start) >> levels == 1 by bits
  claim ((1 << levels) + start) >> fork == ((1 << levels) + (end - 1)) >> fork by bits
  claim (start >> fork) << fork <= start and end <= ((start >> fork) << fork) + (1 << fork) by bits
  claim start & ((1 << first) - 1) == 0 and (start >> first) << first == start by bits
  claim end & ((1 << last) - 1) == 0 and (((end - 1) >> last) << last) + (1 << last) == end by bits
}

// Whether an edge is strictly inside a node's block.
pub spec fn Axis.cuts(self, node: Int, edge: Int) -> Bool {
  edge != @size and @start_of(node) < edge < @start_of(node) + @size_of(node)
}

pub proof fn uncut_has_no_share(along: Axis, node: Int, edge: Int) {
  require node >= 1, not along.cuts(node, edge)
  claim along.share(node, edge) == 0
}

proof fn finds_leg_block(along: Axis, leg: Leg, height: Depth) {
  spec node = leg.node(height)

  require leg.levels == along.levels, leg.guide < 1 << leg.levels, height <= leg.levels
  decreases leg.levels - height

  claim node >= 1
    and along.size_of(node) == 1 << height
    and blocks_like(node) == 1 << (leg.levels - height)
  claim along.start_of(node) == (leg.guide >> height) << height

  if height < leg.levels {
    finds_leg_block(along, leg, height + 1)
    goes_down(leg.guide, leg.levels, height + 1)
  }
}

proof fn goes_down(guide: Length, levels: Height, height: Height) {
  spec side = (guide >> (height - 1)) & 1

  require height <= levels

  claim ((1 << levels) + guide) >> (height - 1)
    == 2 * (((1 << levels) + guide) >> height) + side by bits
  claim (guide >> (height - 1)) << (height - 1)
    == ((guide >> height) << height) + (side << (height - 1)) by bits
}

// The edges that a leg's lowest block holds are in those above it too.
proof fn still_holds(leg: Leg, edge: Length, height: Depth) {
  require leg.holds(edge, leg.bottom), leg.bottom <= height <= leg.levels
  decreases height
  claim leg.holds(edge, height)

  if height > leg.bottom { still_holds(leg, edge, height - 1) }
}

proof fn finds_share(along: Axis, leg: Leg, edge: Length, height: Height) {
  spec node = leg.node(height)
  spec side = leg.side(height)

  require leg.is_on(along), leg.bottom < height <= leg.top, edge == leg.start or edge == leg.end

  claim along.share(node, edge) == weight_of(edge, height, leg.levels)
  claim not along.cuts(2 * node + 1 - side, edge)

  finds_leg_block(along, leg, height)
  goes_down(leg.guide, leg.levels, height)
  still_holds(leg, edge, height - 1)
  (first, offset) = ((leg.guide >> height) << height, edge & ((1 << height) - 1))
  prove if first <= edge < first + (1 << height) { offset == edge - first } by bits
  prove if edge == 0 or edge == first + (1 << height) { offset == 0 } by bits
  half = 1 << (height - 1)
  prove max(half - (first + half - edge).abs(), 0) == min(offset, (1 << height) - offset)
}

// A leg's node has the weight that it says, and only the child that it goes on to may be cut.
pub proof fn steps_down(along: Axis, leg: Leg, height: Height) {
  spec node = leg.node(height)
  spec side = leg.side(height)

  require leg.is_on(along), leg.bottom < height <= leg.top

  claim node >= 1 and leg.node(height - 1) == 2 * node + side
  claim along.share(node, leg.end) - along.share(node, leg.start)
    == weight_of(leg.end, height, leg.levels) - weight_of(leg.start, height, leg.levels)
  claim not along.cuts(2 * node + 1 - side, leg.start)
    and not along.cuts(2 * node + 1 - side, leg.end)

  goes_down(leg.guide, leg.levels, height)
  finds_share(along, leg, leg.start, height)
  finds_share(along, leg, leg.end, height)
}

pub proof fn ends_uncut(along: Axis, leg: Leg) {
  spec node = leg.node(leg.bottom)

  require leg.is_on(along), leg.is_last()

  claim node >= 1 and not along.cuts(node, leg.start) and not along.cuts(node, leg.end)

  finds_leg_block(along, leg, leg.bottom)
}

// The padded axis's edges have the shares of the span's.
pub proof fn keeps_shares(along: Axis, node: Int) {
  claim along.share(node, 1 << along.levels) == along.share(node, along.size)
}

pub spec fn Edges.is_on(self, along: Axis) -> Bool {
  @levels == along.levels
    and @start < @end
    and @start < along.size
    and (@end < along.size or @end == 1 << @levels)
}

pub spec fn Edges.are_of(self, along: Axis, span: Span) -> Bool {
  @start == span.start and @end == if span.end == along.size { 1 << along.levels } else { span.end }
}
