// One side of the table, as the Haar transform sees it: padded with zeros to a power of two, and
// halved again and again into blocks.
//
// Blocks are numbered as in a binary heap. Node 1 is the whole axis, and the halves of node n are
// 2n and 2n + 1. Each stands for its first half's sum minus its second half's. Node 0 stands for
// the sum of the whole axis, and by the same rule node 1 is its second child.

part proofs/axis

// With this many cells, a position in any part of a synopsis still fits in 32 bits.
pub const max_cells = 1 << max_levels
pub const max_levels = 28

pub type Length = Int where 0 <= it <= max_cells

// A block of height h has 2^h positions.
pub type Height = Int where 1 <= it <= max_levels

pub type Axis { pub readonly size: Length, pub readonly levels: Height }
  claim @size <= 1 << @levels

pub fn Axis.new(size: Length) -> Axis { Axis { size, levels: (max(size, 2) - 1).bit_width() } }

// The size with the padding, which is also the number of nodes.
pub fn Axis.padded(self) -> Length { 1 << @levels }

// The same nodes, for spans that end inside the padding.
pub fn Axis.with_padding(self) -> Axis { Axis { size: @padded(), levels: @levels } }

// How many blocks of a node's size the padded axis has.
pub spec fn blocks_like(node: Int) -> Int {
  claim result >= 1

  if node <= 1 { 1 } else { 2 * blocks_like(node / 2) }
}

pub spec fn Axis.size_of(self, node: Int) -> Int {
  claim result >= 0

  if node <= 1 { 1 << @levels } else { @size_of(node / 2) / 2 }
}

pub spec fn Axis.start_of(self, node: Int) -> Int {
  claim result >= 0

  if node <= 1 {
    0
  } else {
    @start_of(node / 2) + if node % 2 == 1 { @size_of(node) } else { 0 }
  }
}

// The share of a node's term that comes before an edge, times the padded size. The far edge takes
// in the padding.
pub spec fn Axis.share(self, node: Int, edge: Int) -> Int {
  opaque

  end = if edge == @size { 1 << @levels } else { edge }
  if node == 0 { return end }
  half = @size_of(node) / 2
  max(half - (@start_of(node) + half - end).abs(), 0) * blocks_like(node)
}

pub fn Axis.height(self, node: Int) -> Height {
  require 0 <= node < @padded()
  claim result <= @levels
    and 1 << result == @size_of(node)
    and 1 << (@levels - result) == blocks_like(node)

  proof finds_block(self, node)
  @levels - (node >> 1).bit_width()
}

// The first position of a node's block.
pub fn Axis.block_start(self, node: Int) -> Int {
  require 0 <= node < @padded()
  claim result == @start_of(node)

  proof finds_block(self, node)
  proof drops_top_bit(node, @levels)
  (node << @height(node)) & (@padded() - 1)
}

// The positions from `start` up to `end`, which isn't included.
pub data Span { start: Int, end: Int }

pub fn Span.new(start: Int, end: Int) -> Span { Span { start, end } }

pub fn Span.is_within(self, size: Int) -> Bool { 0 <= @start <= @end <= size }

// What two spans have in common. If that's nothing, it may be backward.
pub fn overlap(a: Span, b: Span) -> Span { Span(max(a.start, b.start), min(a.end, b.end)) }

// The two edges of a span, on the padded axis.
pub data Edges { start: Length, end: Length, levels: Height }

// The table's far edge moves to the end of the padding. That adds only zeros, and it then cuts no
// block in two.
pub fn Axis.edges(self, span: Span) -> Edges {
  require 0 <= span.start < span.end <= @size

  Edges {
    start: span.start,
    end: if span.end == @size { @padded() } else { span.end },
    levels: @levels,
  }
}

// The share of a node's term that falls in a span, times the axis's padded size.
pub type Weight = Int where -max_cells <= it <= max_cells

// 0 for the first half of a block, and 1 for the second.
pub type Side = Int where 0 <= it <= 1

// The weight of node 0.
pub fn Edges.sum_weight(self) -> Weight { @end - @start }

// A path down through the blocks that hold `guide`, from those of height `top` to just above those
// of height `bottom`. Each of its two edges is in all those blocks, or else is 0 and has no weight.
pub data Leg {
  start: Length,
  end: Length,
  guide: Length,
  levels: Height,
  top: Depth,
  bottom: Depth,
}

type Depth = Int where 0 <= it <= max_levels

// The blocks that an edge cuts. Any other is wholly inside the span or wholly outside, so its
// halves cancel. The edges share a leg down to the smallest block that holds the whole span, and
// then each has its own.
pub inline fn Edges.legs(self) -> (Leg, Leg, Leg) {
  proved require @start < @end <= 1 << @levels
  claim @has_legs(result.0, result.1, result.2)
  claim never panics

  fork = (@start ^ (@end - 1)).bit_width()
  proof forks(@start, @end, @levels)
  shared = Leg {
    start: @start,
    end: @end,
    guide: @start,
    levels: @levels,
    top: @levels,
    bottom: fork,
  }

  (
    shared,
    Leg { ..shared, end: 0, top: fork, bottom: min(u64(@start).trailing_zeros(), fork) },
    Leg {
      ..shared,
      start: 0,
      guide: @end - 1,
      top: fork,
      bottom: min(u64(@end).trailing_zeros(), fork),
    },
  )
}

// The weight of its node of this height.
pub inline fn Leg.weight(self, height: Height) -> Weight {
  require height <= @levels
  claim result == weight_of(@end, height, @levels) - weight_of(@start, height, @levels)
  claim never panics

  weight_before(@end, height, @levels) - weight_before(@start, height, @levels)
}

// Which child of that node it goes on to.
pub inline fn Leg.side(self, height: Height) -> Side { (@guide >> (height - 1)) & 1 }

// The weight of the positions before `edge`, in the block of this height that it falls in. It rises
// through the block's first half, and falls back to zero through its second.
inline fn weight_before(edge: Length, height: Height, levels: Height) -> Length {
  require height <= levels
  claim result == weight_of(edge, height, levels)
  claim never panics

  offset = edge & ((1 << height) - 1)
  min(offset, (1 << height) - offset) << (levels - height)
}
