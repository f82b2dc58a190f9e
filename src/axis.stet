// One side of the table, as the Haar transform sees it: padded with zeros to a power of two, and
// halved again and again into blocks.
//
// Blocks are numbered as in a binary heap. Node 1 is the whole axis, and the halves of node n are
// 2n and 2n + 1. Each stands for its first half's sum minus its second half's. Node 0 stands for
// the sum of the whole axis, and by the same rule node 1 is its second child.

// With this many cells, a position in any part of a synopsis still fits in 32 bits.
pub const max_cells = 1 << max_levels
pub const max_levels = 28

pub type Length = Int where 0 <= it <= max_cells

// A block of height h has 2^h positions.
pub type Height = Int where 1 <= it <= max_levels

pub type Axis { pub readonly size: Length, pub readonly levels: Height }

pub fn Axis.new(size: Length) -> Axis { Axis { size, levels: (max(size, 2) - 1).bit_width() } }

// The size with the padding, which is also the number of nodes.
pub fn Axis.padded(self) -> Length { 1 << @levels }

pub fn Axis.height(self, node: Int) -> Height {
  require 0 <= node < @padded()

  @levels - (node >> 1).bit_width()
}
