// The terms that were kept, in the order that they're saved, but not packed.
//
// The terms of date node 0 are the *spine*, a binary tree of lead nodes. From each of those hangs a
// binary tree of date nodes, which always has its node 1. A term is only kept along with its
// parent, so it needs no address, but only two bits that say which of its children are there.
//
// The order is breadth first: the spine, then each of its terms' date node 1, and then all their
// children, in the order of their parents.

import ./haar { Shape }

// Bit 0 is for the first child, and bit 1 for the second.
pub type Children = u8 where it <= 3

pub data Kept { spine_size: Size, values: List<Int>, children: List<Children> }

// The lead node of each term of the spine.
pub fn Kept.lead_nodes(self) -> List<u32> {
  // A child is written whether or not it's there, which needs no branch, but a spare place.
  var nodes = List.filled(@spine_size + 1, u32(0)), next = 1
  for at, children in @children[..@spine_size] {
    for side in [u32(0), 1] {
      nodes[next] = 2 * nodes[at] + side
      next += (children >> side) & 1
    }
  }

  nodes.truncate(@spine_size)
  nodes
}

// Whether an Int can count each term 16 times over, with the shape's binary places.
pub fn Kept.fits_in_ints(self, shape: Shape) -> Bool {
  16 * @values.sum(value => i128(value.abs())) < (i128(1) << 63) >> shape.fraction_bits()
}

// Whether the bits give each term one parent, and no term is below the last level of either axis.
pub fn Kept.is_tree_of(self, shape: Shape) -> Bool {
  if not (1 <= @spine_size <= @children.size / 2) or @children[0] & 1 != 0 { return false }
  has_levels(@children[..@spine_size], 1, shape.leads.levels + 1)
    and has_levels(@children[@spine_size..], @spine_size, shape.dates.levels)
}

// Whether these are the terms of so many roots and their descendants, in at most so many levels.
simd fn has_levels(children: [Children], roots: Size, levels: Int) -> Bool {
  var start = 0, end = roots
  for _ in 0..levels {
    if end > children.size { return false }
    (start, end) = (end, end + children[start..end].sum(sides => Int((sides + 1) / 2)))
  }

  start == end and end == children.size
}
