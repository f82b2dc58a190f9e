// The terms that were kept, in the order that they're saved, but not packed.
//
// The terms of date node 0 are the *spine*, a binary tree of lead nodes. From each of those hangs a
// binary tree of date nodes, which always has its node 1. A term is only kept along with its
// parent, so it needs no address, but only two bits that say which of its children are there.
//
// The order is breadth first: the spine, then each of its terms' date node 1, and then all their
// children, in the order of their parents.

// Bit 0 is for the first child, and bit 1 for the second.
pub type Children = u8 where it <= 3

pub data Kept { spine_size: Size, values: List<Int>, children: List<Children> }

// The lead node of each term of the spine.
pub fn Kept.lead_nodes(self) -> List<u32> {
  // A child is written whether or not it's there, which needs no branch, but a spare place.
  var nodes = List.filled(@spine_size + 1, u32(0)), next = 1
  for at, children in @children[..@spine_size] {
    for side in [u32(0), 1] {
      nodes[next] = 2 * nodes[at] + side
      next += (children >> side) & 1
    }
  }

  nodes.truncate(@spine_size)
  nodes
}
