// The terms that were kept, in the order that they're saved, but not packed.
//
// The terms of date node 0 are the *spine*, a binary tree of lead nodes. From each of those hangs a
// binary tree of date nodes, which always has its node 1. A term is only kept along with its
// parent, so it needs no address, but only two bits that say which of its children are there.
//
// The order is breadth first: the spine, then each of its terms' date node 1, and then all their
// children, in the order of their parents.

import ./haar { Term }

// Bit 0 is for the first child, and bit 1 for the second.
pub type Children = u8 where it <= 3

pub data Kept { spine_size: Size, values: List<Int>, children: List<Children> }

// Works out which nodes each term belongs to.
pub fn Kept.terms(self) -> List<Term> {
  // A child is written whether or not it's there, which needs no branch, but a spare place.
  var terms = List.filled(@values.size + 1, Term { date_node: 0, lead_node: 0, value: 0 })
  var next = 1
  for at, children in @children[..@spine_size] {
    for side in [u32(0), 1] {
      terms[next].lead_node = 2 * terms[at].lead_node + side
      next += (children >> side) & 1
    }
  }

  for at in 0..@spine_size { terms[@spine_size + at] = Term { ..terms[at], date_node: 1 } }
  next = 2 * @spine_size
  for at in @spine_size..@children.size {
    for side in [u32(0), 1] {
      terms[next] = Term { ..terms[at], date_node: 2 * terms[at].date_node + side }
      next += (@children[at] >> side) & 1
    }
  }

  terms.truncate(@values.size)
  for at, value in @values { terms[at].value = value }
  terms
}
