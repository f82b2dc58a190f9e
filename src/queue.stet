// The terms that wait to be ranked, in a binary heap with the greatest worth on top.
//
// Many terms tie, and the order that they come out in decides which are kept. It's the order of the
// prelude's Heap, so every move here has to be the one that Heap would make. This is quicker
// because it never orders the terms below the floor, which are never reached.

import ./shortlist { Link, Worth }

// The heap is in the slots from 1 to `size`. Slot 0 outranks them all, and the rest are empty.
pub type Queue { slots: List<Link>, size: Size, floor: Worth }
  claim @slots.size > 0 and @slots[0].worth == u32.max_value()

// It may never hold more than `capacity` terms.
pub fn Queue.new(first: Link, floor: Worth, capacity: Size) -> Queue {
  var slots = List.filled(capacity + 2, Link {})
  slots[0].worth = u32.max_value()
  slots[1] = first
  Queue { slots, size: 1, floor }
}

pub inline fn Queue.is_empty(self) -> Bool { @size == 0 }

// A term that's worth nothing is left out.
pub inline fn Queue.push(edit self, link: Link) {
  if link.worth >= @floor {
    @size += 1
    @raise(@size, link)
  } else {
    @slots[@size + 1] = link
    @size += Int(link.worth != 0)
  }
}

inline fn Queue.raise(edit self, from: Size, link: Link) {
  proved require from >= 1

  var at = from
  while @slots[at >> 1].worth < link.worth {
    invariant at >= 1 and @slots.size > 0 and @slots[0].worth == u32.max_value()
    decreases at

    @slots[at] = @slots[at >> 1]
    at >>= 1
  }

  @slots[at] = link
}

// The place of the best term.
pub inline fn Queue.best(self) -> u32 { @slots[1].place }

pub inline fn Queue.drop_best(edit self) {
  last = copy @slots[@size]
  @slots[@size] = Link {}
  @size -= 1
  if @size == 0 { return }

  // The gap sinks to the bottom by the better child, or the first if they tie.
  var gap = 1
  for _ in 1..@size.bit_width() - 1 {
    child = 2 * gap + Int(@slots[2 * gap].worth < @slots[2 * gap + 1].worth)
    @slots[gap] = @slots[child]
    gap = child
  }

  if 2 * gap <= @size {
    child = 2 * gap + Int(@slots[2 * gap].worth < @slots[2 * gap + 1].worth)
    @slots[gap] = @slots[child]
    gap = child
  }

  if last.worth >= @floor { @raise(gap, last) } else { @slots[gap] = last }
}
