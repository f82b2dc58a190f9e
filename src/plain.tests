// Slow and obvious versions, written from the definitions, and small tables to try them on.

import random
import ./axis { Axis }
import ./haar { Shape }

pub type Extent = Int where 0 <= it <= 11
pub type Pattern = empty | flat | sparse | noisy | checkered | extreme
pub data Sample { dates: Extent, leads: Extent, pattern: Pattern, seed: u16 }

pub fn Sample.shape(self) -> Shape { Shape { dates: Axis(@dates), leads: Axis(@leads) } }

pub fn Sample.counts(self) -> List<u32> { make_counts(@dates, @leads, @pattern, @seed) }

pub fn make_counts(dates: Int, leads: Int, pattern: Pattern, seed: Int) -> List<u32> {
  var rng = random.new(seed)
  List.filled_by(dates * leads, at => u32(match pattern {
    :empty => 0
    :flat => 7
    :sparse => if rng.below(12) == 0 { rng.below(500) } else { 0 }
    :noisy => rng.below(10)
    :checkered => (at / leads + at % leads) % 2 * 9
    :extreme => rng.below(2) * 0xffff_ffff
  }))
}

pub fn rows_of(shape: Shape, counts: [u32]) -> List<[u32]> {
  var rows = List<[u32]>()
  for date in 0..shape.dates.size {
    rows.push(counts[date * shape.leads.size..(date + 1) * shape.leads.size])
  }

  rows
}

// The first position of a node's block, and its size.
pub fn block(padded: Int, node: Int) -> (Int, Int) {
  if node <= 1 { return (0, padded) }
  (start, size) = block(padded, node / 2)
  (start + node % 2 * size / 2, size / 2)
}

// Whether a node adds a position, subtracts it or leaves it out.
pub fn sign(padded: Int, node: Int, position: Int) -> Int {
  (start, size) = block(padded, node)
  if position < start or position >= start + size { return 0 }
  if node == 0 or position < start + size / 2 { 1 } else { -1 }
}

pub fn term(shape: Shape, counts: [u32], date_node: Int, lead_node: Int) -> Int {
  var sum = 0
  for at, count in counts {
    date_sign = sign(shape.dates.padded(), date_node, at / shape.leads.size)
    sum += date_sign * sign(shape.leads.padded(), lead_node, at % shape.leads.size) * count
  }

  sum
}
