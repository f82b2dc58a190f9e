// Slow and obvious versions, written from the definitions, and small tables to try them on.

import random
import ./axis { Axis, Span }
import ./haar { Shape }
import ./shortlist { Shortlist }
import ./kept { Children, Kept }

pub data Term { date_node: u32, lead_node: u32, value: Int }

pub type Extent = Int where 0 <= it <= 11
pub type Pattern = empty | flat | sparse | noisy | checkered | extreme | late | rising | falling
pub data Sample { dates: Extent, leads: Extent, pattern: Pattern, seed: u16 }

pub fn Sample.shape(self) -> Shape { Shape { dates: Axis(@dates), leads: Axis(@leads) } }

pub fn Sample.counts(self) -> List<u32> { make_counts(@dates, @leads, @pattern, @seed) }

pub fn make_counts(dates: Int, leads: Int, pattern: Pattern, seed: Int) -> List<u32> {
  var rng = random.new(seed)
  List.filled_by(dates * leads, at => u32(match pattern {
    :empty => 0
    :flat => 7
    :sparse => if rng.below(12) == 0 { rng.below(500) } else { 0 }
    :noisy => rng.below(10)
    :checkered => (at / leads + at % leads) % 2 * 9
    :extreme => rng.below(2) * 0xffff_ffff
    :late => rng.below(20 + 2000 / (at % leads + 4)) / 19
    :rising => rng.below(2 << (20 * at / (dates * leads)))
    :falling => rng.below(300 >> (8 * at / (dates * leads)))
  }))
}

pub fn last_booking_day(counts: [u32], leads: Int) -> Int? {
  booked = List.filled_by(counts.size, at => at).filter(at => counts[at] > 0)
  booked.map(at => at / leads - at % leads).max()
}

pub fn rows_of(shape: Shape, counts: [u32]) -> List<[u32]> {
  var rows = List<[u32]>()
  for date in 0..shape.dates.size {
    rows.push(counts[date * shape.leads.size..(date + 1) * shape.leads.size])
  }

  rows
}

// The first position of a node's block, and its size.
pub fn block(padded: Int, node: Int) -> (Int, Int) {
  if node <= 1 { return (0, padded) }
  (start, size) = block(padded, node / 2)
  (start + node % 2 * size / 2, size / 2)
}

// Whether a node adds a position, subtracts it or leaves it out.
pub fn sign(padded: Int, node: Int, position: Int) -> Int {
  (start, size) = block(padded, node)
  if position < start or position >= start + size { return 0 }
  if node == 0 or position < start + size / 2 { 1 } else { -1 }
}

pub fn term(shape: Shape, counts: [u32], date_node: Int, lead_node: Int) -> Int {
  var sum = 0
  for at, count in counts {
    date_sign = sign(shape.dates.padded(), date_node, at / shape.leads.size)
    sum += date_sign * sign(shape.leads.padded(), lead_node, at % shape.leads.size) * count
  }

  sum
}

// Every span that isn't empty.
pub fn spans(size: Int) -> List<Span> {
  var all = List<Span>()
  for start in 0..size {
    for end in start + 1..=size { all.push(Span(start, end)) }
  }

  all
}

// Some of a sample's terms, picked at random so that they form a tree.
pub fn Sample.some_terms(self) -> List<Term> {
  shape = @shape()
  counts = @counts()
  var rng = random.new(@seed), nodes = Set<(Int, Int)>()
  for date_node in 0..shape.dates.padded() {
    for lead_node in 0..shape.leads.padded() {
      is_kept = match date_node {
        0 => lead_node == 0 or (nodes.has((0, lead_node / 2)) and rng.chance(0.85))
        1 => nodes.has((0, lead_node))
        else => nodes.has((date_node / 2, lead_node)) and rng.chance(0.7)
      }

      if is_kept { nodes.add((date_node, lead_node)) }
    }
  }

  nodes.map(((date_node, lead_node)) => Term {
    date_node: u32(date_node),
    lead_node: u32(lead_node),
    value: term(shape, counts, date_node, lead_node),
  })
}

// Gives some terms odd values of either sign, whose sizes add up to `total`. One has most of it.
pub fn with_total(terms: [Term], total: Int, heavy: Int) -> List<Term> {
  var rng = random.new(heavy), sizes = terms.map(_ => rng.below(total / terms.size / 4) | 1)
  sizes[heavy % terms.size] += total - sizes.sum()
  List.filled_by(terms.size, at => Term {
    ..terms[at],
    value: if rng.chance(0.5) { sizes[at] } else { -sizes[at] },
  })
}

// Puts terms that form a tree in order, and finds each one's children.
pub fn kept_of(terms: [Term]) -> Kept {
  ordered = terms.sorted_by(one => (one.date_node.bit_width(), one.lead_node, one.date_node))
  var children = List<Children>.filled(terms.size, 0)
  for child in terms {
    if child.date_node == 1 or child.date_node + child.lead_node == 0 { continue }
    (parent, side) = if child.date_node == 0 {
      ((u32(0), child.lead_node / 2), child.lead_node % 2)
    } else {
      ((child.date_node / 2, child.lead_node), child.date_node % 2)
    }

    at = ordered.find_where(one => (one.date_node, one.lead_node) == parent) else panic("no parent")
    children[at] |= u8(1) << side
  }

  Kept {
    spine_size: terms.count(one => one.date_node == 0),
    values: ordered.map(one => one.value),
    children,
  }
}

// Undoes `kept_of`.
pub fn terms_of(terms: Kept) -> List<Term> {
  var nodes = terms.lead_nodes().map(lead_node => (u32(0), lead_node))
  nodes.extend(terms.lead_nodes().map(lead_node => (u32(1), lead_node)))
  for at in terms.spine_size..terms.values.size {
    for side in [u32(0), 1] {
      if (terms.children[at] >> side) & 1 == 1 { nodes.push((2 * nodes[at].0 + side, nodes[at].1)) }
    }
  }

  List.filled_by(nodes.size, at => Term {
    date_node: nodes[at].0,
    lead_node: nodes[at].1,
    value: terms.values[at],
  })
}

// Rebuilds the table from some terms, with each cell multiplied by the padded table's size.
// Whatever lands in the padding goes to the last date or lead time.
pub fn rebuild(shape: Shape, terms: [Term]) -> List<Int> {
  (height, width) = (shape.dates.padded(), shape.leads.padded())
  var cells = List.filled(shape.dates.size * shape.leads.size, 0)
  if cells.is_empty() { return cells }
  for kept in terms {
    (top, dates) = block(height, kept.date_node)
    (left, leads) = block(width, kept.lead_node)
    share = kept.value * height * width / (dates * leads)
    for date in top..top + dates {
      for lead in left..left + leads {
        at = min(date, shape.dates.size - 1) * shape.leads.size + min(lead, shape.leads.size - 1)
        cells[at] += share * sign(height, kept.date_node, date) * sign(width, kept.lead_node, lead)
      }
    }
  }

  cells
}

pub fn total(cells: [Int], width: Int, dates: Span, leads: Span) -> Int {
  var sum = 0
  for date in dates.start..dates.end {
    for lead in leads.start..leads.end { sum += cells[date * width + lead] }
  }

  sum
}

pub fn shortlist_of(shape: Shape, counts: [u32], budget: Int) -> Shortlist {
  Shortlist(shape, rows_of(shape, counts), counts.sum(count => Int(count)), budget)
}
