// Which nodes a term's children have, and how large a corner's estimate can be.

part of kept

pub proof fn more_children(children: [Children], first: Int, second: Int) {
  require first <= second
  decreases second - first
  claim children_before(children, first) <= children_before(children, second)

  if first < second { more_children(children, first, second - 1) }
}

proof fn counts_children(children: [Children], start: Int, end: Int) {
  require 0 <= start <= end <= children.size
  decreases end - start
  claim children[start..end].sum(sides => Int((sides + 1) / 2))
    == children_before(children, end) - children_before(children, start)

  if start < end { counts_children(children, start, end - 1) }
}

proof fn counts_part(children: [Children], start: Int, end: Int) {
  require 0 <= start <= end <= children.size
  claim every at in start..end + 1 {
    children_before(children, at)
      == children_before(children, start) + children_before(children[start..end], at - start)
  }
}

proof fn finds_parent(terms: Kept, parent: Int, at: Int, end: Int) {
  require 0 <= parent < end, terms.first_child(parent) <= at < terms.first_child(parent + 1)
  decreases end
  claim terms.parent(at, end) == parent

  if parent < end - 1 { finds_parent(terms, parent, at, end - 1) }
}

// Whether the term at `child` has the nodes of a term's child on this side.
pub spec fn Kept.is_child(self, at: Int, side: Int, child: Int) -> Bool {
  if at < @spine_size {
    at < child < @spine_size and @lead_node(child) == 2 * @lead_node(at) + side
  } else {
    at < child < @values.size
      and @date_node(child) == 2 * @date_node(at) + side
      and @lead_node(child) == @lead_node(at)
  }
}

pub proof fn finds_children(terms: Kept, at: Int) {
  spec first = terms.first_child(at)

  require terms.is_ordered(), 0 <= at < terms.values.size

  claim if terms.children[at] & 1 == 1 { terms.is_child(at, 0, first) }
  claim if terms.children[at] >= 2 { terms.is_child(at, 1, first + (terms.children[at] & 1)) }

  more_children(terms.children, at + 1, terms.values.size)
  if at < terms.spine_size {
    more_children(terms.children, at + 1, terms.spine_size)
  } else {
    more_children(terms.children, terms.spine_size, at)
  }

  if terms.children[at] > 0 { finds_parent(terms, at, first, first) }

  if terms.children[at] == 3 { finds_parent(terms, at, first + 1, first + 1) }
}

// A term of the spine has date node 0, and its date node 1 is a spine's length later.
pub proof fn finds_tops(terms: Kept, at: Int) {
  require 0 <= at < terms.spine_size
  claim terms.date_node(at) == 0 and terms.date_node(terms.spine_size + at) == 1
  claim terms.lead_node(terms.spine_size + at) == terms.lead_node(at)
}

// Only the root has lead node 0, and only the spine has date node 0.
pub proof fn is_below_top(terms: Kept, at: Int) {
  require terms.is_ordered(), 0 <= at < terms.values.size
  decreases at
  claim if at < terms.spine_size {
    (terms.lead_node(at) == 0) == (at == 0)
  } else {
    terms.date_node(at) >= 1
  }

  if at > 0 { is_below_top(terms, terms.parent(at, at)) }
}

// No term counts for more than its value at any corner, or for anything at the start of an axis.
pub proof fn corner_is_bounded(terms: Kept, shape: Shape, count: Int, date: Int, lead: Int) {
  spec sum = terms.sum_before(shape, count, date, lead)

  require 0 <= count <= terms.values.size,
    0 <= date <= shape.dates.size,
    0 <= lead <= shape.leads.size
  decreases count

  claim sum.abs()
    <= terms.values[..count].sum(value => value.abs()) * (1 << shape.dates.levels)
      * (1 << shape.leads.levels)
  claim if date == 0 < shape.dates.size or lead == 0 < shape.leads.size { sum == 0 }

  if count > 0 {
    at = count - 1
    corner_is_bounded(terms, shape, at, date, lead)
    axis.share_is_bounded(shape.dates, terms.date_node(at), date)
    axis.share_is_bounded(shape.leads, terms.lead_node(at), lead)
    product_is_bounded(
      terms.values[at],
      shape.dates.share(terms.date_node(at), date),
      shape.leads.share(terms.lead_node(at), lead),
      1 << shape.dates.levels,
      1 << shape.leads.levels,
    )
  }
}

pub proof fn corner_fits(terms: Kept, shape: Shape, date: Int, lead: Int) {
  require terms.fits(shape), 0 <= date <= shape.dates.size, 0 <= lead <= shape.leads.size
  claim terms.corner(shape, date, lead).abs() < 1 << 59

  corner_is_bounded(terms, shape, terms.values.size, date, lead)
  (sum, places) = (terms.values.sum(value => value.abs()), shape.dates.levels + shape.leads.levels)
  prove sum * (1 << places) < 1 << 59
}

proof fn product_is_bounded(value: Int, a: Int, b: Int, most_a: Int, most_b: Int) {
  require 0 <= a <= most_a, 0 <= b <= most_b
  claim (value * a * b).abs() <= value.abs() * most_a * most_b
}

// The spine's first levels have just the nodes below a power of two.
proof fn spine_has_levels(terms: Kept, levels: Int) {
  spec end = level_end(terms.children[..terms.spine_size], 1, levels + 1)

  require terms.is_ordered(), levels >= 0
  decreases levels

  claim 1 <= end <= terms.spine_size
  claim every at in 0..end { terms.lead_node(at) < 1 << levels }

  spine = terms.children[..terms.spine_size]
  if levels > 0 {
    above = level_end(spine, 1, levels)
    spine_has_levels(terms, levels - 1)
    prove every at in 1..end { terms.lead_node(at) < 1 << levels } by {
      parent = terms.parent(at, at)
      parent_is_earlier(terms, at, at)
      if parent >= above { more_children(terms.children, above, parent) }
    }
  }
}

proof fn parent_is_earlier(terms: Kept, at: Int, end: Int) {
  decreases end
  claim terms.parent(at, end) == 0 or terms.first_child(terms.parent(at, end)) <= at

  if end > 1 { parent_is_earlier(terms, at, end - 1) }
}
