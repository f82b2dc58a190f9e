// Why a search that follows two edges finds what all the terms add up to.

part of tree

// A number for each term.
spec data Values { items: [Int] }

spec fn Values.at(self, term: Int) -> Int { @items.get(term) else 0 }

spec fn Tree.all_values(self) -> Values {
  opaque

  claim every term in 0..@capacity() { result.at(term) == @value_at(term) }

  Values { items: range_list(0, @capacity()).map(term => @value_at(term)) }
}

// The spine, or the trees of dates, whose children are `offset` further on.
spec data Search { tree: Tree, values: Values, offset: Int, along: Axis }

spec fn Tree.by_date(self, along: Axis) -> Search {
  Search { tree: self, values: @all_values(), offset: @spine_size, along }
}

spec fn Tree.by_lead(self, values: Values, along: Axis) -> Search {
  Search { tree: self, values, offset: 0, along }
}

spec fn Search.child(self, term: Int, side: Int) -> Int {
  1 + @offset + @tree.child_number(term, side)
}

// What a term of this node and all those below it give a span.
spec fn Search.below(self, start: Int, end: Int, term: Int, node: Int) -> Int {
  opaque

  decreases @along.size_of(node)

  if node < 1 or @along.size_of(node) < 2 { return 0 }
  @values.at(term) * (@along.share(node, end) - @along.share(node, start))
    + (if @tree.has_child(term, 0) { @below(start, end, @child(term, 0), 2 * node) } else { 0 })
    + (if @tree.has_child(term, 1) { @below(start, end, @child(term, 1), 2 * node + 1) } else { 0 })
}

// What each term of the spine and its tree give a span of dates.
spec fn Tree.columns(self, along: Axis, edges: Edges) -> Values {
  opaque

  claim every term in 0..@capacity() { result.at(term) == @column(along, edges, term) }

  Values { items: range_list(0, @capacity()).map(term => @column(along, edges, term)) }
}

spec fn Tree.column(self, along: Axis, edges: Edges, term: Int) -> Int {
  @value_at(term) * (edges.end - edges.start)
    + @by_date(along).below(edges.start, edges.end, term + @spine_size, 1)
}

spec fn Tree.spine_sum(self, columns: Values, along: Axis, edges: Edges) -> Int {
  spine = @by_lead(columns, along)
  columns.at(0) * (edges.end - edges.start)
    + if @has_child(0, 1) { spine.below(edges.start, edges.end, spine.child(0, 1), 1) } else { 0 }
}

// What all of a tree's terms give a rectangle.
pub spec fn Tree.sum(self, shape: Shape, dates: Edges, leads: Edges) -> Int {
  @spine_sum(@columns(shape.dates, dates), shape.leads, leads)
}

// What's still to be added from a term on, when a leg is at this height.
spec fn Search.left(self, leg: Leg, term: Int, height: Int) -> Int {
  if 0 <= height <= axis.max_levels {
    @below(leg.start, leg.end, term, leg.node(height))
  } else {
    0
  }
}

spec fn Search.all_below(self, start: Int, end: Int, node: Int) -> Values {
  opaque

  claim every term in 0..@tree.capacity() { result.at(term) == @below(start, end, term, node) }

  Values { items: range_list(0, @tree.capacity()).map(term => @below(start, end, term, node)) }
}

spec fn Search.all_left(self, leg: Leg, height: Int) -> Values {
  @all_below(leg.start, leg.end, if 0 <= height <= axis.max_levels { leg.node(height) } else { 0 })
}

spec fn Touched.is_valid(self, packed: Tree, offset: Int) -> Bool {
  @term + offset < packed.capacity() and -axis.max_cells <= @lead_weight <= axis.max_cells
}

spec fn Frontier.is_valid(self, packed: Tree, offset: Int) -> Bool {
  0 <= @size <= max_touched and every at in 0..@size { @touched[at].is_valid(packed, offset) }
}

spec fn Frontier.is_below(self, spine: Frontier, offset: Int) -> Bool {
  @size == spine.size and 0 <= @size <= max_touched and every at in 0..@size {
    @touched[at].term == spine.touched[at].term + offset
      and @touched[at].lead_weight == spine.touched[at].lead_weight
  }
}

// Adds up some of the touched terms' numbers, by their weights.
spec fn Frontier.weighs(self, values: Values, start: Int, end: Int) -> Int {
  decreases end

  if end <= max(start, 0) or end > max_touched { return 0 }
  @weighs(values, start, end - 1)
    + @touched[end - 1].lead_weight * values.at(@touched[end - 1].term)
}

spec fn Frontier.left(self, trees: Search, leg: Leg, height: Int) -> Int {
  @weighs(trees.all_left(leg, height), 0, @size)
}

// Whether a sum is no larger than so many products of a value and two weights.
spec fn is_within_products(sum: Int, count: Int) -> Bool {
  -count * (1 << 112) <= sum <= count * (1 << 112)
}

proof fn weighs_alike(a: Frontier, b: Frontier, values: Values, start: Int, end: Int) {
  require 0 <= start, end <= max_touched, every at in start..end { a.touched[at] == b.touched[at] }
  decreases end
  claim a.weighs(values, start, end) == b.weighs(values, start, end)

  if start < end { weighs_alike(a, b, values, start, end - 1) }
}

proof fn uncut_gives_nothing(search: Search, start: Int, end: Int, term: Int, node: Int) {
  require node >= 1, not search.along.cuts(node, start), not search.along.cuts(node, end)
  decreases search.along.size_of(node)
  claim search.below(start, end, term, node) == 0

  if search.along.size_of(node) >= 2 {
    axis.uncut_has_no_share(search.along, node, start)
    uncut_gives_nothing(search, start, end, search.child(term, 0), 2 * node)
    uncut_gives_nothing(search, start, end, search.child(term, 1), 2 * node + 1)
  }
}

// `below` takes the same form for a node that's too deep to have a share.
proof fn has_parts(search: Search, start: Int, end: Int, term: Int, node: Int) {
  require node >= 1
  claim search.below(start, end, term, node)
    == search.values.at(term) * (search.along.share(node, end) - search.along.share(node, start))
      + (if search.tree.has_child(term, 0) {
        search.below(start, end, search.child(term, 0), 2 * node)
      } else {
        0
      })
      + (if search.tree.has_child(term, 1) {
        search.below(start, end, search.child(term, 1), 2 * node + 1)
      } else {
        0
      })

  if search.along.size_of(node) < 2 { axis.uncut_has_no_share(search.along, node, start) }
}

proof fn takes_step(search: Search, leg: Leg, term: Int, height: axis.Height) {
  spec side = leg.side(height)
  spec weight =
    axis.weight_of(leg.end, height, leg.levels) - axis.weight_of(leg.start, height, leg.levels)

  require leg.is_on(search.along), leg.bottom < height <= leg.top

  claim search.left(leg, term, height)
    == search.values.at(term) * weight
      + if search.tree.has_child(term, side) {
        search.left(leg, search.child(term, side), height - 1)
      } else {
        0
      }

  axis.steps_down(search.along, leg, height)
  has_parts(search, leg.start, leg.end, term, leg.node(height))
  uncut_gives_nothing(
    search,
    leg.start,
    leg.end,
    search.child(term, 1 - side),
    2 * leg.node(height) + 1 - side,
  )
}

proof fn ends_leg(search: Search, leg: Leg, term: Int) {
  require leg.is_on(search.along), leg.is_last()
  claim search.left(leg, term, leg.bottom) == 0

  axis.ends_uncut(search.along, leg)
  uncut_gives_nothing(search, leg.start, leg.end, term, leg.node(leg.bottom))
}

proof fn splits_edges(search: Search, start: Int, end: Int, term: Int, node: Int) {
  decreases search.along.size_of(node)
  claim search.below(start, end, term, node)
    == search.below(start, 0, term, node) + search.below(0, end, term, node)

  if node >= 1 and search.along.size_of(node) >= 2 {
    splits_edges(search, start, end, search.child(term, 0), 2 * node)
    splits_edges(search, start, end, search.child(term, 1), 2 * node + 1)
  }
}

proof fn parts_ways(trees: Search, frontier: Frontier, edges: Edges, node: Int, count: Int) {
  require frontier.is_valid(trees.tree, 0), 0 <= count <= frontier.size
  decreases count
  claim frontier.weighs(trees.all_below(edges.start, edges.end, node), 0, count)
    == frontier.weighs(trees.all_below(edges.start, 0, node), 0, count)
      + frontier.weighs(trees.all_below(0, edges.end, node), 0, count)

  if count > 0 {
    parts_ways(trees, frontier, edges, node, count - 1)
    splits_edges(trees, edges.start, edges.end, frontier.touched[count - 1].term, node)
  }
}

proof fn leaves_nothing(trees: Search, frontier: Frontier, leg: Leg, count: Int) {
  require frontier.is_valid(trees.tree, 0),
    0 <= count <= frontier.size,
    leg.is_on(trees.along),
    leg.is_last()
  decreases count
  claim frontier.weighs(trees.all_left(leg, leg.bottom), 0, count) == 0

  if count > 0 {
    leaves_nothing(trees, frontier, leg, count - 1)
    ends_leg(trees, leg, frontier.touched[count - 1].term)
  }
}

proof fn leaves_spine(
  packed: Tree,
  along: Axis,
  edges: Edges,
  spine: Frontier,
  tops: Frontier,
  count: Int,
) {
  require spine.is_valid(packed, packed.spine_size),
    tops.is_below(spine, packed.spine_size),
    0 <= count <= spine.size
  decreases count
  claim spine.weighs(packed.columns(along, edges), 0, count)
    == (edges.end - edges.start) * spine.weighs(packed.all_values(), 0, count)
      + tops.weighs(packed.by_date(along).all_below(edges.start, edges.end, 1), 0, count)

  if count > 0 { leaves_spine(packed, along, edges, spine, tops, count - 1) }
}

// If each term's whole is its own part and its children's wholes, the roots' wholes have every
// part.
proof fn adds_up_by_levels(
  own: Values,
  whole: Values,
  children: [Children],
  roots: Int,
  at: Int,
  end: Int,
) {
  require 0 <= at <= end, roots + children_before(children, end) == end
  require every k in at..end {
    k < roots + children_before(children, k)
      and whole.at(k)
        == own.at(k) + whole.sum(
          roots + children_before(children, k),
          roots + children_before(children, k + 1),
        )
  }

  decreases end - at
  claim own.sum(at, end) == whole.sum(at, roots + children_before(children, at))

  if at < end { adds_up_by_levels(own, whole, children, roots, at + 1, end) }
}

spec fn Values.before(self, end: Int) -> Int {
  if end <= 0 { 0 } else { @before(end - 1) + @at(end - 1) }
}

spec fn Values.sum(self, start: Int, end: Int) -> Int { @before(end) - @before(start) }

// A rectangle, and the terms that a tree holds.
spec data Question { packed: Tree, terms: Kept, shape: Shape, dates: Edges, leads: Edges }

spec fn Question.is_valid(self) -> Bool {
  @packed.holds(@terms) and @dates.is_on(@shape.dates) and @leads.is_on(@shape.leads)
}

spec fn Question.lead_weight(self, at: Int) -> Int {
  @shape.leads.share(@terms.lead_node(at), @leads.end)
    - @shape.leads.share(@terms.lead_node(at), @leads.start)
}

spec fn Question.own_at(self, at: Int) -> Int {
  node = @terms.date_node(at)
  (@terms.values.get(at) else 0)
    * (@shape.dates.share(node, @dates.end) - @shape.dates.share(node, @dates.start))
    * @lead_weight(at)
}

spec fn Question.whole_at(self, at: Int) -> Int {
  @packed.by_date(@shape.dates).below(@dates.start, @dates.end, at, @terms.date_node(at))
    * @lead_weight(at)
}

spec fn Question.column_at(self, at: Int) -> Int {
  @packed.columns(@shape.dates, @dates).at(at) * @lead_weight(at)
}

spec fn Question.spine_at(self, at: Int) -> Int {
  columns = @packed.columns(@shape.dates, @dates)
  if at == 0 { return @packed.spine_sum(columns, @shape.leads, @leads) }
  @packed.by_lead(columns, @shape.leads).below(@leads.start, @leads.end, at, @terms.lead_node(at))
}

spec fn listed(count: Int, number: fn(Int) -> Int) -> Values {
  claim every at in 0..count { result.at(at) == number(at) }

  Values { items: range_list(0, count).map(at => number(at)) }
}

proof fn adds_children(values: Values, first: Int, sides: Children) {
  require first >= 0
  claim values.sum(first, first + (sides + 1) / 2)
    == (if sides % 2 == 1 { values.at(first) } else { 0 })
      + if sides >= 2 { values.at(first + sides % 2) } else { 0 }
}

proof fn whole_has_parts(question: Question, whole: Values, at: Int) {
  spec terms = question.terms

  require question.is_valid(), terms.spine_size <= at < terms.values.size
  require every k in 0..terms.values.size { whole.at(k) == question.whole_at(k) }

  claim whole.at(at)
    == question.own_at(at) + whole.sum(terms.first_child(at), terms.first_child(at + 1))

  counts_children(question.packed, terms, at)
  kept.finds_children(terms, at)
  kept.is_below_top(terms, at)
  has_parts(
    question.packed.by_date(question.shape.dates),
    question.dates.start,
    question.dates.end,
    at,
    terms.date_node(at),
  )
  prove question.packed.sides_at(at) == terms.children[at]
  prove terms.first_child(at + 1) == terms.first_child(at) + (terms.children[at] + 1) / 2
  (trees, first, node) =
    (question.packed.by_date(question.shape.dates), terms.first_child(at), terms.date_node(at))
  second = first + terms.children[at] % 2
  prove trees.child(at, 0) == first and trees.child(at, 1) == second
  adds_children(whole, first, terms.children[at])
  prove if terms.children[at] % 2 == 1 {
    whole.at(first)
      == trees.below(question.dates.start, question.dates.end, first, 2 * node)
        * question.lead_weight(at)
  }

  prove if terms.children[at] >= 2 {
    whole.at(second)
      == trees.below(question.dates.start, question.dates.end, second, 2 * node + 1)
        * question.lead_weight(at)
  }
}

proof fn spine_has_parts(question: Question, spine: Values, at: Int) {
  spec terms = question.terms
  spec end = 1 + children_before(terms.children, at + 1)

  require question.is_valid(), 0 <= at < terms.spine_size
  require every k in 0..terms.spine_size { spine.at(k) == question.spine_at(k) }

  claim spine.at(at) == question.column_at(at) + spine.sum(terms.first_child(at), end)

  (shape, leads) = (question.shape, question.leads)
  counts_children(question.packed, terms, at)
  kept.finds_children(terms, at)
  kept.is_below_top(terms, at)
  if at > 0 {
    has_parts(
      question.packed.by_lead(question.packed.columns(shape.dates, question.dates), shape.leads),
      leads.start,
      leads.end,
      at,
      terms.lead_node(at),
    )
  } else {
    unfold shape.leads.share(0, leads.start)
    unfold shape.leads.share(0, leads.end)
  }

  prove question.packed.sides_at(at) == terms.children[at]
  prove end == terms.first_child(at) + (terms.children[at] + 1) / 2
  search =
    question.packed.by_lead(question.packed.columns(shape.dates, question.dates), shape.leads)
  (first, node) = (terms.first_child(at), terms.lead_node(at))
  second = first + terms.children[at] % 2
  prove search.child(at, 0) == first and search.child(at, 1) == second
  adds_children(spine, first, terms.children[at])
  prove if terms.children[at] % 2 == 1 {
    spine.at(first) == search.below(leads.start, leads.end, first, 2 * node)
  }

  prove if terms.children[at] >= 2 {
    spine.at(second) == search.below(leads.start, leads.end, second, 2 * node + 1)
  }
}

proof fn columns_have_parts(
  question: Question,
  own: Values,
  whole: Values,
  columns: Values,
  count: Int,
) {
  spec terms = question.terms

  require question.is_valid(), 0 <= count <= terms.spine_size
  require every k in 0..terms.values.size {
    own.at(k) == question.own_at(k)
      and whole.at(k) == question.whole_at(k)
      and columns.at(k) == question.column_at(k)
  }

  decreases count

  claim columns.before(count)
    == own.before(count) + whole.sum(terms.spine_size, terms.spine_size + count)

  if count > 0 {
    at = count - 1
    columns_have_parts(question, own, whole, columns, at)
    unfold question.shape.dates.share(0, question.dates.start)
    unfold question.shape.dates.share(0, question.dates.end)
    prove question.column_at(at) == question.own_at(at) + question.whole_at(terms.spine_size + at)
  }
}

proof fn own_parts_are_corners(
  question: Question,
  own: Values,
  dates: Span,
  leads: Span,
  count: Int,
) {
  spec terms = question.terms
  spec shape = question.shape

  require 0 <= count <= terms.values.size,
    every k in 0..terms.values.size { own.at(k) == question.own_at(k) }
  require question.dates.are_of(shape.dates, dates), question.leads.are_of(shape.leads, leads)
  decreases count

  claim own.before(count)
    == terms.sum_before(shape, count, dates.end, leads.end)
      - terms.sum_before(shape, count, dates.end, leads.start)
      - (
        terms.sum_before(shape, count, dates.start, leads.end)
          - terms.sum_before(shape, count, dates.start, leads.start)
      )

  if count > 0 {
    own_parts_are_corners(question, own, dates, leads, count - 1)
    axis.keeps_shares(shape.dates, terms.date_node(count - 1))
    axis.keeps_shares(shape.leads, terms.lead_node(count - 1))
  }
}

// A tree's sum is what its terms plainly add up to.
pub proof fn sum_is_estimate(packed: Tree, terms: Kept, shape: Shape, dates: Span, leads: Span) {
  require packed.holds(terms),
    0 <= dates.start < dates.end <= shape.dates.size,
    0 <= leads.start < leads.end <= shape.leads.size
  claim packed.sum(shape, shape.dates.edges(dates), shape.leads.edges(leads))
    == terms.estimate(shape, dates, leads)

  question = Question {
    packed,
    terms,
    shape,
    dates: shape.dates.edges(dates),
    leads: shape.leads.edges(leads),
  }

  (spine_size, count) = (terms.spine_size, terms.values.size)
  own = listed(count, at => question.own_at(at))
  whole = listed(count, at => question.whole_at(at))
  columns = listed(count, at => question.column_at(at))
  spine = listed(count, at => question.spine_at(at))
  prove every at in spine_size..count {
    whole.at(at) == own.at(at) + whole.sum(terms.first_child(at), terms.first_child(at + 1))
  } by {
    whole_has_parts(question, whole, at)
  }

  adds_up_by_levels(own, whole, terms.children, 1 + spine_size, spine_size, count)
  prove every at in 0..spine_size {
    spine.at(at)
      == columns.at(at)
        + spine.sum(terms.first_child(at), 1 + children_before(terms.children, at + 1))
  } by {
    spine_has_parts(question, spine, at)
  }

  adds_up_by_levels(columns, spine, terms.children, 1, 0, spine_size)
  columns_have_parts(question, own, whole, columns, spine_size)
  own_parts_are_corners(question, own, dates, leads, count)
}
