// Decides which terms are worth their bytes.
//
// A term only matters to a rectangle whose edges cut its block, and a larger block is cut more
// often. So the squared error from dropping it, over all rectangles, goes with its square times its
// block's area. Its *worth* is the root of that. Floats only choose terms, and never reach a bound.

import ./axis { Axis }
import ./haar { Shape, Term }
import ./tree

// Node 0 is part of every answer, and all of it when a question covers the whole axis, as many do.
const sum_bonus: F32 = 4.0

data Ranked { term: Term, rank: Int }

// The best terms, in the order that a tree stores them. It's complete if all the others are zero.
pub type Ranking { ranked: List<Ranked>, ranks: Int, is_complete: Bool }

data Candidate { worth: F32, date_node: u32, lead_node: u32 }

// Ranks a transform's terms, each after its parent, until more couldn't fit in `budget` bytes.
pub fn Ranking.new(shape: Shape, transform: [Int], budget: Int) -> Ranking {
  worths = subtree_worths(shape, transform)
  var ranked = List<Ranked>(), ranks = 0, bits = 0
  var candidates = Heap<Candidate>()
  candidates.push(Candidate { worth: worths[0], date_node: 0, lead_node: 0 }, is_better)
  while candidates.pop(is_better) is some(best) {
    // A term of the spine always comes with its date node 1.
    for date_node in best.date_node..=max(best.date_node, 1) {
      value = transform[shape.position(date_node, best.lead_node)]
      term = Term { date_node, lead_node: best.lead_node, value }
      ranked.push(Ranked { term, rank: ranks })
      bits += tree.least_bits(term)
    }

    each_child(shape, best, (date_node, lead_node) => {
      worth = worths[shape.position(date_node, lead_node)]
      if worth > 0.0 {
        candidates.push(Candidate { worth, date_node, lead_node }, is_better)
      }
    })

    ranks += 1
    if bits / 8 > budget { break }
  }

  ranked.sort_by_int(item => tree.order(item.term))
  Ranking { ranked, ranks, is_complete: candidates.is_empty() }
}

fn is_better(a: Candidate, b: Candidate) -> Bool { a.worth > b.worth }

inline fn each_child(shape: Shape, parent: Candidate, visit: fn(u32, u32)) {
  for side in [u32(0), 1] {
    date_node = 2 * max(parent.date_node, 1) + side
    if date_node < shape.dates.padded() { visit(date_node, parent.lead_node) }

    lead_node = 2 * parent.lead_node + side
    if parent.date_node == 0 and 0 < lead_node < shape.leads.padded() { visit(0, lead_node) }
  }
}

// Gives each term the greatest worth of itself and those below it in the tree. Otherwise a term
// that's near zero would hide whatever is under it, such as a weekly rhythm.
simd fn subtree_worths(shape: Shape, transform: [Int]) -> List<F32> {
  width = shape.leads.padded()
  lead_scales = List.filled_by(width, node => scale(shape.leads, node))
  var worths = List.filled(transform.size, F32(0))
  for node in reverse 0..shape.dates.padded() {
    (start, end) = (node * width, (node + 1) * width)
    score_row(transform[start..end], scale(shape.dates, node), lead_scales, edit worths[start..end])
    for child in max(2 * node, 1)..min(2 * node + 2, shape.dates.padded()) {
      raise(edit worths[start..end], worths[end..][child * width - end..][..width])
    }
  }

  for node in reverse 1..width { worths[node / 2] = max(worths[node / 2], worths[node]) }
  worths
}

fn scale(along: Axis, node: Int) -> F32 {
  F32(1 << along.height(node)).sqrt() * if node == 0 { sum_bonus } else { 1.0 }
}

inline fn score_row(values: [Int], date_scale: F32, lead_scales: [F32], edit worths: [F32]) {
  require values.size == worths.size, lead_scales.size == worths.size

  for at in 0..worths.size {
    worths[at] = F32(values[at]).abs() * date_scale * lead_scales[at]
  }
}

inline fn raise(edit worths: [F32], below: [F32]) {
  require worths.size == below.size

  for at in 0..worths.size {
    worths[at] = if below[at] > worths[at] { below[at] } else { worths[at] }
  }
}

fn Ranking.best(self, ranks: Int) -> List<Term> {
  @ranked.filter_map(item => if item.rank < ranks { item.term } else { none })
}

// The size of the smallest tree, which has little more than the table's total.
pub fn Ranking.least_size(self) -> Int { tree.packed_size(@best(1)) }

// Returns terms that give the table exactly, if they fit in `budget` bytes.
pub fn Ranking.all_within(self, budget: Int) -> List<Term>? {
  if not @is_complete { return none }
  terms = @best(@ranks)
  if tree.packed_size(terms) <= budget { terms } else { none }
}

// Returns so many of the best terms that one more wouldn't fit in `budget` bytes.
pub fn Ranking.best_within(self, budget: Int) -> List<Term> {
  require @least_size() <= budget

  var fitting = 1, too_many = @ranks + 1
  while too_many - fitting > 1 {
    middle = (fitting + too_many) / 2
    if tree.packed_size(@best(middle)) <= budget { fitting = middle } else { too_many = middle }
  }

  @best(fitting)
}
