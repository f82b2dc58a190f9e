// Ranks a shortlist's terms by their worth, and decides how many of them fit.

import ./kept { Children, Kept, Value }
import ./queue { Queue }
import ./shortlist { Link, Listed, Shortlist }
import ./tree

const unranked = u32.max_value()

data Ranked { rank: u32, width: u32 }

// The best terms. It's complete if all the others are zero.
pub type Ranking {
  terms: List<Listed>,
  rank_by_place: List<u32>,

  // These two are in the order that a tree stores them.
  places: List<u32>,
  ranked: List<Ranked>,
  spine_start: Int,
  ranks: Int,
  is_complete: Bool,
}
  claim @ranked.size == @places.size
  claim every at, place in @places {
    place < @terms.size and @ranked[at].width == tree.bits_in(@terms[place].value)
  }

// Ranks the terms, each after its parent, until more couldn't fit in `budget` bytes.
pub simd fn Ranking.new(take list: Shortlist, budget: Int) -> Ranking {
  Shortlist { terms, spine_start, floor } = take list
  var rank_by_place = List.filled(terms.size, unranked), ranks = 0, bits = 0, count = 0

  // Taking a term out makes the queue longer by at most one, or by three for a pair of them.
  root = Link { worth: floor, place: u32(terms.size - 1) }
  var candidates = Queue(root, floor, 2 * terms.size - spine_start)
  while not candidates.is_empty() {
    decreases max(8 * budget + 8 - bits, 0) + Int(ranks == 0)

    // The term is read before the queue is mended, so that the two overlap.
    place = Int(candidates.best())
    term = copy terms[place]
    candidates.drop_best()
    rank_by_place[place] = u32(ranks)
    bits += tree.least_bits(term.value)
    if place < spine_start {
      candidates.push(term.children[0])
      candidates.push(term.children[1])
    } else {
      // A term of the spine always comes with its date node 1.
      rank_by_place[place - 1] = u32(ranks)
      bits += tree.least_bits(terms[place - 1].value)
      count += 1
      for side in 0..2 {
        candidates.push(terms[place - 1].children[side])
        candidates.push(term.children[side])
      }
    }

    ranks += 1
    if bits / 8 > budget { break }
  }

  places = breadth_first(terms, rank_by_place, count, count + ranks)
  ranked = places.map(place => Ranked {
    rank: rank_by_place[place],
    width: u32(tree.width_of(terms[place].value)),
  })

  Ranking {
    terms,
    rank_by_place,
    places,
    ranked,
    spine_start,
    ranks,
    is_complete: candidates.is_empty(),
  }
}

// Returns the places of the ranked terms, in the order that a tree stores them.
inline fn breadth_first(terms: [Listed], ranks: [u32], spine_size: Int, count: Int) -> List<u32> {
  // A child is written whether or not it's ranked, which needs no branch, but a spare place.
  var places = List.filled(count + 1, u32(terms.size - 1)), next = 1
  for at in 0..count {
    if at == spine_size {
      for top in 0..spine_size { places[spine_size + top] = places[top] - 1 }
      next = 2 * spine_size
    }

    for child in terms[places[at]].children {
      places[next] = child.place
      next += Int(ranks[child.place] != unranked)
    }
  }

  places.truncate(count)
  places
}

// The widths of the terms that are ranked before `ranks`.
spec fn widths_before(ranked: [Ranked], ranks: Int) -> [Int] {
  last = ranked.last() else return []
  earlier = widths_before(ranked[..ranked.size - 1], ranks)
  if last.rank < ranks { earlier + [Int(last.width)] } else { earlier }
}

// The `byte_size` of a tree of those terms.
simd fn size_of(ranked: [Ranked], ranks: u32, edit widths: [u8]) -> Int {
  claim result == tree.size_for(widths_before(ranked, ranks))

  var count = 0
  for at, item in ranked {
    invariant widths[..count].map(width => Int(width)) == widths_before(ranked[..at], ranks)

    widths[count] = u8(item.width)
    count += Int(item.rank < ranks)
  }

  tree.packed_size(widths[..count])
}

pub spec fn Ranking.size_with(self, ranks: Int) -> Int {
  tree.size_for(widths_before(@ranked, ranks))
}

fn Ranking.size(self, ranks: Int) -> Int {
  claim result == @size_with(ranks)

  var widths = List.filled(@ranked.size + 1, u8(0))
  size_of(@ranked, u32(ranks), edit widths)
}

fn Ranking.best(self, ranks: Int) -> Kept {
  claim tree.widths_of(result.values) == widths_before(@ranked, ranks)

  var values = List<Value>.filled(@places.size + 1, 0)
  var children = List<Children>.filled(@places.size + 1, 0), count = 0, tops = 0
  for at, place in @places {
    term = @terms[place]
    left = u8(@rank_by_place[term.children[0].place] < ranks)
    right = u8(@rank_by_place[term.children[1].place] < ranks)
    values[count] = term.value
    children[count] = left + 2 * right
    is_kept = @ranked[at].rank < ranks
    count += Int(is_kept)
    tops += Int(is_kept & (place >= @spine_start))
  }

  values.truncate(count)
  children.truncate(count)
  Kept { spine_size: tops / 2, values, children }
}

// The size of the smallest tree, which has little more than the table's total.
pub fn Ranking.least_size(self) -> Int {
  claim result == @size_with(1)

  @size(1)
}

// Returns terms that give the table exactly, if they fit in `budget` bytes.
pub fn Ranking.all_within(self, budget: Int) -> Kept? {
  claim if result is some(terms) { tree.size_for(tree.widths_of(terms.values)) <= budget }

  if @is_complete and @size(@ranks) <= budget { @best(@ranks) } else { none }
}

// Returns so many of the best terms that one more wouldn't fit in `budget` bytes.
pub fn Ranking.best_within(self, budget: Int) -> Kept {
  proved require @size_with(1) <= budget
  claim tree.size_for(tree.widths_of(result.values)) <= budget

  var fitting = 1, too_many = @ranks + 1, widths = List.filled(@ranked.size + 1, u8(0))
  while too_many - fitting > 1 {
    // The search needn't find the most that fit, but it never settles on too many.
    invariant fitting == 1 or @size_with(fitting) <= budget

    middle = (fitting + too_many) / 2
    if size_of(@ranked, u32(middle), edit widths) <= budget {
      fitting = middle
    } else {
      too_many = middle
    }
  }

  @best(fitting)
}
