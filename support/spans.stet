// Random spans, for the tests, the scripts and the benchmarks.

import random
import /src/axis { Span }

// An even span's start may be anywhere, and its end anywhere after that. The other two kinds often
// reach an edge of the table. A short one's length is as likely to have any number of bits.
pub type Leaning = even | to_edges | short

// It's only empty if the side is.
pub fn any_span(edit rng: random.Rng, size: Int, leaning: Leaning = :to_edges) -> Span {
  if size == 0 { return Span(0, 0) }
  likes_edges = leaning is not :even
  start = if likes_edges and rng.chance(0.2) { 0 } else { rng.below(size) }
  if likes_edges and rng.chance(0.2) { return Span(start, size) }
  longest = if leaning is :short { 2 << rng.below(16) } else { size - start }
  Span(start, min(size, start + 1 + rng.below(longest)))
}

// A span between two edges, which often reaches one or both, and may be empty even there.
pub fn span_between(edit rng: random.Rng, first: Int, last: Int) -> Span {
  if rng.chance(0.05) { return Span(first, last) }
  (one, other) = (any_edge(edit rng, first, last), any_edge(edit rng, first, last))
  Span(min(one, other), max(one, other))
}

pub fn any_edge(edit rng: random.Rng, first: Int, last: Int) -> Int {
  size = last - first
  first + if rng.chance(0.3) { rng.below(2) * size } else { rng.below(size + 1) }
}
