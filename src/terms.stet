// The kept terms, in the quicker of two packed forms that takes no more memory than their tree.

import cursor { Cursor }
import ./axis { Span }
import ./bands { Bands }
import ./haar { Shape }
import ./kept { Kept }
import ./tree { Tree }

pub type Terms = tree(Tree) | bands(StandIn)

// Bands come with the size of the tree that they stand in for, since that's what a budget pays for.
pub type StandIn { bands: Bands, tree_size: Size }
  // They never take more memory than was paid for.
  claim @bands.byte_size() <= @tree_size

pub fn Terms.pack(shape: Shape, terms: Kept) -> Terms {
  proved require terms.is_ordered(),
    terms.has_lead_nodes_of(shape),
    terms.values.size <= kept.max_terms
  claim result.byte_size() == tree.size_for(tree.widths_of(terms.values))
  claim result.is_safe() and (result is :bands(_) or result.give(shape, terms))

  if as_bands(shape, terms, tree.size_of(terms)) is some(held) { return :bands(held) }
  packed = Tree.pack(terms)
  proof tree.is_safe_to_search(packed, terms)
  :tree(packed)
}

fn as_bands(shape: Shape, terms: Kept, tree_size: Size) -> StandIn? {
  proved require terms.is_ordered(), terms.has_lead_nodes_of(shape)

  packed = try Bands.pack(shape, terms)
  if packed.byte_size() <= tree_size { StandIn { bands: packed, tree_size } } else { none }
}

pub fn Terms.byte_size(self) -> Int {
  match self {
    :tree(packed) => packed.byte_size()
    :bands(held) => held.tree_size
  }
}

// Whether a search of them gives what these terms plainly add up to.
pub spec fn Terms.give(self, shape: Shape, terms: Kept) -> Bool {
  match self {
    :tree(packed) => packed.holds(terms)
    :bands(held) => held.bands.give(shape, terms)
  }
}

pub spec fn Terms.is_safe(self) -> Bool {
  if self is :tree(packed) { packed.is_safe() } else { true }
}

// What the kept terms add up to in a rectangle, with the shape's `fraction_bits` binary places.
pub inline fn Terms.sum_in(self, shape: Shape, dates: Span, leads: Span) -> i128 {
  proved require @is_safe(),
    0 <= dates.start < dates.end <= shape.dates.size,
    0 <= leads.start < leads.end <= shape.leads.size
  claim -(1 << 126) <= result <= 1 << 126
  claim every terms: Kept {
    if @give(shape, terms) { result == terms.estimate(shape, dates, leads) }
  } by {
    if self is :tree(packed) and packed.holds(terms) {
      tree.sum_is_estimate(packed, terms, shape, dates, leads)
    }
  }

  match self {
    :tree(packed) => packed.estimate(shape, dates, leads)
    :bands(held) => held.bands.estimate(shape, dates, leads)
  }
}

// They're always saved as a tree.
pub fn Terms.write(self, shape: Shape, edit out: List<u8>) {
  claim out.size <= old out.size + 8 + @byte_size()

  match self {
    :tree(packed) => packed.write(edit out)
    :bands(held) => {
      packed = Tree.pack(held.bands.unpack(shape))
      if packed.byte_size() != held.tree_size { panic("bands give back the tree they stand for") }
      packed.write(edit out)
    }
  }
}

pub fn Terms.read(edit input: Cursor, shape: Shape) -> Terms? fails cursor.Error {
  claim if succeeds and result is some(loaded) { loaded.is_safe() }

  packed = try Tree.read(edit input, shape)
  terms = packed.unpack(shape) else return Terms.tree(packed)
  held = as_bands(shape, terms, packed.byte_size()) else return Terms.tree(packed)
  Terms.bands(held)
}
