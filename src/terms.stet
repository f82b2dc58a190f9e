// The kept terms, in the quicker of two packed forms that takes no more memory than their tree.

import cursor { Cursor }
import ./axis { Span }
import ./bands { Bands }
import ./haar { Shape }
import ./kept { Kept }
import ./tree { Tree }

pub type Terms = tree(Tree) | bands(StandIn)

// Bands come with the size of the tree that they stand in for, since that's what a budget pays for.
pub type StandIn { bands: Bands, tree_size: Size }
  // They never take more memory than was paid for.
  claim @bands.byte_size() <= @tree_size

pub fn Terms.pack(shape: Shape, terms: Kept) -> Terms {
  proved require terms.is_ordered()
  claim result.byte_size() == tree.size_for(tree.widths_of(terms.values))

  as_bands(shape, terms, tree.size_of(terms)) else :tree(Tree.pack(terms))
}

fn as_bands(shape: Shape, terms: Kept, tree_size: Size) -> Terms? {
  proved require terms.is_ordered()

  packed = try Bands.pack(shape, terms)
  if packed.byte_size() <= tree_size { :bands(StandIn { bands: packed, tree_size }) } else { none }
}

pub fn Terms.byte_size(self) -> Int {
  match self {
    :tree(packed) => packed.byte_size()
    :bands(held) => held.tree_size
  }
}

// Whether every search of them gives what these terms plainly add up to.
pub spec fn Terms.give(self, shape: Shape, terms: Kept) -> Bool {
  every dates: Span {
    every leads: Span {
      if 0 <= dates.start < dates.end <= shape.dates.size
          and 0 <= leads.start < leads.end <= shape.leads.size
          and @estimate(shape, dates, leads) returns sum {
        sum == terms.estimate(shape, dates, leads)
      }
    }
  }
}

// What the kept terms add up to in a rectangle, with the shape's `fraction_bits` binary places.
pub inline fn Terms.estimate(self, shape: Shape, dates: Span, leads: Span) -> i128 {
  match self {
    :tree(packed) => packed.estimate(shape, dates, leads)
    :bands(held) => held.bands.estimate(shape, dates, leads)
  }
}

// They're always saved as a tree.
pub fn Terms.write(self, shape: Shape, edit out: List<u8>) {
  claim out.size <= old out.size + 8 + @byte_size()

  match self {
    :tree(packed) => packed.write(edit out)
    :bands(held) => {
      packed = Tree.pack(held.bands.unpack(shape))
      if packed.byte_size() != held.tree_size { panic("bands give back the tree they stand for") }
      packed.write(edit out)
    }
  }
}

pub fn Terms.read(edit input: Cursor, shape: Shape) -> Terms? fails cursor.Error {
  packed = try Tree.read(edit input, shape)
  terms = packed.unpack(shape) else return Terms.tree(packed)
  as_bands(shape, terms, packed.byte_size()) else Terms.tree(packed)
}
