// The kept terms, packed so that one vector reads all those of a date node that a query touches.
//
// A tree keeps a date node's terms far apart, so a query reads them one by one. Here the lead nodes
// are split into *bands* of at most 32: the top five levels, and each subtree below those. A *row*
// is a band's terms of one date node, side by side. A band's rows are stored breadth first. Each
// that can have children has a bit for each term's first child, and then one for each term's
// second. As in a tree, a child is found by counting the bits that are set before its own.

part band_packing, band_search, proofs/band_packing

import masks
import cursor/low_bits
import ./axis { Edges, Span }
import ./haar { Shape }
import ./kept { Children, Kept, Value }
import ./tree

const band_levels = 5
const max_bands = 1 + (1 << band_levels)
const max_date_levels = 16

// A row's values are read from a window of this many bytes, which has room for 32 of any width.
const window_bytes = 128
const max_width = 31
type Width = Int where 1 <= it <= max_width
type RowSize = Int where 0 <= it <= 32

// Rows that begin in the same group of terms have the same width.
const group_size = 64

// A term's number takes this many bits, and 16 are enough within its band.
const term_bits = 21
const max_band_terms = 0xffff

// `bytes` has the values, and then the four parts that begin at these places. With the values
// first, a window has something to read past their end.
pub type Bands {
  bytes: List<u8>,
  children_at: u32,
  counts_at: u32,   // For each 64 bits of children, how many are set before them, modulo 2^16.
  groups_at: u32,   // For each group, the width, and where term 0 would be if all had that width.
  entries_at: u32,  // An `Entry` for each band that has any terms.
  present: u64,     // A bit for each of those bands.
  term_count: u32,
}

// The size of everything that it holds on the heap.
pub fn Bands.byte_size(self) -> Int { @bytes.size }

// How many levels of lead nodes the lower bands have.
fn lower_levels(shape: Shape) -> Int { max(shape.leads.levels - band_levels, 0) }

// A lead node's band, and its number there, where each lower band's root is 1.
fn place_of(lead_node: Int) -> (Int, Int) {
  proved require 0 <= lead_node < 1 << (2 * band_levels)
  claim 0 <= result.0 < max_bands and 0 <= result.1 < 32 by bits
  claim never panics

  depth = lead_node.bit_width() - band_levels - 1
  if depth < 0 { return (0, lead_node) }
  (1 + (lead_node >> depth) - (1 << band_levels), (1 << depth) + lead_node % (1 << depth))
}

// Undoes `place_of`.
fn lead_node_at(band: Int, node: Int) -> Int {
  if band == 0 {
    node
  } else {
    node + ((band - 2 + (1 << band_levels)) << (node.bit_width() - 1))
  }
}

data Entry {
  nodes: u32,  // A bit for each lead node that the band has.
  first_term: u32,
  // Where its children's bits begin, which is with those of date node 1.
  first_bit: u32 where it < 1 << (48 - term_bits),
  to_child: u16,  // Turns a count of bits that are set into a term's number within the band.
}

const entry_bytes = 12

fn Entry.write(self, edit out: List<u8>) {
  claim out.size == old out.size + entry_bytes
  claim never panics

  out.put_le32(@nodes)
  out.put_le64((u64(@first_bit) << (16 + term_bits)) | (u64(@first_term) << 16) | @to_child)
}

inline fn Bands.entry(self, band: Int) -> Entry {
  at = Int(@entries_at) + entry_bytes * (@present & ((u64(1) << band) - 1)).count_ones()
  source = @bytes[at..at + entry_bytes]
  rest = source.load_le64(4)
  Entry {
    nodes: source.load_le32(0),
    first_term: u32((rest >> 16) & ((1 << term_bits) - 1)),
    first_bit: u32(rest >> (16 + term_bits)),
    to_child: u16.wrap(rest),
  }
}

// The parts of a `Bands`, cut to sizes that let one test cover several reads.
data Parts { values: [u8], children: [u8], counts: [u8], groups: [u8], words: u32 }

inline fn Bands.parts(self) -> Parts {
  words = (@counts_at - @children_at) / 8
  Parts {
    values: @bytes,
    children: @bytes[@children_at..Int(@children_at) + 8 * Int(words) + 8],
    counts: @bytes[@counts_at..Int(@counts_at) + 2 * Int(words)],
    groups: @bytes[@groups_at..],
    words,
  }
}

// Where the values begin, in bits, for the row that begins with this term, and their width.
inline fn Parts.values_of(self, first: Int) -> (Int, Int) {
  group = Int(i32.wrap(@groups.load_le32(4 * (first / group_size))))
  width = group & 31
  ((group >> 5) + first * width, width)
}

inline fn Parts.children_at(self, position: Int, size: RowSize) -> u32 {
  u32((@children.load_le64(position >> 3) >> (position & 7)) & ((u64(1) << size) - 1))
}

inline fn Parts.value_at(self, position: Int, width: Int) -> Int {
  spare = -width & 63
  Int.wrap((@values.load_le64(position >> 3) >> (position & 7)) <<% spare) >> spare
}
