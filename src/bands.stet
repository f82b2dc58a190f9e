// The kept terms, packed so that one vector reads all those of a date node that a query touches.
//
// A tree keeps a date node's terms far apart, so a query reads them one by one. Here the lead nodes
// are split into *bands* of at most 32: the top five levels, and each subtree below those. A *row*
// is a band's terms of one date node, side by side. A band's rows are stored breadth first, and
// each has a bit for each term's first child, and then one for each term's second. As in a tree, a
// child is found by counting the bits that are set before its own.

import masks
import cursor/low_bits
import ./axis { Edges, Side, Span }
import ./haar { Shape }
import ./kept { Children, Kept }
import ./tree

const band_levels = 5
const lanes = 16

// A row's values are read from a window of this many bytes, which has room for 32 of any width.
const window_bytes = 128
const max_width = 31
type Width = Int where 1 <= it <= max_width

// Rows that begin in the same group of terms have the same width.
const group_size = 64

// A band's entry has these fields, after the 32 bits that say which lead nodes it has.
const first_bits = 21
const max_terms = (1 << first_bits) - 1

// `bytes` has the values, and then the four parts that begin at these places. With the values
// first, a window has something to read past their end.
pub type Bands {
  bytes: List<u8>,
  children_at: u32,  // Two bits for each term.
  // For each 64 of those bits, how many are set before them, less the terms before.
  counts_at: u32,
  groups_at: u32,   // For each group, its width, and where a value at its start would be.
  entries_at: u32,  // For each band that has any terms.
  present: u64,     // A bit for each of those bands.
  term_count: u32,
}

// The size of everything that it holds on the heap.
pub fn Bands.byte_size(self) -> Int { @bytes.size }

// How many levels of lead nodes the lower bands have.
fn lower_levels(shape: Shape) -> Int { max(shape.leads.levels - band_levels, 0) }

// A lead node's band, and its number there, where each lower band's root is 1.
fn place_of(lead_node: Int) -> (Int, Int) {
  depth = lead_node.bit_width() - band_levels - 1
  if depth < 0 { return (0, lead_node) }
  (1 + (lead_node >> depth) - (1 << band_levels), (1 << depth) + lead_node % (1 << depth))
}

const max_bands = 1 + (1 << band_levels)

// The terms in the order of the bands, with what a search needs to find them.
type Layout {
  order: List<u32>,  // Each term's position among the kept terms.
  row_sizes: List<u8>,
  children: List<u8>,
  entries: List<u64>,
  present: u64,
}

simd fn Layout.new(terms: Kept) -> Layout {
  (spine_size, count) = (terms.spine_size, terms.values.size)
  var nodes = [u32(0); max_bands], columns = [[u32(0); 32]; max_bands]
  for column, lead_node in terms.lead_nodes() {
    (band, node) = place_of(lead_node)
    nodes[band] |= u32(1) << node
    columns[band][node] = u32(column)
  }

  // Each term's first child, if it has any, above the two bits that say which it has.
  var links = List.filled(count, u32(0)), first_child = 2 * spine_size
  for at in spine_size..count {
    links[at] = u32(4 * first_child + terms.children[at])
    first_child += terms.children[at].count_ones()
  }

  // A child or a row is written whether or not it's there, which needs no branch, but a spare
  // place.
  var order = List.filled(count + 1, u32(0)), row_sizes = List.filled(count + 1, u8(0))
  var children = low_bits.Writer.new(), entries = List<u64>(), present = u64(0)
  var next = 0, next_row = 0, roots = 0
  for band, band_nodes in nodes {
    if band_nodes == 0 { continue }
    size = band_nodes.count_ones()
    roots += size
    present |= u64(1) << band
    entries.push((u64((roots << first_bits) | next) << 32) | band_nodes)
    var at = next, row = next_row
    for node in 0..32 {
      if (band_nodes >> node) & 1 == 0 { continue }
      order[next] = columns[band][node]
      order[next + size] = columns[band][node] + u32(spine_size)
      next += 1
    }

    (row_sizes[row], row_sizes[row + 1]) = (u8(size), u8(size))
    next += size
    next_row += 2
    while row < next_row {
      row_size = Int(row_sizes[row])
      var seconds = [u32(0); 33], second_count = 0, bits = [0, 0]
      first = next
      for k in 0..row_size {
        link = links[order[at + k]]
        order[next] = link >> 2
        seconds[second_count] = (link >> 2) + (link & 1)
        next += link & 1
        second_count += (link >> 1) & 1
        bits[0] |= Int(link & 1) << k
        bits[1] |= Int((link >> 1) & 1) << k
      }

      row_sizes[next_row] = u8(next - first)
      next_row += Int(next > first)
      order[next..next + second_count].copy_from(seconds[..second_count])
      next += second_count
      row_sizes[next_row] = u8(second_count)
      next_row += Int(second_count > 0)
      children.put(bits[0], row_size)
      children.put(bits[1], row_size)
      at += row_size
      row += 1
    }
  }

  order.truncate(count)
  row_sizes.truncate(next_row)
  Layout { order, row_sizes, children: children.finish(), entries, present }
}

// Returns none if the table or its terms are too large for this form.
pub simd fn Bands.pack(shape: Shape, terms: Kept) -> Bands? {
  count = terms.values.size
  if shape.dates.levels > lanes or lower_levels(shape) > band_levels or count > max_terms {
    return none
  }

  if not terms.fits_in_floats(shape) { return none }

  layout = Layout(terms)
  values = layout.order.map(at => terms.values[at])

  // A group's rows end where the next group's begin.
  var starts = List.filled(count / group_size + 2, count), start = count
  for size in reverse layout.row_sizes {
    start -= size
    starts[start / group_size] = start
  }

  var packed = low_bits.Writer.new(), groups = List<u32>(), position = 0
  for group in 0..starts.size - 1 {
    part = values[starts[group]..starts[group + 1]]
    width = try Width.of(tree.widest(part))
    origin = position - (starts[group] - group * group_size) * width
    groups.push(u32.wrap(try i32.of(32 * origin + width)))
    for value in part { packed.put(value, width) }
    position += part.size * width
  }

  var bytes = packed.finish(), children = copy layout.children
  children.grow_to(8 * (count / 32 + 1), 0)
  children_at = u32(bytes.size)
  bytes.extend(children)
  counts_at = u32(bytes.size)
  var ones = 0
  for word in 0..children.size / 8 {
    bytes.put_le16(u16.wrap(try i16.of(ones - 32 * word)))
    ones += children.load_le64(8 * word).count_ones()
  }

  groups_at = u32(bytes.size)
  for group in groups { bytes.put_le32(group) }
  entries_at = u32(bytes.size)
  for entry in layout.entries { bytes.put_le64(entry) }
  bytes.grow_to(Int(children_at) + window_bytes, 0)
  bytes.shrink_to_fit()
  Bands {
    bytes,
    children_at,
    counts_at,
    groups_at,
    entries_at,
    present: layout.present,
    term_count: u32(count),
  }
}

data Entry {
  nodes: u32,
  first: u32,  // Its first term.

  // The terms of this band and those before it that are no term's child.
  roots: u32,
}

inline fn Bands.entry(self, band: Int) -> Entry {
  before = (@present & ((u64(1) << band) - 1)).count_ones()
  entry = @bytes.load_le64(Int(@entries_at) + 8 * before)
  Entry {
    nodes: u32.wrap(entry),
    first: u32(entry >> 32) & max_terms,
    roots: 2 * u32(entry >> (32 + first_bits)),
  }
}

// Where a row's values begin, in bits, and their width.
inline fn Bands.values_of(self, first: u32) -> (Int, Int) {
  group = Int(i32.wrap(@bytes.load_le32(Int(@groups_at) + 4 * (Int(first) / group_size))))
  width = group & 31
  ((group >> 5) + Int(first) % group_size * width, width)
}

// Which of a row's terms have a child on this side.
inline fn Bands.children_of(self, position: Int, size: Int) -> u32 {
  word = @bytes.load_le64(Int(@children_at) + (position >> 3))
  u32((word >> (position & 7)) & ((u64(1) << size) - 1))
}

type RowSize = Int where 0 <= it <= 32

// A row, and where each lane's lead node is in it.
data Row {
  first: u32,
  size: RowSize,
  places: [u32; lanes],
  bits: [u32; lanes],  // Each lane's place as a bit, or 0 if it has no term here.
}

// Keeps the lanes whose bits are in `mask`, and numbers them by their order in it.
inline fn Row.narrow(edit self, mask: u32) {
  @size = mask.count_ones()
  for k in 0..lanes {
    @places[k] = u32((mask & (@bits[k] -% 1)).count_ones())
    @bits[k] = if mask & @bits[k] != 0 { u32(1) << Int(@places[k] & 31) } else { 0 }
  }
}

inline fn Bands.descend(self, edit row: Row, side: Side, roots: u32) {
  position = 2 * Int(row.first) + side * row.size
  word = position >> 6
  earlier = @bytes.load_le64(Int(@children_at) + 8 * word) & ((u64(1) << (position & 63)) - 1)
  counted = i16.wrap(@bytes.load_le16(Int(@counts_at) + 2 * word))
  row.first = u32(32 * word + roots + counted + earlier.count_ones())
  row.narrow(@children_of(position, row.size))
}

// Adds each lane's term, times `weight`, to its sum.
inline fn Bands.add_row(self, row: Row, weight: F64, edit sums: [F64; lanes]) {
  (position, width) = @values_of(row.first)
  source = @bytes[position >> 3..][..window_bytes]
  var window = [u32(0); 2 * lanes], values = [i32(0); lanes]
  for k in 0..2 * lanes { window[k] = source.load_le32(4 * k) }
  for k in 0..lanes {
    // The value's last bit is moved to the top of a word, which may take some from the word before.
    last = (row.places[k] & 31) * u32(width) + u32((position & 7) + width + 1023)
    (high, low) = (window[Int((last >> 5) & 31)], window[Int(((last >> 5) + 31) & 31)])
    word = (high <<% Int(~last & 31)) | (low >> 1 >> Int(last & 31))
    values[k] = if row.bits[k] != 0 { i32.wrap(word) >> ((32 - width) & 31) } else { 0 }
  }

  for k in 0..lanes { sums[k] = F64(values[k]).mul_add(weight, sums[k]) }
}

// The weights of the date nodes that a span's edges cut, from node 1 down.
data Path {
  start: u32,
  last: u32,
  levels: Int where 1 <= it <= lanes,
  shared: Int where 0 <= it <= lanes,  // How many levels have one node for both edges.
  sum_weight: F64,
  start_weights: [F64; lanes],
  end_weights: [F64; lanes],
}

// The weight of the positions before `edge`, in the block that it cuts at this depth below node 1.
inline fn weight_at(edge: u32, depth: u32, levels: Int) -> i32 {
  size = u32(1) << levels
  offset = (edge <<% Int(depth & 31)) & (size - 1)
  i32.wrap(min(offset, size -% offset))
}

inline fn Path.new(edges: Edges) -> Path {
  (start, end) = (u32(edges.start), u32(edges.end))
  var start_weights = [0.0; lanes], end_weights = [0.0; lanes]
  for k in 0..lanes {
    start_weights[k] = -F64(weight_at(start, u32(k), edges.levels))
  }

  for k in 0..lanes { end_weights[k] = F64(weight_at(end, u32(k), edges.levels)) }
  Path {
    start,
    last: end - 1,
    levels: edges.levels,
    shared: edges.levels - (start ^ (end - 1)).bit_width(),
    sum_weight: F64(edges.sum_weight()),
    start_weights,
    end_weights,
  }
}

// For each lane, what the terms of its lead node add up to along a path.
inline fn Bands.walk(self, entry: Entry, nodes: [u32; lanes], path: Path) -> [F64; lanes] {
  var row = Row { first: entry.first, size: 0, places: [0; lanes], bits: [0; lanes] }
  for k in 0..lanes { row.bits[k] = u32(1) << Int(nodes[k] & 31) }
  row.narrow(entry.nodes)
  var sums = [0.0; lanes]
  @add_row(row, path.sum_weight, edit sums)
  row.first += u32(row.size)

  var depth = 0
  while depth < path.levels {
    @add_row(row, path.start_weights[depth] + path.end_weights[depth], edit sums)
    if depth == path.shared { break }
    depth += 1
    @descend(edit row, (Int(path.start) >> (path.levels - depth)) & 1, entry.roots)
    if row.size == 0 { return sums }
  }

  var other = copy row
  for below in depth + 1..path.levels {
    @descend(edit row, (Int(path.start) >> (path.levels - below)) & 1, entry.roots)
    @descend(edit other, (Int(path.last) >> (path.levels - below)) & 1, entry.roots)
    if row.size | other.size == 0 { break }
    @add_row(row, path.start_weights[below], edit sums)
    @add_row(other, path.end_weights[below], edit sums)
  }

  sums
}

// What the kept terms add up to in a rectangle, with the shape's `fraction_bits` binary places.
pub simd fn Bands.estimate(self, shape: Shape, dates: Span, leads: Span) -> Int {
  path = Path(shape.dates.edges(dates))
  edges = shape.leads.edges(leads)
  (start, end, levels, lower) = (edges.start, edges.end, edges.levels, lower_levels(shape))

  // An edge only cuts a lower band if it's inside one.
  var wanted = u64(1)
  for edge in [start, end] {
    wanted |= u64(edge & ((1 << lower) - 1) != 0) << (1 + (edge >> lower))
  }

  wanted &= @present

  var totals = [0.0; lanes]
  while wanted != 0 {
    band = masks.first_set_bit(wanted)
    wanted = masks.clear_first_set_bit(wanted)

    // Half of the lanes follow each edge down the band. In the top band, the last lane has node 0.
    top = u32(if band == 0 { 0 } else { band_levels })
    root = u32(if band == 0 { 0 } else { band - 1 })
    var nodes = [u32(0); lanes], weights = [i32(0); lanes]
    for k in 0..lanes {
      edge = u32(if k < lanes / 2 { start } else { end })
      depth = top + u32(k % 8)
      block = (edge <<% Int(depth & 31)) >> levels
      is_inside = (k % 8 < band_levels) & (block >> (k % 8) == root)
      weight = if is_inside { weight_at(edge, depth, levels) } else { 0 }
      nodes[k] = if k == lanes - 1 {
        0
      } else {
        (u32(1) << (k % 8)) | (block & ((u32(1) << (k % 8)) - 1))
      }

      weights[k] = if k == lanes - 1 {
        i32(edges.sum_weight())
      } else if k < lanes / 2 {
        0 -% weight
      } else {
        weight
      }
    }

    sums = @walk(@entry(band), nodes, path)
    for k in 0..lanes { totals[k] = sums[k].mul_add(F64(weights[k]), totals[k]) }
  }

  var half = [0.0; 8], quarter = [0.0; 4]
  for k in 0..8 { half[k] = totals[k] + totals[k + 8] }
  for k in 0..4 { quarter[k] = half[k] + half[k + 4] }
  ((quarter[0] + quarter[2]) + (quarter[1] + quarter[3])).to_int() else panic("a total is finite")
}

// Undoes `pack`.
pub simd fn Bands.unpack(self) -> Kept {
  count = Int(@term_count)
  var values = List.filled(count, 0), links = List.filled(count, [u32(0); 2])
  var tops = List.filled(1 << (2 * band_levels), (u32(0), u32(0)))
  var row_sizes = List.filled(count + 1, u8(0))
  var has_top = [false; 1 << (2 * band_levels + 1)]
  var next_row = 0
  for band in 0..max_bands {
    if (@present >> band) & 1 == 0 { continue }
    entry = @entry(band)
    size = entry.nodes.count_ones()
    var at = Int(entry.first), row = next_row, next = Int(entry.first)
    for node in 0..32 {
      if (entry.nodes >> node) & 1 == 0 { continue }
      lead_node = if band == 0 { node } else { node + ((band + 30) << (node.bit_width() - 1)) }
      tops[lead_node] = (u32(next), u32(next + size))
      has_top[lead_node] = true
      next += 1
    }

    (row_sizes[row], row_sizes[row + 1]) = (u8(size), u8(size))
    next += size
    next_row += 2
    while row < next_row {
      row_size = Int(row_sizes[row])
      (position, width) = @values_of(u32(at))
      (firsts, seconds) =
        (@children_of(2 * at, row_size), @children_of(2 * at + row_size, row_size))
      var second = next + firsts.count_ones()
      for k in 0..row_size {
        word = low_bits.peek_at(@bytes, position + k * width)
        values[at + k] = Int.wrap(word <<% (64 - width)) >> (64 - width)
        (has_first, has_second) = ((firsts >> k) & 1, (seconds >> k) & 1)
        links[at + k] = [u32(next) * has_first, u32(second) * has_second]
        next += has_first
        second += has_second
      }

      next = second
      for sides in [firsts, seconds] {
        row_sizes[next_row] = u8(sides.count_ones())
        next_row += Int(sides != 0)
      }

      at += row_size
      row += 1
    }
  }

  var order = List<u32>(), children = List<Children>.filled(count, 0)
  for lead_node, top in tops {
    if not has_top[lead_node] { continue }
    children[order.size] =
      u8(lead_node > 0 and has_top[2 * lead_node]) + 2 * u8(has_top[2 * lead_node + 1])
    order.push(top.0)
  }

  spine_size = order.size
  for lead_node, top in tops {
    if has_top[lead_node] { order.push(top.1) }
  }

  var next = order.size
  order.grow_to(count + 1, 0)
  for at in spine_size..count {
    [first, second] = links[order[at]]
    children[at] = u8(first != 0) + 2 * u8(second != 0)
    order[next] = first
    next += Int(first != 0)
    order[next] = second
    next += Int(second != 0)
  }

  Kept { spine_size, values: order[..count].map(at => values[at]), children }
}
