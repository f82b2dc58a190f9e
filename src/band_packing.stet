// Turns kept terms into bands, and back.

part of bands

// The terms in the order of the bands. A child or a row is written whether or not it's there, which
// needs no branch, so both lists have spare places at their ends.
type Layout {
  order: List<u32>,  // Each term's position among the kept terms.
  term_count: Size = 0,
  row_sizes: List<u8>,
  row_count: Size = 0,
  children: low_bits.Writer = low_bits.Writer.new(),
  bit_count: Size = 0,
  child_count: Size = 0,
  entries: List<Entry> = [],
  present: u64 = 0,
}

// Returns none if a band has too many terms.
inline fn Layout.of(shape: Shape, terms: Kept) -> Layout? {
  proved require terms.is_ordered()

  (spine_size, count) = (terms.spine_size, terms.values.size)
  var nodes = [u32(0); max_bands], columns = [[u32(0); 32]; max_bands]
  for column, lead_node in terms.lead_nodes() {
    (band, node) = place_of(lead_node)
    columns[band][nodes[band].count_ones()] = u32(column)
    nodes[band] |= u32(1) << node
  }

  // Each term's first child, if it has any, above the two bits that say which it has.
  var links = List.filled(count, u32(0)), first_child = 2 * spine_size
  for at in spine_size..count {
    links[at] = u32(4 * first_child + terms.children[at])
    first_child += terms.children[at].count_ones()
  }

  var layout = Layout { order: List.filled(count + 32, 0), row_sizes: List.filled(count + 1, 0) }
  for band, band_nodes in nodes {
    if band_nodes == 0 { continue }
    (first, size) = (layout.term_count, band_nodes.count_ones())
    layout.present |= u64(1) << band
    layout.entries.push(Entry {
      nodes: band_nodes,
      first_term: u32(first),
      first_bit: u32(layout.bit_count),
      to_child: u16.wrap(2 * size - layout.child_count),
    })

    layout.add_row(columns[band], size)
    for edit column in columns[band] { column += u32(spine_size) }
    layout.add_row(columns[band], size)
    var at = first + size, row = layout.row_count - 1
    for _ in 1..shape.dates.levels {
      for parent in row..layout.row_count {
        at += layout.add_children(at, layout.row_sizes[parent], links)
        row += 1
      }
    }

    if layout.term_count - first > max_band_terms { return none }
  }

  layout
}

inline fn Layout.add_row(edit self, terms: [u32; 32], size: RowSize) {
  @order[@term_count..@term_count + 32].copy_from(terms)
  @term_count += size
  @row_sizes[@row_count] = u8(size)
  @row_count += Int(size > 0)
}

// Adds the two rows below the one that begins at `first`, and returns its size.
inline fn Layout.add_children(edit self, first: Int, size: RowSize, links: [u32]) -> RowSize {
  var rows = [[u32(0); 32]; 2], firsts = u32(0), seconds = u32(0)
  for k, term in @order[first..first + size] {
    link = links[term]
    rows[0][firsts.count_ones()] = link >> 2
    rows[1][seconds.count_ones()] = (link >> 2) + (link & 1)
    firsts |= (link & 1) << k
    seconds |= ((link >> 1) & 1) << k
  }

  for side, mask in [firsts, seconds] {
    @add_row(rows[side], mask.count_ones())
    @children.put(mask, size)
    @bit_count += size
    @child_count += mask.count_ones()
  }

  size
}

// Returns none if the table or its terms are too large for this form.
pub simd fn Bands.pack(shape: Shape, terms: Kept) -> Bands? {
  proved require terms.is_ordered()

  count = terms.values.size
  if shape.dates.levels > max_date_levels or lower_levels(shape) > band_levels { return none }
  if count >= 1 << term_bits or not terms.fits_in_ints(shape) { return none }

  layout = try Layout.of(shape, terms)
  values = layout.order[..count].map(at => terms.values[at])
  var (bytes, groups) = try pack_values(values, layout.row_sizes[..layout.row_count])

  children_at = u32(bytes.size)
  words = layout.bit_count / 64 + 1
  bytes.append(layout.children.finish())
  bytes.grow_to(Int(children_at) + 8 * words, 0)

  counts_at = u32(bytes.size)
  var ones = 0
  for word in 0..words {
    bytes.put_le16(u16.wrap(ones))
    ones += bytes.load_le64(Int(children_at) + 8 * word).count_ones()
  }

  groups_at = u32(bytes.size)
  for group in groups { bytes.put_le32(u32.wrap(group)) }
  entries_at = u32(bytes.size)
  for entry in layout.entries { entry.write(edit bytes) }
  bytes.grow_to(Int(children_at) + window_bytes, 0)
  bytes.shrink_to_fit()
  Bands {
    bytes,
    children_at,
    counts_at,
    groups_at,
    entries_at,
    present: layout.present,
    term_count: u32(count),
  }
}

// Returns the packed values, and what `values_of` reads for each group, or none if one is too wide.
inline fn pack_values(values: [Int], row_sizes: [u8]) -> (List<u8>, List<i32>)? {
  // A group's rows end where the next group's begin.
  var starts = List.filled(values.size / group_size + 2, values.size), start = values.size
  for size in reverse row_sizes {
    start -= size
    starts[start / group_size] = start
  }

  var packed = low_bits.Writer.new(), groups = List<i32>(), position = 0
  for group in 0..starts.size - 1 {
    members = values[starts[group]..starts[group + 1]]
    width = try Width.of(tree.widest(members))
    groups.push(i32(32 * (position - starts[group] * width) + width))
    for value in members { packed.put(value, width) }
    position += members.size * width
  }

  (packed.finish(), groups)
}

// A term, and its children's places among the others. Term 0 is no term's child.
data Linked { value: i32 = 0, children: [u32; 2] = [0, 0] }

// Undoes `pack`.
pub simd fn Bands.unpack(self, shape: Shape) -> Kept {
  count = Int(@term_count)
  var terms = List.filled(count, Linked {}), row_sizes = List.filled(count + 1, u8(0))

  // For each lead node, its term of the spine and of date node 1.
  var tops = List<(u32, u32)?>.filled(2 * shape.leads.padded(), none)
  for band in 0..max_bands {
    if (@present >> band) & 1 == 0 { continue }
    entry = @entry(band)
    var term = entry.first_term
    for node in 0..32 {
      if (entry.nodes >> node) & 1 == 0 { continue }
      tops[lead_node_at(band, node)] = (term, term + u32(entry.nodes.count_ones()))
      term += 1
    }

    @parts().unpack_band(entry, shape.dates.levels, edit terms, edit row_sizes)
  }

  var order = List<u32>(), below = List<u32>(), children = List<Children>.filled(count, 0)
  for node, top in tops {
    some((spine_term, date_term)) = top else continue
    has_first = node > 0 and tops[2 * node] is not none
    children[order.size] = u8(has_first) + 2 * u8(tops[2 * node + 1] is not none)
    order.push(spine_term)
    below.push(date_term)
  }

  spine_size = order.size
  order.append(below)
  order.grow_to(count + 1, 0)
  var next = 2 * spine_size
  for at in spine_size..count {
    [first, second] = terms[order[at]].children
    children[at] = u8(first != 0) + 2 * u8(second != 0)
    order[next] = first
    next += Int(first != 0)
    order[next] = second
    next += Int(second != 0)
  }

  Kept { spine_size, values: order[..count].map(at => Int(terms[at].value)), children }
}

inline fn Parts.unpack_band(
  self,
  entry: Entry,
  levels: Int,
  edit terms: [Linked],
  edit row_sizes: [u8],
) {
  top_size = entry.nodes.count_ones()
  var at = Int(entry.first_term), position = Int(entry.first_bit), row = 0, row_count = 1
  @unpack_row(at, edit terms[at..at + top_size])
  at += top_size
  row_sizes[0] = u8(top_size)
  var next = u32(at + top_size)
  for level in 1..=levels {
    for size_at in row..row_count {
      size = Int(row_sizes[size_at])
      edit members = terms[at..at + size]
      @unpack_row(at, edit members)
      (at, row) = (at + size, row + 1)
      if level == levels { continue }
      (firsts, seconds) = (@children_at(position, size), @children_at(position + size, size))
      var second = next + u32(firsts.count_ones())
      for k, edit term in members {
        (has_first, has_second) = ((firsts >> k) & 1, (seconds >> k) & 1)
        term.children = [next * has_first, second * has_second]
        (next, second) = (next + has_first, second + has_second)
      }

      (next, position) = (second, position + 2 * size)
      for mask in [firsts, seconds] {
        row_sizes[row_count] = u8(mask.count_ones())
        row_count += Int(mask != 0)
      }
    }
  }
}

inline fn Parts.unpack_row(self, first: Int, edit row: [Linked]) {
  (position, width) = @values_of(first)
  for k, edit term in row { term.value = i32(@value_at(position + k * width, width)) }
}
