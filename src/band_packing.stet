// Turns kept terms into bands, and back.

part of bands

type RowByte = u8 where it <= 32

// The terms in the order of the bands. A child or a row is written whether or not it's there, which
// needs no branch, so both lists have spare places at their ends.
type Layout {
  order: List<u32>,  // Each term's position among the kept terms.
  term_count: Size = 0,
  row_sizes: List<RowByte>,
  row_count: Size = 0,
  children: low_bits.Writer = low_bits.Writer.new(),
  bit_count: Size = 0,
  child_count: Size = 0,
  entries: List<Entry> = [],
  present: u64 = 0,
}

// Each term's first child, if it has any, above the two bits that say which it has.
inline fn links_of(terms: Kept) -> List<u32> {
  proved require terms.is_ordered(), terms.values.size < 1 << term_bits
  claim result.size == terms.values.size and are_links(result)
  claim never panics

  var links = List.filled(terms.values.size, u32(0)), first_child = 2 * terms.spine_size
  for at in terms.spine_size..terms.values.size {
    invariant links.size == terms.values.size
      and are_links(links)
      and first_child == terms.first_child(at)

    links[at] = u32(4 * first_child + terms.children[at])
    first_child += (terms.children[at] + 1) / 2
  }

  links
}

// Returns none if a band has too many terms. These may come from forged bytes, and it isn't proved
// that each is placed just once, so it also gives up if they don't come to the right number.
inline fn Layout.of(shape: Shape, terms: Kept) -> Layout? {
  spec count = terms.values.size
  proved require terms.is_ordered(), count < 1 << term_bits
  proved require terms.has_lead_nodes_of(shape), shape.leads.levels <= 2 * band_levels
  claim never panics
  claim if result is some(layout) {
    layout.is_valid(count)
      and layout.term_count == count
      and layout.has_bits(count)
      and layout.entries.size <= max_bands
  }

  var nodes = [u32(0); max_bands], columns = [[u32(0); 32]; max_bands]
  for column, lead_node in terms.lead_nodes() {
    invariant every row in columns {
      every other in row { other < terms.spine_size }
    }

    // A band's nodes come in order, so this one is after those that it already has.
    (band, node) = place_of(lead_node)
    columns[band][(nodes[band] & ((u32(1) << node) - 1)).count_ones()] = u32(column)
    nodes[band] |= u32(1) << node
  }

  links = links_of(terms)
  var layout = Layout {
    order: List.filled(links.size + 2 * 32, 0),
    row_sizes: List.filled(links.size + 2, 0),
  }

  for band, band_nodes in nodes {
    invariant layout.is_valid(count)
      and layout.term_count <= count
      and layout.has_bits(layout.term_count)
      and layout.entries.size <= band

    if band_nodes == 0 { continue }
    layout.present |= u64(1) << band
    if not layout.add_band(band_nodes, columns[band], terms.spine_size, shape.dates.levels, links) {
      return none
    }
  }

  if layout.term_count == links.size { layout } else { none }
}

// Returns false if the band has too many terms, or all of them together have.
inline fn Layout.add_band(
  edit self,
  nodes: u32,
  columns: [u32; 32],
  spine_size: Size,
  levels: axis.Height,
  links: [u32],
) -> Bool {
  proved require @is_valid(links.size),
    @term_count <= links.size < 1 << term_bits,
    @has_bits(@term_count),
    are_links(links)
  proved require nodes != 0,
    2 * spine_size <= links.size,
    every column in columns { column < spine_size }
  claim if result {
    @is_valid(links.size)
      and @term_count <= links.size
      and @has_bits(@term_count)
      and @entries.size == old @entries.size + 1
  }

  claim never panics

  (first, size) = (@term_count, nodes.count_ones())
  @entries.push(Entry {
    nodes,
    first_term: u32(first),
    first_bit: u32(@bit_count),
    to_child: u16.wrap(2 * size - @child_count),
  })

  var tops = copy columns
  for k in 0..32 { tops[k] += u32(spine_size) }
  @add_row(columns, size, proof_only(links.size))
  @add_row(tops, size, proof_only(links.size))
  if @term_count > links.size { return false }

  var at = first + size, row = @row_count - 1
  for _ in 1..levels {
    invariant @is_valid(links.size)
      and @term_count <= links.size
      and @entries.size == old @entries.size + 1
    invariant 0 <= row <= @row_count and at == @row_sizes[..row].sum() and @has_bits(at)

    level_end = @row_count
    while row < level_end {
      invariant @is_valid(links.size)
        and @term_count <= links.size
        and @entries.size == old @entries.size + 1
      invariant 0 <= row <= level_end <= @row_count
        and at == @row_sizes[..row].sum()
        and @has_bits(at)

      parent_size = @row_sizes[row]
      prove at + parent_size == @row_sizes[..row + 1].sum() <= @term_count
      @add_children(at, parent_size, links)
      if @term_count > links.size { return false }
      (at, row) = (at + parent_size, row + 1)
    }
  }

  prove at <= @term_count
  @term_count - first <= max_band_terms
}

inline fn Layout.add_row(edit self, terms: [u32; 32], size: RowSize, count: ProofOnly<Int>) {
  proved require @is_valid(count),
    @term_count <= count + 32,
    @row_count <= count + 1,
    every k in 0..size { terms[k] < count }
  claim @is_valid(count)
    and @term_count == old @term_count + size
    and @row_count == old @row_count + Int(size > 0)
  claim @row_sizes[..old @row_count] == (old @row_sizes)[..old @row_count]
    and @row_sizes[old @row_count] == size
  claim never panics

  @order[@term_count..@term_count + 32].copy_from(terms)
  @term_count += size
  @row_sizes[@row_count] = RowByte(size)
  @row_count += Int(size > 0)
}

// Adds the two rows below the one that begins at `first`.
inline fn Layout.add_children(edit self, first: Int, size: RowSize, links: [u32]) {
  proved require @is_valid(links.size),
    0 <= first,
    first + size <= @term_count <= links.size < 1 << term_bits
  proved require @has_bits(first), are_links(links)
  claim @is_valid(links.size) and @has_bits(first + size) and @row_count >= old @row_count
  claim @row_sizes[..old @row_count] == (old @row_sizes)[..old @row_count]
  claim never panics

  var rows = [[u32(0); 32]; 2], firsts = u32(0), seconds = u32(0)
  for k, term in @order[first..first + size] {
    invariant u64(firsts) < 1 << k
      and u64(seconds) < 1 << k
      and firsts.count_ones() <= k
      and seconds.count_ones() <= k
    invariant every j in 0..firsts.count_ones() { rows[0][j] < links.size }
    invariant every j in 0..seconds.count_ones() { rows[1][j] < links.size }

    link = links[term]
    proof adds_bit(firsts, link & 1, k)
    proof adds_bit(seconds, (link >> 1) & 1, k)
    rows[0][firsts.count_ones()] = link >> 2
    rows[1][seconds.count_ones()] = (link >> 2) + (link & 1)
    firsts |= (link & 1) << k
    seconds |= ((link >> 1) & 1) << k
  }

  @add_row(rows[0], firsts.count_ones(), proof_only(links.size))
  @add_row(rows[1], seconds.count_ones(), proof_only(links.size))
  @children.put(firsts, size)
  @children.put(seconds, size)
  @bit_count += 2 * size
  @child_count += firsts.count_ones() + seconds.count_ones()
}

// Returns none if the table or its terms are too large for this form.
pub simd fn Bands.pack(shape: Shape, terms: Kept) -> Bands? {
  proved require terms.is_ordered(), terms.has_lead_nodes_of(shape)
  claim never panics
  claim terminates

  count = terms.values.size
  if shape.dates.levels > max_date_levels or lower_levels(shape) > band_levels { return none }
  if count >= 1 << term_bits or not terms.fits_in_ints(shape) { return none }

  layout = try Layout.of(shape, terms)
  values = layout.order[..count].map(at => terms.values[at])
  var (bytes, groups) = try pack_values(values, layout.row_sizes[..layout.row_count])

  children_at = u32(bytes.size)
  words = layout.bit_count / 64 + 1
  bytes.append(layout.children.finish())
  bytes.grow_to(Int(children_at) + 8 * words, 0)

  counts_at = u32(bytes.size)
  var ones = 0
  for word in 0..words {
    invariant bytes.size == counts_at + 2 * word and 0 <= ones <= 64 * word

    bytes.put_le16(u16.wrap(ones))
    ones += bytes.load_le64(Int(children_at) + 8 * word).count_ones()
  }

  groups_at = u32(bytes.size)
  for at, group in groups {
    invariant bytes.size == groups_at + 4 * at

    bytes.put_le32(u32.wrap(group))
  }

  entries_at = u32(bytes.size)
  for entry in layout.entries { entry.write(edit bytes) }
  bytes.grow_to(Int(children_at) + window_bytes, 0)
  bytes.shrink_to_fit()
  Bands {
    bytes,
    children_at,
    counts_at,
    groups_at,
    entries_at,
    present: layout.present,
    term_count: u32(count),
  }
}

// Returns the packed values, and what `values_of` reads for each group, or none if one is too wide.
inline fn pack_values(values: [Value], row_sizes: [RowByte]) -> (List<u8>, List<i32>)? {
  proved require row_sizes.sum() == values.size < 1 << term_bits
  claim if result is some((bytes, groups)) {
    bytes.size <= 4 * values.size + 1 and groups.size <= values.size + 1
  }

  claim never panics

  starts = group_starts(values.size, row_sizes)
  var packed = low_bits.Writer.new(), groups = List<i32>(), position = 0
  for group in 0..starts.size - 1 {
    invariant groups.size == group
      and 0 <= position == packed.position()
      and position <= max_width * starts[group]

    members = values[starts[group]..starts[group + 1]]
    width = try Width.of(tree.widest(members))
    prove 0 <= starts[group] * width <= max_width * starts[group]
      and members.size * width <= max_width * members.size
    groups.push(i32(32 * (position - starts[group] * width) + width))
    for at, value in members {
      invariant packed.position() == position + at * width

      packed.put(value, width)
    }

    position += members.size * width
  }

  (packed.finish(), groups)
}

// A group's rows end where the next group's begin.
inline fn group_starts(count: Size, row_sizes: [RowByte]) -> List<Int> {
  proved require row_sizes.sum() == count < 1 << term_bits
  claim result.size == count / group_size + 2 and rise_from(result, 0, count)
  claim never panics

  var starts = List.filled(count / group_size + 2, Int(count)), start = Int(count)
  for row, size in reverse row_sizes {
    invariant start == row_sizes[..row].sum()
      and 0 <= start <= count
      and starts.size == count / group_size + 2
    invariant starts[start / group_size] == start and rise_from(starts, start / group_size, count)

    start -= size
    starts[start / group_size] = start
  }

  starts
}

// A term, and its children's places among the others. Term 0 is no term's child.
data Linked { value: i32 = 0, children: [u32; 2] = [0, 0] }

// Undoes `pack`.
pub simd fn Bands.unpack(self, shape: Shape) -> Kept {
  count = Int(@term_count)
  var terms = List.filled(count, Linked {}), row_sizes = List.filled(count + 1, u8(0))

  // For each lead node, its term of the spine and of date node 1.
  var tops = List<(u32, u32)?>.filled(2 * shape.leads.padded(), none)
  for band in 0..max_bands {
    if (@present >> band) & 1 == 0 { continue }
    entry = @entry(band)
    var term = entry.first_term
    for node in 0..32 {
      if (entry.nodes >> node) & 1 == 0 { continue }
      tops[lead_node_at(band, node)] = (term, term + u32(entry.nodes.count_ones()))
      term += 1
    }

    @parts().unpack_band(entry, shape.dates.levels, edit terms, edit row_sizes)
  }

  var order = List<u32>(), below = List<u32>(), children = List<Children>.filled(count, 0)
  for node, top in tops {
    some((spine_term, date_term)) = top else continue
    has_first = node > 0 and tops[2 * node] is not none
    children[order.size] = u8(has_first) + 2 * u8(tops[2 * node + 1] is not none)
    order.push(spine_term)
    below.push(date_term)
  }

  spine_size = order.size
  order.append(below)
  order.grow_to(count + 1, 0)
  var next = 2 * spine_size
  for at in spine_size..count {
    [first, second] = terms[order[at]].children
    children[at] = u8(first != 0) + 2 * u8(second != 0)
    order[next] = first
    next += Int(first != 0)
    order[next] = second
    next += Int(second != 0)
  }

  Kept { spine_size, values: order[..count].map(at => Value(terms[at].value)), children }
}

inline fn Parts.unpack_band(
  self,
  entry: Entry,
  levels: Int,
  edit terms: [Linked],
  edit row_sizes: [u8],
) {
  top_size = entry.nodes.count_ones()
  var at = Int(entry.first_term), position = Int(entry.first_bit), row = 0, row_count = 1
  @unpack_row(at, edit terms[at..at + top_size])
  at += top_size
  row_sizes[0] = u8(top_size)
  var next = u32(at + top_size)
  for level in 1..=levels {
    for size_at in row..row_count {
      size = Int(row_sizes[size_at])
      edit members = terms[at..at + size]
      @unpack_row(at, edit members)
      (at, row) = (at + size, row + 1)
      if level == levels { continue }
      (firsts, seconds) = (@children_at(position, size), @children_at(position + size, size))
      var second = next + u32(firsts.count_ones())
      for k, edit term in members {
        (has_first, has_second) = ((firsts >> k) & 1, (seconds >> k) & 1)
        term.children = [next * has_first, second * has_second]
        (next, second) = (next + has_first, second + has_second)
      }

      (next, position) = (second, position + 2 * size)
      for mask in [firsts, seconds] {
        row_sizes[row_count] = u8(mask.count_ones())
        row_count += Int(mask != 0)
      }
    }
  }
}

inline fn Parts.unpack_row(self, first: Int, edit row: [Linked]) {
  (position, width) = @values_of(first)
  for k, edit term in row { term.value = i32(@value_at(position + k * width, width)) }
}
