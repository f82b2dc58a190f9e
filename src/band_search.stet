// Adds up the terms of some bands that a rectangle's edges touch.
//
// The sums may wrap on the way, which needs no guards. The total is still right, since bands only
// hold terms that fit in Ints.

part of bands

// The weights of the date nodes that a span's edges cut, from node 1 down.
data Path {
  // The first date and the last, with the bit that picks a half of node 1 at the top.
  start: Int,
  last: Int,
  levels: Int where 1 <= it <= max_date_levels,
  shared: Int where 1 <= it <= max_date_levels,  // How many levels have one node for both edges.
  sum_weight: i32,
  start_weights: [i32; max_date_levels] = [0; max_date_levels],
  end_weights: [i32; max_date_levels] = [0; max_date_levels],
  shared_weights: [i32; max_date_levels] = [0; max_date_levels],
}

type Depth = u32 where it < max_date_levels

const all_depths: [Depth; max_date_levels] = [0, 1, 2, 3, 4, 5, 6, 7, 8, 9, 10, 11, 12, 13, 14, 15]

// The weight of the positions before `edge`, in the block that it cuts at a depth below node 1.
inline fn weight_before(edge: u32, depth: Depth, size: u32) -> i32 {
  require edge <= 1 << max_date_levels, 1 <= size <= 1 << max_date_levels

  offset = (edge << Int(depth)) & (size - 1)
  i32(min(offset, size - offset))
}

inline fn Path.new(edges: Edges) -> Path {
  require edges.levels <= max_date_levels

  (start, end, size) = (u32(edges.start), u32(edges.end), u32(1) << edges.levels)
  var path = Path {
    start: edges.start <<% (64 - edges.levels),
    last: (edges.end - 1) <<% (64 - edges.levels),
    levels: edges.levels,
    shared: edges.levels - ((start ^ (end - 1)) >> 1).bit_width(),
    sum_weight: i32(edges.sum_weight()),
  }

  var starts = [i32(0); max_date_levels], ends = [i32(0); max_date_levels]
  for k in 0..max_date_levels { starts[k] = weight_before(start, all_depths[k], size) }
  for k in 0..max_date_levels { ends[k] = weight_before(end, all_depths[k], size) }
  for k in 0..max_date_levels { path.start_weights[k] = 0 -% starts[k] }
  for k in 0..max_date_levels { path.end_weights[k] = ends[k] }
  for k in 0..max_date_levels { path.shared_weights[k] = ends[k] -% starts[k] }

  path
}

// Follows some lead nodes from row to row, and adds up their terms.
trait Follower {
  // Moves to a row that has the terms whose bits are in `mask`, and returns how many terms it has,
  // or 0 if the rest are of no interest.
  narrow(edit self, mask: u32) -> RowSize
  add(edit self, parts: Parts, first: Int, weight: i32)
  without_sums(self) -> Self
  add_sums(edit self, other: Self)
}

// Follows lead node 0, which is first in any row that has it.
data First { is_there: Int = 0, sum: Int = 0 }

First is Follower {
  inline fn narrow(edit self, mask: u32) -> RowSize {
    @is_there = Int(mask & 1)
    mask.count_ones() & -@is_there
  }

  inline fn add(edit self, parts: Parts, first: Int, weight: i32) {
    (position, width) = parts.values_of(first)
    @sum +%= (parts.value_at(position, width) & -@is_there) *% Int(weight)
  }

  inline fn without_sums(self) -> First { First { is_there: @is_there } }
  inline fn add_sums(edit self, other: First) { @sum +%= other.sum }
}

const lanes = 8
type Place = u32 where it < 32

// Follows a lead node in each lane. What it knows of each is there twice, so that one shuffle can
// fetch both of the words that the node's value may lie across.
data Several {
  bits: [u32; 2 * lanes],  // The node's place in the row as a bit, or 0 if it has no term there.
  places: [Place; 2 * lanes] = [0; 2 * lanes],
  sums: [Int; lanes] = [0; lanes],
}

const second_words: [u32; 2 * lanes] = [0, 32, 0, 32, 0, 32, 0, 32, 0, 32, 0, 32, 0, 32, 0, 32]

// This takes no instructions.
inline fn paired(words: [u32; 2 * lanes]) -> [u64; lanes] {
  var pairs = [u64(0); lanes], bytes = [u8(0); 8 * lanes]
  for k in 0..2 * lanes { bytes.store_le32(4 * k, words[k]) }
  for k in 0..lanes { pairs[k] = bytes.load_le64(8 * k) }
  pairs
}

Several is Follower {
  inline fn narrow(edit self, mask: u32) -> RowSize {
    for k in 0..2 * lanes {
      // A lane that has no term counts the whole mask, but its place is never used.
      @places[k] = u32((mask & (@bits[k] -% 1)).count_ones() & 31)
      @bits[k] = if mask & @bits[k] != 0 { u32(1) << @places[k] } else { 0 }
    }

    mask.count_ones()
  }

  inline fn add(edit self, parts: Parts, first: Int, weight: i32) {
    (position, width) = parts.values_of(first)
    source = parts.values[position >> 3..(position >> 3) + window_bytes]
    var window = [u32(0); window_bytes / 4]
    var starts = [u32(0); 2 * lanes]
    var words = [u32(0); 2 * lanes]
    for k in 0..window_bytes / 4 { window[k] = source.load_le32(4 * k) }
    for k in 0..2 * lanes {
      starts[k] = u32(@places[k]) * u32(width) + (u32(position & 7) + second_words[k])
    }

    for k in 0..2 * lanes { words[k] = window[Int((starts[k] >> 5) & 31)] }
    (pairs, offsets, bits) = (paired(words), paired(starts), paired(@bits))
    spare = -width & 63
    var values = [0; lanes]
    for k in 0..lanes {
      value = Int.wrap((pairs[k] >> Int(offsets[k] & 31)) <<% spare) >> spare
      values[k] = if bits[k] != 0 { value } else { 0 }
    }

    for k in 0..lanes { @sums[k] +%= Int(i32.wrap(values[k])) * Int(weight) }
  }

  inline fn without_sums(self) -> Several { Several { bits: @bits, places: @places } }

  inline fn add_sums(edit self, other: Several) {
    for k in 0..lanes { @sums[k] +%= other.sums[k] }
  }
}

// A row, by its first term's number within its band.
data Row { first: u16, size: RowSize }

// Moves to the row of the first child, or of the second if the top bit of `turns` is set. `origin`
// is where the bits of the band's term 0 would be, if it had any.
inline fn Parts.descend<F: Follower>(
  self,
  edit row: Row,
  edit follower: F,
  turns: Int,
  origin: Int,
  to_child: u16,
) {
  position = origin + 2 * Int(row.first) + (row.size & (turns >> 63))
  word = position >> 6
  if not (0 <= word < @words) { panic("a row is inside its band") }
  earlier = @children.load_le64(8 * word) & ((u64(1) << (position & 63)) - 1)
  row.first = u16.wrap(Int(@counts.load_le16(2 * word)) + to_child + earlier.count_ones())
  row.size = follower.narrow(@children_at(position, row.size))
}

// Adds each of a band's rows that's on a path to the follower's sums.
inline fn Parts.walk<F: Follower + Plain>(self, entry: Entry, path: Path, edit follower: F) {
  (first, size) = (Int(entry.first_term), follower.narrow(entry.nodes))
  origin = Int(entry.first_bit) - 2 * size
  follower.add(self, first, path.sum_weight)
  follower.add(self, first + size, path.shared_weights[0])

  var row = Row { first: u16(size), size }, start = path.start
  for depth in 1..path.shared {
    @descend(edit row, edit follower, start, origin, entry.to_child)
    if row.size == 0 { return }
    follower.add(self, first + row.first, path.shared_weights[depth])
    start = start <<% 1
  }

  // From here on, each edge has its own rows. One that has run out goes on through empty ones.
  var start_row = copy row, start_follower = follower.without_sums()
  var last = path.last <<% (path.shared - 1)
  for depth in path.shared..path.levels {
    @descend(edit start_row, edit start_follower, start, origin, entry.to_child)
    @descend(edit row, edit follower, last, origin, entry.to_child)
    if row.size | start_row.size == 0 { break }
    start_follower.add(self, first + start_row.first, path.start_weights[depth])
    follower.add(self, first + row.first, path.end_weights[depth])
    (start, last) = (start <<% 1, last <<% 1)
  }

  follower.add_sums(start_follower)
}

// Which nodes the lanes follow in one walk of a band. Each lane has the node at some depth that the
// first edge of the lead times is in, or the second edge. One has node 0.
data Plan { depths: [Depth; lanes], is_second: [u32; lanes], is_node_0: [u32; lanes] = [0; lanes] }

// The top band's two plans, and then a lower band's. A second is only needed if the edges split in
// the top three levels, or if a lower band has five.
const plans = [
  Plan {
    depths: [0, 1, 2, 3, 4, 3, 4, 0],
    is_second: [0, 0, 0, 0, 0, 1, 1, 0],
    is_node_0: [0, 0, 0, 0, 0, 0, 0, 1],
  },
  Plan { depths: [1, 2, 0, 0, 0, 0, 0, 0], is_second: [1; lanes] },
  Plan { depths: [5, 6, 7, 8, 5, 6, 7, 8], is_second: [0, 0, 0, 0, 1, 1, 1, 1] },
  Plan { depths: [9, 9, 0, 0, 0, 0, 0, 0], is_second: [0, 1, 1, 1, 1, 1, 1, 1] },
]

type Edge = u32 where it <= 1 << (2 * band_levels)

// The edges of a span of lead times. An edge at either end of the axis cuts nothing, so `first` and
// `second` are then both the other edge.
data Cuts { span: Edges, first: Edge, second: Edge, lower_levels: Int where 0 <= it <= band_levels }

// Returns each lane's node in this band as a bit, and its weight. That's 0 if the node is in
// another band, or if an earlier lane has it.
inline fn Plan.nodes(self, cuts: Cuts, band: Int) -> ([u32; lanes], [i32; lanes]) {
  require cuts.span.levels <= 2 * band_levels

  (start, end, levels) = (i32(Edge(cuts.span.start)), i32(Edge(cuts.span.end)), cuts.span.levels)
  (top, root) = if band == 0 { (0, 0) } else { (band_levels, band - 1) }
  root_height = if band == 0 { levels } else { cuts.lower_levels }
  half = i32(1) << (levels - 1)
  var bits = [u32(0); lanes], weights = [i32(0); lanes]
  for k in 0..lanes {
    // Positions are scaled so that the lane's block is as long as the axis.
    depth = Int(@depths[k])
    edge = if @is_second[k] != 0 { cuts.second } else { cuts.first }
    block = (edge << depth) >> levels
    middle = i32(block << levels) + half
    (from, to) = ((start << depth) - middle, (end << depth) - middle)
    weight = min(max(from, -from), half) - min(max(to, -to), half)

    is_repeat = (@is_second[k] != 0) & ((cuts.first << depth) >> levels == block)
    is_wanted = (edge >> root_height == u32(root)) & (not is_repeat)

    // A node of another band may be out of range here, but it has no weight.
    level_start = (u32(1) << depth) >> top
    node = level_start | (block & (level_start -% 1))
    bits[k] = if @is_node_0[k] != 0 { 1 } else { u32(1) << Int(node & 31) }
    weights[k] = if @is_node_0[k] != 0 { end - start } else if is_wanted { weight } else { 0 }
  }

  (bits, weights)
}

// Whether every search gives what these terms plainly add up to. That's tested, but isn't proved.
pub spec fn Bands.give(self, shape: Shape, terms: Kept) -> Bool {
  every dates: Span {
    every leads: Span {
      if 0 <= dates.start < dates.end <= shape.dates.size
          and 0 <= leads.start < leads.end <= shape.leads.size
          and @estimate(shape, dates, leads) returns sum {
        sum == terms.estimate(shape, dates, leads)
      }
    }
  }
}

// What the kept terms add up to in a rectangle, with the shape's `fraction_bits` binary places.
pub inline fn Bands.estimate(self, shape: Shape, dates: Span, leads: Span) -> Int {
  (by_date, by_lead) = (shape.dates.edges(dates), shape.leads.edges(leads))
  if by_lead.sum_weight() == shape.leads.padded() {
    @all_leads(by_date) *% by_lead.sum_weight()
  } else {
    @some_leads(by_date, by_lead, lower_levels(shape))
  }
}

simd fn Bands.all_leads(self, dates: Edges) -> Int {
  var follower = First {}
  @parts().walk(@entry(0), Path(dates), edit follower)
  follower.sum
}

simd fn Bands.some_leads(self, dates: Edges, leads: Edges, lower: Int) -> Int {
  require leads.levels <= 2 * band_levels, 0 <= lower <= band_levels

  (parts, path) = (@parts(), Path(dates))
  (start, end, size) = (u32(leads.start), u32(leads.end), u32(1) << leads.levels)
  first = if start == 0 { end } else { start }
  cuts = Cuts {
    span: leads,
    first,
    second: if end == size { first } else { end },
    lower_levels: lower,
  }

  is_split = (cuts.first ^ cuts.second) << 2 >= size

  // An edge only cuts a lower band if it's inside it.
  var cut = u64(1), totals = [0; lanes]
  for edge in [cuts.first, cuts.second] {
    cut |= u64(edge & ((u32(1) << lower) - 1) != 0) << (1 + Int(edge >> lower))
  }

  cut &= @present
  var plan = 0
  while cut != 0 {
    decreases (cut, 3 - plan)

    band = masks.first_set_bit(cut)
    (bits, weights) = plans[plan].nodes(cuts, band)
    var follower = Several { bits: [0; 2 * lanes] }
    for k in 0..2 * lanes { follower.bits[k] = bits[k / 2] }
    parts.walk(@entry(band), path, edit follower)
    for k in 0..lanes { totals[k] +%= follower.sums[k] *% Int(weights[k]) }

    if ((plan == 0) & is_split) | ((plan == 2) & (lower == band_levels)) {
      plan += 1
    } else {
      (plan, cut) = (2, masks.clear_first_set_bit(cut))
    }
  }

  var half = [0; 4]
  for k in 0..4 { half[k] = totals[k] +% totals[k + 4] }
  (half[0] +% half[2]) +% (half[1] +% half[3])
}
