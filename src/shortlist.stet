// Finds the terms that might be worth their bytes, in one pass over the table.
//
// A term only matters to a rectangle whose edges cut its block, and a larger block is cut more
// often. So the squared error from dropping it, over all rectangles, goes with its square times its
// block's area. Its own worth is the root of that, and its *worth* is the greatest of its own and
// those below it in the tree. Otherwise a term that's near zero would hide whatever is under it,
// such as a weekly rhythm. Worths only choose terms, and never reach a bound.
//
// Each date node's row of terms is weighed as it's made, and a term is only listed if it reaches a
// *floor*, which rises as the list outgrows the budget. It can't rise between terms that nearly
// tie, so if any of those is needed, they're all listed.

import masks
import ./axis { Axis }
import ./haar { Count, Shape, lanes }
import ./tree

// Node 0 is part of every answer, and all of it when a question covers the whole axis, as many do.
const sum_bonus: F32 = 4.0

// The bits of a worth as an F32, which are in the same order as the numbers. It's 0 if a term and
// all below it are zero.
pub type Worth = u32

// A child that wasn't listed has the place 0, where no real term is.
pub data Link { worth: Worth = 0, place: u32 = 0 }

pub data Listed { value: Int = 0, children: [Link; 2] = [Link {}; 2] }

// The terms from `spine_start` on are in pairs: a term of date node 1, and then its term of the
// spine. The last is the root. Those that reach `floor` are all here, and either take more than the
// budget, or are all that aren't zero.
pub data Shortlist { terms: List<Listed>, spine_start: Int, floor: Worth }

// `rows` has the counts of each date, which add up to `total`.
pub fn Shortlist.new(shape: Shape, rows: [[u32]], total: Int, budget: Int) -> Shortlist {
  require total == 0 or rows.size == shape.dates.size

  if total == 0 {
    // There's only the root's pair. A scan would pay for both sides, even of a table with no cells.
    Shortlist { terms: List.filled(3, Listed {}), spine_start: 1, floor: Tally {}.floor() }
  } else if total < haar.f32_limit {
    scan_until_done<F32>(shape, rows, budget)
  } else {
    scan_until_done<Int>(shape, rows, budget)
  }
}

fn scan_until_done<N: Count + Number>(shape: Shape, rows: [[u32]], budget: Int) -> Shortlist {
  (list, is_enough) = scan<N>(shape, rows, budget, :hopeful)
  if is_enough { list } else { scan<N>(shape, rows, budget, :safe).0 }
}

// A safe scan only raises the floor when the terms above it outgrow the whole budget. A hopeful one
// expects the later dates to add their share, so it lists far fewer, but may end up with too few.
type Outlook = hopeful | safe

// How many bytes of terms should reach the floor, once so many of the dates have been scanned.
//
// A hopeful goal is those dates' share of the budget, and an eighth of the budget more, in case the
// early dates have more than their share of the best terms. More than that would list more terms
// for nothing, and less would more often need a second scan.
fn Outlook.goal(self, budget: Int, done: Int, dates: Int) -> Int {
  // From seven eighths of the dates on, that's the whole budget.
  if self is :safe or 8 * done >= 7 * dates { return max(budget, 0) }

  // It's counted in 64ths, and divided first, since a budget may be the greatest Int.
  max(budget, 0) / 64 * (8 + 64 * done / dates)
}

// Worths are tallied in steps of an eighth of a doubling, from 1 up to 2^96.
const step_bits = 20
const least_step = Int(F32(1).bits()) >> step_bits
const step_count = 96 * 8

// The bits that the listed terms would take, by their worth.
type Tally {
  bits_by_step: [Int; step_count] = [0; step_count],
  floor_step: Int = 0,
  bits: Int = 0,  // Of the terms that reach the floor.
}

fn Tally.floor(self) -> Worth { u32((least_step + @floor_step) << step_bits) }

inline fn Tally.add(edit self, worth: Worth, value: Int) {
  bits = tree.least_bits(value)
  @bits_by_step[(Int(worth) >> step_bits) - least_step] += bits
  @bits += bits
}

// Raises the floor for as long as the terms that still reach it take more than `goal` bytes.
inline fn Tally.raise_floor(edit self, goal: Int) {
  while (@bits - @bits_by_step[@floor_step]) >> 3 > goal {
    @bits -= @bits_by_step[@floor_step]
    @floor_step += 1
  }
}

// What's known of a block of dates, for each lead node: its sum, and the worth and the place of the
// term that splits it. A place is left over from another block if its worth is below the floor.
type Block<N> { sums: List<N>, worths: List<Worth>, places: List<u32> }

fn Block.new<N: Number>(size: Int) -> Block<N> {
  Block {
    sums: List<N>.filled(size, 0),
    worths: List.filled(size, u32(0)),
    places: List.filled(size, u32(0)),
  }
}

inline fn Block.link<N: Number>(self, node: Int, floor: Worth) -> Link {
  Link { worth: @worths[node], place: @places[node] * u32(@worths[node] >= floor) }
}

fn scale(along: Axis, node: Int) -> F32 {
  F32(1 << along.height(node)).sqrt() * if node == 0 { sum_bonus } else { 1.0 }
}

// What `join` needs in order to weigh a row of terms, and what it finds.
type Weigher<N> {
  runs: List<u32>,             // The first node of each vector that isn't all in the padding.
  scales: List<[F32; lanes]>,  // For a vector, by the bit width of its first node.
  values: List<N>,
  worths: List<Worth>,
  reaching: List<u8>,  // A bit for each term that reaches the floor.
}

fn Weigher.new<N: Number>(leads: Axis) -> Weigher<N> {
  var runs = List<u32>(), scales = List.filled(leads.levels + 1, [F32(0); lanes])
  for node in 0..min(lanes, leads.padded()) { scales[0][node] = scale(leads, node) }
  for level in 1..=leads.levels { scales[level].fill(scale(leads, 1 << (level - 1))) }
  for start in 0..leads.padded() by lanes {
    if start == 0 or leads.block_start(start) < leads.size { runs.push(u32(start)) }
  }

  size = haar.row_size(leads)
  Weigher {
    runs,
    scales,
    values: List<N>.filled(size, 0),
    worths: List.filled(size, u32(0)),
    reaching: List.filled(size.round_up(64) / 8, u8(0)),
  }
}

// Also returns whether the list is long enough.
fn scan<N: Count + Number>(
  shape: Shape,
  rows: [[u32]],
  budget: Int,
  outlook: Outlook,
) -> (Shortlist, Bool) {
  size = haar.row_size(shape.leads)
  var terms: List<Listed> = [Listed {}], tally = Tally {}, weigher = Weigher<N>.new(shape.leads)

  // A first half waits here, by its height, until the second half has been worked out in `latest`.
  var waiting = List.filled_by(shape.dates.levels, _ => Block<N>.new(size))
  var latest = Block<N>.new(size)
  for date in 0..max(rows.size, 1) {
    // A table may not be in the cache, so this asks for a row while two others are worked on. A
    // cache line has 16 counts. After 1,024, or one page, the processor can read ahead by itself.
    if rows.get(date + 2) is some(later) {
      for lead in 0..min(later.size, 1024) by 16 { later.prefetch(lead) }
    }

    if date < rows.size {
      // The weigher's values are spare just now, and are zero in the padding as any terms are.
      haar.transform_row(shape.leads, rows[date], edit weigher.values, edit latest.sums)
    }

    for height in 0..shape.dates.levels {
      if (date >> height) % 2 == 0 {
        swap(edit waiting[height], edit latest)
        if date < rows.size - 1 { break }

        // The second half is all padding.
        latest.sums.fill(0)
        latest.worths.fill(0)
      }

      if height == shape.dates.levels - 1 { break }
      weigher.join(waiting[height], edit latest, height, tally.floor())
      weigher.list(waiting[height], edit latest, height, edit tally, edit terms)
    }

    // A floor that's a little late only lists a few more terms, so its cost is shared among 8
    // dates. But a row of over 1,024 terms could list many, and next to its own work that cost is
    // nothing.
    if date % 8 == 7 or size > 1024 { tally.raise_floor(outlook.goal(budget, date + 1, rows.size)) }
  }

  list = finish(shape, waiting[shape.dates.levels - 1], latest, terms, edit tally, budget)
  (list, tally.floor_step == 0 or tally.bits / 8 > budget)
}

// Adds the first half's sums to the second's, and weighs their differences. Halves of height 0 are
// single dates, which have no terms of their own.
simd fn Weigher.join<N: Number>(
  edit self,
  first: Block<N>,
  edit second: Block<N>,
  height: Int,
  floor: Worth,
) {
  date_scale = F32(2 << height).sqrt()
  size = @values.size
  (lefts, left_worths, right_worths) =
    (first.sums[..size], first.worths[..size], second.worths[..size])
  edit rights = second.sums[..size]
  edit all_values = @values[..size]
  edit all_worths = @worths[..size]
  for run in @runs {
    start = Int(run)
    if start + lanes > size { panic("a run is inside its row") }
    scales = @scales[start.bit_width()]
    var values: [N; lanes] = [0; lanes], sums: [N; lanes] = [0; lanes], worths = [u32(0); lanes]
    for k in 0..lanes { values[k] = lefts[start + k] - rights[start + k] }
    for k in 0..lanes { sums[k] = lefts[start + k] + rights[start + k] }
    for k in 0..lanes {
      worths[k] = (F32(values[k]).abs() * date_scale * scales[k]).bits()
    }

    if height > 0 {
      for k in 0..lanes {
        worths[k] = max(worths[k], max(left_worths[start + k], right_worths[start + k]))
      }
    }

    for k in 0..lanes { rights[start + k] = sums[k] }
    for k in 0..lanes { all_values[start + k] = values[k] }
    for k in 0..lanes { all_worths[start + k] = worths[k] }
    @reaching.store_le16(start / 8, masks.bitmask_x16(k => worths[k] >= floor))
  }
}

// Lists the terms that `join` found to reach the floor. `second` then stands for both halves.
simd fn Weigher.list<N: Count + Number>(
  edit self,
  first: Block<N>,
  edit second: Block<N>,
  height: Int,
  edit tally: Tally,
  edit terms: List<Listed>,
) {
  floor = tally.floor()
  for start in 0..@reaching.size by 8 {
    var reaching = @reaching.load_le64(start)
    while reaching != 0 {
      node = 8 * start + masks.first_set_bit(reaching)
      reaching = masks.clear_first_set_bit(reaching)
      var term = Listed { value: @values[node].whole() }
      if height > 0 {
        term.children = [first.link(node, floor), second.link(node, floor)]
      }

      second.places[node] = u32(terms.size)
      tally.add(@worths[node], term.value)
      terms.push(term)
    }
  }

  swap(edit @worths, edit second.worths)
}

// Lists the spine and date node 1, from the two halves of all the dates. As each lead node is done,
// its worth and place in `second` become those of its term of the spine.
fn finish<N: Count + Number>(
  shape: Shape,
  first: Block<N>,
  take second: Block<N>,
  take terms: List<Listed>,
  edit tally: Tally,
  budget: Int,
) -> Shortlist {
  (width, spine_start) = (shape.leads.padded(), terms.size)
  (sum_scale, split_scale) = (scale(shape.dates, 0), scale(shape.dates, 1))
  for level in reverse 0..shape.leads.levels + 1 {
    start = (1 << level) / 2
    lead_scale = scale(shape.leads, start)
    for node in reverse start..1 << level {
      sum = first.sums[node] + second.sums[node]
      difference = first.sums[node] - second.sums[node]
      own = max(F32(sum).abs() * sum_scale, F32(difference).abs() * split_scale)
      var worth = max((own * lead_scale).bits(), max(first.worths[node], second.worths[node]))
      if 2 * node < width {
        worth = max(worth, max(second.worths[2 * node], second.worths[2 * node + 1]))
      }

      floor = tally.floor()
      if worth >= floor or node == 0 {
        by_date = [first.link(node, floor), second.link(node, floor)]
        var by_lead = [Link {}; 2]
        if 0 < 2 * node < width { by_lead[0] = second.link(2 * node, floor) }
        if 2 * node < width { by_lead[1] = second.link(2 * node + 1, floor) }
        terms.push(Listed { value: difference.whole(), children: by_date })
        second.places[node] = u32(terms.size)
        terms.push(Listed { value: sum.whole(), children: by_lead })
      }

      second.worths[node] = worth
      if worth >= floor {
        tally.add(worth, sum.whole())
        tally.add(worth, difference.whole())
        tally.raise_floor(max(budget, 0))
      }
    }
  }

  Shortlist { terms, spine_start, floor: tally.floor() }
}
