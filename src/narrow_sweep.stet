// A sweep that takes a vector of cells at a time. Its sums may wrap on the way, which needs no
// guards, so it's for tables whose errors themselves fit in an Int.

part proofs/narrow_sweep

import ./axis { Axis }
import ./changes { Change, Changes, added_by, cell_of }
import ./haar { Shape }
import ./sweep { Source, Sweep, zone_of }

const lanes = 8
type Row = [Int; lanes]

// The last chunk isn't full, and has the far edge.
pub type Narrow {
  changes: Changes<Int>,
  chunks: List<Chunk>,
  errors: List<Row>,  // For the corner before each cell of a chunk.

  // The largest errors so far, for the full chunks by their number's bit width, and for the last.
  largest: List<Row>,
}

// A cell's estimate is its own part, and the steps of its chunk and all those before.
data Chunk { parts: Row = [0; lanes], step: Int = 0 }

pub spec fn can_take(source: Source) -> Bool {
  every date in 0..=source.rows.size {
    every lead in 0..=source.shape.leads.size { source.error(date, lead).abs() <= Int.max_value() }
  }
}

pub fn Narrow.new(source: Source) -> Narrow {
  proved require source.is_valid(), can_take(source)
  claim result.is_after(source, 0)

  full_chunks = source.shape.leads.size / lanes
  chunks = List.filled(full_chunks + 1, Chunk {})
  prove every at in 0..=chunks.size { steps_before(chunks, at) == 0 }

  Narrow {
    changes: Changes<Int>.new(source.shape, source.terms),
    chunks,
    errors: List.filled(full_chunks + 1, [0; lanes]),
    largest: List.filled(full_chunks.bit_width() + 2, [0; lanes]),
  }
}

pub Narrow is Sweep<Int> {
  spec fn is_after(self, source: Source, dates: Int) -> Bool {
    size = source.shape.leads.size
    @changes.shape == source.shape
      and @changes.terms == source.terms
      and @changes.is_at(dates)
      and can_take(source)
      and has_made(@chunks, @changes)
      and @errors.size == size / lanes + 1
      and @largest.size == (size / lanes).bit_width() + 2
      and every edge in 0..=size {
        lane_at(@errors, edge / lanes, edge) == source.error(dates, edge)
      }
  }

  spec fn largest_at(self, source: Source, edge: Int) -> Int {
    lane_at(@largest, group_of(source.shape.leads.size / lanes, edge / lanes), edge)
  }

  simd fn add_date(edit self, source: Source, date: Int) {
    make_changes(edit @chunks, edit @changes, date)
    spec (old_errors, old_largest) = (@errors, @largest)
    add_row(@chunks, source.rows[date], source.shape, edit @errors, edit @largest)
    prove every edge in 0..=source.shape.leads.size {
      lane_at(@errors, edge / lanes, edge) == source.error(date + 1, edge)
        and @largest_at(source, edge) >= max(
          source.error(date + 1, edge).abs(),
          lane_at(old_largest, group_of(source.shape.leads.size / lanes, edge / lanes), edge),
        )
    } by {
      finds_error(@chunks, source, date, edge)
      prove is_added(
        @chunks,
        source.rows[date],
        source.shape.one(),
        edge / lanes,
        old_errors[edge / lanes],
        @errors[edge / lanes],
        @largest[group_of(source.shape.leads.size / lanes, edge / lanes)],
      )
    }
  }

  inline fn add_errors(
    self,
    _source: ProofOnly<Source>,
    _dates: ProofOnly<Int>,
    sign: Int,
    edit sums: [Int],
  ) {
    full_chunks = sums.size / lanes
    for at, errors in @errors[..full_chunks] {
      invariant every edge, sum in sums {
        sum
          == (old sums)[edge]
            + if edge < at * lanes { sign * lane_at(@errors, edge / lanes, edge) } else { 0 }
      }

      add_lanes(errors, sign, edit sums[at * lanes..(at + 1) * lanes])
    }

    for edge in full_chunks * lanes..sums.size {
      invariant every k, sum in sums {
        sum == (old sums)[k] + if k < edge { sign * lane_at(@errors, k / lanes, k) } else { 0 }
      }

      sums[edge] += sign * @errors[full_chunks][edge % lanes]
    }
  }

  inline fn take_largest(edit self, source: Source, _dates: ProofOnly<Int>, edit limits: [Int]) {
    full_chunks = source.shape.leads.size / lanes
    for group, largest in @largest {
      invariant every at, limit in limits { limit >= (old limits)[at] }
      invariant every edge in 1..=source.shape.leads.size {
        group_of(full_chunks, edge / lanes) >= group
          or limits[zone_of(source.shape.leads, edge)] * source.shape.one()
            >= @largest_at(source, edge)
      }

      take_group(largest, group, source.shape, edit limits)
    }

    @largest.fill([0; lanes])
  }
}

inline fn add_lanes(errors: Row, sign: Int, edit sums: [Int]) {
  require sums.size == lanes
  claim every k, sum in sums {
    sum == (old sums)[k] + if sign > 0 { errors[k] } else { -errors[k] }
  }

  var added = [0; lanes]
  for k in 0..lanes {
    added[k] = if sign > 0 { sums[k] + errors[k] } else { sums[k] - errors[k] }
  }

  for k in 0..lanes { sums[k] = added[k] }
}

inline fn take_group(largest: Row, group: Int, shape: Shape, edit limits: [Int]) {
  spec leads = shape.leads
  spec full = shape.leads.size / lanes
  proved require 0 <= group <= full.bit_width() + 1, limits.size == leads.levels + 1
  claim every at, limit in limits { limit >= (old limits)[at] }
  claim every edge in 1..=leads.size {
    group_of(full, edge / lanes) != group
      or limits[zone_of(leads, edge)] * shape.one() >= largest[edge % lanes]
  }

  (size, full_chunks) = (shape.leads.size, shape.leads.size / lanes)
  is_last = group == full_chunks.bit_width() + 1
  first = if is_last { full_chunks } else { (1 << group) / 2 }
  if is_last or (group == 0 and full_chunks > 0) {
    start = max(first * lanes, 1)
    for edge in start..min((first + 1) * lanes, size + 1) {
      invariant every k in start..edge {
        limits[zone_of(leads, k)] * shape.one() >= largest[k % lanes]
      }

      sweep.raise(edit limits, shape, sweep.lead_zone(shape.leads, edge), largest[edge % lanes])
    }
  } else if first < full_chunks {
    var most = 0
    for error in largest { most = max(most, error) }
    prove every k in 0..lanes { most >= largest[k] }
    prove every edge in 1..=size {
      group_of(full, edge / lanes) != group or zone_of(leads, edge) == zone_of(leads, first * lanes)
    } by {
      shares_zone(leads, edge, group)
    }

    sweep.raise(edit limits, shape, sweep.lead_zone(shape.leads, first * lanes), most)
  }
}

inline fn make_changes(edit chunks: [Chunk], edit all: Changes<Int>, date: Int) {
  proved require has_made(chunks, all), all.is_at(date), 0 <= date < all.shape.dates.size
  claim all.shape == old all.shape and all.terms == old all.terms
  claim has_made(chunks, all) and all.is_at(date + 1)
  claim every lead in 0..all.shape.leads.size {
    is_like(estimate_at(chunks, lead), cell_of(all.terms, all.shape, date, lead))
  }

  while all.next_on(date) is some(change) {
    decreases all.left()

    make_change(edit chunks, change, all.shape.leads)
  }
}

inline fn make_change(edit chunks: [Chunk], change: Change<Int>, leads: Axis) {
  proved require chunks.size == leads.size / lanes + 1
  claim every lead in 0..leads.size {
    is_like(estimate_at(chunks, lead), estimate_at(old chunks, lead) + change.cell(leads, lead))
  }

  jumps = change.jumps(leads)
  for count, jump in jumps {
    invariant every lead in 0..leads.size {
      is_like(
        estimate_at(chunks, lead),
        estimate_at(old chunks, lead) + added_by(jumps, count, lead),
      )
    }

    if jump.lead < leads.size { add_step(edit chunks, jump.lead, jump.step) }
  }
}

// Adds `step` to the estimate of each cell from `from` on.
inline fn add_step(edit chunks: [Chunk], from: Size, step: Int) {
  proved require from < lanes * chunks.size
  claim every lead in 0..lanes * chunks.size {
    is_like(
      estimate_at(chunks, lead),
      estimate_at(old chunks, lead) + if from <= lead { step } else { 0 },
    )
  } by {
    prove is_like(
      chunks[lead / lanes].parts[lead % lanes],
      (old chunks)[lead / lanes].parts[lead % lanes]
        + if from % lanes != 0 and lead / lanes == from / lanes and from <= lead {
          step
        } else {
          0
        },
    )
  }

  if from % lanes == 0 {
    chunks[from / lanes].step +%= step
    return
  }

  edit chunk = chunks[from / lanes]
  for k in 0..lanes {
    chunk.parts[k] +%= if k >= from % lanes { step } else { 0 }
  }

  if edit chunks.get(from / lanes + 1) is some(next) { next.step +%= step }
}

// How far along a date's row the sweep has got.
data Progress {
  estimate: Int = 0,         // The steps of the chunks so far.
  before: Row = [0; lanes],  // In every lane, the error of the cells so far.
}

// Adds a date's errors.
inline fn add_row(
  chunks: [Chunk],
  counts: [u32],
  shape: Shape,
  edit errors: [Row],
  edit largest: [Row],
) {
  spec full = counts.size / lanes
  spec one = shape.one()
  proved require counts.size <= axis.max_cells,
    chunks.size == errors.size == full + 1,
    largest.size == full.bit_width() + 2
  claim every at in 0..=full {
    is_added(chunks, counts, one, at, (old errors)[at], errors[at], largest[group_of(full, at)])
  }

  claim every group, row in largest { is_above(row, (old largest)[group]) }

  (full_chunks, last) = (counts.size / lanes, largest.size - 1)
  var progress = Progress {}, start = 0
  for group in 0..last {
    invariant start == min((1 << group) / 2, full) and progress.is_at(chunks, counts, one, start)
    invariant every at in 0..start {
      group_of(full, at) < group
        and is_added(
          chunks,
          counts,
          one,
          at,
          (old errors)[at],
          errors[at],
          largest[group_of(full, at)],
        )
    }

    invariant every at in start..=full { errors[at] == (old errors)[at] }

    spec before = errors
    end = min(1 << group, full_chunks)
    var most = copy largest[group]
    for at in start..end {
      invariant progress.is_at(chunks, counts, one, at) and is_above(most, largest[group])
      invariant every k in start..at {
        is_added(chunks, counts, one, k, before[k], errors[k], most)
      }

      cells = counts[at * lanes..][..lanes]
      progress.add(chunks, at, cells, proof_only(counts), shape, edit errors[at], edit most)
    }

    largest[group] = most
    start = end
  }

  var cells = [u32(0); lanes]
  for k, count in counts[full_chunks * lanes..] { cells[k] = count }

  progress.add(
    chunks,
    full_chunks,
    cells,
    proof_only(counts),
    shape,
    edit errors[full_chunks],
    edit largest[last],
  )
}

// Adds the errors of one chunk, whose counts are `cells`.
inline fn Progress.add(
  edit self,
  chunks: [Chunk],
  at: Int,
  cells: [u32],
  counts: ProofOnly<[u32]>,
  shape: Shape,
  edit errors: Row,
  edit largest: Row,
) {
  spec one = shape.one()
  spec first = at * lanes
  require cells.size == lanes
  proved require 0 <= at < chunks.size, @is_at(chunks, counts, one, at)
  proved require every k in 0..lanes { cells[k] == (counts.get(first + k) else 0) }
  claim @is_at(chunks, counts, one, at + 1) and is_above(largest, old largest)
  claim is_added(chunks, counts, one, at, old errors, errors, largest)

  spec was = self
  (chunk, places) = (chunks[at], shape.fraction_bits())
  @estimate +%= chunk.step
  var own = [0; lanes], sums = [0; lanes]
  for k in 0..lanes {
    own[k] = (Int(cells[k]) <<% places) -% chunk.parts[k] -% @estimate
  }

  spec totals = totals_from(chunks, counts, one, first)
  prove spans(own, totals, 1) by { has_cell_errors(own, chunks, counts, places, at, @estimate) }
  in_twos = add_earlier<1>(own, proof_only(totals))
  in_fours = add_earlier<2>(in_twos, proof_only(totals))
  through = add_earlier<4>(in_fours, proof_only(totals))
  for k in 0..lanes { sums[k] = errors[k] +% @before[k] +% (through[k] -% own[k]) }
  for k in 0..lanes { errors[k] = sums[k] }
  for k in 0..lanes { @before[k] +%= through[lanes - 1] }
  for k in 0..lanes { largest[k] = max(largest[k], max(sums[k], 0 -% sums[k])) }
  prove every k in 0..lanes { is_like(errors[k], (old errors)[k] + totals.values[k]) } by {
    adds_lane(
      (old errors)[k],
      was.before[k],
      through[k],
      own[k],
      totals.values[0],
      totals.values[k],
      totals.values[k + 1],
    )
  }
}

inline fn add_earlier<distance>(row: Row, totals: ProofOnly<Totals>) -> Row {
  proved require spans(row, totals, distance)
  claim spans(result, totals, 2 * distance)

  var sums = [0; lanes]
  for k in 0..lanes {
    sums[k] = row[k] +% if k >= distance { row[(k + lanes - distance) % lanes] } else { 0 }
  }

  sums
}
