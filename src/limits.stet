// Limits on what the dropped terms can add to a rectangle.
//
// A *corner's error* is how far the estimate is off for all that comes before a date and a lead
// time. Any rectangle is two of those totals minus two others, so it's off by no more than its four
// corners together. Every corner's error is measured while building, and the largest in each zone
// is kept. Dropped terms mostly cancel, so that's much tighter than adding up their sizes.
//
// The zones are equal stripes of dates, by lead times that double, since most bookings come late.
// Each far edge of the table is a zone of its own, number 0, as errors are smaller there.

import cursor { Cursor }
import ./axis { Axis, Span }
import ./haar { Shape, Term }

type Shift = Int where 0 <= it <= 56

// A zone's limit is its code times 2^shift.
pub type Limits { stripes: u32, shift: Shift, codes: List<u8> }

fn date_zone(dates: Axis, stripes: u32, edge: Int) -> Int {
  require 1 <= edge <= dates.size

  if edge == dates.size { 0 } else { 1 + (edge - 1) * stripes / (dates.size - 1) }
}

fn lead_zone(leads: Axis, edge: Int) -> Int {
  require 1 <= edge <= leads.size

  if edge == leads.size { 0 } else { edge.bit_width() }
}

fn lead_zones(shape: Shape) -> Int { shape.leads.levels + 1 }

// The `byte_size` of limits that have this many stripes.
pub fn size_with(shape: Shape, stripes: u32) -> Int { (Int(stripes) + 1) * lead_zones(shape) }

// The most stripes that are of use, in `spare` bytes more than one stripe needs.
pub fn stripes_within(shape: Shape, spare: Int) -> u32 {
  u32(min(1 + spare / lead_zones(shape), max(shape.dates.size - 1, 1)))
}

pub fn Limits.byte_size(self) -> Int { @codes.size }

pub fn Limits.write(self, edit out: List<u8>) {
  out.put_le32(@stripes)
  out.push(u8(@shift))
  out.extend(@codes)
}

pub fn Limits.read(edit input: Cursor, shape: Shape) -> Limits? fails cursor.Error {
  stripes = input.le32()
  shift = try Shift.of(input.u8())
  if stripes == 0 or stripes > max(shape.dates.size, 1) { return none }
  Limits { stripes, shift, codes: input.bytes(size_with(shape, stripes)) }
}

// The most that a rectangle's estimate can be off by.
pub fn Limits.margin(self, shape: Shape, dates: Span, leads: Span) -> i128 {
  var sum = 0
  for date in [dates.start, dates.end] {
    if date == 0 { continue }
    row = date_zone(shape.dates, @stripes, date) * lead_zones(shape)
    for lead in [leads.start, leads.end] {
      if lead > 0 { sum += @codes[row + lead_zone(shape.leads, lead)] }
    }
  }

  i128(sum) << @shift
}

// Compares the table that has these rows with the one that the kept terms give.
pub fn Limits.measure(shape: Shape, rows: [[u32]], kept: [Term], stripes: u32) -> Limits {
  var sweep = Sweep(shape, kept), worst = List.filled(size_with(shape, stripes), 0)
  for date, counts in rows {
    sweep.add_date(date, counts)
    row = date_zone(shape.dates, stripes, date + 1) * lead_zones(shape)
    var edge = 1
    while edge <= counts.size {
      end = if edge == counts.size { edge + 1 } else { min(2 * edge, counts.size) }
      edit limit = worst[row + lead_zone(shape.leads, edge)]
      limit = max(limit, sweep.largest_error(edge, end))
      edge = end
    }
  }

  shift: Shift = ((worst.max() else panic("there's always a zone")) / 255).bit_width()
  Limits { stripes, shift, codes: worst.map(error => u8(error.ceil_div(1 << shift))) }
}

// A place where what a node gives each position changes by `step`.
data Jump { position: Int, step: Int }

// Visits a node's jumps, which have the axis's `levels` binary places.
inline fn each_jump(along: Axis, node: Int, visit: fn(Jump)) {
  height = along.height(node)
  unit = 1 << (along.levels - height)
  start = (node << height) & (along.padded() - 1)
  end = start + (1 << height)
  middle = if node == 0 { end } else { (start + end) / 2 }
  var in_padding = 0
  for (position, step) in [(start, unit), (middle, -2 * unit), (end, unit)] {
    if position < along.size { visit(Jump { position, step }) }
    in_padding += step * (along.padded() - max(position, along.size))
  }

  // A span that reaches the far edge takes in the padding, so that counts as the last position's.
  if in_padding != 0 and along.size > 0 {
    visit(Jump { position: along.size - 1, step: in_padding })
  }
}

data Change { date: Jump, term: Term }

// Works out each corner's error, a date at a time, and never holds more than a row of them.
type Sweep {
  shape: Shape,
  changes: List<Change>,  // Those still to come, the soonest last.
  steps: List<i128>,      // How each cell's estimate differs from the one before it in the row.
  errors: List<i128>,     // For the corner after each cell.
}

fn Sweep.new(shape: Shape, kept: [Term]) -> Sweep {
  var changes = List<Change>()
  for term in kept {
    each_jump(shape.dates, term.date_node, date => changes.push(Change { date, term }))
  }

  changes.sort_by_int(change => -change.date.position)
  Sweep {
    shape,
    changes,
    steps: List.filled(shape.leads.size, i128(0)),
    errors: List.filled(shape.leads.size, i128(0)),
  }
}

fn Sweep.add_date(edit self, date: Int, counts: [u32]) {
  while @changes.last() is some(change) and change.date.position == date {
    each_jump(@shape.leads, change.term.lead_node, lead => {
      @steps[lead.position] += i128(change.term.value) * (change.date.step * lead.step)
    })

    _ = @changes.pop()
  }

  add_errors(counts, 1 << @shape.fraction_bits(), @steps[..counts.size], edit @errors)
}

fn add_errors(counts: [u32], one: Int, steps: [i128], edit errors: [i128]) {
  require steps.size == counts.size, errors.size == counts.size

  var estimate = i128(0), row_error = i128(0)
  for lead, count in counts {
    estimate += steps[lead]
    row_error += i128(count) * one - estimate
    errors[lead] += row_error
  }
}

// The largest error at the lead times' edges from `start` up to `end`, rounded up to a whole
// booking.
fn Sweep.largest_error(self, start: Int, end: Int) -> Int {
  var low = i128(0), high = i128(0)
  for error in @errors[start - 1..end - 1] { (low, high) = (min(low, error), max(high, error)) }
  -Int(min(low, -high) >> @shape.fraction_bits())
}
