// Limits on what the dropped terms can add to a rectangle.
//
// A *corner's error* is how far the estimate is off for all that comes before a date and a lead
// time. Any rectangle is two of those totals minus two others, so it's off by no more than its four
// corners together. Every corner's error is measured while building, and the largest in each zone
// is kept. Dropped terms mostly cancel, so that's much tighter than adding up their sizes.
//
// The zones are equal stripes of dates, by lead times that double, since most bookings come late.
// Each far edge of the table is a zone of its own, number 0, as errors are smaller there.

import cursor { Cursor }
import ./axis { Axis, Span }
import ./haar { Shape }
import ./kept { Kept }
import ./sweep { Narrow, Sweep, Wide }

type Shift = Int where 0 <= it <= 56

// A zone's limit is its code times 2^shift.
pub type Limits { stripes: u32, shift: Shift, codes: List<u8> }

fn date_zone(dates: Axis, stripes: u32, edge: Int) -> Int {
  require 1 <= edge <= dates.size

  if edge == dates.size { 0 } else { 1 + (edge - 1) * stripes / (dates.size - 1) }
}

fn lead_zone(leads: Axis, edge: Int) -> Int {
  require 1 <= edge <= leads.size

  edge.bit_width() * Int(edge < leads.size)
}

fn lead_zones(shape: Shape) -> Int { shape.leads.levels + 1 }

// The `byte_size` of limits that have this many stripes.
pub fn size_with(shape: Shape, stripes: u32) -> Int { (Int(stripes) + 1) * lead_zones(shape) }

// The most stripes that are of use, in `spare` bytes more than one stripe needs.
pub fn stripes_within(shape: Shape, spare: Int) -> u32 {
  u32(min(1 + spare / lead_zones(shape), max(shape.dates.size - 1, 1)))
}

pub fn Limits.byte_size(self) -> Int { @codes.size }

pub fn Limits.write(self, edit out: List<u8>) {
  out.put_le32(@stripes)
  out.push(u8(@shift))
  out.extend(@codes)
}

pub fn Limits.read(edit input: Cursor, shape: Shape) -> Limits? fails cursor.Error {
  stripes = input.le32()
  shift = try Shift.of(input.u8())
  if stripes == 0 or stripes > max(shape.dates.size, 1) { return none }
  Limits { stripes, shift, codes: input.bytes(size_with(shape, stripes)) }
}

// The most that a rectangle's estimate can be off by.
pub inline fn Limits.margin(self, shape: Shape, dates: Span, leads: Span) -> i128 {
  // A corner at the start of either axis has no error. It's looked up anyway, to save a branch.
  first_row = date_zone(shape.dates, @stripes, max(dates.start, 1)) * lead_zones(shape)
  last_row = date_zone(shape.dates, @stripes, dates.end) * lead_zones(shape)
  (first, last) = (lead_zone(shape.leads, max(leads.start, 1)), lead_zone(shape.leads, leads.end))
  (has_top, has_left) = (Int(dates.start > 0), Int(leads.start > 0))
  top = has_left * @codes[first_row + first] + @codes[first_row + last]
  bottom = has_left * @codes[last_row + first] + @codes[last_row + last]
  i128(has_top * top + bottom) << @shift
}

// Whether no corner's error can be too large for an Int, with the shape's binary places.
fn errors_fit(shape: Shape, bookings: Int, terms: Kept) -> Bool {
  bookings < (1 << 62) >> shape.fraction_bits() and terms.fits_in_ints(shape)
}

// Compares the table that has these rows and bookings with the one that the kept terms give.
pub fn Limits.measure(
  shape: Shape,
  rows: [[u32]],
  bookings: Int,
  terms: Kept,
  stripes: u32,
) -> Limits {
  proved require terms.is_ordered()
  claim result.byte_size() == size_with(shape, stripes)

  worst = if errors_fit(shape, bookings, terms) {
    worst_errors<Narrow>(shape, rows, terms, stripes)
  } else {
    worst_errors<Wide>(shape, rows, terms, stripes)
  }

  shift: Shift = ((worst.max() else panic("there's always a zone")) / 255).bit_width()
  Limits { stripes, shift, codes: worst.map(error => u8(error.ceil_div(1 << shift))) }
}

// The largest error in each zone, rounded up to a whole booking.
fn worst_errors<S: Sweep>(shape: Shape, rows: [[u32]], terms: Kept, stripes: u32) -> List<Int> {
  proved require terms.is_ordered()
  claim result.size == size_with(shape, stripes)

  var worst = List.filled(size_with(shape, stripes), 0)
  if rows.is_empty() or shape.leads.size == 0 { return worst }

  var errors = S.new(shape, terms), stripe = date_zone(shape.dates, stripes, 1)
  for date, counts in rows {
    errors.add_date(date, counts)
    next = if date + 1 < rows.size { date_zone(shape.dates, stripes, date + 2) } else { -1 }
    if next == stripe { continue }
    errors.take_largest((edge, error) => {
      edit limit = worst[stripe * lead_zones(shape) + lead_zone(shape.leads, edge)]
      limit = max(limit, error)
    })

    stripe = next
  }

  worst
}
