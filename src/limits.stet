// Limits on what the dropped terms can add to a rectangle.
//
// A *corner's error* is how far the estimate is off for all that comes before a date and a lead
// time. Any rectangle is two of those totals minus two others, so it's off by no more than its four
// corners together. Every corner's error is measured while building, and the largest in each zone
// is kept. Dropped terms mostly cancel, so that's much tighter than adding up their sizes.
//
// The zones are equal stripes of dates, by lead times that double, since most bookings come late.
// Each far edge of the table is a zone of its own, number 0, as errors are smaller there.

import cursor { Cursor }
import ./axis { Axis, Span }
import ./haar { Shape }
import ./narrow_sweep { Narrow }
import ./sweep { Source, Sweep, lead_zone }
import ./wide_sweep { Wide }

type Shift = Int where 0 <= it <= 56

// A zone's limit is its code times 2^shift.
pub type Limits { stripes: u32, shift: Shift, codes: List<u8> }

fn date_zone(dates: Axis, stripes: u32, edge: Int) -> Int {
  require 1 <= edge <= dates.size

  if edge == dates.size { 0 } else { 1 + (edge - 1) * stripes / (dates.size - 1) }
}

fn lead_zones(shape: Shape) -> Int { shape.leads.levels + 1 }

// The `byte_size` of limits that have this many stripes.
pub fn size_with(shape: Shape, stripes: u32) -> Int { (Int(stripes) + 1) * lead_zones(shape) }

// The most stripes that are of use, in `spare` bytes more than one stripe needs.
pub fn stripes_within(shape: Shape, spare: Int) -> u32 {
  u32(min(1 + spare / lead_zones(shape), max(shape.dates.size - 1, 1)))
}

pub fn Limits.byte_size(self) -> Int { @codes.size }

pub fn Limits.write(self, edit out: List<u8>) {
  out.put_le32(@stripes)
  out.push(u8(@shift))
  out.extend(@codes)
}

pub fn Limits.read(edit input: Cursor, shape: Shape) -> Limits? fails cursor.Error {
  stripes = input.le32()
  shift = try Shift.of(input.u8())
  if stripes == 0 or stripes > max(shape.dates.size, 1) { return none }
  Limits { stripes, shift, codes: input.bytes(size_with(shape, stripes)) }
}

// The most that a rectangle's estimate can be off by.
pub inline fn Limits.margin(self, shape: Shape, dates: Span, leads: Span) -> i128 {
  // A corner at the start of either axis has no error. It's looked up anyway, to save a branch.
  first_row = date_zone(shape.dates, @stripes, max(dates.start, 1)) * lead_zones(shape)
  last_row = date_zone(shape.dates, @stripes, dates.end) * lead_zones(shape)
  (first, last) = (lead_zone(shape.leads, max(leads.start, 1)), lead_zone(shape.leads, leads.end))
  (has_top, has_left) = (Int(dates.start > 0), Int(leads.start > 0))
  top = has_left * @codes[first_row + first] + @codes[first_row + last]
  bottom = has_left * @codes[last_row + first] + @codes[last_row + last]
  i128(has_top * top + bottom) << @shift
}

// Whether no corner's error can be too large for an Int, with the shape's binary places.
fn errors_fit(source: Source, bookings: Int) -> Bool {
  proved require source.is_valid(), bookings == source.bookings()
  claim if result { narrow_sweep.can_take(source) }

  fit = bookings < (1 << 62) >> source.shape.fraction_bits()
    and source.terms.fits_in_ints(source.shape)
  prove every date in 0..=source.rows.size {
    every lead in 0..=source.shape.leads.size {
      not fit or source.error(date, lead).abs() <= Int.max_value()
    }
  } by {
    if fit { sweep.error_fits(source, date, lead) }
  }

  fit
}

// Compares a table that has so many bookings with the one that its kept terms give.
pub fn Limits.measure(source: Source, bookings: Int, stripes: u32) -> Limits {
  proved require source.is_empty() or source.is_valid(), bookings == source.bookings()
  claim result.byte_size() == size_with(source.shape, stripes)

  worst = if source.is_empty() {
    List.filled(size_with(source.shape, stripes), 0)
  } else if errors_fit(source, bookings) {
    worst_errors(Narrow(source), source, stripes)
  } else {
    worst_errors(Wide(source), source, stripes)
  }

  shift: Shift = ((worst.max() else panic("there's always a zone")) / 255).bit_width()
  Limits { stripes, shift, codes: worst.map(error => u8(error.ceil_div(1 << shift))) }
}

// The largest error in each zone, rounded up to a whole booking.
fn worst_errors<S: Sweep>(take errors: S, source: Source, stripes: u32) -> List<Int> {
  proved require source.is_valid(), errors.is_after(source, 0)
  claim result.size == size_with(source.shape, stripes)

  (dates, zones) = (source.shape.dates, lead_zones(source.shape))
  var worst = List.filled(size_with(source.shape, stripes), 0)
  var stripe = date_zone(dates, stripes, 1)
  for date in 0..dates.size {
    invariant errors.is_after(source, date)

    errors.add_date(source, date)
    next = if date + 1 < dates.size { date_zone(dates, stripes, date + 2) } else { -1 }
    if next == stripe { continue }
    errors.take_largest(
      source,
      proof_only(date + 1),
      edit worst[stripe * zones..(stripe + 1) * zones],
    )
    stripe = next
  }

  worst
}
