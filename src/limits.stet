// Limits on what the dropped terms can add to a rectangle.
//
// A *corner's error* is how far the estimate is off for all that comes before a date and a lead
// time. Any rectangle is two of those totals minus two others, so it's off by no more than its four
// corners together. Every corner's error is measured while building, and the largest in each zone
// is kept. Dropped terms mostly cancel, so that's much tighter than adding up their sizes.
//
// The zones are equal stripes of dates, by lead times that double, since most bookings come late.
// Each far edge of the table is a zone of its own, number 0, as errors are smaller there.

part proofs/limits

import cursor { Cursor }
import ./axis { Axis, Span }
import ./changes { Amount }
import ./diagonal_sweep { DiagonalSweep, errors_of }
import ./haar { Shape }
import ./kept { Kept }
import ./narrow_sweep { Narrow }
import ./sweep { Source, Sweep, error_at, lead_zone, zone_of }
import ./totals { rows_total }
import ./wide_sweep { Wide }

// With fewer lead times than this, one cell at a time is quicker.
const least_for_vectors = 3

pub type Shift = Int where 0 <= it <= 56

// A zone's limit is its code times 2^shift.
pub type Limits { stripes: u32, shift: Shift, codes: List<u8> }

// The stripe of an edge of the dates.
spec fn stripe_of(dates: Axis, stripes: u32, edge: Int) -> Int {
  claim 0 <= result <= max(stripes, 1)

  if 1 <= edge < dates.size { 1 + (edge - 1) * stripes / (dates.size - 1) } else { 0 }
}

spec fn zone_at(shape: Shape, stripes: u32, date: Int, lead: Int) -> Int {
  stripe_of(shape.dates, stripes, date) * (shape.leads.levels + 1) + zone_of(shape.leads, lead)
}

// The most that a corner's error can be, in bookings.
spec fn Limits.at(self, shape: Shape, date: Int, lead: Int) -> Int {
  if date == 0 or lead == 0 { return 0 }
  (@codes.get(zone_at(shape, @stripes, date, lead)) else 0) << @shift
}

pub spec fn Limits.around(self, shape: Shape, dates: Span, leads: Span) -> Int {
  @at(shape, dates.start, leads.start)
    + @at(shape, dates.start, leads.end)
    + @at(shape, dates.end, leads.start)
    + @at(shape, dates.end, leads.end)
}

// Whether they have a limit for each zone.
pub spec fn Limits.suit(self, shape: Shape) -> Bool {
  @stripes >= 1 and @codes.size == (@stripes + 1) * (shape.leads.levels + 1)
}

// Whether every corner's error is within its limit.
pub spec fn Limits.cover(self, shape: Shape, rows: [[u32]], terms: Kept) -> Bool {
  every date in 1..=shape.dates.size {
    every lead in 1..=shape.leads.size {
      error_at(shape, rows, terms, date, lead).abs() <= @at(shape, date, lead) * shape.one()
    }
  }
}

fn date_zone(dates: Axis, stripes: u32, edge: Int) -> Int {
  require 1 <= edge <= dates.size
  claim result == stripe_of(dates, stripes, edge)

  if edge == dates.size { 0 } else { 1 + (edge - 1) * stripes / (dates.size - 1) }
}

fn lead_zones(shape: Shape) -> Int { shape.leads.levels + 1 }

// The `byte_size` of limits that have this many stripes.
pub fn size_with(shape: Shape, stripes: u32) -> Int { (Int(stripes) + 1) * lead_zones(shape) }

// The most stripes that are of use, in `spare` bytes more than one stripe needs.
pub fn stripes_within(shape: Shape, spare: Int) -> u32 {
  u32(min(1 + spare / lead_zones(shape), max(shape.dates.size - 1, 1)))
}

pub fn Limits.byte_size(self) -> Int { @codes.size }

pub fn Limits.write(self, edit out: List<u8>) {
  out.put_le32(@stripes)
  out.push(u8(@shift))
  out.extend(@codes)
}

pub fn Limits.read(edit input: Cursor, shape: Shape) -> Limits? fails cursor.Error {
  claim if succeeds and result is some(loaded) { loaded.suit(shape) }

  stripes = input.le32()
  shift = try Shift.of(input.u8())
  if stripes == 0 or stripes > max(shape.dates.size, 1) { return none }
  Limits { stripes, shift, codes: input.bytes(size_with(shape, stripes)) }
}

// The most that a rectangle's estimate can be off by.
pub inline fn Limits.margin(self, shape: Shape, dates: Span, leads: Span) -> i128 {
  proved require @suit(shape),
    0 <= dates.start < dates.end <= shape.dates.size,
    0 <= leads.start < leads.end <= shape.leads.size
  claim result == @around(shape, dates, leads) and 0 <= result < 1 << 66
  claim never panics

  // A corner at the start of either axis has no error. It's looked up anyway, to save a branch.
  first_row = date_zone(shape.dates, @stripes, max(dates.start, 1)) * lead_zones(shape)
  last_row = date_zone(shape.dates, @stripes, dates.end) * lead_zones(shape)
  (first, last) = (lead_zone(shape.leads, max(leads.start, 1)), lead_zone(shape.leads, leads.end))
  (has_top, has_left) = (Int(dates.start > 0), Int(leads.start > 0))
  top = has_left * @codes[first_row + first] + @codes[first_row + last]
  bottom = has_left * @codes[last_row + first] + @codes[last_row + last]
  i128(has_top * top + bottom) << @shift
}

// Whether no corner's error can be too large for an Int, with the shape's binary places.
fn errors_fit(source: Source, bookings: Int) -> Bool {
  proved require source.is_valid(), bookings == source.bookings()
  claim if result { narrow_sweep.can_take(source) }

  fit = bookings < (1 << 62) >> source.shape.fraction_bits()
    and source.terms.fits_in_ints(source.shape)
  prove every date in 0..=source.rows.size {
    every lead in 0..=source.shape.leads.size {
      not fit or source.error(date, lead).abs() <= Int.max_value()
    }
  } by {
    if fit { sweep.error_fits(source, date, lead) }
  }

  fit
}

// Compares a table that has so many bookings with the one that its kept terms give. The same sweep
// finds the diagonals' largest errors, for each of `day_stripes`.
pub fn Limits.measure(
  source: Source,
  bookings: Int,
  stripes: u32,
  day_stripes: u32,
) -> (Limits, List<Int>) {
  proved require source.is_empty() or source.is_valid(), bookings == source.bookings()
  proved require day_stripes == 0
    or (source.has_calendar() and not source.is_empty() and source.shape.leads.size > 1)
  claim result.0.byte_size() == size_with(source.shape, stripes)
    and (stripes == 0 or result.0.suit(source.shape))
  claim result.0.cover(source.shape, source.rows, source.terms)
  claim result.1.size == day_stripes and errors_of(source).are_within(result.1)

  (worst, worst_by_day) = if source.is_empty() {
    (List.filled(size_with(source.shape, stripes), 0), List<Int>())
  } else if source.shape.leads.size >= least_for_vectors and errors_fit(source, bookings) {
    worst_errors<Int, Narrow>(Narrow(source), source, stripes, day_stripes)
  } else {
    worst_errors<i128, Wide>(Wide(source), source, stripes, day_stripes)
  }

  (shift, codes) = rounded_up(worst)
  limits = Limits { stripes, shift, codes }
  prove every date in 1..=source.shape.dates.size {
    every lead in 1..=source.shape.leads.size {
      source.error(date, lead).abs() <= limits.at(source.shape, date, lead) * source.shape.one()
    }
  }

  (limits, worst_by_day)
}

// Rounds each zone's error up to what a byte can say.
pub fn rounded_up(worst: [Int]) -> (Shift, List<u8>) {
  claim result.1.size == worst.size
  claim every zone, error in worst { result.1[zone] << result.0 >= error }

  var most = 0
  for error in worst { most = max(most, error) }
  shift: Shift = (most / 255).bit_width()
  (shift, worst.map(error => u8(error.ceil_div(1 << shift))))
}

// The largest error in each zone, and in each stripe of booking days, rounded up to a whole
// booking.
fn worst_errors<N: Amount, S: Sweep<N>>(
  take errors: S,
  source: Source,
  stripes: u32,
  day_stripes: u32,
) -> (List<Int>, List<Int>) {
  proved require source.is_valid(), errors.is_after(source, 0)
  proved require day_stripes == 0 or (source.has_calendar() and source.shape.leads.size > 1)
  claim result.1.size == day_stripes and errors_of(source).are_within(result.1)
  claim result.0.size == size_with(source.shape, stripes)
  claim every date in 1..=source.shape.dates.size {
    every lead in 1..=source.shape.leads.size { is_within(result.0, source, stripes, date, lead) }
  }

  (dates, zones) = (source.shape.dates, lead_zones(source.shape))
  var worst = List.filled(size_with(source.shape, stripes), 0)
  var stripe = date_zone(dates, stripes, 1)
  var by_day = if day_stripes > 0 { some(DiagonalSweep<N>.new(source)) } else { none }
  for date in 0..dates.size {
    invariant stripe == if date < dates.size { stripe_of(dates, stripes, date + 1) } else { -1 }
    invariant if by_day is some(days) {
      days.is_after(errors_of(source), date)
    } else {
      day_stripes == 0
    }

    // A corner's error is in its zone's limit, or else the sweep holds it for the current stripe.
    invariant every done in 1..=date {
      every lead in 1..=source.shape.leads.size {
        is_within(worst, source, stripes, done, lead)
          or (stripe_of(dates, stripes, done) == stripe
            and source.error(done, lead).abs() <= errors.largest_at(source, lead))
      }
    }

    errors.add_date(source, date)
    if edit by_day is some(days) { days.add_row(source, errors, date) }
    next = if date + 1 < dates.size { date_zone(dates, stripes, date + 2) } else { -1 }
    if next == stripe { continue }
    spec before = worst
    errors.take_largest(
      source,
      proof_only(date + 1),
      edit worst[stripe * zones..(stripe + 1) * zones],
    )
    prove every zone, limit in worst { limit >= before[zone] }

    stripe = next
  }

  (worst, if by_day is some(days) { days.worst(source, day_stripes) } else { [] })
}
