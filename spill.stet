// A dropped term evens out its block, so some bookings *spill* into cells that can't have any.
// Those are in the padding that makes each side a power of two, which `trim_padding` deals with, or
// past the last booking day, which `with_image` does. Both give the bookings to the cells that they
// most likely came from.

part of synopsis

// A *tail* is a span that reaches the end of a side, and its center takes in all that spilled into
// the padding. That suits a long tail, but most of it didn't come from a short one.
//
// A tail is short if so many of its length fit in the side. That's a rule of thumb: on the demo's
// hotel, trimming halves the error for the last hundredth of the dates, but would add over half to
// it for the last sixth. Saved synopses' answers depend on it, so changing it takes a new format.
const short_tails_per_side = 8

inline fn is_short_tail(side: Axis, span: Span) -> Bool {
  // The last position isn't counted, so that by itself it's short on any side.
  is_short = short_tails_per_side * (span.end - 1 - span.start) < side.size
  (span.start > 0) & (span.end == side.size) & is_short
}

// Where a piece of a span ends on the padded side. A short tail only takes in its own image, in a
// mirror at its last position.
fn padded_end(side: Axis, piece: Span, span: Span) -> Int {
  if piece.end < side.size { return piece.end }
  if not is_short_tail(side, span) { return side.padded() }
  min(2 * side.size - 1 - span.start, side.padded())
}

// Adjusts the center of a rectangle, which is all or part of a total over the `asked_rows`.
inline fn Ordinary.trim_padding(
  self,
  center: Fraction,
  rows: Span,
  leads: Span,
  asked_rows: Span,
  saved_as: Format,
) -> Fraction {
  proved require @has_piece(rows, leads, asked_rows)

  is_last = (rows.end == asked_rows.end) & is_short_tail(@shape.dates, asked_rows)
  if not (is_last | is_short_tail(@shape.leads, leads)) or not saved_as.trims_padding {
    return center
  }

  @tail_sum(center, rows, leads, asked_rows)
}

simd fn Ordinary.tail_sum(
  self,
  center: Fraction,
  rows: Span,
  leads: Span,
  asked_rows: Span,
) -> Fraction {
  proved require @has_piece(rows, leads, asked_rows)

  padded = Shape { dates: @shape.dates.with_padding(), leads: @shape.leads.with_padding() }
  padded_rows = Span(rows.start, padded_end(@shape.dates, rows, asked_rows))
  padded_leads = Span(leads.start, padded_end(@shape.leads, leads, leads))
  mirrored = @terms.sum_in(padded, padded_rows, padded_leads)
  if asked_rows.start == 0 or asked_rows.start < @shape.dates.size - 1 { return mirrored }

  // The last night has no image by itself, though it may have lost nearly all its bookings. So it
  // takes what it needs of the padding to be like the night before.
  night_before = @terms.sum_in(padded, Span(rows.start - 1, rows.start), padded_leads)
  night_before.clamp(min(mirrored, center), max(mirrored, center))
}

spec fn Ordinary.has_piece(self, rows: Span, leads: Span, asked_rows: Span) -> Bool {
  0 <= asked_rows.start <= rows.start < rows.end <= asked_rows.end <= @shape.dates.size
    and 0 <= leads.start < leads.end <= @shape.leads.size
}

// Gives some cells back what spilled from them past the last booking day. That comes from about as
// far before the day, so their *image*, in a mirror at its end, has about what they lost.
//
// Returns the region to add up in their place, and what to add to its adjusted center. Just one of
// those two has the image.
fn Synopsis.with_image(self, cells: Region) -> (Region, Fraction) {
  proved require @has(cells.dates, cells.leads), cells.days.end <= @bookings_end()

  // The image truly has no bookings, so bounds on the region are bounds on the cells.
  claim result.0.dates == cells.dates and result.0.leads == cells.leads
  claim @up_to_last_day(result.0.days) == cells.days

  mirror = @bookings_end()
  image_days = Span(2 * mirror - cells.days.end, 2 * mirror - cells.days.start)
  gap = mirror - cells.days.end

  // Cells that reach the mirror are next to their image, so one pass adds up both.
  if gap == 0 { return (cells.until(image_days.end), 0) }
  image = Region.trimmed(cells.dates, cells.leads, image_days) else return (cells, 0)
  (cells, @image_sum(image, gap))
}

// About what the terms add up to in an image that's `gap` days beyond the mirror.
simd fn Synopsis.image_sum(self, image: Region, gap: Int) -> Fraction {
  proved require @has(image.dates, image.leads), 0 < gap <= 2 * max_cells

  asked_rows = @ordinary_rows(image.dates)

  // Only large blocks spill far, so the wider the gap, the more nights can share one rectangle.
  var sum: Fraction = 0
  for start in image.dates.start..image.dates.end by gap {
    run = Span(start, min(start + gap, image.dates.end))
    (rows, window) = (@ordinary_rows(run), image.leads_on((run.start + run.end) / 2))
    if rows.start == rows.end { continue }
    proof split.events_between(@events.dates, run.end, image.dates.end)
    center = @ordinary.terms.sum_in(@ordinary.shape, rows, window)
    sum = add_fractions(sum, @ordinary.trim_padding(center, rows, window, asked_rows, @format))
  }

  sum
}
