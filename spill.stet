// A dropped term evens out its block, so some bookings *spill* into cells that can't have any. This
// gives them back to the cells that they most likely came from. It only moves an estimate within
// its bounds.

part of synopsis

// A span that reaches the end of a side takes in all that spilled into the padding. That suits a
// long span, but most of it didn't come from a short one.
inline fn is_short_tail(side: Axis, span: Span) -> Bool {
  (span.start > 0) & (span.end == side.size) & (8 * (span.end - 1 - span.start) < side.size)
}

// Where a piece of a span ends on the padded side. A short tail only takes in its own image, in a
// mirror at its last position.
fn padded_end(side: Axis, piece: Span, span: Span) -> Int {
  if piece.end < side.size { return piece.end }
  if not is_short_tail(side, span) { return side.padded() }
  min(2 * side.size - 1 - span.start, side.padded())
}

// The estimate to give for a rectangle, whose terms add up to `center`. It's all or part of a
// total over the `asked_rows`.
inline fn Ordinary.trim_padding(
  self,
  center: Fraction,
  rows: Span,
  leads: Span,
  asked_rows: Span,
  saved_as: Format,
) -> Fraction {
  proved require @has_piece(rows, leads, asked_rows)

  is_last = (rows.end == asked_rows.end) & is_short_tail(@shape.dates, asked_rows)
  if not (is_last | is_short_tail(@shape.leads, leads)) or not saved_as.trims_padding {
    return center
  }

  @tail_sum(center, rows, leads, asked_rows)
}

simd fn Ordinary.tail_sum(
  self,
  center: Fraction,
  rows: Span,
  leads: Span,
  asked_rows: Span,
) -> Fraction {
  proved require @has_piece(rows, leads, asked_rows)

  padded = Shape { dates: @shape.dates.with_padding(), leads: @shape.leads.with_padding() }
  padded_rows = Span(rows.start, padded_end(@shape.dates, rows, asked_rows))
  padded_leads = Span(leads.start, padded_end(@shape.leads, leads, leads))
  mirrored = @terms.sum_in(padded, padded_rows, padded_leads)
  if asked_rows.start == 0 or asked_rows.start < @shape.dates.size - 1 { return mirrored }

  // The last night has no image by itself, though it may have lost nearly all its bookings. So it
  // takes what it needs of the padding to be like the night before.
  night_before = @terms.sum_in(padded, Span(rows.start - 1, rows.start), padded_leads)
  night_before.clamp(min(mirrored, center), max(mirrored, center))
}

spec fn Ordinary.has_piece(self, rows: Span, leads: Span, asked_rows: Span) -> Bool {
  0 <= asked_rows.start <= rows.start < rows.end <= asked_rows.end <= @shape.dates.size
    and 0 <= leads.start < leads.end <= @shape.leads.size
}

// What spills past the last booking day comes from about as far before it. So some days' *image*,
// in a mirror at the end of that day, has about what they lost.
fn Synopsis.image_of(self, days: Span) -> Span {
  Span(2 * @bookings_end() - days.end, 2 * @bookings_end() - days.start)
}

// Cells that reach the last booking day are next to their image, so one pass adds up both. The
// image truly has no bookings, so bounds on both are bounds on the cells.
fn Synopsis.with_image(self, cells: Region) -> Region {
  if cells.days.end == @bookings_end() { cells.until(@image_of(cells.days).end) } else { cells }
}

// The estimate of the image of some cells that stop short of the last booking day.
simd fn Synopsis.spilled_from(self, cells: Region) -> Fraction {
  proved require @has(cells.dates, cells.leads)

  gap = @bookings_end() - cells.days.end
  if gap <= 0 { return 0 }
  image = Region.trimmed(cells.dates, cells.leads, @image_of(cells.days)) else return 0
  asked = @ordinary_rows(image.dates)

  // Only large blocks spill far, so the wider the gap, the more nights can share one rectangle.
  var spilled: Fraction = 0
  for start in image.dates.start..image.dates.end by gap {
    run = Span(start, min(start + gap, image.dates.end))
    (rows, window) = (@ordinary_rows(run), image.leads_on((run.start + run.end) / 2))
    if rows.start == rows.end { continue }
    proof split.events_between(@events.dates, run.end, image.dates.end)
    center = @ordinary.terms.sum_in(@ordinary.shape, rows, window)
    spilled = add_fractions(spilled, @ordinary.trim_padding(center, rows, window, asked, @format))
  }

  spilled
}
