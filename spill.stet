// A dropped term evens out its block, so some bookings *spill* into cells that can't have any. This
// gives them back to the cells that they most likely came from. It only moves an estimate within
// its bounds.

part of synopsis

// What spills past the last booking day comes from about as far before it. So some days' *image*,
// in a mirror at the end of that day, has about what they lost.
fn Synopsis.image_of(self, days: Span) -> Span {
  Span(2 * @today() - days.end, 2 * @today() - days.start)
}

// Cells that reach the last booking day are next to their image, so one pass adds up both. The
// image truly has no bookings, so bounds on both are bounds on the cells.
fn Synopsis.with_image(self, cells: Region) -> Region {
  if cells.days.end == @today() { cells.until(@image_of(cells.days).end) } else { cells }
}

// The estimate of the image of some cells that stop short of the last booking day.
simd fn Synopsis.spilled_from(self, cells: Region) -> Fraction {
  proved require @has(cells.dates, cells.leads)

  gap = @today() - cells.days.end
  if gap <= 0 { return 0 }
  image = Region.trimmed(cells.dates, cells.leads, @image_of(cells.days)) else return 0

  // Only large blocks spill far, so the wider the gap, the more nights can share one rectangle.
  var spilled: Fraction = 0
  for start in image.dates.start..image.dates.end by gap {
    run = Span(start, min(start + gap, image.dates.end))
    (rows, window) = (@ordinary_rows(run), image.leads_on((run.start + run.end) / 2))
    if rows.start == rows.end { continue }
    spilled = add_fractions(spilled, @ordinary.terms.estimate(@ordinary.shape, rows, window))
  }

  spilled
}
