// The total of a rectangle, which is a span of stay dates at a span of lead times.

part of synopsis

pub type OutsideTable = dates(Span) | leads(Span)

pub OutsideTable is Shown {
  fn text(self) -> Text {
    match self {
      :dates(span) => "{span.start}..{span.end} isn't a span of the table's dates"
      :leads(span) => "{span.start}..{span.end} isn't a span of the table's lead times"
    }
  }
}

// The bookings for these stay dates that were made at these lead times.
pub simd fn Synopsis.total(self, dates: Span, leads: Span) -> Total fails OutsideTable {
  claim succeeds
    == (0 <= dates.start <= dates.end <= @all_dates().end
      and 0 <= leads.start <= leads.end <= @all_leads().end)
  claim if succeeds { 0 <= result.low <= result.estimate <= result.high }
  claim if succeeds { @is_answer(result, dates, leads) }
  claim never allocates
  claim terminates

  // Only the search of bands isn't proved to be safe, even for a synopsis that was forged. Stet
  // needs each of its functions named: `except` can't take a module or a shared list, and doesn't
  // cover what a function calls. So `total_booked` and `pace` repeat these ten.
  claim never panics except [
    bands.Bands.estimate,
    bands.Bands.parts,
    bands.Bands.entry,
    bands.Bands.all_leads,
    bands.Bands.some_leads,
    bands.Path.new,
    bands.Parts.values_of,
    bands.Parts.value_at,
    bands.Parts.descend,
    bands.Several.add,
  ]

  @check_spans(dates, leads)
  open = @open_dates(dates, leads)
  places = @places_of(open)
  spec (counts, width) = (@events.counts, @events.leads)
  proof totals.part_of_rows(counts, width, places.events.start, places.events.end, leads)
  proof totals.running_grows(counts, places.events.end * width, counts.size)
  exact: Bookings = @events.total(places.events, leads)

  // Most questions have only open dates, and are spared a second search of the events.
  rows = if open.end == dates.end { places.rows } else { @ordinary_rows(dates) }
  @ordinary.total(rows, places.rows, leads, @format).plus(exact)
}

inline fn Synopsis.check_spans(self, dates: Span, leads: Span) fails OutsideTable {
  if not dates.is_within(@all_dates().end) { fail :dates(dates) }
  if not leads.is_within(@all_leads().end) { fail :leads(leads) }
}

// The dates of a rectangle that have a cell by the last booking day. The later ones are empty.
inline fn Synopsis.open_dates(self, dates: Span, leads: Span) -> Span {
  Span(dates.start, max(dates.start, min(dates.end, @bookings_end() + leads.end - 1)))
}

// Only the `open_rows` have any bookings, but the terms may have spread some over the others.
inline fn Ordinary.total(
  self,
  rows: Span,
  open_rows: Span,
  leads: Span,
  saved_as: Format,
) -> Total {
  proved require rows.is_within(@shape.dates.size), leads.is_within(@shape.leads.size)
  proved require rows.start == open_rows.start <= open_rows.end <= rows.end
  claim @is_answer(result.low, result.high, rows, open_rows, leads)
  claim 0 <= result.low <= result.estimate <= result.high <= @bookings

  if (open_rows.start == open_rows.end) | (leads.start == leads.end) { return exactly(0) }

  // The terms would give this too, but then it would rest on all of their arithmetic.
  is_whole =
    (rows.end - rows.start == @shape.dates.size) & (leads.end - leads.start == @shape.leads.size)
  if is_whole { return exactly(@bookings) }

  center = @terms.sum_in(@shape, rows, leads)
  bounds = @bounds(center, @limits.margin(@shape, rows, leads))
  adjusted = @trim_padding(center, rows, leads, rows, saved_as)
  @capped(if adjusted == center { bounds } else { @with_estimate(bounds, adjusted) }, open_rows)
}
