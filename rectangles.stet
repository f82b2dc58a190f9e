// The total of a rectangle, which is a span of stay dates at a span of lead times.

part of synopsis

pub type OutsideTable = dates(Span) | leads(Span)

pub OutsideTable is Shown {
  fn text(self) -> Text {
    match self {
      :dates(span) => "{span.start}..{span.end} isn't a span of the table's dates"
      :leads(span) => "{span.start}..{span.end} isn't a span of the table's lead times"
    }
  }
}

// The bookings for these stay dates that were made at these lead times.
pub simd fn Synopsis.total(self, dates: Span, leads: Span) -> Total fails OutsideTable {
  claim succeeds
    == (0 <= dates.start <= dates.end <= @all_dates().end
      and 0 <= leads.start <= leads.end <= @all_leads().end)
  claim if succeeds { 0 <= result.low <= result.estimate <= result.high }
  claim if succeeds { @is_answer(result, dates, leads) }
  claim never allocates
  claim terminates

  // Only the search of bands isn't proved to be safe, even for a synopsis that was forged.
  claim never panics except [
    bands.Bands.estimate,
    bands.Bands.parts,
    bands.Bands.entry,
    bands.Bands.all_leads,
    bands.Bands.some_leads,
    bands.Path.new,
    bands.Parts.values_of,
    bands.Parts.value_at,
    bands.Parts.descend,
    bands.Several.add,
  ]

  @check_spans(dates, leads)
  open = @open_dates(dates, leads)
  rows = @events.rows_in(open)
  proof splits_dates(self, open, rows)
  proof totals.part_of_rows(@events.counts, @events.leads, rows.start, rows.end, leads)
  proof totals.running_grows(@events.counts, rows.end * @events.leads, @events.counts.size)
  exact: Bookings = @events.total(rows, leads)
  nights = Span(open.start - rows.start, open.end - rows.end)
  rest = if open.end == dates.end { nights } else { @ordinary_rows(dates) }
  @ordinary.total(rest, nights, leads, @format).plus(exact)
}

inline fn Synopsis.check_spans(self, dates: Span, leads: Span) fails OutsideTable {
  if not dates.is_within(@all_dates().end) { fail :dates(dates) }
  if not leads.is_within(@all_leads().end) { fail :leads(leads) }
}

// The dates of a rectangle that have a cell from before today. The later ones have no bookings.
inline fn Synopsis.open_dates(self, dates: Span, leads: Span) -> Span {
  Span(dates.start, max(dates.start, min(dates.end, @today() + leads.end - 1)))
}

// Only the `open` dates have any bookings, but the terms may have spread some over the others.
inline fn Ordinary.total(self, dates: Span, open: Span, leads: Span, saved_as: Format) -> Total {
  proved require dates.is_within(@shape.dates.size), leads.is_within(@shape.leads.size)
  proved require dates.start == open.start <= open.end <= dates.end
  claim @is_answer(result.low, result.high, dates, open, leads)
  claim 0 <= result.low <= result.estimate <= result.high <= @bookings

  if (open.start == open.end) | (leads.start == leads.end) { return exactly(0) }

  // The terms would give this too, but then it would rest on all of their arithmetic.
  is_whole =
    (dates.end - dates.start == @shape.dates.size) & (leads.end - leads.start == @shape.leads.size)
  if is_whole { return exactly(@bookings) }

  fraction = @terms.estimate(@shape, dates, leads)
  bounds = @bounds(fraction, @limits.margin(@shape, dates, leads))
  guess = @guess(fraction, dates, leads, dates, saved_as)
  @capped(if guess == fraction { bounds } else { @with_estimate(bounds, guess) }, open)
}
