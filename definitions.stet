// The words that rules.stet states its promises in. Only claims use these.

part of synopsis

// The true total of a rectangle, added up cell by cell.
spec fn Table.total(self, dates: Span, leads: Span) -> Int {
  total_of(@counts, @leads, dates.start, dates.end, leads)
}

// The true total of a rectangle's cells that were booked on some days.
spec fn Table.total_booked(self, dates: Span, leads: Span, days: Span) -> Int {
  booked_of(@counts, @leads, dates.start, dates.end, leads, days)
}

// A night's true total, at all lead times.
spec fn Table.night(self, date: Int) -> Int {
  total_of(@counts, @leads, date, date + 1, Span(0, @leads))
}

spec fn Table.has_no_night_over(self, most: Int) -> Bool {
  every date in 0..@dates { @night(date) <= most }
}

spec fn Table.has_nothing_after(self, day: Int) -> Bool {
  totals.is_empty_after(@counts, @leads, @dates, day)
}

spec fn is_booked_on(days: Span, date: Int, lead: Int) -> Bool {
  days.start <= date - lead < days.end
}

spec fn every_cell_is(counted: Bool, dates: Span, leads: Span, days: Span) -> Bool {
  every date in dates.start..dates.end {
    every lead in leads.start..leads.end { is_booked_on(days, date, lead) == counted }
  }
}

// How many of the dates from `start` up to `end` have a cell that was booked on these days.
spec fn nights_of(start: Int, end: Int, leads: Span, days: Span) -> Int {
  decreases end - start
  claim result >= 0

  if end <= start { return 0 }
  has_cell = any lead in leads.start..leads.end { is_booked_on(days, end - 1, lead) }
  nights_of(start, end - 1, leads, days) + Int(has_cell)
}

spec fn Total.fits_nights(self, most: Int, dates: Span, leads: Span, days: Span) -> Bool {
  opaque

  @high <= most * nights_of(dates.start, dates.end, leads, days)
}

spec fn Total.is_ordered(self) -> Bool { 0 <= @low <= @estimate <= @high }

spec fn never_fall(points: [Total]) -> Bool {
  every at in 1..points.size {
    points[at - 1].low <= points[at].low
      and points[at - 1].estimate <= points[at].estimate
      and points[at - 1].high <= points[at].high
  }
}

// Whether a rectangle is inside its table.
spec fn Synopsis.has(self, dates: Span, leads: Span) -> Bool {
  0 <= dates.start <= dates.end <= @all_dates().end
    and 0 <= leads.start <= leads.end <= @all_leads().end
}

// Whether a search of its terms gives their plain sum. That's proved of a tree, and only tested of
// bands.
spec fn Ordinary.is_searched_right(self) -> Bool {
  @kept is some(terms) and @terms.give(@shape, terms)
}
