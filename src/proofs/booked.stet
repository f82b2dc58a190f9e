// What a tally holds, in terms of the table that its synopsis was built from.

part of synopsis

spec fn Synopsis.errors(self, table: Table) -> Errors {
  Errors {
    shape: @ordinary.shape,
    rows: split.ordinary_rows_of(table.counts, table.leads, @events.dates, table.dates),
    terms: @ordinary.kept else Kept { spine_size: 0, values: [], children: [] },
    event_dates: @events.dates,
  }
}

// Whether an error is no more than a margin, if this is the table that it stands for.
spec fn Synopsis.is_within(self, table: Table, error: Int, margin: Int) -> Bool {
  not @stands_for(table) or error.abs() <= margin * @ordinary.shape.one()
}

spec fn Synopsis.are_events(self, dates: Span) -> Bool {
  opaque

  every date in dates.start..dates.end { split.is_event(@events.dates, date) }
}

spec fn Synopsis.rows_before(self, date: Int) -> Int {
  date - split.events_before(@events.dates, date)
}

// All the events' bookings before a date.
spec fn Synopsis.exact_before(self, date: Int) -> Int {
  totals.running(@events.counts, split.events_before(@events.dates, date) * @events.leads)
}

spec fn Synopsis.exact_in(self, dates: Span, leads: Span) -> Int {
  first = split.events_before(@events.dates, dates.start)
  total_of(
    @events.counts,
    @events.leads,
    first,
    split.events_before(@events.dates, dates.end),
    leads,
  )
}

// All the other bookings before a date.
spec fn Synopsis.rest_before(self, table: Table, date: Int) -> Int {
  rows_total(@errors(table).rows, 0, @rows_before(date), Span(0, @events.leads))
}

// Whether it's right about a region's cells before a date.
spec fn Tally.is_of(self, summary: Synopsis, table: Table, cells: Region, end: Int) -> Bool {
  opaque

  rest =
    booked_of(table.counts, table.leads, cells.dates.start, end, cells.leads, cells.days) - @exact
  @low <= rest <= min(@high, summary.rest_before(table, end))
    and rest <= summary.ordinary.bookings
    and rest * summary.ordinary.shape.one() - @center == cells.error(summary.errors(table), end)
}

// Whether it's an earlier tally with a rectangle added.
spec fn Tally.follows(
  self,
  earlier: Tally,
  summary: Synopsis,
  dates: Span,
  rows: Span,
  leads: Span,
) -> Bool {
  ordinary = summary.ordinary
  center: Int = @center - earlier.center
  if @exact != earlier.exact + summary.exact_in(dates, leads) { return false }
  if rows.start == rows.end {
    return @low == earlier.low and @high == earlier.high and center == 0
  }

  margin = ordinary.limits.around(ordinary.shape, rows, leads)
  terms = ordinary.kept else return true
  (not ordinary.is_searched_right() or center == terms.estimate(ordinary.shape, rows, leads))
    and every truth in 0..=ordinary.bookings {
      if ordinary.shape.is_near(truth, center, margin) and ordinary.has_room(truth, rows) {
        @low <= earlier.low + truth and @high >= min(earlier.high + truth, ordinary.bookings)
      }
    }
}

proof fn tallies_run(
  tally: Tally,
  earlier: Tally,
  summary: Synopsis,
  table: Table,
  cells: Region,
  run: Span,
  window: Span,
) {
  spec rows = summary.ordinary_rows(run)

  require summary.has(cells.dates, cells.leads),
    cells.has_run(run, window),
    summary.stands_for(table)
  require earlier.is_of(summary, table, cells, run.start),
    tally.follows(earlier, summary, run, rows, window)

  claim tally.is_of(summary, table, cells, run.end)

  (errors, top) = (summary.errors(table), cells.dates.start)
  region.run_is_rectangle(table.counts, table.leads, cells, run, run.end, window)
  split.adds_up(
    table.counts, table.leads, errors.event_dates, table.dates, run.start, run.end, window,
  )
  totals.adds_rows(errors.rows, table.leads, rows.start, rows.end, window)
  totals.adds_rows(errors.rows, table.leads, rows.end, errors.rows.size, window)
  region.goes_straight(errors, cells.days.start, cells.leads, top, run.start, run.end, window.end)
  region.goes_straight(errors, cells.days.end, cells.leads, top, run.start, run.end, window.start)
  totals.from_corners(errors.rows, rows.start, rows.end, window)
  if rows.start < rows.end {
    limits.covers_rectangle(
      summary.ordinary.limits, errors.shape, errors.rows, errors.terms, rows, window,
    )
  }

  if summary.ordinary.capacity is some(limit) {
    capacity.holds_rectangle(limit, errors.rows, table.leads, rows.start, rows.end, window)
  }

  (truth, one) = (rows_total(errors.rows, rows.start, rows.end, window), errors.shape.one())
  prove 0 <= truth <= summary.rest_before(table, run.end) - summary.rest_before(table, run.start)
  prove summary.rest_before(table, run.end) <= summary.ordinary.bookings
  prove truth <= summary.ordinary.bookings
  prove booked_of(table.counts, table.leads, top, run.end, cells.leads, cells.days) - tally.exact
    == booked_of(table.counts, table.leads, top, run.start, cells.leads, cells.days)
      - earlier.exact
      + truth
  prove summary.ordinary.is_searched_right()
  prove summary.ordinary.kept is some(terms) and identical(terms, errors.terms)
  prove tally.center - earlier.center == errors.terms.estimate(errors.shape, rows, window)
  prove truth * one - errors.terms.estimate(errors.shape, rows, window)
    == errors.corner(run.end, window.end)
      - errors.corner(run.start, window.end)
      - (errors.corner(run.end, window.start) - errors.corner(run.start, window.start))
  prove truth * one - (tally.center - earlier.center)
    == cells.error(errors, run.end) - cells.error(errors, run.start)
  prove rows.start == rows.end
    or errors.shape.is_near(
      truth,
      tally.center - earlier.center,
      summary.ordinary.limits.around(errors.shape, rows, window),
    )
  prove tally.low <= earlier.low + truth
  prove tally.high >= min(earlier.high + truth, summary.ordinary.bookings)
}

// A span of the table's dates has a span of the events, and one of the ordinary dates.
proof fn splits_dates(summary: Synopsis, dates: Span, positions: Span) {
  spec special = summary.events.dates

  require dates.is_within(summary.all_dates().end)
  require events.is_split(special, positions.start, dates.start),
    events.is_split(special, positions.end, dates.end)

  claim positions.start == split.events_before(special, dates.start)
    and positions.end == split.events_before(special, dates.end)
  claim positions.start <= positions.end
    and 0
      <= dates.start - positions.start
      <= dates.end - positions.end
      <= summary.ordinary.shape.dates.size
  claim if summary.are_events(dates) { positions.end - positions.start == dates.end - dates.start }

  split.events_between(special, dates.start, dates.end)
  split.counts_events(special, special.size, summary.all_dates().end)
  split.events_between(special, dates.end, summary.all_dates().end)
}

spec fn hold(points: [Total], truths: [Int]) -> Bool {
  points.size == truths.size and every at, point in points { point.low <= truths[at] <= point.high }
}

// Whether some points hold any totals that never fall if the wider ones do, and have no lower lows.
spec fn still_hold(points: [Total], wider: [Total], truths: [Int]) -> Bool {
  if not (hold(wider, truths) and every at in 1..truths.size { truths[at - 1] <= truths[at] }) {
    return true
  }

  hold(points, truths) and every at, point in points { wider[at].low <= point.low }
}

// The true totals along a pace.
spec fn Table.pace(self, dates: Span, leads: Span, days: [Int]) -> Truths {
  opaque

  claim result.totals.size == days.size
  claim every at, day in days {
    result.totals[at] == @total_booked(dates, leads, days_before(day))
  }

  Truths { totals: days.map(day => @total_booked(dates, leads, days_before(day))) }
}

spec data Truths { totals: [Int] }

proof fn pace_never_falls(table: Table, dates: Span, leads: Span, days: [Int]) {
  spec truths = table.pace(dates, leads, days).totals

  require every at in 1..days.size { days[at - 1] <= days[at] }

  claim every at in 1..days.size { truths[at - 1] <= truths[at] } by {
    totals.more_days(
      table.counts,
      table.leads,
      dates.start,
      dates.end,
      leads,
      days_before(days[at - 1]),
      days_before(days[at]),
    )
  }
}

// A region has all the rectangle's days if no cell is cut, and there's none if no cell is left.
proof fn has_cells(dates: Span, leads: Span, days: Span) {
  spec trimmed = Region.trimmed(dates, leads, days)

  require dates.is_within(max_cells), leads.is_within(max_cells), days.start <= days.end

  claim if every_cell_is(false, dates, leads, days) { trimmed is none }
  claim if every_cell_is(true, dates, leads, days)
      and dates.start < dates.end
      and leads.start < leads.end {
    trimmed is some(cells) and cells.days == region.booking_days(dates, leads)
  }

  if trimmed is some(cells) {
    prove is_booked_on(days, cells.dates.start, cells.leads_on(cells.dates.start).start)
  }
}
