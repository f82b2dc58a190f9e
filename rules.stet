// The rules that must always hold, as claims about what `build` and then `total` return.

part of synopsis

// The true total of a rectangle, added up cell by cell.
spec fn Table.total(self, dates: Span, leads: Span) -> Int {
  total_of(@counts, @leads, dates.start, dates.end, leads)
}

// The true total of a rectangle's cells that were booked on some days.
spec fn Table.total_booked(self, dates: Span, leads: Span, days: Span) -> Int {
  booked_of(@counts, @leads, dates.start, dates.end, leads, days)
}

// The true total of any rectangle lies within the bounds.
// - If the terms are held as bands, this supposes that a search of them gives the terms' plain sum.
pub proof fn bounds_hold(
  table: Table,
  budget: Int,
  event_dates: [Int],
  rooms: Int?,
  dates: Span,
  leads: Span,
) {
  claim if build(table, budget, event_dates, rooms) returns summary
      and summary.total(dates, leads) returns total
      and (summary.ordinary.terms is :tree(_) or summary.ordinary.is_searched_right()) {
    total.low <= table.total(dates, leads) <= total.high
  }

  if build(table, budget, event_dates, rooms) returns summary
      and summary.total(dates, leads) returns total
      and summary.ordinary.is_searched_right() {
    answer_holds(summary, table, total, dates, leads)
  }
}

// The whole table's total is exact.
pub proof fn whole_total_is_exact(table: Table, budget: Int, event_dates: [Int], rooms: Int?) {
  spec (dates, leads) = (Span(0, table.dates), Span(0, table.leads))
  claim if build(table, budget, event_dates, rooms) returns summary {
    summary.all_dates() == dates
      and summary.all_leads() == leads
      and if summary.total(dates, leads) returns total {
        total.low == table.counts.sum() == total.high
      }
  }

  if build(table, budget, event_dates, rooms) returns summary {
    splits_bookings(table.counts, table.dates, table.leads, summary.events.dates)
    open_dates_have_all(summary, table, dates, leads)
    totals.whole_rows(table.counts, table.leads, 0, table.dates)
    totals.running_is_sum(table.counts, 0, table.counts.size)
  }
}

// Dates that were marked as events keep exact counts, one by one or together, at any lead times.
pub proof fn events_are_exact(
  table: Table,
  budget: Int,
  event_dates: [Int],
  rooms: Int?,
  dates: Span,
  leads: Span,
) {
  require every date in dates.start..dates.end { event_dates.has(date) }
  claim if build(table, budget, event_dates, rooms) returns summary
      and summary.total(dates, leads) returns total {
    total.low == table.total(dates, leads) == total.high
  }

  if build(table, budget, event_dates, rooms) returns summary
      and summary.total(dates, leads) returns _ {
    split.events_between(summary.events.dates, dates.start, dates.end)
    open_dates_have_all(summary, table, dates, leads)
  }
}

// The true total by booking day lies within the bounds. This supposes the same of bands.
pub proof fn booked_bounds_hold(
  table: Table,
  budget: Int,
  event_dates: [Int],
  rooms: Int?,
  dates: Span,
  leads: Span,
  days: Span,
) {
  claim if build(table, budget, event_dates, rooms) returns summary
      and summary.total_booked(dates, leads, days) returns total
      and (summary.ordinary.terms is :tree(_) or summary.ordinary.is_searched_right()) {
    total.low <= table.total_booked(dates, leads, days) <= total.high
  }
}

// So does each point of a pace, whose bounds are at least as tight as if it were asked alone.
pub proof fn pace_bounds_hold(
  table: Table,
  budget: Int,
  event_dates: [Int],
  rooms: Int?,
  dates: Span,
  leads: Span,
  days: [Int],
  at: Int,
) {
  require 0 <= at < days.size
  claim if build(table, budget, event_dates, rooms) returns summary
      and summary.pace(dates, leads, days) returns points
      and (summary.ordinary.terms is :tree(_) or summary.ordinary.is_searched_right()) {
    (point, earlier) = (points[at], Span(Int.min_value(), days[at]))
    point.low <= table.total_booked(dates, leads, earlier) <= point.high
      and if summary.total_booked(dates, leads, earlier) returns alone {
        alone.low <= point.low and point.high <= alone.high
      }
  }
}

// Booking days never raise a rectangle's high. They leave its answer alone if they cut no cell from
// it, and give exactly 0 if they leave none.
pub proof fn days_only_cut(summary: Synopsis, dates: Span, leads: Span, days: Span) {
  claim if summary.total_booked(dates, leads, days) returns total
      and summary.total(dates, leads) returns rectangle {
    total.high <= rectangle.high
      and (not every_cell_is(true, dates, leads, days) or total == rectangle)
      and (not every_cell_is(false, dates, leads, days) or total == exactly(0))
  }

  if summary.has(dates, leads) and days.start <= days.end { has_cells(dates, leads, days) }
}

// A total by booking day is exact if every cell that it counts is on an event.
pub proof fn booked_events_are_exact(summary: Synopsis, dates: Span, leads: Span, days: Span) {
  require every date in dates.start..dates.end {
    every lead in leads.start..leads.end {
      not is_booked_on(days, date, lead) or summary.event_dates().has(date)
    }
  }

  claim if summary.total_booked(dates, leads, days) returns total { total.is_exact() }

  if summary.has(dates, leads)
      and days.start <= days.end
      and Region.trimmed(dates, leads, summary.up_to_last_day(days)) is some(cells) {
    prove every date in cells.dates.start..cells.dates.end {
      split.is_event(summary.events.dates, date)
    } by {
      prove is_booked_on(days, date, cells.leads_on(date).start)
    }

    split.events_between(summary.events.dates, cells.dates.start, cells.dates.end)
  }
}

spec fn is_booked_on(days: Span, date: Int, lead: Int) -> Bool {
  days.start <= date - lead < days.end
}

spec fn every_cell_is(counted: Bool, dates: Span, leads: Span, days: Span) -> Bool {
  every date in dates.start..dates.end {
    every lead in leads.start..leads.end { is_booked_on(days, date, lead) == counted }
  }
}

// A total is exactly 0 if it counts only cells after the table's last booking day. In these four,
// `last` is that day, or any later one.
pub proof fn future_rectangle_is_empty(
  table: Table,
  budget: Int,
  event_dates: [Int],
  rooms: Int?,
  dates: Span,
  leads: Span,
  last: Int,
) {
  require table.has_nothing_after(last)
  require dates.start - (leads.end - 1) > last  // That's its earliest cell's day.

  claim if build(table, budget, event_dates, rooms) returns summary
      and summary.total(dates, leads) returns total {
    total == exactly(0)
  }
}

// So is one by booking day.
pub proof fn future_days_are_empty(
  table: Table,
  budget: Int,
  event_dates: [Int],
  rooms: Int?,
  dates: Span,
  leads: Span,
  days: Span,
  last: Int,
) {
  require table.has_nothing_after(last)
  require every date in dates.start..dates.end {
    every lead in leads.start..leads.end {
      not is_booked_on(days, date, lead) or date - lead > last
    }
  }

  claim if build(table, budget, event_dates, rooms) returns summary
      and summary.total_booked(dates, leads, days) returns total {
    total == exactly(0)
  }

  if build(table, budget, event_dates, rooms) returns summary
      and summary.has(dates, leads)
      and days.start <= days.end
      and Region.trimmed(dates, leads, summary.up_to_last_day(days)) is some(cells) {
    prove is_booked_on(days, cells.dates.start, cells.leads_on(cells.dates.start).start)
  }
}

// Once some booking days take in the last one, moving their end later changes nothing.
pub proof fn future_days_change_nothing(
  table: Table,
  budget: Int,
  event_dates: [Int],
  rooms: Int?,
  dates: Span,
  leads: Span,
  days: Span,
  later_end: Int,
  last: Int,
) {
  require table.has_nothing_after(last), last < days.end <= later_end
  claim if build(table, budget, event_dates, rooms) returns summary
      and summary.total_booked(dates, leads, days) returns total
      and summary.total_booked(dates, leads, Span(days.start, later_end)) returns later {
    later == total
  }
}

// A pace is flat from the next day on.
pub proof fn future_pace_is_flat(
  table: Table,
  budget: Int,
  event_dates: [Int],
  rooms: Int?,
  dates: Span,
  leads: Span,
  days: [Int],
  at: Int,
  last: Int,
) {
  require table.has_nothing_after(last)
  require last >= -table.leads  // No cell's day is earlier.
  require 1 <= at < days.size, last < days[at - 1]
  claim if build(table, budget, event_dates, rooms) returns summary
      and summary.pace(dates, leads, days) returns points {
    points[at] == points[at - 1]
  }
}

spec fn Table.has_nothing_after(self, day: Int) -> Bool {
  totals.is_empty_after(@counts, @leads, @dates, day)
}

// A rectangle's high is at most the rooms times its nights. In these three, `most` is the rooms, or
// any larger number that no night's bookings exceed.
pub proof fn rooms_limit_total(
  table: Table,
  budget: Int,
  event_dates: [Int],
  dates: Span,
  leads: Span,
  rooms: Int,
  most: Int,
) {
  require rooms <= most, table.has_no_night_over(most)
  claim if build(table, budget, event_dates, rooms) returns summary
      and summary.total(dates, leads) returns total {
    total.high <= if leads.start == leads.end { 0 } else { most * (dates.end - dates.start) }
  }

  if build(table, budget, event_dates, rooms) returns summary
      and summary.total(dates, leads) returns total {
    limits_rectangle(summary, table, total, dates, leads, most)
    if leads.start == leads.end {
      totals.no_leads_of(
        summary.events.counts,
        table.leads,
        split.events_before(summary.events.dates, dates.start),
        split.events_before(summary.events.dates, summary.open_dates(dates, leads).end),
        leads.start,
      )
    }
  }
}

// So is that of a total by booking day.
pub proof fn rooms_limit_booked(
  table: Table,
  budget: Int,
  event_dates: [Int],
  dates: Span,
  leads: Span,
  days: Span,
  rooms: Int,
  most: Int,
) {
  require rooms <= most, table.has_no_night_over(most)
  claim if build(table, budget, event_dates, rooms) returns summary
      and summary.total_booked(dates, leads, days) returns total {
    total.fits_nights(most, dates, leads, days)
  }

  if build(table, budget, event_dates, rooms) returns summary
      and summary.total_booked(dates, leads, days) returns total {
    limits_booked(summary, table, total, dates, leads, days, most)
  }
}

// So is that of each point of a pace.
pub proof fn rooms_limit_pace(
  table: Table,
  budget: Int,
  event_dates: [Int],
  dates: Span,
  leads: Span,
  days: [Int],
  at: Int,
  rooms: Int,
  most: Int,
) {
  spec earlier = Span(Int.min_value(), days[at])

  require 0 <= at < days.size, rooms <= most, table.has_no_night_over(most)

  claim if build(table, budget, event_dates, rooms) returns summary
      and summary.pace(dates, leads, days) returns points {
    points[at].fits_nights(most, dates, leads, earlier)
  }

  if build(table, budget, event_dates, rooms) returns summary {
    prove summary.is_limited_to(table, most)
  }
}

// A synopsis says its limit for an ordinary night just if it has rooms. That's the least number
// that's no less than the rooms or any such night's bookings.
pub proof fn says_its_limit(table: Table, budget: Int, event_dates: [Int], rooms: Int?) {
  claim if build(table, budget, event_dates, rooms) returns summary {
    if summary.night_limit() is some(limit) {
      rooms is some(count)
        and count <= limit
        and (every date in 0..table.dates { event_dates.has(date) or table.night(date) <= limit })
        and (limit == count or any date in 0..table.dates {
          not event_dates.has(date) and table.night(date) == limit
        })
    } else {
      rooms is none
    }
  }

  if build(table, budget, event_dates, rooms) returns summary
      and summary.night_limit() is some(limit) {
    rows_are_nights(table, summary.events.dates, table.dates, limit)
  }
}

spec fn Total.fits_nights(self, most: Int, dates: Span, leads: Span, days: Span) -> Bool {
  opaque

  @high <= most * nights_of(dates.start, dates.end, leads, days)
}

// A night's true total, at all lead times.
spec fn Table.night(self, date: Int) -> Int {
  total_of(@counts, @leads, date, date + 1, Span(0, @leads))
}

spec fn Table.has_no_night_over(self, most: Int) -> Bool {
  every date in 0..@dates { @night(date) <= most }
}

// How many of the dates from `start` up to `end` have a cell that was booked on these days.
spec fn nights_of(start: Int, end: Int, leads: Span, days: Span) -> Int {
  decreases end - start
  claim result >= 0

  if end <= start { return 0 }
  has_cell = any lead in leads.start..leads.end { is_booked_on(days, end - 1, lead) }
  nights_of(start, end - 1, leads, days) + Int(has_cell)
}

// A total says that it's exact just when its bounds leave no other answer than its estimate.
pub proof fn exact_means_certain(summary: Synopsis, dates: Span, leads: Span) {
  claim if summary.total(dates, leads) returns total {
    total.is_exact() == (total.low == total.estimate == total.high)
  }
}

// The dates that a synopsis lists as events are just those that were marked.
pub proof fn lists_its_events(
  table: Table,
  budget: Int,
  event_dates: [Int],
  rooms: Int?,
  date: Int,
) {
  claim if build(table, budget, event_dates, rooms) returns summary {
    summary.event_dates().has(date) == event_dates.has(date)
  }
}

// What `build` makes of a table.
spec fn Synopsis.summarizes(self, table: Table) -> Bool {
  rows = split.ordinary_rows_of(table.counts, table.leads, @events.dates, table.dates)
  @events.counts == split.event_counts_of(table.counts, table.leads, @events.dates, table.dates)
    and @events.leads == table.leads
    and @events.dates.size + rows.size == table.dates
    and @ordinary.shape.dates.size == rows.size
    and @ordinary.summarizes(rows, @events.dates)
    and last_day.is_last(@last_day, table.counts, table.dates, table.leads)
    and @ordinary.bookings == rows_total(rows, 0, rows.size, Span(0, @events.leads))
}

spec fn Ordinary.summarizes(self, rows: [[u32]], event_dates: [u32]) -> Bool {
  terms = @kept else return false
  @limits.cover(@shape, rows, terms)
    and (@terms is :bands(_) or @terms.give(@shape, terms))
    and (@capacity?.is_of(rows, @shape.leads.size) else true)
    and if @diagonals is some(by_day) {
      by_day.cover(Errors { shape: @shape, rows, terms, event_dates })
    } else {
      true
    }
}

// Whether some of its rows could have so many bookings.
spec fn Ordinary.has_room(self, bookings: Int, rows: Span) -> Bool {
  limit = @capacity else return true
  bookings <= limit.per_night * (rows.end - rows.start)
}

spec fn Ordinary.is_searched_right(self) -> Bool {
  @kept is some(terms) and @terms.give(@shape, terms)
}

spec fn Synopsis.has_events(self, event_dates: [Int]) -> Bool {
  (every date in event_dates { split.is_event(@events.dates, date) })
    and every date in @events.dates { event_dates.has(date) }
}

// What `total` makes of a synopsis: the events' part exactly, and bounds for the rest.
spec fn Synopsis.is_answer(self, total: Total, dates: Span, leads: Span) -> Bool {
  open = Span(dates.start, max(dates.start, min(dates.end, @bookings_end() + leads.end - 1)))
  exact = @exact_in(open, leads)
  @ordinary.is_answer(
    total.low - exact,
    total.high - exact,
    Span(@rows_before(dates.start), @rows_before(dates.end)),
    Span(@rows_before(open.start), @rows_before(open.end)),
    leads,
  )
}

spec fn Ordinary.is_answer(
  self,
  low: Int,
  high: Int,
  rows: Span,
  open_rows: Span,
  leads: Span,
) -> Bool {
  if open_rows.start == open_rows.end or leads.start == leads.end { return low == 0 == high }
  if rows == Span(0, @shape.dates.size) and leads == Span(0, @shape.leads.size) {
    return low == @bookings == high
  }

  if not @has_room(high, open_rows) { return false }
  terms = @kept else return true
  (estimate, margin) = (terms.estimate(@shape, rows, leads), @limits.around(@shape, rows, leads))
  not @is_searched_right() or every truth in 0..=@bookings {
    if (truth * @shape.one() - estimate).abs() <= margin * @shape.one()
        and @has_room(truth, open_rows) {
      low <= truth <= high
    }
  }
}

proof fn answer_holds(summary: Synopsis, table: Table, total: Total, dates: Span, leads: Span) {
  require summary.stands_for(table),
    summary.has(dates, leads),
    summary.is_answer(total, dates, leads)
  claim total.low <= table.total(dates, leads) <= total.high

  special = summary.events.dates
  rows = split.ordinary_rows_of(table.counts, table.leads, special, table.dates)
  rest = Span(
    dates.start - split.events_before(special, dates.start),
    dates.end - split.events_before(special, dates.end),
  )
  open_dates_have_all(summary, table, dates, leads)
  totals.part_of_table(rows, table.leads, rows.size, rest.start, rest.end, leads)
  if summary.ordinary.capacity is some(limit) {
    end = summary.rows_before(summary.open_dates(dates, leads).end)
    capacity.holds_rectangle(limit, rows, table.leads, rest.start, end, leads)
  }

  if leads.start == leads.end {
    totals.no_leads(rows, rest.start, rest.end, leads.start)
  } else if rest.start < rest.end and summary.ordinary.kept is some(terms) {
    limits.covers_rectangle(
      summary.ordinary.limits, summary.ordinary.shape, rows, terms, rest, leads,
    )
    open = summary.open_dates(dates, leads)
    truth = rows_total(rows, rest.start, rest.end, leads)
    prove summary.ordinary.has_room(truth, Span(rest.start, summary.rows_before(open.end)))
    prove total.low <= summary.exact_in(open, leads) + truth <= total.high
  }
}

proof fn rounds_within(center: Int, places: Int, margin: Int, bookings: Int) {
  spec estimate = (center + (1 << (places - 1))) >> places

  require 1 <= places <= 56

  claim every truth in 0..=bookings {
    if (truth * (1 << places) - center).abs() <= margin * (1 << places) {
      estimate - margin <= truth <= estimate + margin
    }
  }
}

// The table's bookings are those of its events and those of its ordinary dates.
proof fn splits_bookings(counts: [u32], dates: Length, leads: Length, special: [u32]) {
  spec event_counts = split.event_counts_of(counts, leads, special, dates)
  spec rows = split.ordinary_rows_of(counts, leads, special, dates)

  require counts.size == dates * leads,
    events.is_rising(special),
    every date in special { date < dates }

  claim split.events_before(special, dates) == special.size
  claim event_counts.sum() == total_of(event_counts, leads, 0, special.size, Span(0, leads))
  claim counts.sum() == event_counts.sum() + rows_total(rows, 0, rows.size, Span(0, leads))
  claim leads > 0 or rows_total(rows, 0, rows.size, Span(0, leads)) == 0

  split.counts_events(special, special.size, dates)
  split.event_counts_size(counts, leads, special, dates)
  split.adds_up(counts, leads, special, dates, 0, dates, Span(0, leads))
  totals.whole_rows(counts, leads, 0, dates)
  totals.running_is_sum(counts, 0, counts.size)
  totals.running_is_sum(event_counts, 0, event_counts.size)
}
