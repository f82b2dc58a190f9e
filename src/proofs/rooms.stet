// Why no high is more than its nights have room for.

part of synopsis

// Whether some of its rows could have so many bookings.
spec fn Ordinary.has_room(self, bookings: Int, rows: Span) -> Bool {
  limit = @capacity else return true
  bookings <= limit.per_night * (rows.end - rows.start)
}

// Whether a high is at most its events' bookings, and the room that its other dates have.
spec fn Synopsis.has_room(self, high: Int, dates: Span) -> Bool {
  @ordinary.has_room(
    high - (@exact_before(dates.end) - @exact_before(dates.start)),
    Span(@rows_before(dates.start), @rows_before(dates.end)),
  )
}

// Whether `build` made it of this table, and neither its rooms nor any night exceeds `most`.
spec fn Synopsis.is_limited_to(self, table: Table, most: Int) -> Bool {
  opaque

  @is_built_from(table)
    and table.has_no_night_over(most)
    and @ordinary.capacity is some(limit)
    and limit.rooms <= most
}

proof fn limits_rows(table: Table, special: [u32], dates: Int, most: Int) {
  require 0 <= dates <= table.dates, 0 <= table.leads <= max_cells
  require table.counts.size == table.dates * table.leads, table.has_no_night_over(most)
  decreases dates
  claim every row in split.ordinary_rows_of(table.counts, table.leads, special, dates) {
    totals.running(row, table.leads) <= most
  }

  if dates > 0 {
    limits_rows(table, special, dates - 1, most)
    prove table.night(dates - 1) <= most
    totals.running_in_part(
      table.counts,
      (dates - 1) * table.leads,
      dates * table.leads,
      table.leads,
    )
  }
}

// The ordinary rows have the bookings of the nights that aren't events.
proof fn rows_are_nights(table: Table, special: [u32], dates: Int, most: Int) {
  spec rows = split.ordinary_rows_of(table.counts, table.leads, special, dates)

  require 0 <= dates <= table.dates, 0 <= table.leads <= max_cells
  require table.counts.size == table.dates * table.leads
  decreases dates

  claim if every row in rows { totals.running(row, table.leads) <= most } {
    every date in 0..dates { split.is_event(special, date) or table.night(date) <= most }
  }

  claim if any row in rows { totals.running(row, table.leads) == most } {
    any date in 0..dates {
      not split.is_event(special, date) and table.night(date) == most
    }
  }

  if dates > 0 {
    rows_are_nights(table, special, dates - 1, most)
    totals.running_in_part(
      table.counts,
      (dates - 1) * table.leads,
      dates * table.leads,
      table.leads,
    )
  }
}

proof fn limits_events(summary: Synopsis, table: Table, start: Int, end: Int, most: Int) {
  spec special = summary.events.dates

  require summary.is_limited_to(table, most), 0 <= start <= end <= table.dates
  decreases end - start

  claim summary.exact_before(end) - summary.exact_before(start)
    <= most * (split.events_before(special, end) - split.events_before(special, start))

  if start < end {
    limits_events(summary, table, start, end - 1, most)
    prove table.night(end - 1) <= most
    split.adds_up(
      table.counts,
      table.leads,
      special,
      table.dates,
      end - 1,
      end,
      Span(0, table.leads),
    )
  }
}

proof fn limits_high(summary: Synopsis, table: Table, high: Int, dates: Span, most: Int) {
  require summary.is_limited_to(table, most), dates.is_within(table.dates)
  require summary.has_room(high, dates)
  claim high <= most * (dates.end - dates.start)

  limits_rows(table, summary.events.dates, table.dates, most)
  limits_events(summary, table, dates.start, dates.end, most)
  split.events_between(summary.events.dates, dates.start, dates.end)
  if summary.ordinary.capacity is some(limit) { prove limit.per_night <= most }
}

proof fn limits_rectangle(
  summary: Synopsis,
  table: Table,
  total: Total,
  dates: Span,
  leads: Span,
  most: Int,
) {
  spec open = summary.open_dates(dates, leads)

  require summary.is_limited_to(table, most), summary.has(dates, leads)
  require summary.is_answer(total, dates, leads)

  claim total.high <= most * (open.end - open.start)

  (special, rows) = (summary.events.dates, summary.errors(table).rows)
  (first, last) =
    (split.events_before(special, dates.start), split.events_before(special, open.end))
  open_dates_have_all(summary, table, dates, leads)
  totals.part_of_rows(summary.events.counts, table.leads, first, last, leads)

  // The whole table's total isn't capped, but it has room too.
  if summary.ordinary.capacity is some(limit) {
    capacity.holds_rectangle(limit, rows, table.leads, 0, open.end - last, Span(0, table.leads))
  }

  limits_high(summary, table, total.high, open, most)
}

// Each of a region's dates is one of its question's nights.
proof fn counts_nights(cells: Region, dates: Span, end: Int, days: Span) {
  require days.start <= cells.days.start, cells.days.end <= days.end
  require dates.start <= cells.dates.start, dates.start <= end <= dates.end
  decreases end - dates.start
  claim nights_of(dates.start, end, cells.leads, days)
    >= min(end, cells.dates.end) - cells.dates.start

  if dates.start < end { counts_nights(cells, dates, end - 1, days) }
  if cells.dates.start < end <= cells.dates.end {
    prove is_booked_on(days, end - 1, region.edge_of(cells.days.end, end - 1, cells.leads))
  }
}

proof fn limits_booked(
  summary: Synopsis,
  table: Table,
  total: Total,
  dates: Span,
  leads: Span,
  days: Span,
  most: Int,
) {
  require summary.is_limited_to(table, most)
  require summary.total_booked(dates, leads, days) returns answer and answer == total
  claim total.high <= most * nights_of(dates.start, dates.end, leads, days)

  if summary.total(dates, leads) returns rectangle
      and Region.trimmed(dates, leads, summary.up_to_last_day(days)) is some(cells) {
    counts_nights(cells, dates, dates.end, days)
    if cells.days == summary.up_to_last_day(region.booking_days(dates, leads)) {
      limits_rectangle(summary, table, rectangle, dates, leads, most)
    } else {
      limits_high(summary, table, total.high, cells.dates, most)
    }
  }
}
