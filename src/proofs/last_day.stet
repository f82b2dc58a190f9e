// Why leaving out what's after the last booking day changes no true total.

part of synopsis

// A rectangle's bookings are all on its open dates, both the events' and the others'.
proof fn open_dates_have_all(summary: Synopsis, table: Table, dates: Span, leads: Span) {
  spec open = summary.open_dates(dates, leads)
  spec (rows, top) = (summary.errors(table).rows, summary.rows_before(dates.start))
  spec rest = rows_total(rows, top, summary.rows_before(open.end), leads)

  require summary.is_built_from(table), summary.has(dates, leads)

  claim table.total(dates, leads) == summary.exact_in(open, leads) + rest
  claim rest == rows_total(rows, top, summary.rows_before(dates.end), leads)
  claim 0 <= top <= summary.rows_before(open.end) <= summary.rows_before(dates.end) <= rows.size

  (special, last) = (summary.events.dates, summary.last_day)
  split.events_between(special, dates.start, open.end)
  split.events_between(special, open.end, dates.end)
  split.events_between(special, dates.end, table.dates)
  totals.ends_by_last_day(
    table.counts, table.leads, table.dates, last, dates.start, open.end, dates.end, leads,
  )
  split.adds_up(table.counts, table.leads, special, table.dates, dates.start, dates.end, leads)
  split.adds_up(table.counts, table.leads, special, table.dates, dates.start, open.end, leads)
  totals.more_rows(rows, top, summary.rows_before(open.end), summary.rows_before(dates.end), leads)
  totals.more_dates(
    summary.events.counts,
    table.leads,
    split.events_before(special, dates.start),
    split.events_before(special, open.end),
    split.events_before(special, dates.end),
    leads,
  )
}

proof fn later_days_add_nothing(
  summary: Synopsis,
  table: Table,
  dates: Span,
  leads: Span,
  days: Span,
  other: Span,
) {
  require summary.is_built_from(table), summary.has(dates, leads)
  require summary.up_to_last_day(days) == summary.up_to_last_day(other)
  claim table.total_booked(dates, leads, days) == table.total_booked(dates, leads, other)

  last = summary.last_day
  totals.same_until_last_day(
    table.counts, table.leads, table.dates, last, dates, leads, days, other,
  )
}

// A question's true total is that of its cells up to the last booking day.
proof fn cells_have_all(summary: Synopsis, table: Table, cells: Region, dates: Span, days: Span) {
  spec leads = cells.leads
  spec truth = table.total_booked(dates, leads, days)
  spec all_days = region.booking_days(dates, leads)

  require summary.is_built_from(table), summary.has(dates, leads), days.start <= days.end
  require Region.trimmed(dates, leads, summary.up_to_last_day(days)) == cells

  claim truth == table.total_booked(cells.dates, leads, cells.days)
  claim truth <= table.total(dates, leads)
  claim if cells.days == summary.up_to_last_day(all_days) { truth == table.total(dates, leads) }

  past = summary.up_to_last_day(days)
  later_days_add_nothing(summary, table, dates, leads, days, past)
  region.trimming_loses_nothing(table.counts, table.leads, cells, dates, dates.end, past)
  if cells.days == summary.up_to_last_day(all_days) {
    more = Span(days.start, max(days.end, all_days.end))
    later_days_add_nothing(summary, table, dates, leads, days, more)
    region.counts_everything(table.counts, table.leads, dates.start, dates.end, leads, more)
  }
}
