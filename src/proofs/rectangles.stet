// Why a rectangle's true total lies within its bounds.

part of synopsis

// What `total` makes of a synopsis: the events' part exactly, and bounds for the rest.
spec fn Synopsis.is_answer(self, total: Total, dates: Span, leads: Span) -> Bool {
  open = Span(dates.start, max(dates.start, min(dates.end, @bookings_end() + leads.end - 1)))
  exact = @exact_in(open, leads)
  @ordinary.is_answer(
    total.low - exact,
    total.high - exact,
    Span(@rows_before(dates.start), @rows_before(dates.end)),
    Span(@rows_before(open.start), @rows_before(open.end)),
    leads,
  )
}

spec fn Ordinary.is_answer(
  self,
  low: Int,
  high: Int,
  rows: Span,
  open_rows: Span,
  leads: Span,
) -> Bool {
  if open_rows.start == open_rows.end or leads.start == leads.end { return low == 0 == high }
  if rows == Span(0, @shape.dates.size) and leads == Span(0, @shape.leads.size) {
    return low == @bookings == high
  }

  if not @has_room(high, open_rows) { return false }
  terms = @kept else return true
  (estimate, margin) = (terms.estimate(@shape, rows, leads), @limits.around(@shape, rows, leads))
  not @is_searched_right() or every truth in 0..=@bookings {
    if (truth * @shape.one() - estimate).abs() <= margin * @shape.one()
        and @has_room(truth, open_rows) {
      low <= truth <= high
    }
  }
}

proof fn answer_holds(summary: Synopsis, table: Table, total: Total, dates: Span, leads: Span) {
  require summary.stands_for(table),
    summary.has(dates, leads),
    summary.is_answer(total, dates, leads)
  claim total.low <= table.total(dates, leads) <= total.high

  special = summary.events.dates
  rows = split.ordinary_rows_of(table.counts, table.leads, special, table.dates)
  rest = Span(
    dates.start - split.events_before(special, dates.start),
    dates.end - split.events_before(special, dates.end),
  )
  open_dates_have_all(summary, table, dates, leads)
  totals.part_of_table(rows, table.leads, rows.size, rest.start, rest.end, leads)
  if summary.ordinary.capacity is some(limit) {
    end = summary.rows_before(summary.open_dates(dates, leads).end)
    capacity.holds_rectangle(limit, rows, table.leads, rest.start, end, leads)
  }

  if leads.start == leads.end {
    totals.no_leads(rows, rest.start, rest.end, leads.start)
  } else if rest.start < rest.end and summary.ordinary.kept is some(terms) {
    limits.covers_rectangle(
      summary.ordinary.limits, summary.ordinary.shape, rows, terms, rest, leads,
    )
    open = summary.open_dates(dates, leads)
    truth = rows_total(rows, rest.start, rest.end, leads)
    prove summary.ordinary.has_room(truth, Span(rest.start, summary.rows_before(open.end)))
    prove total.low <= summary.exact_in(open, leads) + truth <= total.high
  }
}

proof fn rounds_within(center: Int, places: Int, margin: Int, bookings: Int) {
  spec estimate = (center + (1 << (places - 1))) >> places

  require 1 <= places <= 56

  claim every truth in 0..=bookings {
    if (truth * (1 << places) - center).abs() <= margin * (1 << places) {
      estimate - margin <= truth <= estimate + margin
    }
  }
}
