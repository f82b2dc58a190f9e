// What the package promises of its answers. In each rule, the promise is its `require` and `claim`
// lines, and any lines after those only lead the prover to the lemmas in src/proofs/.
//
// definitions.stet has the words that they use. The public functions make other promises
// themselves, such as that `build` keeps the budget.

part of synopsis

// --- Rectangles ---

// The true total of any rectangle lies within the bounds.
// - If the terms are held as bands, this supposes that a search of them gives the terms' plain sum.
pub proof fn bounds_hold(
  table: Table,
  budget: Int,
  event_dates: [Int],
  rooms: Int?,
  dates: Span,
  leads: Span,
) {
  claim if build(table, budget, event_dates, rooms) returns summary
      and summary.total(dates, leads) returns total
      and (summary.ordinary.terms is :tree(_) or summary.ordinary.is_searched_right()) {
    total.low <= table.total(dates, leads) <= total.high
  }

  if build(table, budget, event_dates, rooms) returns summary
      and summary.total(dates, leads) returns total
      and summary.ordinary.is_searched_right() {
    answer_holds(summary, table, total, dates, leads)
  }
}

// The whole table's total is exact.
pub proof fn whole_total_is_exact(table: Table, budget: Int, event_dates: [Int], rooms: Int?) {
  spec (dates, leads) = (Span(0, table.dates), Span(0, table.leads))
  claim if build(table, budget, event_dates, rooms) returns summary {
    summary.all_dates() == dates
      and summary.all_leads() == leads
      and if summary.total(dates, leads) returns total {
        total.low == table.counts.sum() == total.high
      }
  }

  if build(table, budget, event_dates, rooms) returns summary {
    splits_bookings(table.counts, table.dates, table.leads, summary.events.dates)
    open_dates_have_all(summary, table, dates, leads)
    totals.whole_rows(table.counts, table.leads, 0, table.dates)
    totals.running_is_sum(table.counts, 0, table.counts.size)
  }
}

// A total says that it's exact just when its bounds leave no other answer than its estimate.
pub proof fn exact_means_certain(summary: Synopsis, dates: Span, leads: Span) {
  claim if summary.total(dates, leads) returns total {
    total.is_exact() == (total.low == total.estimate == total.high)
  }
}

// --- Booking days ---

// The true total by booking day lies within the bounds. This supposes the same of bands.
pub proof fn booked_bounds_hold(
  table: Table,
  budget: Int,
  event_dates: [Int],
  rooms: Int?,
  dates: Span,
  leads: Span,
  days: Span,
) {
  claim if build(table, budget, event_dates, rooms) returns summary
      and summary.total_booked(dates, leads, days) returns total
      and (summary.ordinary.terms is :tree(_) or summary.ordinary.is_searched_right()) {
    total.low <= table.total_booked(dates, leads, days) <= total.high
  }
}

// So does each point of a pace, whose bounds are at least as tight as if it were asked alone.
pub proof fn pace_bounds_hold(
  table: Table,
  budget: Int,
  event_dates: [Int],
  rooms: Int?,
  dates: Span,
  leads: Span,
  days: [Int],
  at: Int,
) {
  require 0 <= at < days.size
  claim if build(table, budget, event_dates, rooms) returns summary
      and summary.pace(dates, leads, days) returns points
      and (summary.ordinary.terms is :tree(_) or summary.ordinary.is_searched_right()) {
    (point, earlier) = (points[at], Span(Int.min_value(), days[at]))
    point.low <= table.total_booked(dates, leads, earlier) <= point.high
      and if summary.total_booked(dates, leads, earlier) returns alone {
        alone.low <= point.low and point.high <= alone.high
      }
  }
}

// Booking days never raise a rectangle's high. They leave its answer alone if they cut no cell from
// it, and give exactly 0 if they leave none.
pub proof fn days_only_cut(summary: Synopsis, dates: Span, leads: Span, days: Span) {
  claim if summary.total_booked(dates, leads, days) returns total
      and summary.total(dates, leads) returns rectangle {
    total.high <= rectangle.high
      and (not every_cell_is(true, dates, leads, days) or total == rectangle)
      and (not every_cell_is(false, dates, leads, days) or total == exactly(0))
  }

  if summary.has(dates, leads) and days.start <= days.end { has_cells(dates, leads, days) }
}

// --- Events ---

// Dates that were marked as events keep exact counts, one by one or together, at any lead times.
pub proof fn events_are_exact(
  table: Table,
  budget: Int,
  event_dates: [Int],
  rooms: Int?,
  dates: Span,
  leads: Span,
) {
  require every date in dates.start..dates.end { event_dates.has(date) }
  claim if build(table, budget, event_dates, rooms) returns summary
      and summary.total(dates, leads) returns total {
    total.low == table.total(dates, leads) == total.high
  }

  if build(table, budget, event_dates, rooms) returns summary
      and summary.total(dates, leads) returns _ {
    split.events_between(summary.events.dates, dates.start, dates.end)
    open_dates_have_all(summary, table, dates, leads)
  }
}

// A total by booking day is exact if every cell that it counts is on an event.
pub proof fn booked_events_are_exact(summary: Synopsis, dates: Span, leads: Span, days: Span) {
  require every date in dates.start..dates.end {
    every lead in leads.start..leads.end {
      not is_booked_on(days, date, lead) or summary.event_dates().has(date)
    }
  }

  claim if summary.total_booked(dates, leads, days) returns total { total.is_exact() }

  if summary.has(dates, leads)
      and days.start <= days.end
      and Region.trimmed(dates, leads, summary.up_to_last_day(days)) is some(cells) {
    prove every date in cells.dates.start..cells.dates.end {
      split.is_event(summary.events.dates, date)
    } by {
      prove is_booked_on(days, date, cells.leads_on(date).start)
    }

    split.events_between(summary.events.dates, cells.dates.start, cells.dates.end)
  }
}

// The dates that a synopsis lists as events are just those that were marked.
pub proof fn lists_its_events(
  table: Table,
  budget: Int,
  event_dates: [Int],
  rooms: Int?,
  date: Int,
) {
  claim if build(table, budget, event_dates, rooms) returns summary {
    summary.event_dates().has(date) == event_dates.has(date)
  }
}

// --- The last booking day ---

// A total is exactly 0 if it counts only cells after the table's last booking day. In these four,
// `last` is that day, or any later one.
pub proof fn future_rectangle_is_empty(
  table: Table,
  budget: Int,
  event_dates: [Int],
  rooms: Int?,
  dates: Span,
  leads: Span,
  last: Int,
) {
  require table.has_nothing_after(last)
  require dates.start - (leads.end - 1) > last  // That's its earliest cell's day.

  claim if build(table, budget, event_dates, rooms) returns summary
      and summary.total(dates, leads) returns total {
    total == exactly(0)
  }
}

// So is one by booking day.
pub proof fn future_days_are_empty(
  table: Table,
  budget: Int,
  event_dates: [Int],
  rooms: Int?,
  dates: Span,
  leads: Span,
  days: Span,
  last: Int,
) {
  require table.has_nothing_after(last)
  require every date in dates.start..dates.end {
    every lead in leads.start..leads.end {
      not is_booked_on(days, date, lead) or date - lead > last
    }
  }

  claim if build(table, budget, event_dates, rooms) returns summary
      and summary.total_booked(dates, leads, days) returns total {
    total == exactly(0)
  }

  if build(table, budget, event_dates, rooms) returns summary
      and summary.has(dates, leads)
      and days.start <= days.end
      and Region.trimmed(dates, leads, summary.up_to_last_day(days)) is some(cells) {
    prove is_booked_on(days, cells.dates.start, cells.leads_on(cells.dates.start).start)
  }
}

// Once some booking days take in the last one, moving their end later changes nothing.
pub proof fn future_days_change_nothing(
  table: Table,
  budget: Int,
  event_dates: [Int],
  rooms: Int?,
  dates: Span,
  leads: Span,
  days: Span,
  later_end: Int,
  last: Int,
) {
  require table.has_nothing_after(last), last < days.end <= later_end
  claim if build(table, budget, event_dates, rooms) returns summary
      and summary.total_booked(dates, leads, days) returns total
      and summary.total_booked(dates, leads, Span(days.start, later_end)) returns later {
    later == total
  }
}

// A pace is flat from the next day on.
pub proof fn future_pace_is_flat(
  table: Table,
  budget: Int,
  event_dates: [Int],
  rooms: Int?,
  dates: Span,
  leads: Span,
  days: [Int],
  at: Int,
  last: Int,
) {
  require table.has_nothing_after(last)
  require last >= -table.leads  // No cell's day is earlier.
  require 1 <= at < days.size, last < days[at - 1]
  claim if build(table, budget, event_dates, rooms) returns summary
      and summary.pace(dates, leads, days) returns points {
    points[at] == points[at - 1]
  }
}

// --- Rooms ---

// A rectangle's high is at most the rooms times its nights. In these three, `most` is the rooms, or
// any larger number that no night's bookings exceed.
pub proof fn rooms_limit_total(
  table: Table,
  budget: Int,
  event_dates: [Int],
  dates: Span,
  leads: Span,
  rooms: Int,
  most: Int,
) {
  require rooms <= most, table.has_no_night_over(most)
  claim if build(table, budget, event_dates, rooms) returns summary
      and summary.total(dates, leads) returns total {
    total.high <= if leads.start == leads.end { 0 } else { most * (dates.end - dates.start) }
  }

  if build(table, budget, event_dates, rooms) returns summary
      and summary.total(dates, leads) returns total {
    limits_rectangle(summary, table, total, dates, leads, most)
    if leads.start == leads.end {
      totals.no_leads_of(
        summary.events.counts,
        table.leads,
        split.events_before(summary.events.dates, dates.start),
        split.events_before(summary.events.dates, summary.open_dates(dates, leads).end),
        leads.start,
      )
    }
  }
}

// So is that of a total by booking day.
pub proof fn rooms_limit_booked(
  table: Table,
  budget: Int,
  event_dates: [Int],
  dates: Span,
  leads: Span,
  days: Span,
  rooms: Int,
  most: Int,
) {
  require rooms <= most, table.has_no_night_over(most)
  claim if build(table, budget, event_dates, rooms) returns summary
      and summary.total_booked(dates, leads, days) returns total {
    total.fits_nights(most, dates, leads, days)
  }

  if build(table, budget, event_dates, rooms) returns summary
      and summary.total_booked(dates, leads, days) returns total {
    limits_booked(summary, table, total, dates, leads, days, most)
  }
}

// So is that of each point of a pace.
pub proof fn rooms_limit_pace(
  table: Table,
  budget: Int,
  event_dates: [Int],
  dates: Span,
  leads: Span,
  days: [Int],
  at: Int,
  rooms: Int,
  most: Int,
) {
  spec earlier = Span(Int.min_value(), days[at])

  require 0 <= at < days.size, rooms <= most, table.has_no_night_over(most)

  claim if build(table, budget, event_dates, rooms) returns summary
      and summary.pace(dates, leads, days) returns points {
    points[at].fits_nights(most, dates, leads, earlier)
  }

  if build(table, budget, event_dates, rooms) returns summary {
    prove summary.is_limited_to(table, most)
  }
}

// A synopsis says its limit for an ordinary night just if it has rooms. That's the least number
// that's no less than the rooms or any such night's bookings.
pub proof fn says_its_limit(table: Table, budget: Int, event_dates: [Int], rooms: Int?) {
  claim if build(table, budget, event_dates, rooms) returns summary {
    if summary.night_limit() is some(limit) {
      rooms is some(count)
        and count <= limit
        and (every date in 0..table.dates { event_dates.has(date) or table.night(date) <= limit })
        and (limit == count or any date in 0..table.dates {
          not event_dates.has(date) and table.night(date) == limit
        })
    } else {
      rooms is none
    }
  }

  if build(table, budget, event_dates, rooms) returns summary
      and summary.night_limit() is some(limit) {
    rows_are_nights(table, summary.events.dates, table.dates, limit)
  }
}
