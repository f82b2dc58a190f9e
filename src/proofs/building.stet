// What a built synopsis holds, in terms of its table.

part of synopsis

// Whether `build` made it of this table.
spec fn Synopsis.is_built_from(self, table: Table) -> Bool {
  0 <= table.dates and table.counts.size == table.dates * table.leads and @summarizes(table)
}

// Whether `build` made it of this table, and a search of its terms gives their plain sum.
spec fn Synopsis.stands_for(self, table: Table) -> Bool {
  opaque

  @is_built_from(table) and @ordinary.is_searched_right()
}

// What `build` makes of a table.
spec fn Synopsis.summarizes(self, table: Table) -> Bool {
  rows = split.ordinary_rows_of(table.counts, table.leads, @events.dates, table.dates)
  @events.counts == split.event_counts_of(table.counts, table.leads, @events.dates, table.dates)
    and @events.leads == table.leads
    and @events.dates.size + rows.size == table.dates
    and @ordinary.shape.dates.size == rows.size
    and @ordinary.summarizes(rows, @events.dates)
    and last_day.is_last(@last_day, table.counts, table.dates, table.leads)
    and @ordinary.bookings == rows_total(rows, 0, rows.size, Span(0, @events.leads))
}

spec fn Ordinary.summarizes(self, rows: [[u32]], event_dates: [u32]) -> Bool {
  terms = @kept else return false
  @limits.cover(@shape, rows, terms)
    and (@terms is :bands(_) or @terms.give(@shape, terms))
    and (@capacity?.is_of(rows, @shape.leads.size) else true)
    and if @diagonals is some(by_day) {
      by_day.cover(Errors { shape: @shape, rows, terms, event_dates })
    } else {
      true
    }
}

spec fn Synopsis.has_events(self, event_dates: [Int]) -> Bool {
  (every date in event_dates { split.is_event(@events.dates, date) })
    and every date in @events.dates { event_dates.has(date) }
}

// The table's bookings are those of its events and those of its ordinary dates.
proof fn splits_bookings(counts: [u32], dates: Length, leads: Length, special: [u32]) {
  spec event_counts = split.event_counts_of(counts, leads, special, dates)
  spec rows = split.ordinary_rows_of(counts, leads, special, dates)

  require counts.size == dates * leads,
    events.is_rising(special),
    every date in special { date < dates }

  claim split.events_before(special, dates) == special.size
  claim event_counts.sum() == total_of(event_counts, leads, 0, special.size, Span(0, leads))
  claim counts.sum() == event_counts.sum() + rows_total(rows, 0, rows.size, Span(0, leads))
  claim leads > 0 or rows_total(rows, 0, rows.size, Span(0, leads)) == 0

  split.counts_events(special, special.size, dates)
  split.event_counts_size(counts, leads, special, dates)
  split.adds_up(counts, leads, special, dates, 0, dates, Span(0, leads))
  totals.whole_rows(counts, leads, 0, dates)
  totals.running_is_sum(counts, 0, counts.size)
  totals.running_is_sum(event_counts, 0, event_counts.size)
}
