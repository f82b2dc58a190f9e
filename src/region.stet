// The cells that are in a span of stay dates, one of lead times and one of booking days. A booking
// day is a diagonal of the table, so they're a rectangle that may have two corners cut off.

part proofs/region

import ./axis { Length, Span, max_cells, overlap }
import ./diagonal_sweep { Errors }
import ./totals { booked_of, running }

pub type Region { pub readonly dates: Span, pub readonly leads: Span, pub readonly days: Span }
  claim 0 <= @dates.start < @dates.end <= max_cells and 0 <= @leads.start < @leads.end <= max_cells

  // Each of its booking days has a cell in it, and so does each of its dates.
  claim @dates.start - @leads.end < @days.start < @days.end <= @dates.end - @leads.start
  claim @days.start + @leads.start <= @dates.start and @dates.end < @days.end + @leads.end

// Leaves out the dates and the days that have no cell. Returns none if that's all of them.
pub fn Region.trimmed(dates: Span, leads: Span, days: Span) -> Region? {
  proved require dates.is_within(max_cells), leads.is_within(max_cells), days.start <= days.end
  claim if result is some(cells) {
    cells.is_trim_of(dates, leads, days)
  } else {
    every date in dates.start..dates.end { is_left_out(date, leads, days) }
  }

  common = overlap(days, booking_days(dates, leads))
  if dates.start == dates.end or leads.start == leads.end or common.start >= common.end {
    return none
  }

  stays = Span(common.start + leads.start, common.end + leads.end - 1)
  Region { dates: overlap(dates, stays), leads, days: common }
}

// The booking days of a rectangle's cells, if it has any.
pub fn booking_days(dates: Span, leads: Span) -> Span {
  Span(dates.start - leads.end + 1, dates.end - leads.start)
}

// The same dates and lead times, with booking days that go on until a later one.
pub fn Region.until(self, day: Int) -> Region {
  proved require day >= @days.end

  Region { ..self, days: Span(@days.start, min(day, @dates.end - @leads.start)) }
}

// The lead times of its cells on one of its dates.
pub fn Region.leads_on(self, date: Int) -> Span {
  overlap(@leads, Span(date - @days.end + 1, date - @days.start + 1))
}

// The dates from this one on that make a rectangle with it. A date that's cut stands alone.
pub fn Region.run_from(self, date: Int) -> Span {
  proved require @dates.start <= date < @dates.end
  claim result.start == date and @has_run(result, @leads_on(date))

  is_cut = @leads_on(date) != @leads
  Span(date, if is_cut { date + 1 } else { min(@dates.end, @days.end + @leads.start) })
}

// Its dates whose lead times reach both before this day, and to it or later.
pub fn Region.cut_by(self, day: Int) -> Span {
  require @days.start <= day <= @days.end
  claim never panics

  (first, last) = (@dates.start, @dates.end)
  Span((day + @leads.start).clamp(first, last), (day + @leads.end - 1).clamp(first, last))
}
