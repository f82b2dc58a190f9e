// How the true totals relate to each other.

part of totals

pub proof fn running_in_part(counts: [u32], start: Int, end: Int, cells: Int) {
  require 0 <= start <= end <= counts.size, 0 <= cells <= end - start
  decreases cells
  claim running(counts[start..end], cells)
    == running(counts, start + cells) - running(counts, start)

  if cells > 0 { running_in_part(counts, start, end, cells - 1) }
}

pub proof fn running_is_sum(counts: [u32], start: Int, end: Int) {
  require 0 <= start <= end <= counts.size
  decreases end - start
  claim running(counts, end) - running(counts, start) == counts[start..end].sum()

  if start < end { running_is_sum(counts, start, end - 1) }
}

pub proof fn running_grows(counts: [u32], start: Int, end: Int) {
  require start <= end
  decreases end - start
  claim running(counts, start) <= running(counts, end)

  if start < end { running_grows(counts, start, end - 1) }
}

pub proof fn whole_rows(counts: [u32], width: Length, top: Int, bottom: Int) {
  require top <= bottom
  decreases bottom - top
  claim total_of(counts, width, top, bottom, Span(0, width))
    == running(counts, bottom * width) - running(counts, top * width)

  if top < bottom { whole_rows(counts, width, top, bottom - 1) }
}

pub proof fn part_of_rows(counts: [u32], width: Length, top: Int, bottom: Int, leads: Span) {
  require top <= bottom, leads.is_within(width)
  decreases bottom - top
  claim 0
    <= total_of(counts, width, top, bottom, leads)
    <= running(counts, bottom * width) - running(counts, top * width)

  if top < bottom { part_of_rows(counts, width, top, bottom - 1, leads) }
}

pub proof fn no_leads(rows: [[u32]], top: Int, bottom: Int, lead: Length) {
  decreases bottom - top
  claim rows_total(rows, top, bottom, Span(lead, lead)) == 0

  if top < bottom { no_leads(rows, top, bottom - 1, lead) }
}

pub proof fn no_leads_of(counts: [u32], width: Length, top: Int, bottom: Int, lead: Length) {
  decreases bottom - top
  claim total_of(counts, width, top, bottom, Span(lead, lead)) == 0

  if top < bottom { no_leads_of(counts, width, top, bottom - 1, lead) }
}

// A rectangle has no more bookings than all the rows.
pub proof fn part_of_table(
  rows: [[u32]],
  width: Length,
  dates: Int,
  top: Int,
  bottom: Int,
  leads: Span,
) {
  require 0 <= top <= bottom <= dates <= rows.size, leads.is_within(width)
  decreases dates
  claim 0 <= rows_total(rows, top, bottom, leads) <= rows_total(rows, 0, dates, Span(0, width))

  if dates > 0 {
    part_of_table(rows, width, dates - 1, min(top, dates - 1), min(bottom, dates - 1), leads)
  }
}

// A rectangle is two corners' totals, less the two others'.
pub proof fn from_corners(rows: [[u32]], top: Int, bottom: Int, leads: Span) {
  spec left = Span(0, leads.start)
  spec right = Span(0, leads.end)

  require 0 <= top <= bottom <= rows.size
  decreases bottom - top

  claim rows_total(rows, top, bottom, leads)
    == rows_total(rows, 0, bottom, right)
      - rows_total(rows, 0, bottom, left)
      - (rows_total(rows, 0, top, right) - rows_total(rows, 0, top, left))

  if top < bottom { from_corners(rows, top, bottom - 1, leads) }
}

// A rectangle has no more bookings than its rows add to those before them.
pub proof fn adds_rows(rows: [[u32]], width: Length, top: Int, bottom: Int, leads: Span) {
  require 0 <= top <= bottom <= rows.size, leads.is_within(width)
  decreases bottom - top
  claim 0
    <= rows_total(rows, top, bottom, leads)
    <= rows_total(rows, 0, bottom, Span(0, width)) - rows_total(rows, 0, top, Span(0, width))

  if top < bottom { adds_rows(rows, width, top, bottom - 1, leads) }
}

// No count is negative, so more days never have fewer bookings.
pub proof fn more_days(
  counts: [u32],
  width: Int,
  top: Int,
  bottom: Int,
  leads: Span,
  days: Span,
  more: Span,
) {
  require more.start <= days.start, days.end <= more.end
  decreases bottom - top
  claim booked_of(counts, width, top, bottom, leads, days)
    <= booked_of(counts, width, top, bottom, leads, more)

  if top < bottom { more_days(counts, width, top, bottom - 1, leads, days, more) }
}

// Two spans of days have the same bookings if they only differ after the last booking day.
pub proof fn same_until_last_day(
  counts: [u32],
  width: Length,
  dates: Length,
  last: Int,
  stays: Span,
  leads: Span,
  days: Span,
  other: Span,
) {
  require is_empty_after(counts, width, dates, last), stays.is_within(dates), leads.is_within(width)
  require agree_until(last, days, other)
  decreases stays.end
  claim booked_of(counts, width, stays.start, stays.end, leads, days)
    == booked_of(counts, width, stays.start, stays.end, leads, other)

  if stays.start < stays.end {
    date = stays.end - 1
    same_until_last_day(counts, width, dates, last, Span(stays.start, date), leads, days, other)
    night_ends_by(counts, width, dates, last, date, leads.start, leads.end, days, other)
  }
}

spec fn agree_until(last: Int, days: Span, other: Span) -> Bool {
  min(days.start, last + 1) == min(other.start, last + 1)
    and min(days.end, last + 1) == min(other.end, last + 1)
}

proof fn night_ends_by(
  counts: [u32],
  width: Length,
  dates: Length,
  last: Int,
  date: Int,
  start: Int,
  end: Int,
  days: Span,
  other: Span,
) {
  require is_empty_after(counts, width, dates, last), 0 <= date < dates, 0 <= start <= end <= width
  require agree_until(last, days, other)
  decreases end
  claim booked_on(counts, width, date, start, end, days)
    == booked_on(counts, width, date, start, end, other)
  claim if date - (end - 1) > last {
    running(counts, date * width + end) == running(counts, date * width + start)
  }

  if start < end {
    night_ends_by(counts, width, dates, last, date, start, end - 1, days, other)
  }
}

// The dates from `middle` on add nothing to a rectangle, if all their cells are after the last day.
pub proof fn ends_by_last_day(
  counts: [u32],
  width: Length,
  dates: Length,
  last: Int,
  top: Int,
  middle: Int,
  bottom: Int,
  leads: Span,
) {
  require is_empty_after(counts, width, dates, last), leads.is_within(width)
  require 0 <= top <= middle <= bottom <= dates, middle == bottom or middle - (leads.end - 1) > last
  decreases bottom
  claim total_of(counts, width, top, bottom, leads) == total_of(counts, width, top, middle, leads)

  if middle < bottom {
    ends_by_last_day(counts, width, dates, last, top, middle, bottom - 1, leads)
    night_ends_by(
      counts,
      width,
      dates,
      last,
      bottom - 1,
      leads.start,
      leads.end,
      Span(0, 0),
      Span(0, 0),
    )
  }
}

// More dates never have fewer bookings.
pub proof fn more_dates(
  counts: [u32],
  width: Length,
  top: Int,
  middle: Int,
  bottom: Int,
  leads: Span,
) {
  require top <= middle <= bottom, leads.is_within(width)
  decreases bottom - middle
  claim total_of(counts, width, top, middle, leads) <= total_of(counts, width, top, bottom, leads)

  if middle < bottom { more_dates(counts, width, top, middle, bottom - 1, leads) }
}

pub proof fn more_rows(rows: [[u32]], top: Int, middle: Int, bottom: Int, leads: Span) {
  require 0 <= top <= middle <= bottom <= rows.size, leads.start <= leads.end
  decreases bottom - middle
  claim rows_total(rows, top, middle, leads) <= rows_total(rows, top, bottom, leads)

  if middle < bottom { more_rows(rows, top, middle, bottom - 1, leads) }
}
