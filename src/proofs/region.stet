// Why a region's runs have just the cells that were asked for, and where its errors come from.

part of region

// Whether some dates all have the same lead times in it.
pub spec fn Region.has_run(self, run: Span, window: Span) -> Bool {
  @dates.start <= run.start < run.end <= @dates.end
    and @leads.start <= window.start < window.end <= @leads.end
    and every date in run.start..run.end {
      edge_of(@days.end, date, @leads) == window.start
        and edge_of(@days.start, date, @leads) == window.end
    }
}

// Where a booking day cuts a night's lead times. The shorter ones were booked from that day on.
pub spec fn edge_of(day: Int, date: Int, leads: Span) -> Int {
  max(leads.start, min(date - day + 1, leads.end))
}

proof fn night_is_window(
  counts: [u32],
  width: Length,
  date: Int,
  leads: Span,
  end: Int,
  days: Span,
) {
  require leads.is_within(width), leads.start <= end <= leads.end, days.start <= days.end, date >= 0
  decreases end
  claim totals.booked_on(counts, width, date, leads.start, end, days)
    == running(counts, date * width + min(edge_of(days.start, date, leads), end))
      - running(counts, date * width + min(edge_of(days.end, date, leads), end))

  if leads.start < end { night_is_window(counts, width, date, leads, end - 1, days) }
}

pub proof fn run_is_rectangle(
  counts: [u32],
  width: Length,
  cells: Region,
  run: Span,
  end: Int,
  window: Span,
) {
  require cells.has_run(run, window), cells.leads.end <= width, run.start <= end <= run.end
  decreases end
  claim booked_of(counts, width, cells.dates.start, end, cells.leads, cells.days)
    == booked_of(counts, width, cells.dates.start, run.start, cells.leads, cells.days)
      + totals.total_of(counts, width, run.start, end, window)

  if run.start < end {
    run_is_rectangle(counts, width, cells, run, end - 1, window)
    night_is_window(counts, width, end - 1, cells.leads, cells.leads.end, cells.days)
  }
}

// Whether a night has no cell that was booked on these days.
pub spec fn is_left_out(date: Int, leads: Span, days: Span) -> Bool {
  edge_of(days.start, date, leads) == edge_of(days.end, date, leads)
}

// Whether it has the same cells as these three spans.
pub spec fn Region.is_trim_of(self, dates: Span, leads: Span, days: Span) -> Bool {
  dates.start <= @dates.start
    and @dates.end <= dates.end
    and @leads == leads
    and every date in dates.start..dates.end {
      if @dates.start <= date < @dates.end {
        edge_of(@days.start, date, leads) == edge_of(days.start, date, leads)
          and edge_of(@days.end, date, leads) == edge_of(days.end, date, leads)
      } else {
        is_left_out(date, leads, days)
      }
    }
}

pub proof fn trimming_loses_nothing(
  counts: [u32],
  width: Length,
  cells: Region,
  dates: Span,
  end: Int,
  days: Span,
) {
  require cells.is_trim_of(dates, cells.leads, days), cells.leads.end <= width
  require 0 <= dates.start <= end <= dates.end, days.start <= days.end
  decreases end
  claim booked_of(counts, width, dates.start, end, cells.leads, days) == booked_of(
    counts,
    width,
    cells.dates.start,
    min(end, cells.dates.end),
    cells.leads,
    cells.days,
  )
  claim booked_of(counts, width, dates.start, end, cells.leads, days)
    <= totals.total_of(counts, width, dates.start, end, cells.leads)

  if dates.start < end {
    trimming_loses_nothing(counts, width, cells, dates, end - 1, days)
    night_is_window(counts, width, end - 1, cells.leads, cells.leads.end, days)
  }
}

pub proof fn counts_nothing(
  counts: [u32],
  width: Length,
  top: Int,
  bottom: Int,
  leads: Span,
  days: Span,
) {
  require 0 <= top <= bottom, leads.is_within(width), days.start <= days.end
  require every date in top..bottom { is_left_out(date, leads, days) }
  decreases bottom
  claim booked_of(counts, width, top, bottom, leads, days) == 0

  if top < bottom { counts_nothing(counts, width, top, bottom - 1, leads, days) }
}

pub proof fn counts_everything(
  counts: [u32],
  width: Length,
  top: Int,
  bottom: Int,
  leads: Span,
  days: Span,
) {
  require 0 <= top <= bottom, leads.is_within(width), days.start <= days.end
  require days.start <= top - leads.end + 1, bottom - leads.start <= days.end
  decreases bottom
  claim booked_of(counts, width, top, bottom, leads, days)
    == totals.total_of(counts, width, top, bottom, leads)

  if top < bottom {
    counts_everything(counts, width, top, bottom - 1, leads, days)
    night_is_window(counts, width, bottom - 1, leads, leads.end, days)
  }
}

// How far the terms are off for some nights, at all the lead times before a booking day's edge.
pub spec fn edge_error(errors: Errors, day: Int, leads: Span, top: Int, bottom: Int) -> Int {
  decreases bottom - top

  if bottom <= top { return 0 }
  edge = edge_of(day, bottom - 1, leads)
  edge_error(errors, day, leads, top, bottom - 1)
    + errors.corner(bottom, edge)
    - errors.corner(bottom - 1, edge)
}

// How far they're off for its cells before a date.
pub spec fn Region.error(self, errors: Errors, end: Int) -> Int {
  edge_error(errors, @days.start, @leads, @dates.start, end)
    - edge_error(errors, @days.end, @leads, @dates.start, end)
}

// Where an edge is straight, its error is the difference of two corners'.
pub proof fn goes_straight(
  errors: Errors,
  day: Int,
  leads: Span,
  top: Int,
  start: Int,
  end: Int,
  edge: Int,
) {
  require top <= start <= end, every date in start..end { edge_of(day, date, leads) == edge }
  decreases end - start
  claim edge_error(errors, day, leads, top, end)
    == edge_error(errors, day, leads, top, start)
      + errors.corner(end, edge)
      - errors.corner(start, edge)

  if start < end { goes_straight(errors, day, leads, top, start, end - 1, edge) }
}

// Where it cuts the nights, it's the difference of two of its diagonal's.
pub proof fn goes_across(errors: Errors, day: Int, leads: Span, top: Int, start: Int, end: Int) {
  require 0 <= top <= start <= end, leads.is_within(errors.shape.leads.size)
  require start == end or (day + leads.start <= start and end < day + leads.end)
  decreases end - start
  claim edge_error(errors, day, leads, top, end)
    == edge_error(errors, day, leads, top, start)
      + errors.diagonal(day, end)
      - errors.diagonal(day, start)

  if start < end { goes_across(errors, day, leads, top, start, end - 1) }
}

// Whether a day's edge is straight before the nights that it cuts, and after them.
pub spec fn Region.has_edge(self, errors: Errors, day: Int, cut: Span) -> Bool {
  edge_error(errors, day, @leads, @dates.start, @dates.end)
    == (errors.corner(cut.start, @leads.start) - errors.corner(@dates.start, @leads.start))
      + (errors.diagonal(day, cut.end) - errors.diagonal(day, cut.start))
      + (errors.corner(@dates.end, @leads.end) - errors.corner(cut.end, @leads.end))
}

pub proof fn follows_edge(errors: Errors, cells: Region, day: Int) {
  require cells.leads.end <= errors.shape.leads.size, cells.days.start <= day <= cells.days.end
  claim cells.has_edge(errors, day, cells.cut_by(day))

  (dates, leads, cut) = (cells.dates, cells.leads, cells.cut_by(day))
  goes_straight(errors, day, leads, dates.start, dates.start, cut.start, leads.start)
  goes_across(errors, day, leads, dates.start, cut.start, cut.end)
  goes_straight(errors, day, leads, dates.start, cut.end, dates.end, leads.end)
}
