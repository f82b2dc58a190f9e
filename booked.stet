// Totals by booking day, which is a cell's stay date minus its lead time.

part of synopsis

pub type BackwardDays =
  | booking_days(Span)
  | pace_days(Int, Int)  // A day of a pace, and the earlier one that follows it.

pub BackwardDays is Shown {
  fn text(self) -> Text {
    match self {
      :booking_days(span) => "{span.start}..{span.end} is a backward span of booking days"
      :pace_days(day, next) => "a pace can't go back from day {day} to day {next}"
    }
  }
}

// The bookings for these stay dates that were made at these lead times, and on these days. The days
// are numbered like the dates, and may be anywhere outside the table.
pub fn Synopsis.total_booked(self, dates: Span, leads: Span, days: Span) -> Total
    fails OutsideTable | BackwardDays {
  rectangle = @total(dates, leads)
  if days.end < days.start { fail BackwardDays.booking_days(days) }
  cells = Region.trimmed(dates, leads, days) else return exactly(0)
  if cells.days == region.booking_days(dates, leads) { return rectangle }

  // The nights' own bounds may be the tighter ones, if few are cut or there are no diagonals.
  tally = @add_up(cells)
  margin = @margin_along(cells) else unlimited
  rest = @ordinary.bounds(tally.fraction, margin).narrowed(tally.low, tally.high)
  rest.plus(tally.exact).narrowed(0, rectangle.high)
}

// For each day, the bookings for these stay dates and lead times that were made before it. Days may
// repeat, but can't go back.
pub fn Synopsis.pace(self, dates: Span, leads: Span, days: [Int]) -> List<Total>
    fails OutsideTable | BackwardDays {
  @check_spans(dates, leads)
  for at in 1..days.size {
    if days[at] < days[at - 1] { fail BackwardDays.pace_days(days[at - 1], days[at]) }
  }

  var points = days.map(day => @total_booked(dates, leads, Span(Int.min_value(), day)))
  tighten(edit points)
  points
}

// The true totals never fall, so a low holds for the later points too, and a high for the earlier.
fn tighten(edit points: [Total]) {
  for at in reverse 1..points.size { points[at - 1] = points[at - 1].narrowed(0, points[at].high) }

  for at in 1..points.size {
    points[at].low = max(points[at].low, points[at - 1].low)
    points[at].estimate = max(points[at].estimate, points[at - 1].estimate)
  }
}

// A margin that puts no limit on any estimate.
const unlimited = i128(1) << 126

// Combines two sets of bounds on one total. They always overlap, unless the synopsis was forged.
fn Total.narrowed(self, other_low: Int, other_high: Int) -> Total {
  high = min(@high, other_high)
  low = min(max(@low, other_low), high)
  Total { low, estimate: @estimate.clamp(low, high), high }
}

// What some rectangles add up to. `exact` is for their events, and the rest for the other dates.
data Tally { exact: Bookings = 0, low: Bookings = 0, high: Bookings = 0, fraction: i128 = 0 }

// Takes each night that the booking days cut by itself, and the dates between them all at once.
simd fn Synopsis.add_up(self, cells: Region) -> Tally {
  var tally = Tally {}, date = cells.dates.start
  while date < cells.dates.end {
    run = cells.run_from(date)
    tally.add(self, run, cells.leads_on(date))
    date = run.end
  }

  tally
}

inline fn Tally.add(edit self, summary: Synopsis, dates: Span, leads: Span) {
  rows = summary.events.rows_in(dates)
  @exact += summary.events.total(rows, leads)

  (ordinary, rest) = (summary.ordinary, Span(dates.start - rows.start, dates.end - rows.end))
  if rest.start == rest.end { return }
  fraction = ordinary.terms.estimate(ordinary.shape, rest, leads)
  bounds = ordinary.bounds(fraction, ordinary.limits.margin(ordinary.shape, rest, leads))

  // No part of the table has more bookings than all of it.
  @low = min(@low + bounds.low, ordinary.bookings)
  @high = min(@high + bounds.high, ordinary.bookings)
  @fraction += fraction
}

// The most that the estimate of some cells can be off by. They're what was booked from their first
// day on, less what was booked from the day after their last.
fn Synopsis.margin_along(self, cells: Region) -> i128? {
  (try @margin_from(cells, cells.days.start)) + (try @margin_from(cells, cells.days.end))
}

// A day's edge runs down the start of the lead times, across its diagonal, and down their end. This
// limits the error of all the shorter lead times.
fn Synopsis.margin_from(self, cells: Region, day: Int) -> i128? {
  cut = cells.cut_by(day)
  @straight_margin(Span(cells.dates.start, cut.start), cells.leads.start)
    + (try @diagonal_margin(cut, day))
    + @straight_margin(Span(cut.end, cells.dates.end), cells.leads.end)
}

fn Synopsis.straight_margin(self, dates: Span, edge: Int) -> i128 {
  rest = @ordinary_rows(dates)
  if rest.start == rest.end or edge == 0 { return 0 }
  @ordinary.limits.margin(@ordinary.shape, rest, Span(0, edge))
}

fn Synopsis.diagonal_margin(self, dates: Span, day: Int) -> i128? {
  rest = @ordinary_rows(dates)
  if rest.start == rest.end { return 0 }
  days = diagonal_sweep.day_count(@ordinary.shape, @events.dates.size)
  limit = try @ordinary.diagonals?.limit(@all_dates().end - day, days)

  // It's off by the difference of two of the diagonal's errors, and there's none where that begins.
  if dates.start == max(day, 0) { limit } else { 2 * limit }
}

// The dates of a span that aren't events, as the ordinary table numbers them.
fn Synopsis.ordinary_rows(self, dates: Span) -> Span {
  rows = @events.rows_in(dates)
  Span(dates.start - rows.start, dates.end - rows.end)
}
