// Totals by booking day, which is a cell's stay date minus its lead time.

part of synopsis

pub type BackwardDays =
  | booking_days(Span)
  | pace_days(Int, Int)  // A day of a pace, and the earlier one that follows it.

pub BackwardDays is Shown {
  fn text(self) -> Text {
    match self {
      :booking_days(span) => "{span.start}..{span.end} is a backward span of booking days"
      :pace_days(day, next) => "a pace can't go back from day {day} to day {next}"
    }
  }
}

// The bookings for these stay dates that were made at these lead times, and on these days. The days
// are numbered like the dates, and may be anywhere outside the table. Those after its last booking
// day add nothing.
pub fn Synopsis.total_booked(self, dates: Span, leads: Span, days: Span) -> Total
    fails OutsideTable | BackwardDays {
  claim succeeds == (@has(dates, leads) and days.start <= days.end)
  claim if succeeds { result.is_ordered() }
  claim if succeeds {
    every table: Table {
      if @stands_for(table) {
        result.low <= table.total_booked(dates, leads, days) <= result.high
      }
    }
  }

  claim terminates
  claim never panics except [
    bands.Bands.estimate,
    bands.Bands.parts,
    bands.Bands.entry,
    bands.Bands.all_leads,
    bands.Bands.some_leads,
    bands.Path.new,
    bands.Parts.values_of,
    bands.Parts.value_at,
    bands.Parts.descend,
    bands.Several.add,
    add_fractions,
  ]

  rectangle = @total(dates, leads)
  if days.end < days.start { fail BackwardDays.booking_days(days) }
  past = @up_to_last_day(days)
  cells = Region.trimmed(dates, leads, past) else {
    prove every table: Table {
      if @stands_for(table) { table.total_booked(dates, leads, days) == 0 }
    } by {
      later_days_add_nothing(self, table, dates, leads, days, past)
      region.counts_nothing(table.counts, @events.leads, dates.start, dates.end, leads, past)
    }

    return exactly(0)
  }

  is_uncut = cells.days == @up_to_last_day(region.booking_days(dates, leads))
  prove every table: Table {
    if @stands_for(table) {
      truth = table.total_booked(dates, leads, days)
      truth == table.total_booked(cells.dates, leads, cells.days)
        and truth <= rectangle.high
        and (not is_uncut or rectangle.low <= truth)
    }
  } by {
    if @stands_for(table) {
      answer_holds(self, table, rectangle, dates, leads)
      cells_have_all(self, table, cells, dates, days)
    }
  }

  if is_uncut { rectangle } else { @total_in(cells).narrowed(0, rectangle.high) }
}

fn Synopsis.up_to_last_day(self, days: Span) -> Span {
  Span(min(days.start, @bookings_end()), min(days.end, @bookings_end()))
}

// Bounds a region both by its nights and by its edges.
fn Synopsis.total_in(self, cells: Region) -> Total {
  proved require @has(cells.dates, cells.leads), cells.days.end <= @bookings_end()
  claim result.is_ordered() and @has_room(result.high, cells.dates)
  claim if @are_events(cells.dates) { result.low == result.high }
  claim every table: Table {
    if @stands_for(table) {
      result.low <= table.total_booked(cells.dates, cells.leads, cells.days) <= result.high
    }
  }

  (counted, spilled) = @with_image(cells)

  // The nights' own bounds may be the tighter ones, if few are cut or there are no diagonals.
  tally = @add_up(counted)
  most = @margin_along(counted)
  bounds = if most is some(margin) {
    @ordinary.bounds(tally.center, margin)
  } else {
    Total { ..@ordinary.bounds(tally.center, 0), low: 0, high: @ordinary.bookings }
  }

  prove every table: Table {
    if @stands_for(table) {
      truth = table.total_booked(counted.dates, counted.leads, counted.days) - tally.exact
      bounds.low <= truth <= bounds.high
    }
  } by {
    if @stands_for(table) {
      truth = table.total_booked(counted.dates, counted.leads, counted.days) - tally.exact
      if most is some(margin) { prove @ordinary.shape.is_near(truth, tally.center, margin) }
    }
  }

  prove every table: Table {
    if @stands_for(table) {
      table.total_booked(cells.dates, cells.leads, cells.days)
        == table.total_booked(counted.dates, counted.leads, counted.days)
    }
  } by {
    if @stands_for(table) {
      later_days_add_nothing(self, table, cells.dates, cells.leads, cells.days, counted.days)
    }
  }

  adjusted = add_fractions(tally.adjusted, spilled)
  @ordinary.with_estimate(bounds, adjusted).narrowed(tally.low, tally.high).plus(tally.exact)
}

// For each day, the bookings for these stay dates and lead times that were made before it. Days may
// repeat, but can't go back.
pub fn Synopsis.pace(self, dates: Span, leads: Span, days: [Int]) -> List<Total>
    fails OutsideTable | BackwardDays {
  claim succeeds == (@has(dates, leads) and every at in 1..days.size { days[at - 1] <= days[at] })
  claim if succeeds { result.size == days.size and never_fall(result) }
  claim if succeeds {
    every point in result { point.is_ordered() }
  }

  claim if succeeds {
    every at in 1..days.size {
      days[at - 1] < @bookings_end() or result[at] == result[at - 1]
    }
  }

  claim if succeeds {
    every table: Table {
      if @stands_for(table) { hold(result, table.pace(dates, leads, days).totals) }
    }
  }

  claim if succeeds {
    every table: Table {
      every most: Int {
        every at, point in result {
          if @is_limited_to(table, most) {
            point.fits_nights(most, dates, leads, days_before(days[at]))
          }
        }
      }
    }
  }

  claim if succeeds and any table: Table { @stands_for(table) } {
    every at, point in result {
      if @total_booked(dates, leads, days_before(days[at])) returns alone {
        alone.low <= point.low and point.high <= alone.high
      }
    }
  }

  claim terminates
  claim never panics except [
    bands.Bands.estimate,
    bands.Bands.parts,
    bands.Bands.entry,
    bands.Bands.all_leads,
    bands.Bands.some_leads,
    bands.Path.new,
    bands.Parts.values_of,
    bands.Parts.value_at,
    bands.Parts.descend,
    bands.Several.add,
    add_fractions,
  ]

  @check_spans(dates, leads)
  for at in 1..days.size {
    if days[at] < days[at - 1] { fail BackwardDays.pace_days(days[at - 1], days[at]) }
  }

  var points = days.map(day => @total_booked(dates, leads, days_before(day)))
  spec alone = points
  tighten(edit points)
  prove every table: Table {
    if @stands_for(table) {
      hold(points, table.pace(dates, leads, days).totals)
        and every at, point in points { alone[at].low <= point.low }
    }
  } by {
    if @stands_for(table) { pace_never_falls(table, dates, leads, days) }
  }

  prove every table: Table {
    every most: Int {
      every at, point in points {
        if @is_limited_to(table, most) {
          point.fits_nights(most, dates, leads, days_before(days[at]))
        }
      }
    }
  } by {
    if @is_limited_to(table, most) {
      limits_booked(self, table, alone[at], dates, leads, days_before(days[at]), most)
    }
  }

  points
}

fn days_before(day: Int) -> Span { Span(Int.min_value(), day) }

// The true totals never fall, so a low holds for the later points too, and a high for the earlier.
fn tighten(edit points: [Total]) {
  proved require every point in points { point.is_ordered() }
  claim never_fall(points) and every point in points { point.is_ordered() }
  claim every at, point in points { point.high <= (old points)[at].high }
  claim every at in 1..points.size {
    (old points)[at] != (old points)[at - 1] or points[at] == points[at - 1]
  }

  claim every truths: Truths { still_hold(points, old points, truths.totals) }

  for at in reverse 1..points.size {
    invariant every k in max(at, 1)..points.size { points[k - 1].high <= points[k].high }
    invariant every k, point in points { point == (old points)[k].narrowed(0, point.high) }
    invariant every k in max(at, 1)..points.size {
      (old points)[k] != (old points)[k - 1] or points[k] == points[k - 1]
    }

    points[at - 1] = points[at - 1].narrowed(0, points[at].high)
  }

  spec lowered = points
  for at in 1..points.size {
    // The highs no longer fall, so nothing is raised above its own.
    invariant every point in points { point.is_ordered() }
    invariant every k, point in points {
      point.low >= lowered[k].low
        and point.estimate >= lowered[k].estimate
        and (k < at or point == lowered[k])
    }

    invariant every k in 1..min(at, points.size) {
      lowered[k] != lowered[k - 1] or points[k] == points[k - 1]
    }

    points[at].low = max(points[at].low, points[at - 1].low)
    points[at].estimate = max(points[at].estimate, points[at - 1].estimate)
  }
}

// What some rectangles add up to. `exact` is for their events, and the rest for the other dates.
data Tally {
  exact: Bookings = 0,
  low: Bookings = 0,
  high: Bookings = 0,
  center: Fraction = 0,
  adjusted: Fraction = 0,
}

// Takes each night that the booking days cut by itself, and the dates between them all at once.
simd fn Synopsis.add_up(self, cells: Region) -> Tally {
  proved require @has(cells.dates, cells.leads)
  claim if @are_events(cells.dates) { result.high == 0 }
  claim @has_room(result.exact + result.high, cells.dates)
  claim every table: Table {
    if @stands_for(table) { result.is_of(self, table, cells, cells.dates.end) }
  }

  asked_rows = @ordinary_rows(cells.dates)
  var tally = Tally {}, date = cells.dates.start
  while date < cells.dates.end {
    // The tally bounds the cells so far, and is off by just the errors along their two edges.
    invariant every table: Table {
      if @stands_for(table) { tally.is_of(self, table, cells, date) }
    }

    // Each run is capped by itself, so their sum needs no cap of its own.
    invariant @has_room(tally.exact + tally.high, Span(cells.dates.start, date))
    decreases cells.dates.end - date

    spec earlier = tally
    (run, window) = (cells.run_from(date), cells.leads_on(date))
    proof split.events_between(@events.dates, run.end, cells.dates.end)
    tally.add(self, run, window, asked_rows)
    prove every table: Table {
      if @stands_for(table) { tally.is_of(self, table, cells, run.end) }
    } by {
      if @stands_for(table) { tallies_run(tally, earlier, self, table, cells, run, window) }
    }

    date = run.end
  }

  tally
}

inline fn Tally.add(edit self, summary: Synopsis, dates: Span, leads: Span, asked_rows: Span) {
  proved require summary.has(dates, leads), leads.start < leads.end
  proved require 0 <= asked_rows.start <= summary.rows_before(dates.start)
  proved require summary.rows_before(dates.end)
    <= asked_rows.end
    <= summary.ordinary.shape.dates.size
  proved require @exact <= summary.exact_before(dates.start)
  claim @exact <= summary.exact_before(dates.end)
  claim if summary.are_events(dates) { @high == old @high }
  claim summary.has_room(@exact + @high - (old @exact) - (old @high), dates)
  claim @follows(old self, summary, dates, summary.ordinary_rows(dates), leads)

  places = summary.places_of(dates)
  spec (counts, width) = (summary.events.counts, summary.events.leads)
  proof totals.part_of_rows(counts, width, places.events.start, places.events.end, leads)
  proof totals.running_grows(counts, places.events.end * width, counts.size)
  @exact += summary.events.total(places.events, leads)

  (ordinary, rows) = (summary.ordinary, places.rows)
  if rows.start == rows.end { return }
  center = ordinary.terms.sum_in(ordinary.shape, rows, leads)
  margin = ordinary.limits.margin(ordinary.shape, rows, leads)
  bounds = ordinary.capped(ordinary.bounds(center, margin), rows)

  // No part of the table has more bookings than all of it.
  @low = min(@low + bounds.low, ordinary.bookings)
  @high = min(@high + bounds.high, ordinary.bookings)
  @center = add_fractions(@center, center)
  @adjusted =
    add_fractions(@adjusted, ordinary.trim_padding(center, rows, leads, asked_rows, summary.format))
}

// The most that the center of some cells can be off by. They're what was booked from their first
// day on, less what was booked from the day after their last.
fn Synopsis.margin_along(self, cells: Region) -> i128? {
  proved require @has(cells.dates, cells.leads)
  claim if result is some(margin) {
    0 <= margin < 1 << 69 and every table: Table {
      @is_within(table, cells.error(@errors(table), cells.dates.end), margin)
    }
  }

  (try @margin_from(cells, cells.days.start)) + (try @margin_from(cells, cells.days.end))
}

// A day's edge runs down the start of the lead times, across its diagonal, and down their end. This
// limits the error of all the shorter lead times.
fn Synopsis.margin_from(self, cells: Region, day: Int) -> i128? {
  spec top = cells.dates.start
  proved require @has(cells.dates, cells.leads), cells.days.start <= day <= cells.days.end
  claim if result is some(margin) {
    0 <= margin < 1 << 68 and every table: Table {
      @is_within(
        table,
        region.edge_error(@errors(table), day, cells.leads, top, cells.dates.end),
        margin,
      )
    }
  }

  cut = cells.cut_by(day)
  prove every table: Table { cells.has_edge(@errors(table), day, cut) } by {
    region.follows_edge(@errors(table), cells, day)
  }

  @straight_margin(Span(cells.dates.start, cut.start), cells.leads.start)
    + (try @diagonal_margin(cut, day))
    + @straight_margin(Span(cut.end, cells.dates.end), cells.leads.end)
}

fn Synopsis.straight_margin(self, dates: Span, edge: Int) -> i128 {
  proved require @has(dates, Span(0, edge)), @ordinary.shape.leads.size > 0
  claim 0 <= result < 1 << 66
  claim every table: Table {
    @is_within(
      table,
      @errors(table).corner(dates.end, edge) - @errors(table).corner(dates.start, edge),
      result,
    )
  } by {
    if @stands_for(table) and @ordinary.shape.dates.size > 0 {
      errors = @errors(table)
      limits.covers_corner(
        @ordinary.limits,
        errors.shape,
        errors.rows,
        errors.terms,
        @rows_before(dates.start),
        edge,
      )
      limits.covers_corner(
        @ordinary.limits,
        errors.shape,
        errors.rows,
        errors.terms,
        @rows_before(dates.end),
        edge,
      )
    }
  }

  rows = @ordinary_rows(dates)
  if rows.start == rows.end or edge == 0 { return 0 }
  @ordinary.limits.margin(@ordinary.shape, rows, Span(0, edge))
}

fn Synopsis.diagonal_margin(self, dates: Span, day: Int) -> i128? {
  proved require dates.is_within(@all_dates().end)
  proved require dates.start == dates.end
    or (day <= dates.start and dates.end < day + @all_leads().end)
  claim if result is some(margin) {
    0 <= margin < 1 << 65 and every table: Table {
      @is_within(
        table,
        @errors(table).diagonal(day, dates.end) - @errors(table).diagonal(day, dates.start),
        margin,
      )
    }
  }

  rows = @ordinary_rows(dates)
  prove every table: Table {
    rows.start != rows.end
      or @errors(table).diagonal(day, dates.end) == @errors(table).diagonal(day, dates.start)
  } by {
    if rows.start == rows.end {
      diagonal_sweep.skips_events(@errors(table), day, rows.start, dates.start, dates.end)
    }
  }

  if rows.start == rows.end { return 0 }
  days = diagonal_sweep.day_count(@ordinary.shape, @events.dates.size)
  limit = try @ordinary.diagonals?.limit(@all_dates().end - day, days)
  prove every table: Table {
    @is_within(table, @errors(table).diagonal(day, dates.start), limit)
      and @is_within(table, @errors(table).diagonal(day, dates.end), limit)
  } by {
    if @stands_for(table) and @ordinary.diagonals is some(by_day) {
      errors = @errors(table)
      prove by_day.cover(errors) and errors.days() == days
    }
  }

  // It's off by the difference of two of the diagonal's errors, and there's none where that begins.
  if dates.start == max(day, 0) { limit } else { 2 * limit }
}
