// What a diagonal's error is, and what the sweep holds of each.

part of diagonal_sweep

// A table's errors, by the dates of the whole table. An event adds nothing to them.
pub spec data Errors { shape: Shape, rows: [[u32]], terms: Kept, event_dates: [u32] }

pub spec fn errors_of(source: Source) -> Errors {
  Errors {
    shape: source.shape,
    rows: source.rows,
    terms: source.terms,
    event_dates: source.event_dates,
  }
}

pub spec fn Errors.dates(self) -> Int { @shape.dates.size + @event_dates.size }

pub spec fn Errors.days(self) -> Int { @dates() + @shape.leads.size - 1 }

pub spec fn Errors.corner(self, date: Int, lead: Int) -> Int {
  sweep.error_at(@shape, @rows, @terms, date - split.events_before(@event_dates, date), lead)
}

pub spec fn Errors.diagonal(self, day: Int, date: Int) -> Int {
  decreases date

  if date <= max(day, 0) { return 0 }
  edge = date - day
  @diagonal(day, date - 1)
    + if edge < @shape.leads.size { @corner(date, edge) - @corner(date - 1, edge) } else { 0 }
}

// Whether the errors of the diagonal at a place are within a limit, up to a date.
pub spec fn Errors.stay_within(self, place: Int, end: Int, limit: Int) -> Bool {
  every date in 0..=end { @diagonal(@dates() - place, date).abs() <= limit }
}

// Whether every diagonal's errors are within its stripe's number of bookings, if there are stripes.
pub spec fn Errors.are_within(self, worst: [Int]) -> Bool {
  worst.size == 0 or every place in 0..@days() {
    @stay_within(place, @dates(), (worst.get(place * worst.size / @days()) else 0) * @shape.one())
  }
}

// What's been subtracted at a place, for a night that hasn't been added yet.
spec fn Errors.ahead(self, place: Int, date: Int) -> Int {
  edge = date + 1 - (@dates() - place)
  if date < @dates() and 0 < edge < @shape.leads.size { @corner(date, edge) } else { 0 }
}

// Whether it has taken in so many rows, and the events that follow them.
pub spec fn DiagonalSweep.is_after<N: Amount>(self, errors: Errors, rows: Int) -> Bool {
  @sums.size == @largest.size == errors.days()
    and is_next(errors.event_dates, rows, @date)
    and (every place, sum in @sums {
      sum.exact() == errors.diagonal(errors.dates() - place, @date) - errors.ahead(place, @date)
    })
    and every place, most in @largest { errors.stay_within(place, @date, most.exact()) }
}

// Whether a date isn't an event, and so many others that aren't come before it.
spec fn is_next(event_dates: [u32], rows: Int, date: Int) -> Bool {
  events.is_split(event_dates, date - rows, date)
    and events.is_split(event_dates, date - rows, date + 1)
}

pub proof fn skips_events(errors: Errors, day: Int, rows: Int, from: Int, to: Int) {
  require events.is_rising(errors.event_dates), 0 <= from <= to
  require split.events_before(errors.event_dates, from) == from - rows
  require split.events_before(errors.event_dates, to) == to - rows
  decreases to - from
  claim every date in from..=to { errors.diagonal(day, date) == errors.diagonal(day, from) }

  if from < to { skips_events(errors, day, rows, from, to - 1) }
}
