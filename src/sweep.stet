// Works out each corner's error, a date at a time, and never holds more than a row of them.

import ./axis { Axis, Span }
import ./changes { Amount, cell_of }
import ./events
import ./haar { Shape }
import ./kept { Kept }
import ./totals { rows_total }

// A table's rows, the terms that stand for them, and the dates that were taken out from among them.
pub data Source { shape: Shape, rows: [[u32]], terms: read Kept, event_dates: [u32] = [] }

pub fn Source.all_dates(self) -> Int { @shape.dates.size + @event_dates.size }

pub spec fn Source.is_valid(self) -> Bool {
  @terms.is_ordered()
    and @rows.size == @shape.dates.size > 0
    and @shape.leads.size > 0
    and every row in @rows { row.size == @shape.leads.size }
}

pub spec fn Source.has_calendar(self) -> Bool {
  events.is_rising(@event_dates)
    and every date in @event_dates { date < @shape.dates.size + @event_dates.size }
}

pub fn Source.is_empty(self) -> Bool { @shape.dates.size == 0 or @shape.leads.size == 0 }

pub spec fn Source.bookings(self) -> Int {
  rows_total(@rows, 0, @rows.size, Span(0, @shape.leads.size))
}

// How far the terms are off for all that comes before a corner, with the shape's binary places.
pub spec fn error_at(shape: Shape, rows: [[u32]], terms: Kept, date: Int, lead: Int) -> Int {
  rows_total(rows, 0, date, Span(0, lead)) * shape.one() - terms.corner(shape, date, lead)
}

pub spec fn Source.error(self, date: Int, lead: Int) -> Int {
  error_at(@shape, @rows, @terms, date, lead)
}

// The zone of an edge of the lead times, as limits.stet describes it.
pub fn lead_zone(leads: Axis, edge: Int) -> Int {
  require 1 <= edge <= leads.size
  claim result == zone_of(leads, edge) and 0 <= result <= leads.levels

  edge.bit_width() * Int(edge < leads.size)
}

pub spec fn zone_of(leads: Axis, edge: Int) -> Int {
  claim 0 <= result <= leads.levels by { cases leads.levels }

  if 1 <= edge < leads.size { edge.bit_width() } else { 0 }
}

// Its errors are counted in N.
pub trait Sweep<N: Amount> {
  // Whether it has worked out the corners after so many dates.
  spec is_after(self, source: Source, dates: Int) -> Bool

  // What it holds as the largest error at an edge of the lead times.
  spec largest_at(self, source: Source, edge: Int) -> Int

  // Moves on to the corners after a date.
  add_date(edit self, source: Source, date: Int)
    proved require source.is_valid(), 0 <= date < source.rows.size, @is_after(source, date)
    claim @is_after(source, date + 1)
    claim every edge in 1..=source.shape.leads.size {
      @largest_at(source, edge)
        >= max((old self).largest_at(source, edge), source.error(date + 1, edge).abs())
    }

  // Adds or subtracts the error at each edge of the lead times but the far one.
  add_errors(self, source: ProofOnly<Source>, dates: ProofOnly<Int>, sign: Int, edit sums: [N])
    proved require source.is_valid(), 0 <= dates <= source.rows.size, @is_after(source, dates)
    proved require sums.size == source.shape.leads.size, sign == 1 or sign == -1
    claim every edge, sum in sums {
      sum.exact() == (old sums)[edge].exact() + sign * source.error(dates, edge)
    }

  // Raises each zone's limit to the largest error since the last call, in whole bookings.
  take_largest(edit self, source: Source, dates: ProofOnly<Int>, edit limits: [Int])
    proved require source.is_valid(),
      @is_after(source, dates),
      limits.size == source.shape.leads.levels + 1
    claim @is_after(source, dates)
    claim every zone, limit in limits { limit >= (old limits)[zone] }
    claim every edge in 1..=source.shape.leads.size {
      limits[zone_of(source.shape.leads, edge)] * source.shape.one()
        >= (old self).largest_at(source, edge)
    }
}

// Raises a zone's limit to an error, which is rounded up to whole bookings.
pub inline fn raise(edit limits: [Int], shape: Shape, zone: Int, error: i128) {
  claim every at, limit in limits { limit >= (old limits)[at] }
  claim 0 <= zone < limits.size and limits[zone] * shape.one() >= error

  limits[zone] = max(limits[zone], -Int(-error >> shape.fraction_bits()))
}

// How a corner's error follows from its three neighbors'.
pub proof fn error_of_cell(source: Source, date: Int, lead: Int) {
  require source.is_valid(), 0 <= date < source.rows.size, 0 <= lead < source.shape.leads.size
  claim source.error(date + 1, lead + 1) - source.error(date, lead + 1)
    == source.error(date + 1, lead)
      - source.error(date, lead)
      + source.rows[date][lead] * source.shape.one()
      - cell_of(source.terms, source.shape, date, lead)
}

pub proof fn no_error_at_start(source: Source, date: Int, lead: Int) {
  require source.is_valid(), 0 <= date <= source.rows.size, 0 <= lead <= source.shape.leads.size
  require date == 0 or lead == 0
  claim source.error(date, lead) == 0

  kept.corner_is_bounded(source.terms, source.shape, source.terms.values.size, date, lead)
  totals.no_leads(source.rows, 0, date, 0)
}

pub proof fn error_fits(source: Source, date: Int, lead: Int) {
  spec places = source.shape.dates.levels + source.shape.leads.levels

  require source.is_valid(), 0 <= date <= source.rows.size, 0 <= lead <= source.shape.leads.size
  require source.bookings() < (1 << 62) >> places, source.terms.fits(source.shape)

  claim source.error(date, lead).abs() <= Int.max_value()

  totals.part_of_table(
    source.rows,
    source.shape.leads.size,
    source.rows.size,
    0,
    date,
    Span(0, lead),
  )
  kept.corner_fits(source.terms, source.shape, date, lead)
  prove 0 <= rows_total(source.rows, 0, date, Span(0, lead)) * source.shape.one() < 1 << 62 by {
    cases places
  }
}
