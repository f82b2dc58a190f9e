// Reduces a hotel's bookings, by stay date and lead time, to a few Haar terms that give the total
// of any rectangle, with bounds that are certain.
//
// A build (building.stet) takes these steps, whose files are in src/.
// 1. The events are taken out of the table, and stored exactly (split, events).
// 2. The other dates go through an exact Haar transform, whose *terms* are sums and differences
//    over ever larger blocks (haar). Those that might fit are listed and ranked (shortlist,
//    ranking).
// 3. The best are saved as a tree. Most hotels' are held in memory as *bands*, which vectors search
//    more quickly (terms, tree, bands). A question reads only the terms whose blocks its edges cut.
// 4. *Limits* on what was dropped are measured against the table, at its corners (sweep, limits)
//    and along each booking day, which is a *diagonal* of it (diagonal_sweep, diagonals).
//
// answer.stet says how those make an answer, rectangles.stet and booked.stet have the questions,
// and rules.stet has what's promised of them.

pub module

part answer, building, rectangles, booked, spill, rooms, saving, rules, definitions
part src/proofs/building, src/proofs/rectangles, src/proofs/booked
part src/proofs/last_day, src/proofs/rooms

import crc
import cursor
import ./src/axis { Axis, Length }
import ./src/bands
import ./src/capacity { Capacity, Rooms }
import ./src/cell_counts { sum_of }
import ./src/diagonal_sweep { Errors }
import ./src/diagonals { Diagonals }
import ./src/events { Events }
import ./src/format { Format }
import ./src/haar { Shape }
import ./src/kept { Kept }
import ./src/last_day { Day }
import ./src/limits { Limits }
import ./src/ranking { Ranking }
import ./src/region { Region }
import ./src/shortlist { Shortlist }
import ./src/split
import ./src/sweep { Source }
import ./src/terms { Terms }
import ./src/totals { booked_of, rows_total, total_of }
import ./src/tree

// These come from the widths of the positions and the terms that a synopsis stores.
pub const max_cells = axis.max_cells
pub const max_bookings = (1 << (tree.max_width - 1)) - 1

type Bookings = Int where 0 <= it <= max_bookings

// `Span(start, end)` is the dates or lead times from `start` up to `end`, which isn't included.
pub type Span = axis.Span

// The bookings for a stay date that were made `lead` days ahead are `counts[date * leads + lead]`.
pub data Table { dates: Int, leads: Int, counts: [u32] }

// The dates that aren't events, as a table of their own. They're numbered again from 0, and then
// called *rows*. So a span of `dates` is always the caller's, and a span of `rows` is this table's.
type Ordinary {
  shape: Shape,
  bookings: Bookings,
  terms: Terms,
  limits: Limits,
  diagonals: Diagonals?,   // None if its format doesn't have them.
  capacity: Capacity?,     // None if it was given no rooms.
  kept: ProofOnly<Kept?>,  // What `build` packed into `terms`.
}
  claim @terms.is_safe() and @limits.suit(@shape)

Ordinary is Equal {
  fn equals(self, other: Ordinary) -> Bool {
    @shape == other.shape
      and @bookings == other.bookings
      and @terms == other.terms
      and @limits == other.limits
      and @diagonals == other.diagonals
      and @capacity == other.capacity
  }
}

pub type Synopsis {
  events: Events,
  ordinary: Ordinary,
  last_day: Day,  // The last booking day. If its format doesn't have that, it's the last date.
  format: Format,
}
  claim totals.running(@events.counts, @events.counts.size) + @ordinary.bookings <= max_bookings
  claim @events.leads == @ordinary.shape.leads.size
    and @events.fits_among(@ordinary.shape.dates.size)

pub fn Synopsis.all_dates(self) -> Span { Span(0, @ordinary.shape.dates.size + @events.dates.size) }

pub fn Synopsis.all_leads(self) -> Span { Span(0, @ordinary.shape.leads.size) }

// The dates whose counts are exact, in order.
pub fn Synopsis.event_dates(self) -> List<Int> { @events.dates.map(date => Int(date)) }

// How much of the budget was used. Neither the packed data in memory nor `to_bytes` takes more.
pub fn Synopsis.byte_size(self) -> Int {
  format.fixed_size
    + @events.byte_size()
    + @ordinary.byte_size()
    + if @format.has_last_day { last_day.byte_size } else { 0 }
}

fn Ordinary.byte_size(self) -> Int {
  @terms.byte_size()
    + @limits.byte_size()
    + (@diagonals?.byte_size() else 0)
    + capacity.size_if(@capacity is not none)
}

// The day after the last booking day. Nothing was booked from then on.
inline fn Synopsis.bookings_end(self) -> Int { @last_day + 1 }

// Where a span of dates is kept: its events' positions among the events, and its other dates' rows.
data Places { events: Span, rows: Span }

inline fn Synopsis.places_of(self, dates: Span) -> Places {
  proved require dates.is_within(@all_dates().end)
  claim result.events.start == split.events_before(@events.dates, dates.start)
    and result.events.end == split.events_before(@events.dates, dates.end)
  claim result.rows.start == @rows_before(dates.start)
    and result.rows.end == @rows_before(dates.end)
  claim result.events.is_within(@events.dates.size)
    and result.rows.is_within(@ordinary.shape.dates.size)
  claim if @are_events(dates) { result.rows.start == result.rows.end }

  positions = @events.positions_in(dates)
  proof splits_dates(self, dates, positions)
  Places { events: positions, rows: Span(dates.start - positions.start, dates.end - positions.end) }
}

fn Synopsis.ordinary_rows(self, dates: Span) -> Span {
  require dates.is_within(@all_dates().end)
  claim result.start == @rows_before(dates.start) and result.end == @rows_before(dates.end)
  claim result.is_within(@ordinary.shape.dates.size)
  claim never panics

  @places_of(dates).rows
}
