// Checks a table, and reduces it to a synopsis that fits a budget.

part of synopsis

// Of the bytes beyond the smallest synopsis, one in so many goes to the diagonals' limits, and one
// in so many of the others to the corners'. The rest go to terms.
const diagonals_share = 100
const limits_share = 10

pub type Refused =
  | wrong_shape
  | too_many_cells
  | too_many_bookings
  | no_such_date(Int)
  | too_few_rooms(Int)
  | budget_too_small(Int)  // The smallest budget that would do.

pub Refused is Shown {
  fn text(self) -> Text {
    match self {
      :wrong_shape => "the table doesn't have one count for each date and lead time"
      :too_many_cells => "the table has more than {max_cells} cells, dates or lead times"
      :too_many_bookings => "the table has more than {max_bookings} bookings"
      :no_such_date(date) => "the event on date {date} is outside the table"
      :too_few_rooms(rooms) => "a hotel can't have {rooms} rooms: it needs at least 1"
      :budget_too_small(needed) => "the budget is too small: at least {needed} bytes are needed"
    }
  }
}

spec fn is_allowed(table: Table, event_dates: [Int], rooms: Int?) -> Bool {
  0 <= table.dates <= max_cells
    and 0 <= table.leads <= max_cells
    and table.counts.size == table.dates * table.leads
    and table.counts.size <= max_cells
    and table.counts.sum() <= max_bookings
    and every date in event_dates { 0 <= date < table.dates }
    and (rooms else 1) >= 1
}

// Builds a synopsis that takes at most `budget` bytes, and keeps every count of `event_dates`
// exactly. Those may be in any order, and may repeat.
//
// With `rooms`, no total's high is more than that many bookings for each of its nights. If the
// table has a night with more, the highs rise above that to keep the true totals within them, and
// `night_limit` says how far.
pub fn build(table: Table, budget: Int, event_dates: [Int] = [], rooms: Int? = none) -> Synopsis
    fails Refused {
  // The budget is kept, and is only refused for a larger one.
  claim if succeeds { result.byte_size() <= budget }
  claim if fails :budget_too_small(needed) { needed > budget }

  // Nothing else is refused, unless it's impossible or too large.
  claim (succeeds or fails :budget_too_small(_)) == is_allowed(table, event_dates, rooms)

  claim if succeeds { result.rooms() == rooms }
  claim terminates

  // The rules in rules.stet follow from these.
  claim if succeeds { result.summarizes(table) and result.has_events(event_dates) }

  (dates, leads) = checked_sides(table)
  bookings = Bookings.of(bookings_in(table)) else fail :too_many_bookings
  if event_dates.first_where(date => date < 0 or date >= dates) is some(date) {
    fail :no_such_date(date)
  }

  room_count = if rooms is some(count) {
    some(Rooms.of(count) else fail :too_few_rooms(count))
  } else {
    none
  }

  special = split.in_order(event_dates, dates)
  (event_counts, rows) = split.apart(table.counts, dates, leads, special)
  proof splits_bookings(table.counts, dates, leads, special)
  exact = Events.pack(special, leads, event_counts)
  shape = Shape { dates: Axis(dates - special.size), leads: Axis(leads) }
  last = last_day.find(table.counts, dates, leads)
  spent = format.fixed_size + exact.byte_size() + last_day.byte_size
  on_events = exact.total(Span(0, special.size), Span(0, leads))
  ordinary = reduce(shape, rows, special, bookings - on_events, room_count, budget, spent)
  Synopsis { events: exact, ordinary, last_day: last, format: format.newest }
}

fn checked_sides(table: Table) -> (Length, Length) fails Refused {
  if table.dates < 0 or table.leads < 0 { fail :wrong_shape }
  dates = Length.of(table.dates) else fail :too_many_cells
  leads = Length.of(table.leads) else fail :too_many_cells
  if dates * leads > max_cells { fail :too_many_cells }
  if dates * leads != table.counts.size { fail :wrong_shape }
  (dates, leads)
}

// This is a pass over every cell, so it needs vectors, which `build` itself isn't compiled for.
simd fn bookings_in(table: Table) -> Int {
  require table.counts.size <= max_cells
  claim result == table.counts.sum()

  sum_of(table.counts)
}

// Fits the ordinary dates into what's left of a budget, of which `spent` bytes are gone.
fn reduce(
  shape: Shape,
  rows: [[u32]],
  event_dates: [u32],
  bookings: Bookings,
  rooms: Rooms?,
  budget: Int,
  spent: Int,
) -> Ordinary fails Refused {
  proved require shape.leads.size == 0 or rows.size == shape.dates.size
  proved require every row in rows { row.size == shape.leads.size }
  proved require bookings == rows_total(rows, 0, rows.size, Span(0, shape.leads.size))
  proved require events.is_rising(event_dates)
  proved require every date in event_dates { date < shape.dates.size + event_dates.size }
  claim if succeeds { spent + result.byte_size() <= budget }
  claim if succeeds {
    result.shape == shape and result.bookings == bookings and result.summarizes(rows, event_dates)
  }

  claim if succeeds { result.capacity?.rooms == rooms }
  claim if fails problem { problem is :budget_too_small(needed) and needed > budget }

  ranked = Ranking(Shortlist(shape, rows, bookings, budget), budget)
  least_limits = limits.size_with(shape, 1) + diagonals.size_with(1)
  taken = spent + capacity.size_if(rooms is not none)
  needed = taken + ranked.least_size() + least_limits
  if budget < needed { fail :budget_too_small(needed) }

  // If nothing is dropped, every limit is zero, and more stripes would be wasted.
  var stripes = u32(1), day_stripes = u32(0)
  chosen = ranked.all_within(budget - taken - least_limits) else {
    day_stripes =
      diagonals.stripes_within(shape, event_dates.size, (budget - needed) / diagonals_share)
    spare = budget - needed - (diagonals.size_with(day_stripes) - diagonals.size_with(1))
    stripes = limits.stripes_within(shape, spare / limits_share)
    for_limits = limits.size_with(shape, stripes) + diagonals.size_with(day_stripes)
    ranked.best_within(budget - taken - for_limits)
  }

  // Nothing else about the choice of terms matters to the bounds.
  if not chosen.is_tree_of(shape) { panic("the ranking gives a tree") }

  packed = Terms.pack(shape, chosen)
  source = Source { shape, rows, terms: chosen, event_dates }
  (margins, worst_by_day) = Limits.measure(source, bookings, stripes, day_stripes)
  Ordinary {
    shape,
    bookings,
    terms: packed,
    limits: margins,
    diagonals: Diagonals(worst_by_day, proof_only(diagonal_sweep.errors_of(source))),
    capacity: rooms.map(count => Capacity.measure(count, rows)),
    kept: proof_only(chosen),
  }
}
