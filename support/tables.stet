// What the tests, the scripts, the benchmarks and the demo need to know about a table. The package
// uses none of this, so that no slip can change both an answer and its check.

import synopsis { Span, Synopsis, Table }

pub const any_day = Span(Int.min_value(), Int.max_value())

// Adds up the cells of a rectangle that were booked on some days.
pub fn true_total(table: Table, dates: Span, leads: Span, days: Span = any_day) -> Int {
  var sum = 0
  for date in dates.start..dates.end {
    (earliest, latest) = (date - (leads.end - 1), date - leads.start)
    for day in max(days.start, earliest)..min(days.end, latest + 1) {
      sum += table.counts[date * table.leads + (date - day)]
    }
  }

  sum
}

// The most bookings that any date has, apart from those that are left out.
pub fn fullest_night(table: Table, left_out: [Int] = []) -> Int {
  var fullest = 0
  for date in 0..table.dates {
    if left_out.has(date) { continue }
    fullest = max(fullest, table.counts.chunk(date, table.leads).sum(count => Int(count)))
  }

  fullest
}

// Rooms that hold the fullest night with some to spare, or only just, and rooms that don't.
pub fn rooms_to_try(table: Table) -> List<Int> {
  fullest = fullest_night(table)
  [Int.max_value(), fullest + 2, fullest, fullest - 1, 1].filter(rooms => rooms >= 1)
}

pub fn least_budget(table: Table, marked: [Int] = [], rooms: Int? = none) -> Int {
  _ = synopsis.build(table, 0, marked, rooms) catch :budget_too_small(needed) { return needed }
  panic("nothing fits in no bytes")
}

// Builds with so many bytes more than the smallest budget.
pub fn build_with_spare(
  table: Table,
  spare: Int,
  marked: [Int] = [],
  rooms: Int? = none,
) -> Synopsis {
  synopsis.build(table, least_budget(table, marked, rooms) + spare, marked, rooms)
}
