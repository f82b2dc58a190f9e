// Splits a table's dates into the events and the ordinary ones.

part proofs/split

import ./axis { Length, Span }
import ./events
import ./totals { rows_total, running, total_of }

// Sorts the event dates, and drops the repeats.
pub fn in_order(event_dates: [Int], dates: Length) -> List<u32> {
  proved require every date in event_dates { 0 <= date < dates }
  claim events.is_rising(result) and result.size <= dates
  claim every date in result { date < dates and event_dates.has(date) }
  claim every date in event_dates { result.has(u32(date)) }

  var special = event_dates.map(date => u32(date)).sorted()
  special.dedup()
  prove every at, date in special { at <= date }
  special
}

pub spec fn is_event(special: [u32], date: Int) -> Bool {
  any event in special { event == date }
}

pub spec fn events_before(special: [u32], date: Int) -> Int {
  claim 0 <= result <= max(date, 0)

  if date <= 0 {
    0
  } else {
    events_before(special, date - 1) + Int(is_event(special, date - 1))
  }
}

spec fn row_of(counts: [u32], leads: Int, date: Int) -> [u32] {
  if 0 <= date * leads <= (date + 1) * leads <= counts.size {
    counts[date * leads..(date + 1) * leads]
  } else {
    []
  }
}

// The events' counts, among so many of the first dates.
pub spec fn event_counts_of(counts: [u32], leads: Int, special: [u32], dates: Int) -> [u32] {
  if dates <= 0 { return [] }
  earlier = event_counts_of(counts, leads, special, dates - 1)
  if is_event(special, dates - 1) { earlier + row_of(counts, leads, dates - 1) } else { earlier }
}

// The other rows.
pub spec fn ordinary_rows_of(counts: [u32], leads: Int, special: [u32], dates: Int) -> [[u32]] {
  claim result.size == max(dates, 0) - events_before(special, dates)

  if dates <= 0 { return [] }
  earlier = ordinary_rows_of(counts, leads, special, dates - 1)
  if is_event(special, dates - 1) { earlier } else { earlier + [row_of(counts, leads, dates - 1)] }
}

// Returns the events' counts, and the other dates' rows. With no lead times there are no rows, as
// they'd take memory for each date and hold nothing.
pub fn apart(
  counts: [u32],
  dates: Length,
  leads: Length,
  special: [u32],
) -> (List<u32>, List<[u32]>) {
  proved require counts.size == dates * leads, events.is_rising(special)
  proved require every date in special { date < dates }
  claim result.0 == event_counts_of(counts, leads, special, dates)
  claim leads == 0 or result.1 == ordinary_rows_of(counts, leads, special, dates)
  claim result.0.size == special.size * leads
  claim result.1.size == if leads == 0 { 0 } else { dates - special.size }
  claim every row in result.1 { row.size == leads }

  if leads == 0 { return ([], []) }

  var event_counts = List<u32>(), rows = List<[u32]>()
  for date in 0..dates {
    invariant events.is_split(special, date - rows.size, date)

    row = counts[date * leads..(date + 1) * leads]
    next_event = special.get(date - rows.size)
    if next_event == u32(date) { event_counts.extend(row) } else { rows.push(row) }
  }

  (event_counts, rows)
}
