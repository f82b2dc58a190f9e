// What the true totals are. Only claims use these, and they share nothing with the code.

part proofs/totals

import ./axis { Length, Span }

// The total of so many of the first counts.
pub spec fn running(counts: [u32], cells: Int) -> Int {
  claim 0 <= result <= max(cells, 0) * u32.max_value()

  if cells <= 0 { 0 } else { running(counts, cells - 1) + (counts.get(cells - 1) else 0) }
}

// The total of the rows from `top` up to `bottom`, at some lead times, where each has `width`.
pub spec fn total_of(counts: [u32], width: Int, top: Int, bottom: Int, leads: Span) -> Int {
  decreases bottom - top

  if bottom <= top { return 0 }
  start = (bottom - 1) * width
  in_last = running(counts, start + leads.end) - running(counts, start + leads.start)
  total_of(counts, width, top, bottom - 1, leads) + in_last
}

// The same, for a list of rows.
pub spec fn rows_total(rows: [[u32]], top: Int, bottom: Int, leads: Span) -> Int {
  decreases bottom - top

  if bottom <= top or not (1 <= bottom <= rows.size) { return 0 }
  last = rows[bottom - 1]
  rows_total(rows, top, bottom - 1, leads) + running(last, leads.end) - running(last, leads.start)
}

// The total of one date's cells that were booked on some days, from one lead time up to another.
pub spec fn booked_on(
  counts: [u32],
  width: Int,
  date: Int,
  start: Int,
  end: Int,
  days: Span,
) -> Int {
  decreases end - start

  if end <= start { return 0 }
  lead = end - 1
  booked_on(counts, width, date, start, lead, days)
    + if days.start <= date - lead < days.end { counts.get(date * width + lead) else 0 } else { 0 }
}

// The same, for the dates from `top` up to `bottom`.
pub spec fn booked_of(
  counts: [u32],
  width: Int,
  top: Int,
  bottom: Int,
  leads: Span,
  days: Span,
) -> Int {
  decreases bottom - top

  if bottom <= top { return 0 }
  booked_of(counts, width, top, bottom - 1, leads, days)
    + booked_on(counts, width, bottom - 1, leads.start, leads.end, days)
}

// Whether none of so many dates has a booking that was made after this day.
pub spec fn is_empty_after(counts: [u32], width: Int, dates: Int, day: Int) -> Bool {
  every date in 0..dates {
    every lead in 0..width {
      date - lead <= day or count_at(counts, width, date, lead) == 0
    }
  }
}

pub spec fn count_at(counts: [u32], width: Int, date: Int, lead: Int) -> Int {
  opaque

  counts.get(date * width + lead) else 0
}
