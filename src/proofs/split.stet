// Why a table's totals are those of its events and its ordinary dates.

part of split

pub proof fn counts_events(special: [u32], count: Int, date: Int) {
  require events.is_rising(special), events.is_split(special, count, date), 0 <= date
  decreases date
  claim count == events_before(special, date)

  if date > 0 {
    is_last = count > 0 and special[count - 1] == date - 1
    counts_events(special, count - Int(is_last), date - 1)
  }
}

pub proof fn events_between(special: [u32], start: Int, end: Int) {
  spec between = events_before(special, end) - events_before(special, start)

  require 0 <= start <= end
  decreases end - start

  claim 0 <= between <= end - start
  claim if every date in start..end { is_event(special, date) } { between == end - start }

  if start < end { events_between(special, start, end - 1) }
}

pub proof fn event_counts_size(counts: [u32], width: Length, special: [u32], dates: Int) {
  require 0 <= dates, dates * width <= counts.size
  claim event_counts_of(counts, width, special, dates).size == events_before(special, dates) * width

  if dates > 0 { event_counts_size(counts, width, special, dates - 1) }
}

// A date's row stays where it was put, as later ones are added.
proof fn finds_row(counts: [u32], width: Length, special: [u32], dates: Int, date: Int) {
  spec before = events_before(special, date)
  spec event_counts = event_counts_of(counts, width, special, dates)
  spec rows = ordinary_rows_of(counts, width, special, dates)

  require 0 <= date < dates, dates * width <= counts.size
  decreases dates

  claim if is_event(special, date) {
    (before + 1) * width <= event_counts.size
      and event_counts[before * width..(before + 1) * width] == row_of(counts, width, date)
  } else {
    date - before < rows.size and rows[date - before] == row_of(counts, width, date)
  }

  event_counts_size(counts, width, special, dates - 1)
  if date < dates - 1 { finds_row(counts, width, special, dates - 1, date) }
}

// A rectangle's total is that of its events, and that of its ordinary dates.
pub proof fn adds_up(
  counts: [u32],
  width: Length,
  special: [u32],
  dates: Int,
  top: Int,
  bottom: Int,
  leads: Span,
) {
  spec first = events_before(special, top)
  spec last = events_before(special, bottom)
  spec event_counts = event_counts_of(counts, width, special, dates)
  spec rows = ordinary_rows_of(counts, width, special, dates)

  require 0 <= top <= bottom <= dates, dates * width <= counts.size, leads.is_within(width)
  decreases bottom - top

  claim total_of(counts, width, top, bottom, leads)
    == total_of(event_counts, width, first, last, leads)
      + rows_total(rows, top - first, bottom - last, leads)

  if top < bottom {
    date = bottom - 1
    adds_up(counts, width, special, dates, top, date, leads)
    events_between(special, top, date)
    finds_row(counts, width, special, dates, date)
    totals.running_in_part(counts, date * width, (date + 1) * width, leads.start)
    totals.running_in_part(counts, date * width, (date + 1) * width, leads.end)
    if is_event(special, date) {
      totals.running_in_part(event_counts, (last - 1) * width, last * width, leads.start)
      totals.running_in_part(event_counts, (last - 1) * width, last * width, leads.end)
    }
  }
}
