// Tries the largest tables, those whose sums need every bit, and those with very long sides.

import random
import synopsis { Span, Table }
import /support/spans { any_span }

// Each count is a date's factor times a lead time's, so any true total is quick to work out.
pub fn try_table(
  dates: Size,
  leads: Size,
  least_factor: u16,
  most_factor: u16,
  budget: Int,
  rooms: Int? = none,
) {
  var rng = random.new(dates)
  factors = List.filled_by(
    dates + leads,
    _ => u16(least_factor + rng.below(Int(most_factor - least_factor) + 1)),
  )
  (by_date, by_lead) = (factors[..dates], factors[dates..])
  counts = List.filled_by(dates * leads, at => u32(by_date[at / leads]) * by_lead[at % leads])
  event_dates: List<Int> = if dates > 1 { [dates / 3] } else { [] }

  start = Clock.monotonic()
  saved = synopsis.build(Table { dates, leads, counts }, budget, event_dates, rooms).to_bytes()
  Console.print("{dates} by {leads}: {saved.size} bytes, in {Clock.monotonic() - start}")
  summary = synopsis.from_bytes(saved)
  if summary.byte_size() > budget { panic("the budget is exceeded") }

  // Each is a rectangle, and whether it has to be exact.
  var cases: List<(Span, Span, Bool)> = [(Span(0, dates), Span(0, leads), true)]
  for date in event_dates {
    cases.push((Span(date, date + 1), any_span(edit rng, leads, :even), true))
  }

  for _ in 0..50 {
    cases.push((any_span(edit rng, dates, :even), any_span(edit rng, leads, :even), false))
  }

  fullest = Int(by_date.max() else 0) * sum_in(by_lead, Span(0, leads))
  for (date_span, lead_span, is_exact) in cases {
    truth = sum_in(by_date, date_span) * sum_in(by_lead, lead_span)
    total = summary.total(date_span, lead_span)
    if not (0 <= total.low <= truth <= total.high) { panic("{truth} isn't {total}") }
    if is_exact and not total.is_exact() { panic("{total} should be exact") }
    if rooms is some(count)
        and total.high > i128(max(count, fullest)) * (date_span.end - date_span.start) {
      panic("{total} is too high for {count} rooms")
    }
  }

  days = List.filled_by(6, _ => rng.between(-leads, dates)).sorted()
  points = summary.pace(Span(0, dates), Span(0, leads), days)
  truths = days.map(day => booked_before(by_date, by_lead, day))
  for at, day in days {
    pickup = summary.total_booked(Span(0, dates), Span(0, leads), Span(days[0], day))
    for (total, truth) in [(points[at], truths[at]), (pickup, truths[at] - truths[0])] {
      if not (0 <= total.low <= truth <= total.high) {
        panic("by day {day}, {truth} isn't {total}")
      }
    }
  }
}

fn booked_before(by_date: [u16], by_lead: [u16], day: Int) -> Int {
  // `early` is the sum of the factors of the lead times from `lead` on.
  var sum = 0, lead = 0, early = sum_in(by_lead, Span(0, by_lead.size))
  for date, factor in by_date {
    while lead < by_lead.size and date - lead >= day {
      early -= by_lead[lead]
      lead += 1
    }

    sum += factor * early
  }

  sum
}

fn sum_in(factors: [u16], span: Span) -> Int {
  factors[span.start..span.end].sum(factor => Int(factor))
}

fn try_the_most_bookings() {
  var counts = List.filled(1 << 23, u32.max_value())
  counts.grow_by(2048, 0)
  counts[1 << 23] = (1 << 23) - 1
  saved = synopsis.build(Table { dates: 4097, leads: 2048, counts }, 1000).to_bytes()
  summary = synopsis.from_bytes(saved)
  total = summary.total(summary.all_dates(), summary.all_leads())
  if not total.is_exact() or total.low != synopsis.max_bookings { panic("the total is {total}") }

  counts[1 << 23] += 1
  _ = synopsis.build(Table { dates: 4097, leads: 2048, counts }, 1000) catch :too_many_bookings {
    return
  }

  panic("one booking too many was accepted")
}

// Each cell has the same count, if it was booked before `today`.
pub fn try_exported(dates: Size, leads: Size, count: u32, today: Int) {
  counts =
    List.filled_by(dates * leads, at => if at / leads - at % leads < today { count } else { 0 })
  start = Clock.monotonic()
  saved = synopsis.build(Table { dates, leads, counts }, 2_000).to_bytes()
  Console.print("{dates} by {leads}, exported on day {today}, in {Clock.monotonic() - start}")

  summary = synopsis.from_bytes(saved)
  (any_date, any_lead) = (summary.all_dates(), summary.all_leads())
  bookings = counts.sum(cell => Int(cell))
  for (days, truth) in [(Span(Int.min_value(), today), bookings), (Span(today, dates), 0)] {
    total = summary.total_booked(any_date, any_lead, days)
    if not total.is_exact() or total.low != truth { panic("{total} should be exactly {truth}") }
  }

  for day in [today - 1, today - 2] {
    truth = Int(count) * max(min(day + leads, dates) - max(day, 0), 0)
    total = summary.total_booked(any_date, any_lead, Span(day, day + 1))
    if not (total.low <= truth <= total.high) { panic("on day {day}, {truth} isn't {total}") }
  }
}

fn main() {
  try_the_most_bookings()
  try_table(4095, 2047, 65_000, 65_535, 100_000)
  try_table(1 << 14, 1 << 14, 0, 20_000, 1_000_000)  // The most cells that are allowed.
  try_table(300_000, 1, 0, 65_535, 10_000)
  try_table(1, 300_000, 0, 65_535, 10_000)
  try_exported(4095, 2047, u32.max_value(), 1000)
  for rooms in [1, Int.max_value()] {
    try_table(4095, 2047, 65_000, 65_535, 100_000, rooms)
    try_table(300_000, 1, 0, 65_535, 10_000, rooms)
  }
}
