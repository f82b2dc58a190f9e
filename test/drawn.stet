// Tries the rules on drawn tables, in an optimized build. The tests in .tests files aren't
// optimized, and the tables in large.stet are all too large for bands, so only this runs their
// vector code as it ships. Pass a number to try more tables.

import random
import synopsis { Span, Synopsis, Table, Total }
import /support/spans { any_edge, span_between }
import /support/tables { fullest_night, least_budget }

const cell_bits = 16

// Many sides are at a power of two or next to one.
fn any_side(edit rng: random.Rng, most_bits: Int) -> Int {
  power = 1 << rng.between(0, most_bits)
  if rng.chance(0.4) { power + rng.between(-1, 1) } else { 1 + rng.below(power) }
}

type Pattern = noisy | sparse | checkered | weekly | block | late | falling

// Nothing is booked from `today` on.
fn any_counts(edit rng: random.Rng, dates: Int, leads: Int, today: Int) -> List<u32> {
  pattern = Pattern.all[rng.below(Pattern.all.size)]
  most = (1 << rng.between(1, if rng.chance(0.7) { 6 } else { 32 })) - 1
  (first_date, first_lead) = (any_edge(edit rng, 0, dates), any_edge(edit rng, 0, leads))
  List.filled_by(dates * leads, at => {
    (date, lead) = (at / leads, at % leads)
    if date - lead >= today { return 0 }
    u32(match pattern {
      :noisy => rng.below(most + 1)
      :sparse => Int(rng.chance(0.02)) * most
      :checkered => (date + lead) % 2 * most
      :weekly => Int((date - lead) % 7 == 0) * most
      :block => Int(date >= first_date and lead >= first_lead) * most
      :late => rng.below(2 + most / (lead + 1)) / 2
      :falling => rng.below(1 + (most >> (8 * date / dates)))
    })
  })
}

// The total of all that comes before each date and lead time.
fn corner_totals(table: Table) -> List<List<Int>> {
  var totals = List.filled(table.dates + 1, List.filled(table.leads + 1, 0))
  for date in 0..table.dates {
    var sum = 0
    for lead in 0..table.leads {
      sum += table.counts[date * table.leads + lead]
      totals[date + 1][lead + 1] = totals[date][lead + 1] + sum
    }
  }

  totals
}

fn try_table(seed: Int, is_finished: Bool) {
  var rng = random.new(seed)
  leads = any_side(edit rng, 11)
  dates = any_side(edit rng, cell_bits - leads.bit_width())
  today = if is_finished { dates } else { rng.between(-leads, dates) }
  table = Table { dates, leads, counts: any_counts(edit rng, dates, leads, today) }
  marked = List.filled_by(min(rng.below(1 << rng.below(7)), dates), _ => rng.below(dates))
  budget = least_budget(table, marked) + rng.below(1 + ((4 * table.counts.size) >> rng.below(6)))

  try_build(table, today, budget, marked, none, edit rng, seed)
  if rng.chance(0.5) { return }

  // Half of these hotels are just full on their fullest night, and most of the others overbooked.
  fullest = max(fullest_night(table), 1)
  rooms = if rng.chance(0.5) { fullest } else { rng.between(1, fullest + 1) }
  try_build(table, today, budget + 16, marked, rooms, edit rng, seed)
}

fn try_build(
  table: Table,
  today: Int,
  budget: Int,
  marked: [Int],
  rooms: Int?,
  edit rng: random.Rng,
  seed: Int,
) {
  built = synopsis.build(table, budget, marked, rooms)
  saved = built.to_bytes()
  if saved.size > budget { panic("table {seed} exceeds its budget") }
  per_night = rooms.map(count => max(count, fullest_night(table)))
  for summary in [built, synopsis.from_bytes(saved)] {
    if summary.rooms() != rooms { panic("table {seed} has lost its rooms") }
    try_totals(summary, table, marked, per_night, seed)
    for _ in 0..3 { try_booking_days(summary, table, per_night, edit rng, seed) }

    dates = span_between(edit rng, 0, table.dates)
    future = summary.total_booked(dates, summary.all_leads(), Span(today, Int.max_value()))
    if future.high > 0 { panic("table {seed}: {future} is booked after its last day") }
  }
}

fn check_rooms(total: Total, nights: Int, per_night: Int?, seed: Int) {
  if per_night is some(most) and total.high > most * nights {
    panic("table {seed}: {total} is too high for {nights} nights")
  }
}

fn try_totals(summary: Synopsis, table: Table, marked: [Int], per_night: Int?, seed: Int) {
  var rng = random.new(seed)
  corners = corner_totals(table)
  spans = marked.map(date => Span(date, date + 1))
    + List.filled_by(200, _ => span_between(edit rng, 0, table.dates))
  for dates in spans {
    leads = span_between(edit rng, 0, table.leads)
    (before, after) = (corners[dates.start][..], corners[dates.end][..])
    truth = after[leads.end] - after[leads.start] - before[leads.end] + before[leads.start]
    total = summary.total(dates, leads)
    if not (0 <= total.low <= truth <= total.high) { panic("table {seed}: {truth} isn't {total}") }
    check_rooms(total, dates.end - dates.start, per_night, seed)

    is_whole = dates == Span(0, table.dates) and leads == Span(0, table.leads)
    is_event = dates.end == dates.start + 1 and marked.has(dates.start)
    if (is_whole or is_event) and not total.is_exact() {
      panic("table {seed}: {total} should be exact")
    }
  }
}

fn try_booking_days(
  summary: Synopsis,
  table: Table,
  per_night: Int?,
  edit rng: random.Rng,
  seed: Int,
) {
  (dates, leads) = (span_between(edit rng, 0, table.dates), span_between(edit rng, 0, table.leads))

  // What was booked before each day, from `first` on.
  first = dates.start - leads.end
  var before = List.filled(dates.end - leads.start - first + 2, 0)
  for date in dates.start..dates.end {
    for lead in leads.start..leads.end {
      before[date - lead - first + 1] += table.counts[date * table.leads + lead]
    }
  }

  for at in 1..before.size { before[at] += before[at - 1] }
  days = List.filled_by(4, _ => first + rng.below(before.size)).sorted()
  points = summary.pace(dates, leads, days)
  for at, day in days {
    (point, since) = (points[at], days.get(at - 1) else first)
    pickup = summary.total_booked(dates, leads, Span(since, day))
    nights = (day + leads.end - 1).clamp(dates.start, dates.end) - dates.start
    check_rooms(point, nights, per_night, seed)
    on_books = before[day - first]
    for (total, truth) in [(point, on_books), (pickup, on_books - before[since - first])] {
      if not (0 <= total.low <= truth <= total.high) {
        panic("table {seed}, day {day}: {truth} isn't {total}")
      }
    }
  }
}

fn main() {
  tables = if Env.args() is [count] { count.to_int() else panic("pass a number") } else { 10_000 }
  for seed in 0..tables { try_table(seed, true) }
  for seed in tables..tables + tables / 2 { try_table(seed, false) }
}
