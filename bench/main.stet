// Times the package on five years of a hotel's bookings, and measures how good its answers are.
// Pass a number to give it that many rooms.

import random
import synopsis { Span, Synopsis, Table, Total }
import /demo/hotel
import /support/tables { true_total }

const dates = 5 * 365
const builds = 50
const questions = 20_000

data Rectangle { dates: Span, leads: Span }

// So many days in a row, either at every lead time or in one of the usual booking windows.
fn rectangles(days: Int, is_windowed: Bool) -> List<Rectangle> {
  windows = [Span(0, 7), Span(7, 30), Span(30, 90), Span(90, hotel.leads)]
  var rng = random.new(days)
  List.filled_by(questions, _ => {
    start = rng.below(dates - days)
    leads = if is_windowed { windows[rng.below(4)] } else { Span(0, hotel.leads) }
    Rectangle { dates: Span(start, start + days), leads }
  })
}

simd fn scan(table: Table, area: Rectangle) -> Int {
  var sum = 0
  for date in area.dates.start..area.dates.end {
    for count in table.counts[date * table.leads..][area.leads.start..area.leads.end] {
      sum += count
    }
  }

  sum
}

fn percent(part: Int, whole: Int) -> Text { "{(100.0 * F64(part) / F64(whole)).to_fixed(2)}%" }

fn print_row(title: Str, cells: [Text]) {
  Console.print("  {title.pad_end(24)}{cells.map(cell => cell.pad_start(10)).join("")}")
}

fn measure<Area, E>(
  title: Str,
  areas: [Area],
  ask: fn(Area) -> Total fails E,
  count: fn(Area) -> Int,
) {
  start = Clock.monotonic()
  totals = areas.map(ask)
  answered = Clock.monotonic()
  truths = areas.map(count)
  scanned = Clock.monotonic()

  var error = 0
  for at, total in totals {
    if not (total.low <= truths[at] <= total.high) { panic("a total is outside its bounds") }
    error += (total.estimate - truths[at]).abs()
  }

  print_row(title, [
    percent(error, truths.sum()),
    percent(totals.sum(total => total.high - total.low), 2 * truths.sum()),
    "{(answered - start).micros() * 1000 / areas.size} ns",
    "{(scanned - answered).micros() * 1000 / areas.size} ns",
  ])
}

// Asks what every run of 30 dates booked in so many days, which end `ahead` days before its first.
fn measure_booked(table: Table, summary: Synopsis, title: Str, days: Int, ahead: Int = 0) {
  measure(
    title,
    List.filled_by(
      dates - 29,
      first => (Span(first, first + 30), Span(first - ahead - days, first - ahead)),
    ),
    ((stays, booked)) => summary.total_booked(stays, summary.all_leads(), booked),
    ((stays, booked)) => true_total(table, stays, summary.all_leads(), booked),
  )
}

// Exports the table on 120 days, and asks what the next 30 dates booked in the days up to each.
fn measure_exports(table: Table, budget: Int, rooms: Int?) {
  exports = List.filled_by(120, at => {
    today = 1100 + 3 * at
    counts = hotel.exported_on(today, copy table.counts)
    (today, synopsis.build(Table { ..table, counts }, budget, hotel.festivals(dates), rooms))
  })

  for (title, days) in [("on the books", hotel.leads), ("last week", 7), ("yesterday", 1)] {
    measure(
      "exported, {title}",
      exports,
      ((today, summary)) => {
        summary.total_booked(
          Span(today, today + 30),
          summary.all_leads(),
          Span(today - days, today),
        )
      },
      ((today, summary)) => {
        true_total(table, Span(today, today + 30), summary.all_leads(), Span(today - days, today))
      },
    )
  }
}

// Times a month's pace on each day, from 90 days before it to its end.
fn time_pace(summary: Synopsis) {
  (months, start) = (dates / 30, Clock.monotonic())
  for first in 0..30 * months by 30 {
    days = List.filled_by(120, at => first - 89 + at)
    points = summary.pace(Span(first, first + 30), summary.all_leads(), days)
    if points.size != days.size { panic("a pace has a point for each day") }
  }

  Console.print("  a month's pace on 120 days takes {(Clock.monotonic() - start) / months}")
}

fn main() {
  rooms = Env.args().first().map(count => count.to_int() else panic("pass a number"))
  counts = hotel.bookings(dates, 1)
  table = Table { dates, leads: hotel.leads, counts }
  festivals = hotel.festivals(dates)
  for budget in [4_000, 16_000, 64_000, 1_000_000] {
    start = Clock.monotonic()
    var summary = synopsis.build(table, budget, festivals, rooms)
    for _ in 1..builds { summary = synopsis.build(table, budget, festivals, rooms) }
    Console.print("{summary.byte_size()} bytes, built in {(Clock.monotonic() - start) / builds}")
    print_row("", ["error", "bounds +-", "query", "scan"])
    for is_windowed in [false, true] {
      for days in [7, 30, 365] {
        measure(
          "{days} days, {if is_windowed { "one window" } else { "all leads" }}",
          rectangles(days, is_windowed),
          area => summary.total(area.dates, area.leads),
          area => scan(table, area),
        )
      }
    }

    measure_booked(table, summary, "30 days, on the books", hotel.leads)
    measure_booked(table, summary, "30 days, week's pickup", 7)
    measure_booked(table, summary, "the same, 30 days ahead", 7, 30)
    measure_booked(table, summary, "the same, 90 days ahead", 7, 90)
    measure_exports(table, budget, rooms)
    time_pace(summary)
  }
}
