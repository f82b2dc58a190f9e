// Times the package on five years of a hotel's bookings, and measures how good its answers are.

import random
import synopsis { Span, Synopsis, Table }
import /demo/hotel

const dates = 5 * 365
const builds = 50
const questions = 20_000

data Rectangle { dates: Span, leads: Span }

// So many days in a row, either at every lead time or in one of the usual booking windows.
fn rectangles(days: Int, is_windowed: Bool) -> List<Rectangle> {
  windows = [Span(0, 7), Span(7, 30), Span(30, 90), Span(90, hotel.leads)]
  var rng = random.new(days)
  List.filled_by(questions, _ => {
    start = rng.below(dates - days)
    leads = if is_windowed { windows[rng.below(4)] } else { Span(0, hotel.leads) }
    Rectangle { dates: Span(start, start + days), leads }
  })
}

simd fn scan(table: Table, area: Rectangle) -> Int {
  var sum = 0
  for date in area.dates.start..area.dates.end {
    for count in table.counts[date * table.leads..][area.leads.start..area.leads.end] {
      sum += count
    }
  }

  sum
}

fn percent(part: Int, whole: Int) -> Text { "{(100.0 * F64(part) / F64(whole)).to_fixed(2)}%" }

fn print_row(title: Str, cells: [Text]) {
  Console.print("  {title.pad_end(24)}{cells.map(cell => cell.pad_start(10)).join("")}")
}

fn measure(table: Table, summary: Synopsis, days: Int, is_windowed: Bool) {
  areas = rectangles(days, is_windowed)
  start = Clock.monotonic()
  totals = areas.map(area => summary.total(area.dates, area.leads))
  answered = Clock.monotonic()
  truths = areas.map(area => scan(table, area))
  scanned = Clock.monotonic()

  var error = 0
  for at, total in totals {
    if not (total.low <= truths[at] <= total.high) { panic("a total is outside its bounds") }
    error += (total.estimate - truths[at]).abs()
  }

  print_row("{days} days, {if is_windowed { "one window" } else { "all leads" }}", [
    percent(error, truths.sum()),
    percent(totals.sum(total => total.high - total.low), 2 * truths.sum()),
    "{(answered - start).micros() * 1000 / questions} ns",
    "{(scanned - answered).micros() * 1000 / questions} ns",
  ])
}

fn main() {
  counts = hotel.bookings(dates, 1)
  table = Table { dates, leads: hotel.leads, counts }
  festivals = hotel.festivals(dates)
  for budget in [4_000, 16_000, 64_000, 1_000_000] {
    start = Clock.monotonic()
    var summary = synopsis.build(table, budget, festivals)
    for _ in 1..builds { summary = synopsis.build(table, budget, festivals) }
    Console.print("{summary.byte_size()} bytes, built in {(Clock.monotonic() - start) / builds}")
    print_row("", ["error", "bounds +-", "query", "scan"])
    for is_windowed in [false, true] {
      for days in [7, 30, 365] { measure(table, summary, days, is_windowed) }
    }
  }
}
