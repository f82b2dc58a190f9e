# synopsis
Reduces a hotel's bookings, by stay date and lead time, to a few Haar terms that fit a byte budget. It then gives any rectangle's total in a fraction of a microsecond, with bounds that the true total is never outside.

Add it to your project with `stet add PATH_TO_THIS_FOLDER hotel/synopsis`, and then:

```stet
import hotel/synopsis { Span, Table }

fn main() {
  // A row for each stay date, and in it a count for each number of days booked ahead.
  counts = List.filled_by(365 * 60, at => u32((60 - at % 60) / 10 + at / 60 % 7 / 5))
  table = Table { dates: 365, leads: 60, counts }

  // At most 600 bytes, with exact counts for dates 200 and 201.
  summary = synopsis.build(table, 600, [200, 201])

  // A span leaves out its end, so this is January, booked 0 to 6 days ahead.
  Console.print("{summary.total(Span(0, 31), Span(0, 7))}")  // about 1172 (1166 to 1178)
  Console.print("{summary.total(Span(200, 202), Span(0, 7))}")  // exactly 79

  loaded = synopsis.from_bytes(summary.to_bytes())
  Console.print("{loaded.total(loaded.all_dates(), loaded.all_leads())}")  // exactly 63180
}
```

| Call | What it does |
|-|-|
| `build(table, budget, event_dates)` | Makes a `Synopsis`. If the events and the table's total don't fit, it fails with `:budget_too_small(needed)`, and any budget from `needed` up will do. |
| `total(dates, leads)` | Returns a `Total { low, estimate, high }`. It fails if a span is backward or outside the table. |
| `all_dates()`, `all_leads()`, `event_dates()` | Say what it was built from. |
| `byte_size()` | Says how much of the budget it used. |
| `to_bytes()`, `from_bytes(bytes)` | Save it and load it. Damaged bytes are refused. |

A table may have up to 2^28 cells, and fewer than 2^55 bookings. For a longer example, build the demo with `stet build demo/main.stet -o tmp/demo`, and run tmp/demo.

## How it works
- **Events** are taken out of the table, and stored exactly as coded running totals (src/events.stet).
- **The other dates** go through an exact Haar transform, a date at a time (src/haar.stet). Only the terms that might fit are listed (src/shortlist.stet), and those are ranked by the error that they save (src/ranking.stet).
- **The best terms** are saved as a tree with no pointers (src/tree.stet). In memory they're held as *bands*, where one vector reads several at once (src/bands.stet), unless those would be larger than the tree or the numbers too large for a float. In either form, a query reads only the terms whose blocks its edges cut, in place.
- **Limits** on what was dropped are measured against the real table (src/sweep.stet), for zones of dates and lead times (src/limits.stet).

## What to expect
These are from bench/main.stet, on five made-up years of one hotel: 1,825 dates by 365 lead times, or 2.7 MB, with 15 events that take about 90 bytes each. Each pair is the mean error, and half the bounds' mean width. A window is a span of lead times, such as 7 to 29 days.

| Bytes | To build | A month | A month, in one window | A year, in one window |
|-:|-:|-|-|-|
| 4,000 | 0.7 ms | 0.5%, ±3.5% | 3.5%, ±44% | 0.4%, ±3.7% |
| 16,000 | 1.5 ms | 0.01%, ±0.1% | 1.1%, ±8.5% | 0.1%, ±0.7% |
| 64,000 | 6 ms | under 0.01% | 0.2%, ±1.3% | 0.02%, ±0.1% |
| 336,000 | 34 ms | exact | exact | exact |

The bounds are about as many bookings wide for a small rectangle as for a large one, so they say little about one night unless it's an event. A query takes 0.1 µs over all lead times, and 0.2 to 0.3 µs in a window, where each event in the rectangle adds a little. At 4,000 bytes the terms stay a tree, and a query takes about twice as long. These times are with AVX-512, and queries take about half as long again with only AVX2.

Building never holds the whole transform, so its memory goes with the budget and the table's sides. It's about 1 MB for a hotel at 16,000 bytes, and up to about 50 bytes for each cell of a very thin table.

bench/chain.stet times a chain of 300 hotels, which are built and saved in 0.6 s, and loaded in 35 ms. They then give six million totals in 1.1 to 1.5 s, and the whole run peaks at 15 MB. bench/odd.stet times tiny, thin and other unusual tables.

## What's proved
For every call of `total` that returns:
- The lower bound is never negative, and the estimate lies within the bounds.
- It fails exactly when a span is backward, or outside `all_dates()` or `all_leads()`.
- Its last step for the ordinary dates, which trims the bounds to between zero and those dates' total, never cuts off a total that was possible.

`total` is also checked never to allocate.

## What's only tested
- **The true total lies within the bounds, the whole table's total is exact, events are exact, and the budget is kept.** These are tried on every rectangle of small generated tables, and on random rectangles of large ones, up to both limits (test/ and slow/).
- The saved bytes and the answers are those of a plain model of the whole package (src/model.tests). The transform, the tree, the bands and the limits each agree with plain versions too (src/plain.tests).
- Floats are only used where every sum is exact, and bands only where they take no more memory than their tree. The size is checked each time that bands are made.
- The bounds are tight enough to use on the demo's hotel.
- A saved synopsis reads back the same, damage is refused, and forged bytes cause no panic.

Indexes and sums are checked at run time where they aren't proved, so none can read out of range. Whole numbers only wrap where bits are meant to be dropped, as in the bands' 16-bit counts.
