# synopsis
Reduces a hotel's bookings, by stay date and lead time, to a few Haar terms that fit a byte budget. It then gives any rectangle's total, usually in a fraction of a microsecond, with bounds that the true total is never outside. It gives totals by the day of booking too, and the pace at which they built up.

Add it to your project with `stet add PATH_TO_THIS_FOLDER hotel/synopsis`, and then:

```stet
import hotel/synopsis { Span, Table }

fn main() {
  // A row for each stay date, and in it a count for each number of days booked ahead.
  counts = List.filled_by(365 * 60, at => u32((60 - at % 60) / 10 + at / 60 % 7 / 5))
  table = Table { dates: 365, leads: 60, counts }

  // At most 600 bytes, with exact counts for dates 200 and 201.
  summary = synopsis.build(table, 600, [200, 201])

  // A span leaves out its end, so this is January, booked 0 to 6 days ahead.
  Console.print("{summary.total(Span(0, 31), Span(0, 7))}")  // about 1172 (1163 to 1181)
  Console.print("{summary.total(Span(200, 202), Span(0, 7))}")  // exactly 79

  // A booking day is a stay date minus a lead time. This is July's pickup in the week before it.
  (july, any_lead) = (Span(181, 212), summary.all_leads())
  Console.print("{summary.total_booked(july, any_lead, Span(174, 181))}")  // about 854 (569 to 1139)

  // What was on the books for July on 1 June, and on 1 July.
  for point in summary.pace(july, any_lead, [151, 181]) {
    Console.print("{point}")  // about 390 (136 to 648), and then about 2985 (2770 to 3200)
  }

  // Give it the hotel's rooms, and no high is more than that many for each night.
  capped = synopsis.build(table, 600, [200, 201], rooms: 220)
  Console.print("{capped.total(Span(5, 6), any_lead)}")  // about 186 (36 to 220)

  loaded = synopsis.from_bytes(summary.to_bytes())
  Console.print("{loaded.total(loaded.all_dates(), loaded.all_leads())}")  // exactly 63180
}
```

| Call | What it does |
|-|-|
| `build(table, budget, event_dates, rooms)` | Makes a `Synopsis`. The events and the rooms are optional. Rooms below 1 fail with `:too_few_rooms(rooms)`. If the events and the table's total don't fit, it fails with `:budget_too_small(needed)`, and any budget from `needed` up will do. |
| `total(dates, leads)` | Returns a `Total { low, estimate, high }`. It fails if a span is backward or outside the table. |
| `total_booked(dates, leads, days)` | The same, for just the cells that were booked on those days, which may be any whole numbers. It checks the dates and lead times as `total` does, and then fails with `BackwardDays` if the days are backward. |
| `pace(dates, leads, days)` | Returns a `Total` for each day in a list, of what was booked before it. The lows, estimates and highs never fall. It fails with `BackwardDays` if a day is earlier than the one before it. |
| `all_dates()`, `all_leads()`, `event_dates()`, `rooms()` | Say what it was built from. `rooms()` is none if it was given none. |
| `night_limit()` | Says the most that an ordinary night adds to a high: the rooms, or the fullest ordinary night's bookings if those are more. It's none if there are no rooms. |
| `byte_size()` | Says how much of the budget it used. |
| `to_bytes()`, `from_bytes(bytes)` | Save it and load it. Bytes that were damaged by accident are refused. Forged ones may load, and then their bounds mean nothing. |

A table may have stays still to come. Its *last booking day* is the latest on which it has a booking, for any date, event or not, and `build` finds that by itself. A total that counts only cells after that day is exactly 0. Once a span of booking days takes in that day, moving its end later changes nothing, so a pace is flat from the next day on. **One stray booking on a later day moves the last booking day.** The days in between are then estimated like any others, and the latest real pickup can come out far too low.

Bytes that an earlier version saved still load, and keep their size, their rooms and their answers. So they don't know their last booking day, and their last night's estimate can be far too high: build them again to mend those. Bytes from before there were totals by booking day give those too, with bounds as wide as adding up nights. Earlier versions can't read what a new build saves.

With rooms, a total's high is at most the rooms times its nights, which are the stay dates on which it counts a cell. An estimate that would be higher comes down to the high. The rooms take 16 bytes of the budget.

**If a night has more bookings than the rooms, the true total comes first,** and a high may be above that limit. The table is accepted, and `rooms()` is still what you gave. An overbooked event keeps its exact count, and affects no other night. But if an ordinary night is overbooked, the fullest one's bookings take the place of the rooms for all the ordinary nights, and `night_limit()` is then above `rooms()`. Mark such nights as events to keep the limit for the rest.

A table may have up to 2^28 cells, and fewer than 2^55 bookings. For a longer example, build the demo with `stet build demo/main.stet -o tmp/demo`, and run tmp/demo.

## How it works
- **Events** are taken out of the table, and stored exactly as coded running totals (src/events.stet).
- **The other dates** go through an exact Haar transform, a date at a time (src/haar.stet). Only the terms that might fit are listed (src/shortlist.stet), and those are ranked by the error that they save (src/ranking.stet).
- **The best terms** are saved as a tree with no pointers (src/tree.stet). In memory they're held as *bands*, where one vector reads several at once (src/bands.stet), unless those would be larger than the tree or the table or its terms too large for them. In either form, a query reads only the terms whose blocks its edges cut, in place.
- **Limits** on what was dropped are measured against the real table (src/sweep.stet, with src/narrow_sweep.stet and src/wide_sweep.stet), for zones of dates and lead times (src/limits.stet).
- **A booking day** is a diagonal of the table. The same sweep measures the errors along each one (src/diagonal_sweep.stet), and their limits take a hundredth of the budget (src/diagonals.stet). A query estimates each night that its days cut, and the dates between them as one rectangle (src/region.stet). It then takes the tighter of the nights' own bounds and those along its edges (booked.stet).
- **The last booking day** takes 4 bytes (src/last_day.stet). Dropped terms spill some bookings past it, and some into the padding that makes each side a power of two. A span of booking days gets back the estimate of its mirror image beyond that day, and a short span at the end of a side takes only about its own length of the padding (spill.stet).
- **The rooms** are set against the fullest ordinary night, and the greater caps the ordinary part of each rectangle, and of each piece of a total by booking day (src/capacity.stet).

## What to expect
These are from bench/main.stet, on five made-up years of one hotel: 1,825 dates by 365 lead times, or 2.7 MB, with 15 events that take about 90 bytes each. Each pair is the mean error, and half the bounds' mean width. A window is a span of lead times, such as 7 to 29 days.

| Bytes | To build | A month | A month, in one window | A year, in one window |
|-:|-:|-|-|-|
| 4,000 | 1.1 ms | 0.5%, ±3.6% | 3.5%, ±44% | 0.4%, ±3.8% |
| 16,000 | 2 ms | 0.01%, ±0.1% | 1.1%, ±8.7% | 0.1%, ±0.7% |
| 64,000 | 8 ms | under 0.01% | 0.2%, ±1.3% | 0.02%, ±0.1% |
| 336,000 | 39 ms | exact | exact | exact |

The bounds are about as many bookings wide for a small rectangle as for a large one, so they say little about one night unless it's an event. A query takes 0.1 µs over all lead times, and 0.2 to 0.3 µs in a window, where each event in the rectangle adds 10 to 20 ns. An event's cost grows with the table's lead times, to about 60 µs with ten million. At 4,000 bytes the terms stay a tree, and a query takes about twice as long. These times are with AVX-512, and queries take about half as long again with only AVX2.

These are by booking day, for every run of 30 dates at all lead times. The last column is a month's pace on each of the 120 days up to its end.

| Bytes | On the books as it begins | Time | The week's pickup before that | Time | A pace |
|-:|-|-:|-|-:|-:|
| 4,000 | 2.2%, ±17% | 9 µs | 4.4%, ±126% | 11 µs | 0.9 ms |
| 16,000 | 0.7%, ±2.8% | 5 µs | 3.3%, ±38% | 6 µs | 0.5 ms |
| 64,000 | 0.2%, ±0.8% | 6 µs | 1.6%, ±12% | 7 µs | 0.6 ms |
| 336,000 | exact | 6 µs | exact | 7 µs | 0.6 ms |

**A week's pickup is much less sure further from the stay.** The ±38% at 16,000 bytes is for the week just before it. For the weeks that end 30 and 90 days before, that's ±132% and ±309%, and nine lows in ten are 0. Their mean errors are 5.8% and 12%.

Those are all for finished stays. These are for the same hotel exported on each third day from 1100 to 1457, with nothing booked from that day on. Each table is asked about its next 30 dates, at all lead times.

| Bytes | On the books | Last week's pickup | Yesterday's pickup |
|-:|-|-|-|
| 4,000 | 0.7%, ±4.2% | 12%, ±236% | 18%, ±1,170% |
| 16,000 | 0.02%, ±0.1% | 2.6%, ±98% | 8.5%, ±461% |
| 64,000 | under 0.01% | 0.8%, ±9.3% | 7.6%, ±155% |

The latest pickup still leans low in a narrow window, or for stays that are over. At 16,000 bytes, last week's is about 6% low at lead times 7 to 29, and 6% low for the last 30 dates. At 4,000 bytes, those are 22% and 27%.

No budget is too small for the last night to be estimated about as well as the others. On this hotel, at budgets from the smallest up to 17,000 bytes, its error was never more than a tenth above the worst other night's. In a few thousand bytes, the last nights' estimates lean low. The last lead time's error can be larger where it means "this many days or more".

A total by booking day costs about one query in a window for each night that its booking days cut, or up to two if they end just short of the last booking day. A pace costs one total for each day. A rectangle in the last eighth of the dates or lead times, which reaches their end, costs two queries, and the last night three.

Rooms add about 0.1 ms to a hotel's build, and a few percent to a question. Pass bench/main.stet a number of rooms to time that.

Building only holds the terms that might be kept, so its memory usually goes with the budget and the table's sides. It's about 1 MB for a hotel at 16,000 bytes, and about 50 bytes for each cell of a very thin table, or 170 if every term is kept. Terms that nearly tie for the last places are all held, so a regular pattern such as a checkerboard takes about 14 bytes a cell, however small the budget.

bench/chain.stet times a chain of 300 hotels, which are built and saved in 0.9 s, and loaded in 40 ms. They then give six million totals in about 1.5 s, and the whole run peaks at 15 MB. bench/odd.stet times tiny, thin and other unusual tables.

## What's proved
These hold for a synopsis that `build` returned, with any rooms or none. **For one that was saved and loaded, they're only tested.**

- **The true total lies within the bounds,** for any rectangle, total by booking day or point of a pace. That's proved in full where the terms stay a tree. But most hotels' terms are held as bands, and there one step is only tested: that packing and searching the bands gives what the terms add up to.
- A pace's bounds are at least as tight as if each day were asked alone. For bands, this rests on the same step.
- **The whole table's total is exact.**
- **Events are exact,** for any rectangle whose dates were all marked. `event_dates()` lists just those dates.
- **If no night is overbooked, no high is more than the rooms times its nights,** for all three questions. If any night is, even an event, the proved limit for each night is the fullest night's bookings. `rooms()` gives what `build` was given.
- **`night_limit()` is the rooms, or the fullest ordinary night's bookings if those are more,** and is none just if there are no rooms.
- **A total that counts only cells after the last booking day is exactly 0,** for rectangles and by booking day. Once some booking days take in that day, moving their end later changes nothing, and a pace is flat from the next day on.
- **The budget is kept:** `byte_size()` is at most the budget, and `to_bytes()` is no longer than that.

These hold for any synopsis, built or loaded.

- The low is never negative, and the estimate lies within the bounds, for all three questions.
- **Along a pace, the low, the estimate and the high never fall.**
- A rectangle's `is_exact()` is true just when its low, estimate and high are equal.
- A total by booking day never has a higher high than its rectangle. It's the rectangle's answer if the days leave out no cell, and exactly 0 if they leave out all. Its low and high are equal if every cell that it counts is on an event.
- A question fails just when a span is backward, its dates or lead times are outside the table, or a pace's days go backward.
- No question can panic, except in searching bands, or in one 128-bit sum that `total_booked` and `pace` make.
- `total` never allocates, except perhaps as JavaScript.

These are about building and loading.

- `build` refuses a table or an event only if it's impossible or too large, rooms just if they're below 1, and a budget only by naming a larger one.
- **No bytes can make `from_bytes` panic,** even forged ones.
- `build` and `from_bytes` always end, and so do all three questions.

The proofs leave these out.

- **How close an estimate is, and how narrow the bounds are.** Apart from the rules above, bounds from 0 to the table's total would pass.
- That `build` ever accepts a budget, and which failure a call gives for bad input.
- That `build` and `to_bytes` never panic. The rules about results say nothing of a call that does.
- Running out of memory.

The claims are in rules.stet, and at the top of the public functions in synopsis.stet and booked.stet. Their lemmas are in src/proofs/.

## What's checked on every call
- `build` checks that the chosen terms form a tree, and panics if not. The proof of the bounds starts from there.
- Bands are only used if they have the right number of terms, and take no more memory than their tree. Otherwise the tree is kept.
- `to_bytes` checks that bands give back a tree of the size that was paid for, and panics if not. For bands, the limit on its length rests on that.
- Indexes and sums that aren't proved are checked, so none can read out of range. Most of the guards that `stet add` counts are in building, or are ruled out by the claims above, which it doesn't use.

Some sums in vectors may wrap on the way, and are only used for tables whose answers fit. That they come out right is proved for the limits, and tested for the bands.

## What's only tested
- **Bands give their tree's estimates, and don't panic.** That's tried on random trees of every depth, on every span of up to 1,024 lead times, and on both sides of each limit where bands give way to a tree (src/bands.tests).
- **A saved synopsis reads back the same,** with its rooms, its limit and its last booking day, and so keeps the rules above. Damaged bytes are refused.
- **Bytes that earlier versions saved keep their size, their rooms and their answers,** and say their limit.
- **An exported table shows no false slowdown,** on 120 exports of the demo's hotel (test/exported.stet) and on drawn tables with a steady pickup.
- **The last nights and lead times are estimated about as well as the others.** On drawn tables, the last one's error is at most three times the worst of the others', and the last few's five times.
- An overbooked event raises no other night's limit. Rooms add 16 bytes to the smallest budget, and are checked after the table and the events.
- Bytes in the first format keep their size and their answers, are saved as they were, and keep the rules by booking day.
- A budget that holds every term makes every answer exact. A day that's repeated in a pace repeats its answer.
- A total by booking day doesn't pay for ordinary dates that are wholly counted or left out.
- Any budget from `needed` up is accepted, and no smaller one is.
- A table with no cells is quick to build, however long its one side is.
- The transform is exact, the best terms are chosen, and the bounds are tight enough to use on the demo's hotel.
- The saved bytes and the answers are those of a plain model of the whole package (src/model.tests).
- All the rules are also tried on every rectangle of small generated tables, and in an optimized build, on random rectangles of 15,000 drawn tables and of large ones, up to both limits (test/ and slow/). Random booking days and paces are tried on each of those kinds of table, and so are rooms, both enough and too few, and tables with stays still to come.
