# synopsis
This package lets a revenue manager explore years of bookings for many hotels on a laptop. It shrinks a hotel's bookings to a *synopsis* that fits a budget of bytes that you choose, such as 16,000 bytes in place of 2.7 MB. The synopsis then answers questions like "How many of July's nights were booked in the week before it began?" Each answer is an estimate, with a low and a high that the true total is never outside.

## Using it
You give it a table of counts, with a row for each *stay date* and a column for each *lead time*, which is how many days ahead the booking was made. Both are numbered from 0. A stay date minus a lead time is a *booking day*. You may mark some dates as *events*, whose counts are kept exactly.

In your own project, run `stet add PATH_TO_THIS_FOLDER hotel/synopsis`. Then save this as src/main.stet, and run it with `stet run src/main.stet`.

```stet
import hotel/synopsis { Span, Table }

fn main() {
  // A row for each stay date, and in it a count for each number of days booked ahead.
  counts = List.filled_by(365 * 60, at => u32((60 - at % 60) / 10 + at / 60 % 7 / 5))
  table = Table { dates: 365, leads: 60, counts }

  // At most 600 bytes, with exact counts for dates 200 and 201.
  summary = synopsis.build(table, 600, [200, 201])

  // A span leaves out its end, so this is January, booked 0 to 6 days ahead.
  Console.print("{summary.total(Span(0, 31), Span(0, 7))}")  // about 1172 (1163 to 1181)
  Console.print("{summary.total(Span(200, 202), Span(0, 7))}")  // exactly 79

  // A booking day is a stay date minus a lead time. This is July's pickup in the week before it.
  (july, any_lead) = (Span(181, 212), summary.all_leads())
  Console.print("{summary.total_booked(july, any_lead, Span(174, 181))}")  // about 854 (569 to 1139)

  // What was on the books for July on 1 June, and on 1 July.
  for point in summary.pace(july, any_lead, [151, 181]) {
    Console.print("{point}")  // about 390 (136 to 648), and then about 2985 (2770 to 3200)
  }

  // Give it the hotel's rooms, and no high is more than that many for each night.
  capped = synopsis.build(table, 600, [200, 201], rooms: 220)
  Console.print("{capped.total(Span(5, 6), any_lead)}")  // about 186 (36 to 220)

  loaded = synopsis.from_bytes(summary.to_bytes())
  Console.print("{loaded.total(loaded.all_dates(), loaded.all_leads())}")  // exactly 63180
}
```

| Call | What it does |
|-|-|
| `build(table, budget, event_dates, rooms)` | It makes a synopsis. The events and the rooms are optional. If it fails with `:budget_too_small(needed)`, any budget from `needed` up will do. A table may have up to 2^28 cells, and fewer than 2^55 bookings. |
| `total(dates, leads)` | It returns a `Total { low, estimate, high }` for a span of dates at a span of lead times. |
| `total_booked(dates, leads, days)` | It does the same for just what was booked in a span of days. |
| `pace(dates, leads, days)` | It returns a `Total` of what was booked before each day in a list. |
| `to_bytes()`, `from_bytes(bytes)` | They save a synopsis and load it. |

In this folder, `stet doc synopsis.stet` lists the other calls and the failures, and `stet run demo/main.stet` sets a made-up hotel's answers beside the truth.

## Choosing a budget
These figures come from bench/main.stet, for five years of that hotel: 1,825 dates by 365 lead times, with 15 events that take about 90 bytes each. Each pair is the mean error, and then how far the bounds reach on each side. *Pickup* is what was booked in some span of days.

| The question | 4,000 bytes | 16,000 bytes | 64,000 bytes |
|-|-|-|-|
| A month's stays | 0.5%, ±3.6% | 0.01%, ±0.1% | under 0.01% |
| A month, at some lead times, such as 7 to 29 days | 3.5%, ±44% | 1.1%, ±8.7% | 0.2%, ±1.3% |
| A year, at some lead times | 0.4%, ±3.8% | 0.1%, ±0.7% | 0.02%, ±0.1% |
| On the books as a month begins | 2.2%, ±17% | 0.7%, ±2.8% | 0.2%, ±0.8% |
| Its pickup in the week before that | 4.4%, ±126% | 3.3%, ±38% | 1.6%, ±12% |
| On the books for the next 30 dates, in a table exported today | 0.7%, ±4.2% | 0.02%, ±0.1% | under 0.01% |
| Their pickup last week | 12%, ±236% | 2.6%, ±98% | 0.8%, ±9.3% |
| Their pickup yesterday | 18%, ±1,170% | 8.5%, ±461% | 7.6%, ±155% |

At 336,000 bytes, every answer is exact. Below that, the bounds are about as many bookings wide for a small question as for a large one, so they say little about one night unless it's an event.

At 16,000 bytes, a build takes 2 to 6 ms, a total under a microsecond, and a month's total by booking day 5 to 15 µs.

## What to watch for
- **Overbooking raises the highs.** A table with a night over its rooms is accepted, and the bounds still hold. But if that night isn't an event, the fullest such night's bookings take the place of the rooms for all of them. `night_limit()` says which number is used. Mark overbooked nights as events to keep the limit for the rest.
- **One stray booking can hide the latest pickup.** A build finds the *last booking day*, which is the latest on which the table has any booking, and gives exactly 0 for what's after it. A mistyped booking on a later day moves it, and the real last days can then come out far too low.
- **Earlier pickup is much less sure.** At 16,000 bytes, the bounds for the weeks that end 30 and 90 days before a month are ±132% and ±309%, and nine lows in ten are 0.
- **The latest pickup leans low** at just some lead times, or for stays that are over. That's by about 6% at 16,000 bytes, and 22 to 27% at 4,000.
- **The last lead time's error can be larger** where it means "this many days or more".
- **Old bytes keep their old answers.** Those from earlier versions load, but don't know their last booking day, and can estimate the last night and lead time far too high. The oldest have much wider bounds by booking day too. Build them again to mend that. Earlier versions can't read what a new build saves.
- **Only load bytes that you trust.** Accidental damage is refused, but forged bytes may load, and then their answers mean nothing.

## What's proved
These are proved of a synopsis that `build` returned. The claims are in rules.stet, and at the top of the public functions.

- **The true total lies within the bounds,** for all three questions, and a pace's bounds are at least as tight as if each day were asked alone. For most hotels, one step of this is only tested: they're held in memory in a quicker form, called *bands*, which is supposed to give the same sums as the proved form.
- The whole table's total is exact, and so is a `total` whose dates are all events. `event_dates()` lists just the dates that were marked.
- `byte_size()` is at most the budget, and the saved bytes are no more than that.
- If no night is overbooked, no high is more than the rooms times the nights that it counts. Otherwise it's at most the fullest night's bookings times those nights. `rooms()` is what was given, and `night_limit()` is as described above.
- What's booked after the last booking day is exactly 0. Asking about more days beyond it changes no answer, so a pace is flat from then on.

These are proved of any synopsis, even a loaded one.

- The low is never negative, and the estimate lies within the bounds. Along a pace, none of the three ever falls. For a `total`, `is_exact()` is true just when all three are equal.
- Booking days never raise the high that `total` gives. They leave its answer alone if they leave out no cell, and give exactly 0 if they leave out all. If they leave only events, the low equals the high.
- A question fails just when a span is backward, its dates or lead times are outside the table, or a pace's days go backward.
- Every question ends. None can panic, except in searching bands, or in one 128-bit sum by booking day. `total` never allocates, except perhaps as JavaScript.

It's also proved that `build` and `from_bytes` always end, and that no bytes can make `from_bytes` panic. `build` refuses only a table or an event that's impossible or too large, rooms below 1, or a budget for which it names a larger one. No proof covers running out of memory.

Three things that the proofs rest on are checked on every call. `build` panics if what it chose to keep is malformed, bands aren't used if they'd take more memory than was paid for, and `to_bytes` panics if they don't save at that size.

## What's only tested
- Tests measure **how close the estimates are, and how narrow the bounds are.** They also check that a large enough budget makes every answer exact.
- Tests check that **a saved synopsis loads with the same answers,** and so keeps the first list above. They check that damaged bytes are refused, and that old bytes keep their size, rooms and answers (older/).
- Tests compare bands with the proved form, at every depth and on both sides of each of their limits.
- Tests check that `build` accepts the budget that it names, that bad input gets the right failure, that building and saving don't panic, and that an overbooked event raises no other night's high.
- Tests compare the bytes and the answers with a plain model of the whole package (src/model.tests), and try the rules on 15,000 random tables and on the largest that are allowed (test/ and slow/).

To check all this, run `stet prove --thorough` and `stet test --thorough --scripts`. slow/largest.stet needs 10 GB, and is run by hand.
