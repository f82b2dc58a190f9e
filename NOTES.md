# Notes

## Open questions
- **What does the byte budget count?** SPEC.md doesn't say. Here both the saved synopsis and the packed data in memory have to fit. The second has indexes too, so a hotel's saved bytes are 10 to 20% fewer than it's charged for. Counting only those would keep more terms. The memory that's used while building isn't counted.
- **Which terms are "most useful"?** Here, those that would add the most squared error to rectangles whose edges are equally likely to fall anywhere, with extra weight for rectangles that cover all dates or all lead times. A log of real questions might favor others.
- **Does an event keep each count, or only its date's total?** Here, the count at each lead time.
- **Should building's memory have a limit?** Here the best terms are always kept, even if millions nearly tie and all have to be held. A limit would mean settling for slightly worse ones in such a table.
- **Can saved bytes come from someone who isn't trusted?** Here they can't crash the loader, but forged ones can give wrong totals. Only a signature could rule that out.

## Rules that must always hold
1. The true total of any rectangle lies within the bounds that I'm given.
2. The lower bound is never negative, and the estimate lies within the bounds.
3. The whole table's total is exact.
4. A date that I marked as an event keeps its exact counts, or my budget is refused as too small.
5. A synopsis never takes more bytes than my budget.

## Other rules
- Dates and lead times are numbered from 0. Matching them to a calendar is the caller's job.
- An empty span has a total of exactly 0, and a table may have no dates or no lead times.
- Event dates may repeat and be in any order. One outside the table is refused.
- A rectangle that has every ordinary date, at all lead times, is exact.
- A rectangle with both events and ordinary dates is uncertain only in its ordinary part.
- Even with no events, a budget is refused if it can't hold the header, the total and one set of limits, which take 100 to 200 bytes for a real hotel.
- A budget that holds every term makes every answer exact, and the rest of it isn't used.
- A larger budget usually gives tighter bounds, but not for each rectangle, or for every table. Estimates are rounded and trimmed one by one, so those of two parts may not add up to that of the whole.
