# Notes

## Rules that must always hold
1. Any total's true value lies within its bounds, its low is never negative, and its estimate lies within its bounds. That goes for rectangles, totals by booking day and each point of a pace.
2. The whole table's total is exact.
3. A date that I marked as an event keeps its exact count at each lead time, or my budget is refused as too small.
4. A synopsis never takes more bytes than my budget, either saved or as packed data in memory.
5. Along a pace, the low, the estimate and the high never fall.
6. What's booked after the table's last booking day is exactly 0, apart from rule 8.
7. A synopsis that's saved and loaded has the same rooms and limit, and gives the same answers.
8. Bytes that an earlier version saved still load, with the same size, rooms and answers, and are saved again as they were. They gain nothing that their format lacks, such as the last booking day.

## Other rules
- Dates and lead times are numbered from 0. Matching them to a calendar is the caller's job.
- An empty span has a total of exactly 0, and a table may have no dates or no lead times.
- Event dates may repeat and be in any order. One outside the table is refused.
- A rectangle that has every ordinary date, at all lead times, is exact.
- A rectangle with both events and ordinary dates is uncertain only in its ordinary part.
- Even with no events, a budget is refused if it can't hold the header, the total and one set of limits, which take 100 to 200 bytes for a real hotel.
- A budget that holds every term makes every answer exact, and the rest of it isn't used.
- A larger budget usually gives tighter bounds, but not for each rectangle, or for every table. Estimates are rounded and trimmed one by one, so those of two parts may not add up to that of the whole.
- The packed data in memory has indexes too, so a hotel's saved bytes are 10 to 20% fewer than it's charged for.
- The "most useful" terms are those that would add the most squared error to rectangles whose edges are equally likely to fall anywhere, with extra weight for rectangles that cover all dates or all lead times.
- The last nights and the last lead times are estimated about as well as the others, at any budget.
- Building's memory has no limit, and isn't counted in the budget. The best terms are always kept, even if millions nearly tie and all have to be held.
- Saved bytes are trusted. Forged ones can't crash the loader, but they can give wrong totals.

### By booking day
- A cell's booking day is its stay date minus its lead time. A total by booking day counts the cells that are in its spans of dates, lead times and booking days.
- Booking days may be any whole numbers. Only a backward span of them fails, and the failure names it. Dates and then lead times are checked first, even for a pace on no days.
- With no cell to count, the total is exactly 0.
- If the booking days cut no cell from the rectangle, the answer is the rectangle's. Otherwise its high is at most the rectangle's.
- It's exact if every cell counted is on an event date, or if the budget held every term.
- A pace gives the total booked before each of its days, with bounds at least as tight as if that were asked alone. A day may repeat, and then so does its answer, but one that's earlier than the day before it fails.
- For the demo's hotel at 16,000 bytes, over every run of 30 dates at all lead times, half the bounds' summed widths are at most 4% of what was booked before the run, and 40% of what was booked in the seven days before it.
- What's stored for these bounds comes out of the budget, with no setting, and adds at most 64 bytes to the smallest budget.
- Neither question rebuilds the table. Its time may go with the dates that the booking days cut through, but not with ordinary dates that are wholly counted or left out.

### The last booking day
- It's the latest day on which the table has a booking, for any date, event or not. A table with no bookings has none, and all its totals are exactly 0.
- Once a span of booking days takes it in, moving the span's end later changes nothing. So a pace is flat from the next day on.
- A night whose cells in a total are all after it isn't one of that total's nights, for the rooms. If the other nights are events, the total is exact.
- Export the demo's hotel on each third day from 1100 to 1457, and ask about the next 30 dates. At 16,000 bytes, the errors' sizes add up to at most 1% of what's on the books, 5% of last week's pickup and 20% of yesterday's. At 4,000 bytes, those are 3%, 25% and 40%.
- It's saved with the synopsis, and takes 4 bytes of the budget.

### Rooms
- A build may be given the hotel's rooms, as any whole number from 1 up. Any other is refused, and the failure names it. That's checked after the table and the events, and before the budget.
- If no night has more bookings than the rooms, a total's high is at most the rooms times its nights. Those are the stay dates on which it counts at least one cell, even an empty one. That goes for rectangles, totals by booking day and each point of a pace.
- An event adds just its exact count to a high, whether that's under the rooms or over them. Each ordinary night adds at most the rooms, or the fullest ordinary night's bookings if those are more.
- An estimate that would be above the high comes down to it.
- A synopsis says how many rooms it was given, even if it's overbooked, or that it was given none.
- An overbooked table is accepted, since hotels overbook on purpose. A synopsis says the limit that it uses for an ordinary night, even if an earlier version saved it. With no rooms, it has none.
- The rooms are saved with the synopsis and come out of its budget. They add at most 16 bytes to the smallest budget.
