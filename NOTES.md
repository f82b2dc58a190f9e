# Notes

## Rules that must always hold
1. Any total's true value lies within its bounds, its low is never negative, and its estimate lies within its bounds. That goes for rectangles, totals by booking day and each point of a pace.
2. The whole table's total is exact.
3. A date that I marked as an event keeps its exact count at each lead time, or my budget is refused as too small.
4. A synopsis never takes more bytes than my budget, either saved or as packed data in memory.
5. Along a pace, the low, the estimate and the high never fall.
6. What's booked after the table's last booking day is exactly 0, apart from rule 8.
7. A synopsis that's saved and loaded has the same rooms and limit, and gives the same answers.
8. Bytes that an earlier version saved still load, with the same size, rooms and answers, and are saved again as they were. They gain nothing that their format lacks, such as the last booking day.

## Other rules
- An empty span, or any other total with no cell to count, is exactly 0. A table may have no dates, no lead times or no bookings, and then all its totals are exactly 0.
- Event dates may repeat and be in any order. The first that's outside the table is refused.
- A build checks the table, then the events, then the rooms, and then the budget. A question checks its dates, then its lead times, and then its days, even for a pace on no days. A failure names the event, the rooms, the span or the days at fault.
- A total is uncertain only in its *ordinary* dates, which are those that aren't events. A rectangle that has every ordinary date, at all lead times, is exact.
- Estimates are rounded and brought within their bounds one by one, so those of two parts may not add up to that of the whole.
- The last nights and the last lead times are estimated about as well as the others, at any budget, apart from README.md's warnings. In a few thousand bytes, the last nights' estimates lean low.

### The budget
- Even with no events, a budget is refused if it can't hold the header, the total and one set of limits, which take 100 to 200 bytes for a real hotel.
- All that's stored comes out of it. In the smallest budget, the bounds by booking day take at most 64 bytes, the last booking day 4, and any rooms 16.
- A budget that holds every term makes every answer exact, and the rest of it isn't used.
- A larger budget usually gives tighter bounds, but not for each rectangle, or for every table.
- The packed data in memory has indexes too, so a hotel's saved bytes are 10 to 20% fewer than it's charged for.
- The "most useful" terms are those that would add the most squared error to rectangles whose edges are equally likely to fall anywhere, with extra weight for rectangles that cover all dates or all lead times.
- Building's memory has no limit, and isn't counted in the budget. It's about 1 MB for a hotel. But the best terms are always kept, even if millions nearly tie and all have to be held, so a checkerboard takes about 14 bytes a cell. A very thin table takes 50 to 170.
- A table with no cells is quick to build, however long its one side is.

### By booking day
- Booking days may be any whole numbers. A pace's day may repeat, and then so does its answer.
- Neither question rebuilds the table. Its time may go with the dates that the booking days cut through, but not with ordinary dates that are wholly counted or left out.
- An event's bookings count toward the last booking day. A total is exact if only events have a cell in it by that day.
- For the demo's hotel at 16,000 bytes, over every run of 30 dates at all lead times, half the bounds' summed widths are at most 4% of what was booked before the run, and 40% of what was booked in the seven days before it.
- Export the demo's hotel on each third day from 1100 to 1457, and ask about the next 30 dates. At 16,000 bytes, the errors' sizes add up to at most 1% of what's on the books, 5% of last week's pickup and 20% of yesterday's. At 4,000 bytes, those are 3%, 25% and 40%.

### Rooms
- A total's nights are the stay dates on which it counts at least one cell by the last booking day, even an empty one.
- An event adds just its exact count to a high, whether that's under the rooms or over them. Each ordinary night adds at most the night's limit.
- A synopsis that was given no rooms says that it has neither rooms nor a limit. One that has rooms says both, even if an earlier version saved it.
