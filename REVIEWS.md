# Reviews

## 2027-01-08, after the rooms (2f84968)

**No bug found.**

### What I tried
All of it went through the public calls, from an optimized program in another project.
- 343,000 drawn tables of up to several million cells: noisy, sparse, constant, full of ties, or with one spike or one busy booking day. Each had a budget from the smallest up to one that holds every term, few or many events, and rooms that were none, too few, just enough or the greatest Int. Rectangles, totals by booking day and paces were set against sums of the cells, with days out to both ends of Int. The bounds, the cap, exactness and the smallest budget all held, and a saved and loaded synopsis answered the same.
- 30,000 tables against the two earlier versions. A build with no rooms saves the bytes that it did before, and bytes in the first format load, answer and save as they did.
- Saved bytes that were cut short, changed in one byte, or given twice over. All were refused. With the checksum mended, about 350,000 of the changed ones loaded, and none panicked in a pace or in saving.
- Tables of 2^28 cells, with up to nearly 2^55 bookings, and thin ones with a side of a million, each with and without rooms. No build took over 5 s, and rooms made little difference to the times.
- README.md's example and its figures for accuracy, which came out as written. Times here were two to three times README.md's.
- The demo's hotel at every budget up to 9,000 bytes.

I didn't try Wasm, JavaScript or another processor.

### For the owner to decide
README.md or NOTES.md allows each of these, but each could hurt a user. The hotel is the demo's, at 4,000 bytes, with its festivals as events.

1. **One overbooked night lifts the cap on all the ordinary nights, and nothing tells the caller.** With 300 rooms, add 400 bookings to date 1000, as a mistyped group might. Then 576 nights have a high above 300, where none did, and `rooms()` still says 300. That's the ticket's complaint again. It needs no mistake: with 250 rooms, one ordinary night has 253 bookings, and 1,010 nights have a high above 250. Marking that night as an event brings it down to the 5 that really are over, but the caller has to find it. Should `build` refuse such a table, or a synopsis say what cap it uses? This is NOTES.md's open question.
2. **Giving the rooms can make an answer worse.** The ticket's own night, 215, truly has 237 bookings. With no rooms it's "about 237 (27 to 447)", and with 300 rooms it's "about 167 (0 to 300)". The rooms' 16 bytes come out of the budget, as the ticket asks, and at 4,016 bytes it's "about 237 (27 to 300)". A few more bytes can hurt too: with no rooms, a month's bounds are 31% wider on average at 2,010 bytes than at 2,006. Is that acceptable?
3. **Bytes that were edited on purpose can give a wrong total as exact.** Save the hotel with 300 rooms, set the eight bytes before the checksum to 1, and mend the checksum. It loads, says that it has 300 rooms, and gives "exactly 30" for dates 215..245, which truly have 4,613. That matters only if saved bytes come from someone who isn't trusted.
4. **A small budget doesn't limit building's memory.** A checkerboard of 2^28 cells takes about 3.6 GB beyond the table itself, at a budget of 1,000 bytes. No real hotel is near that size.
5. **For most hotels, the bounds rest on code that's only tested,** which is packing and searching the bands. I found no fault in it.

## 2027-01-08, a second look (466dbee)

**No bug found.**

### What I tried
I looked where the first review didn't, through callers that aren't committed.
- **Other tables.** 31,300 drawn ones, with closed seasons, with no bookings after some day, with bookings only on the last date and lead time, with patterns whose terms tie, and with totals within 2 of 2^24, 2^30 and 2^31. Their events were a run of dates, every weekend, both ends or none. All three questions held against sums of the cells. Reversing and repeating the events changed no byte, and neither did loading and saving again.
- **The budget's edges.** Each of those was built at five budgets, among them the smallest, the size of its exact synopsis, and one byte less. From that size on, it gave exact answers, and the same bytes as with the greatest Int. The least Int was refused.
- **Other targets.** Those tables gave the same checksums of their bytes and answers with AVX-512, with `--no-avx512` and with `--min`. So did 312 tables as Wasm and as JavaScript, and the project's own tests pass as Wasm. It builds for 64-bit Arm, but I couldn't run that here.
- **Shipping.** `stet release` passes for the package, and for a program that adds it. In that program, 1,700 tasks that shared one synopsis got the answers that a plain loop did. Negative and overflowing sides were refused, and tables with no cells answered 0.
- **One thing changed at a time,** for the demo's hotel: its length, a mistyped count of up to 2^32 - 1, and from one date to all of them as events. A daily pace over all five years never took over 0.6 s. A count of 4 billion on an event made that night's windows up to 170 times slower, which was still only 16 µs.

### For the owner to decide
The true total was within the bounds in all of these, and the documents promise no more. The hotel is the demo's, with its festivals as events and no rooms, and the questions are at all lead times. The first review's five points are still open.

1. **If the table has stays that are still to come, the latest pickup is estimated well too low.** A table exported today has nothing booked after today, but README.md's figures are all for finished stays. Set to 0 each cell whose booking day is 1460 or later, build at 16,000 bytes, and ask about dates 1460..1490:

   | Booking days | Truly | That table | The finished table |
   |-|-:|-|-|
   | Last week, 1453..1460 | 297 | about 208 (0 to 820) | about 312 (132 to 492) |
   | On the books, before 1460 | 1,497 | about 1417 (1210 to 1500) | about 1510 (1445 to 1575) |

   It also gives "about 80 (0 to 284)" for days from 1460 on, which haven't happened. The error leans one way. With every third day in 1100..1460 as today, what's on the books for the next 30 dates came out low all 120 times, by 5% in all, and last week's pickup was 26% low in all. At 4,000 bytes those are 13% and 44%. A manager would see a slowdown that isn't there, and "What did July pick up last week?" is the question that booking days were added for. Should such tables be estimated better, or should README.md warn of it?
2. **A week's pickup has bounds of little use, a month or more before the stay.** README.md's ±38% at 16,000 bytes is for the week just before a run of 30 dates. For the week that ends 30 days before it, that's ±132%, and at 90 days it's ±310%. Nine in ten of those lows are 0. Should README.md say so?
3. **Near the smallest budget, the table's last date gets an absurd estimate.** At 1,600 bytes, dates 1824..1825 truly have 109 bookings, and give "about 1426 (82 to 2770)", while no other night's estimate is above 264. With 2,191 dates at 2,500 bytes, the last has 63, and gives "about 323 (59 to 587)". I didn't see it at 4,000 bytes or more. Is that acceptable?
4. **Many held synopses take somewhat more memory than their budgets.** Each added about 2,500 resident bytes at a budget of 2,000, up to 18,500 at 16,000, and up to 73,300 at 64,000, here with 300 rooms. NOTES.md only counts the packed data, which a sampled heap log put within the budget at 64,000. This matters only to someone who sizes a machine by the budgets.
