# Reviews

## 2027-01-08, after the rooms (2f84968)

**No bug found.**

### What I tried
All of it went through the public calls, from an optimized program in another project.
- 343,000 drawn tables of up to several million cells: noisy, sparse, constant, full of ties, or with one spike or one busy booking day. Each had a budget from the smallest up to one that holds every term, few or many events, and rooms that were none, too few, just enough or the greatest Int. Rectangles, totals by booking day and paces were set against sums of the cells, with days out to both ends of Int. The bounds, the cap, exactness and the smallest budget all held, and a saved and loaded synopsis answered the same.
- 30,000 tables against the two earlier versions. A build with no rooms saves the bytes that it did before, and bytes in the first format load, answer and save as they did.
- Saved bytes that were cut short, changed in one byte, or given twice over. All were refused. With the checksum mended, about 350,000 of the changed ones loaded, and none panicked in a pace or in saving.
- Tables of 2^28 cells, with up to nearly 2^55 bookings, and thin ones with a side of a million, each with and without rooms. No build took over 5 s, and rooms made little difference to the times.
- README.md's example and its figures for accuracy, which came out as written. Times here were two to three times README.md's.
- The demo's hotel at every budget up to 9,000 bytes.

I didn't try Wasm, JavaScript or another processor.

### For the owner to decide
README.md or NOTES.md allows each of these, but each could hurt a user. The hotel is the demo's, at 4,000 bytes, with its festivals as events.

1. **One overbooked night lifts the cap on all the ordinary nights, and nothing tells the caller.** With 300 rooms, add 400 bookings to date 1000, as a mistyped group might. Then 576 nights have a high above 300, where none did, and `rooms()` still says 300. That's the ticket's complaint again. It needs no mistake: with 250 rooms, one ordinary night has 253 bookings, and 1,010 nights have a high above 250. Marking that night as an event brings it down to the 5 that really are over, but the caller has to find it. Should `build` refuse such a table, or a synopsis say what cap it uses? This is NOTES.md's open question.
2. **Giving the rooms can make an answer worse.** The ticket's own night, 215, truly has 237 bookings. With no rooms it's "about 237 (27 to 447)", and with 300 rooms it's "about 167 (0 to 300)". The rooms' 16 bytes come out of the budget, as the ticket asks, and at 4,016 bytes it's "about 237 (27 to 300)". A few more bytes can hurt too: with no rooms, a month's bounds are 31% wider on average at 2,010 bytes than at 2,006. Is that acceptable?
3. **Bytes that were edited on purpose can give a wrong total as exact.** Save the hotel with 300 rooms, set the eight bytes before the checksum to 1, and mend the checksum. It loads, says that it has 300 rooms, and gives "exactly 30" for dates 215..245, which truly have 4,613. That matters only if saved bytes come from someone who isn't trusted.
4. **A small budget doesn't limit building's memory.** A checkerboard of 2^28 cells takes about 3.6 GB beyond the table itself, at a budget of 1,000 bytes. No real hotel is near that size.
5. **For most hotels, the bounds rest on code that's only tested,** which is packing and searching the bands. I found no fault in it.
