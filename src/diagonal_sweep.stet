// Follows a sweep of the corners, and works out the errors along each booking day.
//
// A booking day cuts some nights in two, each at a different lead time. Its *diagonal's error* at a
// date is how far the estimate is off for what the earlier of those nights booked from that day on.

import ./changes { Amount }
import ./haar { Shape }
import ./sweep { Source, Sweep }

// A booking day's place in both lists is how long it is before the table's end. So the days that
// cut one night are side by side, in the order of the edges that they cut it at.
pub type DiagonalSweep<N: Amount> {
  date: Size,  // The next ordinary date, as the whole table numbers it.
  sums: List<N>,
  largest: List<N>,
}

// How many booking days a table has, or 0 if none of them could cut an ordinary night.
pub fn day_count(shape: Shape, event_count: Size) -> Int {
  (dates, leads) = (shape.dates.size, shape.leads.size)
  if dates == 0 or leads <= 1 { 0 } else { dates + event_count + leads - 1 }
}

pub fn DiagonalSweep.new<N: Amount>(source: Source) -> DiagonalSweep<N> {
  days = day_count(source.shape, source.event_dates.size)
  DiagonalSweep {
    date: past_events(source.event_dates, 0, 0),
    sums: List.filled(days, N.of_int(0)),
    largest: List.filled(days, N.of_int(0)),
  }
}

// The first date from this one on that isn't an event. `rows` ordinary dates come before it.
inline fn past_events(event_dates: [u32], from: Size, rows: Int) -> Size {
  var date = from
  while event_dates.get(date - rows) is some(event) and event == date { date += 1 }
  date
}

// Takes in the row that `corners` has just added. Its errors are those of the corners after it,
// less those of the corners before it, which the last call subtracted.
pub simd fn DiagonalSweep.add_row<N: Amount, S: Sweep<N>>(
  edit self,
  source: Source,
  corners: S,
  row: Int,
) {
  (last, leads) = (source.all_dates() - 1, source.shape.leads.size)
  start = last - @date
  corners.add_errors(1, edit @sums[start..start + leads])
  keep_largest(@sums[start..start + leads], edit @largest[start..start + leads])

  @date = past_events(source.event_dates, @date + 1, row + 1)
  next = last - @date
  if next >= 0 { corners.add_errors(-1, edit @sums[next..next + leads]) }
}

inline fn keep_largest<N: Amount>(errors: [N], edit largest: [N]) {
  require errors.size == largest.size

  for at, error in errors { largest[at] = max(largest[at], max(error, 0 - error)) }
}

// The largest error in each of so many equal stripes of the days, rounded up to a whole booking.
pub fn DiagonalSweep.worst<N: Amount>(self, shape: Shape, stripes: u32) -> List<Int> {
  var worst = List.filled(stripes, 0), start = 0
  for stripe in 0..worst.size {
    end = ((stripe + 1) * @largest.size).ceil_div(stripes)
    var most = N.of_int(0)
    for at in start..end { most = max(most, @largest[at]) }
    sweep.raise(edit worst, shape, stripe, most.wide())
    start = end
  }

  worst
}
