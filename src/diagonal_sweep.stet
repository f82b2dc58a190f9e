// Follows a sweep of the corners, and works out the errors along each booking day.
//
// A booking day cuts some nights in two, each at a different lead time. Its *diagonal's error* at a
// date is how far the estimate is off for what the earlier of those nights booked from that day on.

part proofs/diagonal_sweep

import ./changes { Amount }
import ./events
import ./haar { Shape }
import ./kept { Kept }
import ./split
import ./sweep { Source, Sweep }

// A booking day's place in both lists is how long it is before the table's end. So the days that
// cut one night are side by side, in the order of the edges that they cut it at.
pub type DiagonalSweep<N: Amount> {
  date: Size,  // The next ordinary date, as the whole table numbers it.
  sums: List<N>,
  largest: List<N>,
}

// How many booking days a table has, if it has any cells.
pub fn day_count(shape: Shape, event_count: Size) -> Int {
  shape.dates.size + event_count + shape.leads.size - 1
}

pub fn DiagonalSweep.new<N: Amount>(source: Source) -> DiagonalSweep<N> {
  proved require source.is_valid(), source.has_calendar(), source.shape.leads.size > 1
  claim result.is_after(errors_of(source), 0)

  date = past_events(source.event_dates, 0, 0)
  proof split.counts_events(source.event_dates, date, date)
  prove every lead in 0..source.shape.leads.size { source.error(0, lead) == 0 } by {
    sweep.no_error_at_start(source, 0, lead)
  }

  prove every day: Int {
    every earlier in 0..=date { errors_of(source).diagonal(day, earlier) == 0 }
  } by {
    skips_events(errors_of(source), day, 0, 0, date)
  }

  days = day_count(source.shape, source.event_dates.size)
  DiagonalSweep {
    date,
    sums: List.filled(days, N.of_int(0)),
    largest: List.filled(days, N.of_int(0)),
  }
}

// The first date from this one on that isn't an event. `rows` ordinary dates come before it.
inline fn past_events(event_dates: [u32], from: Size, rows: Int) -> Size {
  proved require events.is_rising(event_dates), events.is_split(event_dates, from - rows, from)
  claim result >= from and is_next(event_dates, rows, result)

  var date = from
  while event_dates.get(date - rows) is some(event) and event == date {
    decreases event_dates.size - (date - rows)

    date += 1
  }

  date
}

// Takes in the row that `corners` has just added. Its errors are those of the corners after it,
// less those of the corners before it, which the last call subtracted.
pub simd fn DiagonalSweep.add_row<N: Amount, S: Sweep<N>>(
  edit self,
  source: Source,
  corners: S,
  row: Int,
) {
  spec errors = errors_of(source)
  proved require source.is_valid(), source.has_calendar(), 0 <= row < source.rows.size
  proved require @is_after(errors, row), corners.is_after(source, row + 1)
  claim @is_after(errors, row + 1)

  spec (date, dates) = (@date, errors.dates())
  proof sweep.no_error_at_start(source, row + 1, 0)
  (last, leads) = (source.all_dates() - 1, source.shape.leads.size)
  start = last - @date
  corners.add_errors(proof_only(source), proof_only(row + 1), 1, edit @sums[start..start + leads])
  prove every place, sum in @sums { sum.exact() == errors.diagonal(dates - place, date + 1) }
  keep_largest(@sums[start..start + leads], edit @largest[start..start + leads])

  @date = past_events(source.event_dates, @date + 1, row + 1)
  proof split.counts_events(source.event_dates, @date - row - 1, @date)
  prove every place, most in @largest {
    @sums[place].exact() == errors.diagonal(dates - place, @date)
      and errors.stay_within(place, @date, most.exact())
  } by {
    skips_events(errors, dates - place, row + 1, date + 1, @date)
  }

  next = last - @date
  if next < 0 { return }
  corners.add_errors(proof_only(source), proof_only(row + 1), -1, edit @sums[next..next + leads])
}

inline fn keep_largest<N: Amount>(errors: [N], edit largest: [N]) {
  require errors.size == largest.size
  claim every at, most in largest {
    most.exact() >= max((old largest)[at].exact(), errors[at].exact().abs())
  }

  for at, error in errors { largest[at] = max(largest[at], max(error, 0 - error)) }
}

// The largest error in each of so many equal stripes of the days, rounded up to a whole booking.
pub fn DiagonalSweep.worst<N: Amount>(self, source: Source, stripes: u32) -> List<Int> {
  spec days = @largest.size
  spec one = source.shape.one()
  proved require source.is_valid(),
    source.has_calendar(),
    @is_after(errors_of(source), source.rows.size)
  claim result.size == stripes and errors_of(source).are_within(result)

  proof split.counts_events(source.event_dates, @date - source.rows.size, @date + 1)
  proof split.counts_events(source.event_dates, source.event_dates.size, source.all_dates())
  prove @date == source.all_dates()

  var worst = List.filled(stripes, 0), start = 0
  for stripe in 0..worst.size {
    invariant worst.size == stripes and (stripes == 0 or start == (stripe * days).ceil_div(stripes))
    invariant every at in 0..min(start, days) {
      (worst.get(at * stripes / days) else 0) * one >= @largest[at].exact()
    }

    end = ((stripe + 1) * @largest.size).ceil_div(stripes)
    prove every at in start..end { at * stripes / days == stripe }
    var most = N.of_int(0)
    for at in start..end {
      invariant every k in start..min(at, days) { most.exact() >= @largest[k].exact() }

      most = max(most, @largest[at])
    }

    sweep.raise(edit worst, source.shape, stripe, most.wide())
    start = end
  }

  worst
}
