// A table's last booking day, which is the latest on which it has a booking for any date. If it was
// exported with stays still to come, many of its cells are after that day.

import cursor { Cursor }
import ./axis { Length, max_cells }
import ./cell_counts { sum_of }
import ./totals { count_at, is_empty_after }

pub type Day = Int where -max_cells <= it < max_cells

// With no bookings, it's a day before that of any cell.
pub simd fn find(counts: [u32], dates: Length, leads: Length) -> Day {
  proved require counts.size == dates * leads
  claim is_last(result, counts, dates, leads)

  var last: Day = -leads
  if leads == 0 { return last }
  for date in reverse 0..dates {
    // The dates that are done have nothing after it.
    invariant every done in date..dates {
      every lead in 0..leads {
        done - lead <= last or count_at(counts, leads, done, lead) == 0
      }
    }

    // It only ever moves to a day that has a booking.
    invariant last == -leads or not is_empty_after(counts, leads, dates, last - 1)

    if date <= last { break }
    later = counts.chunk(date, leads).first_items(date - last)
    prove every lead, count in later { count == count_at(counts, leads, date, lead) }

    // Most of these are all zero, and a sum sees that more quickly than a search.
    if sum_of(later) > 0 and later.find_where(count => count > 0) is some(lead) {
      last = date - lead
    }
  }

  last
}

// Whether nothing is booked after a day, and either something is booked on it or nothing ever is.
pub spec fn is_last(day: Int, counts: [u32], dates: Int, leads: Int) -> Bool {
  is_empty_after(counts, leads, dates, day)
    and (day == -leads or not is_empty_after(counts, leads, dates, day - 1))
}

// What it takes of a budget.
pub const byte_size = 4

pub fn write(day: Day, edit out: List<u8>) { out.put_le32(u32(day + max_cells)) }

pub fn read(edit input: Cursor) -> Day? fails cursor.Error { Day.of(Int(input.le32()) - max_cells) }
