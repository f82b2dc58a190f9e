// A hotel's rooms, and the limit that they put on each ordinary night's bookings.
//
// A hotel may take more bookings for a night than it has rooms. The true total has to stay within
// its bounds even then, so the limit is measured against the table.

import cursor { Cursor }
import ./axis { Length, Span }
import ./cell_counts { sum_of }
import ./totals { rows_total, running }

pub type Rooms = Int where it >= 1

// `per_night` is the rooms, or the fullest ordinary night's bookings if those are more.
pub data Capacity { rooms: Rooms, per_night: Rooms }

// Whether it holds each of these rows, and is above the rooms only as far as one of them is.
pub spec fn Capacity.is_of(self, rows: [[u32]], width: Int) -> Bool {
  @rooms <= @per_night
    and (every row in rows { running(row, width) <= @per_night })
    and (@per_night == @rooms or any row in rows { running(row, width) == @per_night })
}

pub simd fn Capacity.measure(rooms: Rooms, rows: [[u32]]) -> Capacity {
  claim result.rooms == rooms
  claim every width: Length {
    if every row in rows { row.size == width } { result.is_of(rows, width) }
  }

  var per_night = rooms
  for row in rows {
    proof totals.running_is_sum(row, 0, row.size)
    per_night = max(per_night, sum_of(row))
  }

  Capacity { rooms, per_night }
}

// The most bookings that these ordinary dates can have.
pub inline fn Capacity.most_in(self, dates: Span) -> i128 {
  i128(@per_night) * (dates.end - dates.start)
}

// What it takes of a budget.
pub fn size_if(has_rooms: Bool) -> Int {
  if has_rooms { 16 } else { 0 }
}

pub fn Capacity.write(self, edit out: List<u8>) {
  out.put_le64(u64(@rooms))
  out.put_le64(u64(@per_night))
}

pub fn Capacity.read(edit input: Cursor) -> Capacity? fails cursor.Error {
  rooms = try Rooms.of(try Int.of(input.le64()))
  per_night = try Rooms.of(try Int.of(input.le64()))
  Capacity { rooms, per_night }
}

// A rectangle has no more bookings than its rows have room for.
pub proof fn holds_rectangle(
  limit: Capacity,
  rows: [[u32]],
  width: Length,
  top: Int,
  bottom: Int,
  leads: Span,
) {
  require limit.is_of(rows, width), 0 <= top <= bottom <= rows.size, leads.is_within(width)
  decreases bottom - top
  claim rows_total(rows, top, bottom, leads) <= limit.per_night * (bottom - top)

  if top < bottom { holds_rectangle(limit, rows, width, top, bottom - 1, leads) }
}
