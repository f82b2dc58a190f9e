// A hotel's rooms, and the limit that they put on each ordinary night's bookings.
//
// A hotel may take more bookings for a night than it has rooms. The true total has to stay within
// its bounds even then, so the limit is measured against the table.

import cursor { Cursor }
import ./axis { Span }
import ./events

pub type Rooms = Int where it >= 1

// `per_night` is the rooms, or the fullest ordinary night's bookings if those are more.
pub data Capacity { rooms: Rooms, per_night: Rooms }

pub simd fn Capacity.measure(rooms: Rooms, rows: [[u32]]) -> Capacity {
  var per_night = rooms
  for row in rows { per_night = max(per_night, events.sum_of(row)) }
  Capacity { rooms, per_night }
}

// The most bookings that these ordinary dates can have.
pub inline fn Capacity.most_in(self, dates: Span) -> i128 {
  i128(@per_night) * (dates.end - dates.start)
}

// What it takes of a budget.
pub fn size_if(has_rooms: Bool) -> Int {
  if has_rooms { 16 } else { 0 }
}

pub fn Capacity.write(self, edit out: List<u8>) {
  out.put_le64(u64(@rooms))
  out.put_le64(u64(@per_night))
}

pub fn Capacity.read(edit input: Cursor) -> Capacity? fails cursor.Error {
  rooms = try Rooms.of(try Int.of(input.le64()))
  per_night = try Rooms.of(try Int.of(input.le64()))
  Capacity { rooms, per_night }
}
