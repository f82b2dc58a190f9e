// Limits on what the dropped terms can add to the nights that a booking day cuts.
//
// Every diagonal's error is measured while building (diagonal_sweep.stet), and the largest in each
// stripe of days is kept. The nights' errors mostly cancel, so that's much tighter than adding up
// the limits of their corners.

import cursor { Cursor }
import ./diagonal_sweep { Errors }
import ./haar { Shape }
import ./limits { Shift }

// What's saved before the codes.
const header_size = 5

// A stripe's limit is its code times 2^shift. There are no stripes if they'd be of no use.
pub type Diagonals { shift: Shift, codes: List<u8> } where codes.size <= u32.max_value()

// The limit of the day at a place, among so many days.
pub spec fn Diagonals.at(self, place: Int, days: Int) -> Int {
  (@codes.get(place * @codes.size / max(days, 1)) else 0) << @shift
}

pub spec fn Diagonals.are_measured(self) -> Bool { @codes.size > 0 }

// Whether every diagonal's errors are within its limit.
pub spec fn Diagonals.cover(self, errors: Errors) -> Bool {
  not @are_measured() or every place in 0..errors.days() {
    errors.stay_within(place, errors.dates(), @at(place, errors.days()) * errors.shape.one())
  }
}

// `worst` has each stripe's largest error.
pub fn Diagonals.new(worst: [Int], errors: ProofOnly<Errors>) -> Diagonals {
  proved require errors.are_within(worst)
  claim result.cover(errors) and result.byte_size() == size_with(worst.size)

  (shift, codes) = limits.rounded_up(worst)
  Diagonals { shift, codes }
}

// The `byte_size` with this many stripes. One is always paid for, since the smallest budget is
// named before it's known whether any terms are dropped.
pub fn size_with(stripes: Size) -> Int { header_size + max(stripes, 1) }

// The most stripes that are of use, in `spare` bytes more than one stripe needs.
pub fn stripes_within(shape: Shape, event_count: Size, spare: Int) -> u32 {
  // Errors can only cancel where a day cuts two nights.
  if shape.dates.size <= 1 or shape.leads.size <= 1 { return 0 }
  u32(min(1 + spare, diagonal_sweep.day_count(shape, event_count)))
}

pub fn Diagonals.byte_size(self) -> Int { size_with(@codes.size) }

pub fn Diagonals.write(self, edit out: List<u8>) {
  out.put_le32(u32(@codes.size))
  out.push(u8(@shift))
  out.extend(@codes)
}

pub fn Diagonals.read(edit input: Cursor) -> Diagonals? fails cursor.Error {
  stripes = input.le32()
  shift = try Shift.of(input.u8())
  Diagonals { shift, codes: input.bytes(stripes) }
}

// The most that any error of a booking day's diagonal can be, if they were measured. `place` is how
// long the day is before the table's end.
pub fn Diagonals.limit(self, place: Int, days: Int) -> i128? {
  proved require 0 <= place < days <= 1 << 29
  claim if result is some(limit) {
    @are_measured() and limit == @at(place, days) and 0 <= limit < 1 << 64
  }

  claim never panics

  if @codes.is_empty() { return none }
  i128(@codes[place * @codes.size / days]) << @shift
}
