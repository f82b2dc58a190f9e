// How a hotel's rooms limit its answers. src/capacity.stet measures and saves the limit.

part of synopsis

// The rooms that it was given, if any.
pub fn Synopsis.rooms(self) -> Int? { @ordinary.capacity?.rooms }

// The most that an ordinary night adds to a high, if it was given rooms. That's the rooms, or the
// fullest ordinary night's bookings if those are more.
pub fn Synopsis.night_limit(self) -> Int? { @ordinary.capacity?.per_night }

// Brings a total down to what its rows have room for.
inline fn Ordinary.capped(self, total: Total, rows: Span) -> Total {
  proved require total.is_ordered(), rows.is_within(@shape.dates.size)
  claim result.is_ordered() and result.low <= total.low and result.high <= total.high
  claim @has_room(result.high, rows)
  claim every truth in 0..=total.high {
    if @has_room(truth, rows) { truth <= result.high }
  }

  limit = @capacity else return total
  total.narrowed(0, Int(min(limit.most_in(rows), total.high)))
}
