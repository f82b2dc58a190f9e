// Saves a synopsis as bytes, and loads one that this version or an earlier one saved.
// src/format.stet says what each format has.

part of synopsis

pub type Unreadable = unknown_format | damaged

pub Unreadable is Shown {
  fn text(self) -> Text {
    match self {
      :unknown_format => "these bytes aren't a synopsis that this version can read"
      :damaged => "the saved synopsis is damaged"
    }
  }
}

// The bytes to save, which `from_bytes` loads.
pub fn Synopsis.to_bytes(self) -> List<u8> {
  claim result.size <= @byte_size()

  var out = concat([format.signature, [@format.digit]])
  out.put_le32(u32(@ordinary.shape.dates.size))
  out.put_le32(u32(@ordinary.shape.leads.size))
  out.put_le64(u64(@ordinary.bookings))
  @events.write(edit out)
  @ordinary.terms.write(@ordinary.shape, edit out)
  @ordinary.limits.write(edit out)
  if @ordinary.diagonals is some(by_day) { by_day.write(edit out) }
  if @format.has_last_day { last_day.write(@last_day, edit out) }
  if @ordinary.capacity is some(limit) { limit.write(edit out) }
  out.put_le32(crc.crc32(0, out))
  out.shrink_to_fit()  // A caller may hold hundreds of these.
  out
}

// Reads what `to_bytes` wrote. The checksum catches accidents, and not forgery.
pub fn from_bytes(bytes: [u8]) -> Synopsis fails Unreadable {
  // No bytes can crash it or hang it.
  claim never panics
  claim terminates

  saved_as = format.named_by(bytes) else fail :unknown_format
  end = bytes.size - 4
  if bytes.size < format.fixed_size or bytes.le32(end) != crc.crc32(0, bytes[..end]) {
    fail :damaged
  }

  parsed = read_parts(bytes[format.signature.size + 1..end], saved_as) catch _ { fail :damaged }
  parsed else fail :damaged
}

fn read_parts(bytes: [u8], saved_as: Format) -> Synopsis? fails cursor.Error {
  var input = cursor.new(bytes)
  dates = try Length.of(input.le32())
  leads = try Length.of(input.le32())
  bookings = try Bookings.of(try Int.of(input.le64()))
  exact = try Events.read(edit input, dates, leads)
  if exact.total(Span(0, exact.dates.size), Span(0, leads)) > max_bookings - bookings {
    return none
  }

  shape = Shape { dates: Axis(dates), leads: Axis(leads) }
  packed = try Terms.read(edit input, shape)
  margins = try Limits.read(edit input, shape)
  by_day = if saved_as.has_diagonals { some(try Diagonals.read(edit input)) } else { none }
  last_date = dates + exact.dates.size - 1
  last: Day = if saved_as.has_last_day { try last_day.read(edit input) } else { last_date }
  has_rooms = match saved_as.rooms {
    :absent => false
    :present => true
    :optional => not input.is_at_end()
  }

  limit = if has_rooms { some(try Capacity.read(edit input)) } else { none }
  if not input.is_at_end() { return none }
  Synopsis {
    events: exact,
    ordinary: Ordinary {
      shape,
      bookings,
      terms: packed,
      limits: margins,
      diagonals: by_day,
      capacity: limit,
      kept: proof_only(none),
    },
    last_day: last,
    format: saved_as,
  }
}
