// Saves a synopsis as bytes, and loads one that this version or an earlier one saved.

part of synopsis

// A saved synopsis begins with this, and then its format's version as a digit. The second format
// adds the diagonals, and the third the rooms. A build saves the fourth, which adds the last
// booking day, and only has rooms if there are any.
const signature = "HBS"

// The fields that every saved synopsis has: 20 bytes of header, 9 for the events, 8 for the tree, 5
// for the limits and 4 of checksum.
const fixed_size = 46

pub type Unreadable = unknown_format | damaged

pub Unreadable is Shown {
  fn text(self) -> Text {
    match self {
      :unknown_format => "these bytes aren't a synopsis that this version can read"
      :damaged => "the saved synopsis is damaged"
    }
  }
}

// Returns the signature, the shape, the events, the tree, the limits, the diagonals, the last
// booking day, any rooms, and a CRC-32 of them all.
pub fn Synopsis.to_bytes(self) -> List<u8> {
  claim result.size <= @byte_size()

  var out = concat([signature, [@ordinary.version()]])
  out.put_le32(u32(@ordinary.shape.dates.size))
  out.put_le32(u32(@ordinary.shape.leads.size))
  out.put_le64(u64(@ordinary.bookings))
  @events.write(edit out)
  @ordinary.terms.write(@ordinary.shape, edit out)
  @ordinary.limits.write(edit out)
  if @ordinary.diagonals is some(by_day) { by_day.write(edit out) }
  if @ordinary.last_day is some(day) { last_day.write(day, edit out) }
  if @ordinary.capacity is some(limit) { limit.write(edit out) }
  out.put_le32(crc.crc32(0, out))
  out.shrink_to_fit()  // A caller may hold hundreds of these.
  out
}

fn Ordinary.version(self) -> u8 {
  if @last_day is not none { return '4' }
  if @capacity is not none { return '3' }
  if @diagonals is none { '1' } else { '2' }
}

// Reads what `to_bytes` wrote. The checksum catches accidents, and not forgery.
pub fn from_bytes(bytes: [u8]) -> Synopsis fails Unreadable {
  // No bytes can crash it or hang it.
  claim never panics
  claim terminates

  version = bytes.get(signature.size) else fail :unknown_format
  if not (bytes.starts_with(signature) and version is '1'..='4') { fail :unknown_format }
  end = bytes.size - 4
  if bytes.size < fixed_size or bytes.le32(end) != crc.crc32(0, bytes[..end]) { fail :damaged }
  parsed = read_parts(bytes[signature.size + 1..end], version) catch _ { fail :damaged }
  parsed else fail :damaged
}

fn read_parts(bytes: [u8], version: u8) -> Synopsis? fails cursor.Error {
  var input = cursor.new(bytes)
  dates = try Length.of(input.le32())
  leads = try Length.of(input.le32())
  bookings = try Bookings.of(try Int.of(input.le64()))
  exact = try Events.read(edit input, dates, leads)
  if exact.total(Span(0, exact.dates.size), Span(0, leads)) > max_bookings - bookings {
    return none
  }

  shape = Shape { dates: Axis(dates), leads: Axis(leads) }
  packed = try Terms.read(edit input, shape)
  margins = try Limits.read(edit input, shape)
  by_day = if version >= '2' { some(try Diagonals.read(edit input)) } else { none }
  last = if version == '4' { some(try last_day.read(edit input)) } else { none }
  has_rooms = version == '3' or (version == '4' and not input.is_at_end())
  limit = if has_rooms { some(try Capacity.read(edit input)) } else { none }
  if not input.is_at_end() { return none }
  Synopsis {
    events: exact,
    ordinary: Ordinary {
      shape,
      bookings,
      terms: packed,
      limits: margins,
      diagonals: by_day,
      last_day: last,
      capacity: limit,
      kept: proof_only(none),
    },
  }
}
