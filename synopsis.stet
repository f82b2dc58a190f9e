// Reduces a hotel's bookings, by stay date and lead time, to a few Haar terms that give the total
// of any rectangle, with bounds that are certain.

pub module

part booked, spill, rules, src/proofs/booked, src/proofs/last_day, src/proofs/rooms

import crc
import cursor
import ./src/axis { Axis, Length }
import ./src/bands
import ./src/capacity { Capacity, Rooms }
import ./src/diagonal_sweep { Errors }
import ./src/diagonals { Diagonals }
import ./src/events { Events }
import ./src/haar { Shape }
import ./src/kept { Kept }
import ./src/last_day { Day }
import ./src/limits { Limits }
import ./src/ranking { Ranking }
import ./src/region { Region }
import ./src/shortlist { Shortlist }
import ./src/split
import ./src/sweep { Source }
import ./src/terms { Terms }
import ./src/totals { booked_of, rows_total, total_of }
import ./src/tree

// These come from the widths of the positions and the terms that a synopsis stores.
pub const max_cells = axis.max_cells
pub const max_bookings = (1 << (tree.max_width - 1)) - 1

// Of the bytes beyond the smallest synopsis, one in so many goes to the diagonals' limits, and one
// in so many of the others to the corners'. The rest go to terms.
const diagonals_share = 100
const limits_share = 10

// A saved synopsis begins with this, and then its format's version as a digit. The second format
// adds the diagonals, and the third the rooms. A build saves the fourth, which adds the last
// booking day, and only has rooms if there are any.
const signature = "HBS"

// The fields that every saved synopsis has: 20 bytes of header, 9 for the events, 8 for the tree, 5
// for the limits and 4 of checksum.
const fixed_size = 46

type Bookings = Int where 0 <= it <= max_bookings

// `Span(start, end)` is the dates or lead times from `start` up to `end`, which isn't included.
pub type Span = axis.Span

// The bookings for a stay date that were made `lead` days ahead are `counts[date * leads + lead]`.
pub data Table { dates: Int, leads: Int, counts: [u32] }

// The true total is at least `low`, and at most `high`.
pub data Total { low: Int, estimate: Int, high: Int }

fn exactly(bookings: Int) -> Total { Total { low: bookings, estimate: bookings, high: bookings } }

inline fn Total.plus(self, exact: Int) -> Total {
  Total { low: exact + @low, estimate: exact + @estimate, high: exact + @high }
}

pub fn Total.is_exact(self) -> Bool { @low == @high }

pub Total is Shown {
  fn text(self) -> Text {
    if @is_exact() { "exactly {@estimate}" } else { "about {@estimate} ({@low} to {@high})" }
  }
}

pub type Refused =
  | wrong_shape
  | too_many_cells
  | too_many_bookings
  | no_such_date(Int)
  | too_few_rooms(Int)
  | budget_too_small(Int)  // The smallest budget that would do.

pub Refused is Shown {
  fn text(self) -> Text {
    match self {
      :wrong_shape => "the table doesn't have one count for each date and lead time"
      :too_many_cells => "the table has more than {max_cells} cells, dates or lead times"
      :too_many_bookings => "the table has more than {max_bookings} bookings"
      :no_such_date(date) => "the event on date {date} is outside the table"
      :too_few_rooms(rooms) => "a hotel can't have {rooms} rooms: it needs at least 1"
      :budget_too_small(needed) => "the budget is too small: at least {needed} bytes are needed"
    }
  }
}

pub type OutsideTable = dates(Span) | leads(Span)

pub OutsideTable is Shown {
  fn text(self) -> Text {
    match self {
      :dates(span) => "{span.start}..{span.end} isn't a span of the table's dates"
      :leads(span) => "{span.start}..{span.end} isn't a span of the table's lead times"
    }
  }
}

pub type Unreadable = unknown_format | damaged

pub Unreadable is Shown {
  fn text(self) -> Text {
    match self {
      :unknown_format => "these bytes aren't a synopsis that this version can read"
      :damaged => "the saved synopsis is damaged"
    }
  }
}

// The dates that aren't events, numbered again from 0 as a table of their own.
type Ordinary {
  shape: Shape,
  bookings: Bookings,
  terms: Terms,
  limits: Limits,
  diagonals: Diagonals?,   // None if it was saved in the first format.
  last_day: Day?,          // That of the whole table. None if it was saved before the fourth.
  capacity: Capacity?,     // None if it was given no rooms.
  kept: ProofOnly<Kept?>,  // What `build` packed into `terms`.
}
  claim @terms.is_safe() and @limits.suit(@shape)

Ordinary is Equal {
  fn equals(self, other: Ordinary) -> Bool {
    @shape == other.shape
      and @bookings == other.bookings
      and @terms == other.terms
      and @limits == other.limits
      and @diagonals == other.diagonals
      and @last_day == other.last_day
      and @capacity == other.capacity
  }
}

pub type Synopsis { events: Events, ordinary: Ordinary }
  claim totals.running(@events.counts, @events.counts.size) + @ordinary.bookings <= max_bookings
  claim @events.leads == @ordinary.shape.leads.size
    and @events.fits_among(@ordinary.shape.dates.size)

spec fn is_allowed(table: Table, event_dates: [Int], rooms: Int?) -> Bool {
  0 <= table.dates <= max_cells
    and 0 <= table.leads <= max_cells
    and table.counts.size == table.dates * table.leads
    and table.counts.size <= max_cells
    and table.counts.sum() <= max_bookings
    and every date in event_dates { 0 <= date < table.dates }
    and (rooms else 1) >= 1
}

// Builds a synopsis that takes at most `budget` bytes, and keeps every count of `event_dates`
// exactly. Those may be in any order, and may repeat.
//
// With `rooms`, no total's high is more than that many bookings for each of its nights. If the
// table has a night with more, the highs rise above that to keep the true totals within them, and
// `night_limit` says how far.
pub fn build(table: Table, budget: Int, event_dates: [Int] = [], rooms: Int? = none) -> Synopsis
    fails Refused {
  // The budget is kept, and is only refused for a larger one.
  claim if succeeds { result.byte_size() <= budget }
  claim if fails :budget_too_small(needed) { needed > budget }

  // Nothing else is refused, unless it's impossible or too large.
  claim (succeeds or fails :budget_too_small(_)) == is_allowed(table, event_dates, rooms)

  claim if succeeds { result.rooms() == rooms }
  claim terminates

  // The rules in rules.stet follow from these.
  claim if succeeds { result.summarizes(table) and result.has_events(event_dates) }

  (dates, leads) = checked_sides(table)
  bookings = Bookings.of(sum_of(table.counts)) else fail :too_many_bookings
  if event_dates.first_where(date => date < 0 or date >= dates) is some(date) {
    fail :no_such_date(date)
  }

  room_count = if rooms is some(count) {
    some(Rooms.of(count) else fail :too_few_rooms(count))
  } else {
    none
  }

  special = split.in_order(event_dates, dates)
  (event_counts, rows) = split.apart(table.counts, dates, leads, special)
  proof splits_bookings(table.counts, dates, leads, special)
  exact = Events.pack(special, leads, event_counts)
  shape = Shape { dates: Axis(dates - special.size), leads: Axis(leads) }
  ordinary = reduce(
    shape,
    rows,
    special,
    bookings - sum_of(event_counts),
    last_day.find(table.counts, dates, leads),
    room_count,
    budget,
    fixed_size + exact.byte_size(),
  )
  Synopsis { events: exact, ordinary }
}

// Fits the ordinary dates into what's left of a budget, of which `spent` bytes are gone.
fn reduce(
  shape: Shape,
  rows: [[u32]],
  event_dates: [u32],
  bookings: Bookings,
  last: Day,
  rooms: Rooms?,
  budget: Int,
  spent: Int,
) -> Ordinary fails Refused {
  proved require shape.leads.size == 0 or rows.size == shape.dates.size
  proved require every row in rows { row.size == shape.leads.size }
  proved require bookings == rows_total(rows, 0, rows.size, Span(0, shape.leads.size))
  proved require events.is_rising(event_dates)
  proved require every date in event_dates { date < shape.dates.size + event_dates.size }
  claim if succeeds { spent + result.byte_size() <= budget }
  claim if succeeds {
    result.shape == shape and result.bookings == bookings and result.summarizes(rows, event_dates)
  }

  claim if succeeds { result.last_day == last and result.capacity?.rooms == rooms }
  claim if fails problem { problem is :budget_too_small(needed) and needed > budget }

  ranked = Ranking(Shortlist(shape, rows, bookings, budget), budget)
  least_limits = limits.size_with(shape, 1) + diagonals.size_with(1)
  taken = spent + last_day.byte_size + capacity.size_if(rooms is not none)
  needed = taken + ranked.least_size() + least_limits
  if budget < needed { fail :budget_too_small(needed) }

  // If nothing is dropped, every limit is zero, and more stripes would be wasted.
  var stripes = u32(1), day_stripes = u32(0)
  chosen = ranked.all_within(budget - taken - least_limits) else {
    day_stripes =
      diagonals.stripes_within(shape, event_dates.size, (budget - needed) / diagonals_share)
    spare = budget - needed - (diagonals.size_with(day_stripes) - diagonals.size_with(1))
    stripes = limits.stripes_within(shape, spare / limits_share)
    for_limits = limits.size_with(shape, stripes) + diagonals.size_with(day_stripes)
    ranked.best_within(budget - taken - for_limits)
  }

  // Nothing else about the choice of terms matters to the bounds.
  if not chosen.is_tree_of(shape) { panic("the ranking gives a tree") }

  packed = Terms.pack(shape, chosen)
  source = Source { shape, rows, terms: chosen, event_dates }
  (margins, worst_by_day) = Limits.measure(source, bookings, stripes, day_stripes)
  Ordinary {
    shape,
    bookings,
    terms: packed,
    limits: margins,
    diagonals: Diagonals(worst_by_day, proof_only(diagonal_sweep.errors_of(source))),
    last_day: last,
    capacity: rooms.map(count => Capacity.measure(count, rows)),
    kept: proof_only(chosen),
  }
}

fn checked_sides(table: Table) -> (Length, Length) fails Refused {
  if table.dates < 0 or table.leads < 0 { fail :wrong_shape }
  dates = Length.of(table.dates) else fail :too_many_cells
  leads = Length.of(table.leads) else fail :too_many_cells
  if dates * leads > max_cells { fail :too_many_cells }
  if dates * leads != table.counts.size { fail :wrong_shape }
  (dates, leads)
}

simd fn sum_of(counts: [u32]) -> Int {
  require counts.size <= max_cells
  claim result == counts.sum()

  events.sum_of(counts)
}

pub fn Synopsis.all_dates(self) -> Span { Span(0, @ordinary.shape.dates.size + @events.dates.size) }

pub fn Synopsis.all_leads(self) -> Span { Span(0, @ordinary.shape.leads.size) }

// The dates whose counts are exact, in order.
pub fn Synopsis.event_dates(self) -> List<Int> { @events.dates.map(date => Int(date)) }

// The rooms that it was given, if any.
pub fn Synopsis.rooms(self) -> Int? { @ordinary.capacity?.rooms }

// The most that an ordinary night adds to a high, if it was given rooms. That's the rooms, or the
// fullest ordinary night's bookings if those are more.
pub fn Synopsis.night_limit(self) -> Int? { @ordinary.capacity?.per_night }

// How much of the budget was used. Neither the packed data in memory nor `to_bytes` takes more.
pub fn Synopsis.byte_size(self) -> Int { fixed_size + @events.byte_size() + @ordinary.byte_size() }

fn Ordinary.byte_size(self) -> Int {
  @terms.byte_size()
    + @limits.byte_size()
    + (@diagonals?.byte_size() else 0)
    + (if @last_day is none { 0 } else { last_day.byte_size })
    + capacity.size_if(@capacity is not none)
}

// The bookings for these stay dates that were made at these lead times.
pub simd fn Synopsis.total(self, dates: Span, leads: Span) -> Total fails OutsideTable {
  claim succeeds
    == (0 <= dates.start <= dates.end <= @all_dates().end
      and 0 <= leads.start <= leads.end <= @all_leads().end)
  claim if succeeds { 0 <= result.low <= result.estimate <= result.high }
  claim if succeeds { @is_answer(result, dates, leads) }
  claim never allocates
  claim terminates

  // Only the search of bands isn't proved to be safe, even for a synopsis that was forged.
  claim never panics except [
    bands.Bands.estimate,
    bands.Bands.parts,
    bands.Bands.entry,
    bands.Bands.all_leads,
    bands.Bands.some_leads,
    bands.Path.new,
    bands.Parts.values_of,
    bands.Parts.value_at,
    bands.Parts.descend,
    bands.Several.add,
  ]

  @check_spans(dates, leads)
  open = @open_dates(dates, leads)
  rows = @events.rows_in(open)
  proof splits_dates(self, open, rows)
  proof totals.part_of_rows(@events.counts, @events.leads, rows.start, rows.end, leads)
  proof totals.running_grows(@events.counts, rows.end * @events.leads, @events.counts.size)
  exact: Bookings = @events.total(rows, leads)
  nights = Span(open.start - rows.start, open.end - rows.end)
  rest = if open.end == dates.end { nights } else { @ordinary_rows(dates) }
  @ordinary.total(rest, nights, leads).plus(exact)
}

// Nothing was booked from this day on. Older formats only know that of the table's end.
inline fn Synopsis.today(self) -> Int {
  if @ordinary.last_day is some(day) { day + 1 } else { @all_dates().end }
}

// The dates of a rectangle that have a cell from before today. The later ones have no bookings.
inline fn Synopsis.open_dates(self, dates: Span, leads: Span) -> Span {
  Span(dates.start, max(dates.start, min(dates.end, @today() + leads.end - 1)))
}

inline fn Synopsis.check_spans(self, dates: Span, leads: Span) fails OutsideTable {
  if not dates.is_within(@all_dates().end) { fail :dates(dates) }
  if not leads.is_within(@all_leads().end) { fail :leads(leads) }
}

// Only the `open` dates have any bookings, but the terms may have spread some over the others.
inline fn Ordinary.total(self, dates: Span, open: Span, leads: Span) -> Total {
  proved require dates.is_within(@shape.dates.size), leads.is_within(@shape.leads.size)
  proved require dates.start == open.start <= open.end <= dates.end
  claim @is_answer(result.low, result.high, dates, open, leads)
  claim 0 <= result.low <= result.estimate <= result.high <= @bookings

  if (open.start == open.end) | (leads.start == leads.end) { return exactly(0) }

  // The terms would give this too, but then it would rest on all of their arithmetic.
  is_whole =
    (dates.end - dates.start == @shape.dates.size) & (leads.end - leads.start == @shape.leads.size)
  if is_whole { return exactly(@bookings) }

  fraction = @terms.estimate(@shape, dates, leads)
  bounds = @bounds(fraction, @limits.margin(@shape, dates, leads))
  guess = @guess(fraction, dates, leads, dates)
  @capped(if guess == fraction { bounds } else { @with_estimate(bounds, guess) }, open)
}

// Moves a total's estimate as near to another as its bounds allow.
fn Ordinary.with_estimate(self, total: Total, fraction: Fraction) -> Total {
  proved require total.is_ordered()

  Total { ..total, estimate: @bounds(fraction, 0).estimate.clamp(total.low, total.high) }
}

// Brings a total down to what its dates have room for.
inline fn Ordinary.capped(self, total: Total, dates: Span) -> Total {
  proved require total.is_ordered(), dates.is_within(@shape.dates.size)
  claim result.is_ordered() and result.low <= total.low and result.high <= total.high
  claim @has_room(result.high, dates)
  claim every truth in 0..=total.high {
    if @has_room(truth, dates) { truth <= result.high }
  }

  limit = @capacity else return total
  total.narrowed(0, Int(min(limit.most_in(dates), total.high)))
}

// Rounds an estimate that has the shape's binary places, and is off by at most `margin` bookings.
inline fn Ordinary.bounds(self, fraction: i128, margin: i128) -> Total {
  proved require -(1 << 126) <= fraction <= 1 << 126, 0 <= margin <= 1 << 126
  claim 0 <= result.low <= result.estimate <= result.high <= @bookings
  claim every truth in 0..=@bookings {
    if @shape.is_near(truth, fraction, margin) { result.low <= truth <= result.high }
  }

  claim never panics

  // The true total and the margin are whole, so the rounded estimate is within the margin too.
  places = @shape.fraction_bits()
  estimate = (fraction + (1 << (places - 1))) >> places
  prove -(1 << 126) <= estimate <= 1 << 126 by { cases places }
  proof rounds_within(fraction, places, margin, @bookings)
  bounded(estimate, margin, @bookings)
}

// No count is negative, so no rectangle has fewer bookings than none, or more than the table.
fn bounded(estimate: i128, margin: i128, bookings: Bookings) -> Total {
  require margin >= 0
  claim 0 <= result.low <= result.estimate <= result.high <= bookings
  claim every truth in 0..=bookings {
    (result.low <= truth <= result.high) or not (estimate - margin <= truth <= estimate + margin)
  }

  Total {
    low: Int((estimate - margin).clamp(0, bookings)),
    estimate: Int(estimate.clamp(0, bookings)),
    high: Int((estimate + margin).clamp(0, bookings)),
  }
}

// Returns the signature, the shape, the events, the tree, the limits, the diagonals, the last
// booking day, any rooms, and a CRC-32 of them all.
pub fn Synopsis.to_bytes(self) -> List<u8> {
  claim result.size <= @byte_size()

  var out = concat([signature, [@ordinary.version()]])
  out.put_le32(u32(@ordinary.shape.dates.size))
  out.put_le32(u32(@ordinary.shape.leads.size))
  out.put_le64(u64(@ordinary.bookings))
  @events.write(edit out)
  @ordinary.terms.write(@ordinary.shape, edit out)
  @ordinary.limits.write(edit out)
  if @ordinary.diagonals is some(by_day) { by_day.write(edit out) }
  if @ordinary.last_day is some(day) { last_day.write(day, edit out) }
  if @ordinary.capacity is some(limit) { limit.write(edit out) }
  out.put_le32(crc.crc32(0, out))
  out.shrink_to_fit()  // A caller may hold hundreds of these.
  out
}

fn Ordinary.version(self) -> u8 {
  if @last_day is not none { return '4' }
  if @capacity is not none { return '3' }
  if @diagonals is none { '1' } else { '2' }
}

// Reads what `to_bytes` wrote. The checksum catches accidents, and not forgery.
pub fn from_bytes(bytes: [u8]) -> Synopsis fails Unreadable {
  // No bytes can crash it or hang it.
  claim never panics
  claim terminates

  version = bytes.get(signature.size) else fail :unknown_format
  if not (bytes.starts_with(signature) and version is '1'..='4') { fail :unknown_format }
  end = bytes.size - 4
  if bytes.size < fixed_size or bytes.le32(end) != crc.crc32(0, bytes[..end]) { fail :damaged }
  parsed = read_parts(bytes[signature.size + 1..end], version) catch _ { fail :damaged }
  parsed else fail :damaged
}

fn read_parts(bytes: [u8], version: u8) -> Synopsis? fails cursor.Error {
  var input = cursor.new(bytes)
  dates = try Length.of(input.le32())
  leads = try Length.of(input.le32())
  bookings = try Bookings.of(try Int.of(input.le64()))
  exact = try Events.read(edit input, dates, leads)
  if exact.total(Span(0, exact.dates.size), Span(0, leads)) > max_bookings - bookings {
    return none
  }

  shape = Shape { dates: Axis(dates), leads: Axis(leads) }
  packed = try Terms.read(edit input, shape)
  margins = try Limits.read(edit input, shape)
  by_day = if version >= '2' { some(try Diagonals.read(edit input)) } else { none }
  last = if version == '4' { some(try last_day.read(edit input)) } else { none }
  has_rooms = version == '3' or (version == '4' and not input.is_at_end())
  limit = if has_rooms { some(try Capacity.read(edit input)) } else { none }
  if not input.is_at_end() { return none }
  Synopsis {
    events: exact,
    ordinary: Ordinary {
      shape,
      bookings,
      terms: packed,
      limits: margins,
      diagonals: by_day,
      last_day: last,
      capacity: limit,
      kept: proof_only(none),
    },
  }
}
