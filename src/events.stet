// The exact counts of the special dates. Those dates are left out of the transform altogether,
// where their spikes would use up terms and widen their neighbors' bounds.
//
// What's stored is the running total after each cell, in the Elias-Fano code. Its low bits are kept
// as they are, and the rest as a run of zeros for how much they rose, and then a one. A cell takes
// from one to three bits, plus those of the mean count.

import cursor { Cursor }
import cursor/low_bits
import ./axis { Length, Span }

type LowWidth = Int where 0 <= it <= 32

pub type Events {
  pub readonly dates: List<u32>,
  leads: Length,
  totals_before: List<Int>,  // For each date, and then for the end.
  low_width: LowWidth,
  lows: List<u8>,
  highs: List<u8>,
}

// `dates` has to be rising, and `counts` has a row for each of them.
pub fn Events.pack(take dates: List<u32>, leads: Length, counts: [u32]) -> Events {
  require counts.size == dates.size * leads

  low_width: LowWidth = (counts.sum(count => Int(count)) / max(2 * counts.size, 1)).bit_width()
  var lows = low_bits.Writer.new(), highs = low_bits.Writer.new()
  var totals_before = List.filled(dates.size + 1, 0), running = 0
  for row in 0..dates.size {
    for count in counts[row * leads..(row + 1) * leads] {
      highs.unary(u32(((running + count) >> low_width) - (running >> low_width)))
      running += count
      lows.put(running, low_width)
    }

    totals_before[row + 1] = running
  }

  dates.shrink_to_fit()
  Events { dates, leads, totals_before, low_width, lows: trimmed(lows), highs: trimmed(highs) }
}

fn trimmed(take writer: low_bits.Writer) -> List<u8> {
  var bytes = writer.finish()
  bytes.shrink_to_fit()
  bytes
}

pub fn Events.byte_size(self) -> Int {
  4 * @dates.size + 8 * @totals_before.size + @lows.size + @highs.size
}

// The positions in `@dates` of the events that fall in a span of the table's dates.
pub fn Events.rows_in(self, dates: Span) -> Span {
  Span(
    @dates.partition_point(date => date < dates.start),
    @dates.partition_point(date => date < dates.end),
  )
}

pub simd fn Events.total(self, rows: Span, leads: Span) -> Int {
  if leads == Span(0, @leads) { return @totals_before[rows.end] - @totals_before[rows.start] }

  var sum = 0
  for row in rows.start..rows.end { sum += @before(row, leads.end) - @before(row, leads.start) }
  sum
}

// The running total just before a cell.
inline fn Events.before(self, row: Int, lead: Int) -> Int {
  if lead == 0 { return @totals_before[row] }
  if lead == @leads { return @totals_before[row + 1] }

  cell = row * @leads + lead - 1
  row_start = row * @leads + (@totals_before[row] >> @low_width)
  high = find_one(@highs, row_start, lead - 1) - cell
  low = low_bits.peek_at(@lows, cell * @low_width) & ((u64(1) << @low_width) - 1)
  (high << @low_width) | Int(low)
}

// The position of the next one bit, after skipping `skipped` of them from `start` on.
inline fn find_one(bits: [u8], start: Int, skipped: Int) -> Int {
  var left = skipped
  for position in start..8 * bits.size by 56 {
    var word = low_bits.peek_at(bits, position) & ((1 << 56) - 1)
    if word.count_ones() > left {
      for _ in 0..left { word &= word -% 1 }
      return position + word.trailing_zeros()
    }

    left -= word.count_ones()
  }

  panic("each cell has a one bit")
}

pub fn Events.write(self, edit out: List<u8>) {
  out.put_le32(u32(@dates.size))
  for date in @dates { out.put_le32(date) }
  out.push(u8(@low_width))
  out.extend(@lows)
  out.put_le32(u32(@highs.size))
  out.extend(@highs)
}

// Returns none unless the dates rise and fit among the ordinary ones, and each count fits in a u32.
pub fn Events.read(edit input: Cursor, ordinary_dates: Length, leads: Length) -> Events?
    fails cursor.Error {
  rows = Int(input.le32())
  all_dates = ordinary_dates + rows
  if all_dates * max(leads, 1) > axis.max_cells { return none }

  var dates = List<u32>()
  for _ in 0..rows {
    date = input.le32()
    if date >= all_dates or (dates.last() is some(previous) and date <= previous) { return none }
    dates.push(date)
  }

  low_width = try LowWidth.of(input.u8())
  var lows = low_bits.reader(input.bytes((rows * leads * low_width).ceil_div(8)))
  highs_size = input.le32()
  var highs = low_bits.reader(input.bytes(highs_size))
  var counts = List<u32>(), running = 0
  for _ in 0..rows * leads {
    high = i128(running >> low_width) + highs.unary()
    count = try u32.of((high << low_width) + lows.unsigned(low_width) - running)
    counts.push(count)
    running += count
  }

  Events.pack(dates, leads, counts)
}
