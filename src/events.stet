// The exact counts of the special dates. Those dates are left out of the transform altogether,
// where their spikes would use up terms and widen their neighbors' bounds.
//
// What's stored is the running total after each cell, in the Elias-Fano code. Its low bits are kept
// as they are, and the rest as a run of zeros for how much they rose, and then a one. A cell takes
// from one to three bits, plus those of the mean count.

import cursor { Cursor }
import masks
import cursor/low_bits
import ./axis { Length, Span }

type LowWidth = Int where 0 <= it <= 32

pub type Events {
  pub readonly dates: List<u32>,
  leads: Length,
  totals_before: List<Int>,  // For each date, and then for the end.
  low_width: LowWidth,
  lows: List<u8>,
  highs: List<u8>,
}

// `dates` has to be rising, and `counts` has a row for each of them.
pub simd fn Events.pack(take dates: List<u32>, leads: Length, counts: [u32]) -> Events {
  require counts.size == dates.size * leads

  var totals_before = List.filled(dates.size + 1, 0)
  for row in 0..dates.size {
    totals_before[row + 1] = totals_before[row] + sum_of(counts.chunk(row, leads))
  }

  total = totals_before[dates.size]
  low_width: LowWidth = (total / max(2 * counts.size, 1)).bit_width()
  dates.shrink_to_fit()
  Events {
    dates,
    leads,
    totals_before,
    low_width,
    lows: low_parts(counts, low_width),
    highs: high_parts(counts, low_width, total),
  }
}

pub inline fn sum_of(counts: [u32]) -> Int {
  require counts.size <= axis.max_cells
  claim result == counts.sum()

  var sum = 0
  for count in counts { sum += count }
  sum
}

inline fn low_parts(counts: [u32], low_width: LowWidth) -> List<u8> {
  if low_width == 0 { return [] }
  var lows = low_bits.Writer.new(), running = 0
  for count in counts {
    running += count
    lows.put(running, low_width)
  }

  var bytes = lows.finish()
  bytes.shrink_to_fit()
  bytes
}

inline fn high_parts(counts: [u32], low_width: LowWidth, total: Int) -> List<u8> {
  size = (counts.size + (total >> low_width)).ceil_div(8)
  var bytes = List.filled(size + 8, u8(0)), running = 0, word = u64(0), word_at = 0
  for cell, count in counts {
    running += count
    position = cell + (running >> low_width)

    // The word is stored for every cell, so that there's no branch for when it's full.
    word = (word & u64.wrap(-Int(position >> 6 == word_at))) | (u64(1) << (position & 63))
    word_at = position >> 6
    bytes.store_le64(8 * word_at, word)
  }

  bytes.truncate(size)
  bytes.shrink_to_fit()
  bytes
}

pub fn Events.byte_size(self) -> Int {
  4 * @dates.size + 8 * @totals_before.size + @lows.size + @highs.size
}

// The positions in `@dates` of the events that fall in a span of the table's dates.
pub inline fn Events.rows_in(self, dates: Span) -> Span {
  require dates.is_within(axis.max_cells)

  Span(count_below(@dates, u32(dates.start)), count_below(@dates, u32(dates.end)))
}

// A search of a rising list, with no branch that depends on what's in it.
inline fn count_below(dates: [u32], limit: u32) -> Int {
  if dates.size < 16 { return dates.count(date => date < limit) }
  var start = 0, size = dates.size
  while size > 32 {
    start += size / 2 * Int(dates[start + size / 2] < limit)
    size -= size / 2
  }

  // These two may overlap.
  (firsts, lasts) = (dates[start..start + 16], dates[start + size - 16..start + size])
  in_firsts = Int(masks.bitmask_x16(k => firsts[k] < limit))
  in_lasts = Int(masks.bitmask_x16(k => lasts[k] < limit))
  start + (in_firsts | (in_lasts << (size - 16))).count_ones()
}

pub inline fn Events.total(self, rows: Span, leads: Span) -> Int {
  if (leads.end - leads.start == @leads) | (rows.start == rows.end) {
    @totals_before[rows.end] - @totals_before[rows.start]
  } else {
    @total_in_window(rows, leads)
  }
}

simd fn Events.total_in_window(self, rows: Span, leads: Span) -> Int {
  var sum = 0
  for row in rows.start..rows.end {
    sum += @total_before(row, leads.end) - @total_before(row, leads.start)
  }

  sum
}

// The running total just before a lead time.
inline fn Events.total_before(self, row: Int, lead: Int) -> Int {
  if lead == 0 or lead == @leads { return @totals_before[row + Int(lead > 0)] }
  cell = row * @leads + lead - 1
  row_start = row * @leads + (@totals_before[row] >> @low_width)
  high = find_one(@highs, row_start, lead - 1) - cell
  if @low_width == 0 { return high }
  low = low_bits.peek_at(@lows, cell * @low_width)
  (high << @low_width) | Int(low & ((u64(1) << @low_width) - 1))
}

const lanes = 16
const block_bytes = 4 * lanes

// The position of the next one bit, after skipping `skipped` of them from `start` on.
inline fn find_one(bits: [u8], start: Int, skipped: Int) -> Int {
  var at = start >> 3
  var left = u32(skipped + (bits[at] & ((u8(1) << (start & 7)) - 1)).count_ones())
  while at + block_bytes <= bits.size {
    found = find_in_block(bits[at..at + block_bytes], edit left)
    if found < 8 * block_bytes { return 8 * at + found }
    at += block_bytes
  }

  var block = [u8(0); block_bytes]
  block[..bits.size - at].copy_from(bits[at..])
  found = find_in_block(block, edit left)
  if found < 8 * block_bytes { 8 * at + found } else { panic("each cell has a one bit") }
}

// The same for one block. If that has too few ones, it takes them from `left`, and returns its
// size.
inline fn find_in_block(block: [u8], edit left: u32) -> Int {
  require block.size == block_bytes

  var ones = [u32(0); lanes]
  for k in 0..lanes { ones[k] = u32(block.load_le32(4 * k).count_ones()) }
  through = add_earlier<8>(add_earlier<4>(add_earlier<2>(add_earlier<1>(ones))))
  words = masks.bitmask_x16(k => through[k] <= left).count_ones()
  if words == lanes {
    left -= through[lanes - 1]
    return 8 * block_bytes
  }

  // The one bit is the first that has too few others above it in its word to be skipped.
  (word, above) = (block.load_le32(4 * words), through[words] - left)
  var lower = [u32(0); lanes], upper = [u32(0); lanes]
  for k in 0..lanes { lower[k] = u32((word >> k).count_ones()) }
  for k in 0..lanes { upper[k] = u32((word >> (k + lanes)).count_ones()) }
  in_lower = masks.bitmask_x16(k => lower[k] >= above).count_ones()
  32 * words + in_lower + masks.bitmask_x16(k => upper[k] >= above).count_ones() - 1
}

inline fn add_earlier<distance>(row: [u32; lanes]) -> [u32; lanes] {
  var sums = [u32(0); lanes]
  for k in 0..lanes {
    sums[k] = row[k] + if k >= distance { row[(k + lanes - distance) % lanes] } else { 0 }
  }

  sums
}

pub fn Events.write(self, edit out: List<u8>) {
  claim out.size <= old out.size + 9 + @byte_size()

  out.put_le32(u32(@dates.size))
  for date in @dates { out.put_le32(date) }
  out.push(u8(@low_width))
  out.extend(@lows)
  out.put_le32(u32(@highs.size))
  out.extend(@highs)
}

// Returns none unless the dates rise and fit among the ordinary ones, and each count fits in a u32.
pub fn Events.read(edit input: Cursor, ordinary_dates: Length, leads: Length) -> Events?
    fails cursor.Error {
  rows = Int(input.le32())
  all_dates = ordinary_dates + rows
  if all_dates * max(leads, 1) > axis.max_cells { return none }

  var dates = List<u32>()
  for _ in 0..rows {
    date = input.le32()
    if date >= all_dates or (dates.last() is some(previous) and date <= previous) { return none }
    dates.push(date)
  }

  low_width = try LowWidth.of(input.u8())
  lows = input.bytes((rows * leads * low_width).ceil_div(8))
  highs_size = input.le32()
  highs = input.bytes(highs_size)
  Events.pack(dates, leads, try decode(rows * leads, low_width, lows, highs))
}

// Returns none if there are too few cells, or one doesn't fit in a u32.
simd fn decode(cells: Size, low_width: LowWidth, lows: [u8], highs: [u8]) -> List<u32>? {
  if cells > 8 * highs.size { return none }
  var counts = List.filled(cells, u32(0)), cell = 0, running = 0
  for start in 0..highs.size by 8 {
    var ones = highs[start..].load_le64_padded()
    while ones != 0 and cell < cells {
      high = 8 * start + masks.first_set_bit(ones) - cell
      ones = masks.clear_first_set_bit(ones)
      low = if low_width == 0 { 0 } else { low_bits.peek_at(lows, cell * low_width) }

      // No total of u32s comes near this.
      if high >> (62 - low_width) != 0 { return none }
      total = (high << low_width) | Int(low & ((u64(1) << low_width) - 1))
      counts[cell] = try u32.of(total - running)
      (cell, running) = (cell + 1, total)
    }
  }

  if cell == cells { counts } else { none }
}
