// The exact counts of the special dates. Those dates are left out of the transform altogether,
// where their spikes would use up terms and widen their neighbors' bounds.
//
// What's stored is the running total after each cell, in the Elias-Fano code. Its low bits are kept
// as they are, and the rest as a run of zeros for how much they rose, and then a one. A cell takes
// from one to three bits, plus those of the mean count.

part proofs/events

import cursor { Cursor }
import masks
import cursor/low_bits { bit_at, number_at }
import ./axis { Length, Span }
import ./cell_counts { sum_of }
import ./ones
import ./totals { running, total_of }

type LowWidth = Int where 0 <= it <= 32

pub type Events {
  pub readonly dates: List<u32>,
  pub readonly leads: Length,
  totals_before: List<Int>,  // For each date, and then for the end.
  low_width: LowWidth,
  lows: List<u8>,
  highs: List<u8>,
  pub readonly counts: ProofOnly<List<u32>>,  // What it was packed from.
}
  claim @dates.size <= axis.max_cells and @counts.size == @dates.size * @leads <= axis.max_cells
  claim is_rising(@dates)
  claim @totals_before.size == @dates.size + 1
  claim every row, total in @totals_before { total == running(@counts, row * @leads) }
  claim has_lows(@lows, @counts, @low_width) and has_highs(@highs, @counts, @low_width)

pub spec fn is_rising(dates: [u32]) -> Bool {
  every j in 0..dates.size {
    every i in 0..j { dates[i] < dates[j] }
  }
}

pub Events is Equal {
  fn equals(self, other: Events) -> Bool {
    (@dates == other.dates and @leads == other.leads and @totals_before == other.totals_before)
      and (@low_width == other.low_width and @lows == other.lows and @highs == other.highs)
  }
}

// `counts` has a row for each of the dates.
pub simd fn Events.pack(take dates: List<u32>, leads: Length, counts: [u32]) -> Events {
  require counts.size == dates.size * leads
  proved require is_rising(dates), dates.size <= axis.max_cells, counts.size <= axis.max_cells
  claim result.dates == dates and result.leads == leads and result.counts == counts
  claim never panics

  var totals_before = List.filled(dates.size + 1, 0)
  for row in 0..dates.size {
    invariant every k in 0..row + 1 { totals_before[k] == running(counts, k * leads) }

    proof totals.running_is_sum(counts, row * leads, (row + 1) * leads)
    totals_before[row + 1] = totals_before[row] + sum_of(counts.chunk(row, leads))
  }

  total = totals_before[dates.size]
  prove total / max(2 * counts.size, 1) < 1 << 32
  low_width: LowWidth = (total / max(2 * counts.size, 1)).bit_width()
  dates.shrink_to_fit()
  Events {
    dates,
    leads,
    totals_before,
    low_width,
    lows: low_parts(counts, low_width),
    highs: high_parts(counts, low_width, total),
    counts: proof_only(counts),
  }
}

inline fn low_parts(counts: [u32], low_width: LowWidth) -> List<u8> {
  proved require counts.size <= axis.max_cells
  claim has_lows(result, counts, low_width)
  claim never panics

  if low_width == 0 { return [] }
  var lows = low_bits.Writer.new(), sum = 0
  for cell, count in counts {
    spec before = lows
    sum += count
    lows.put(sum, low_width)
    proof writes_low(before, lows, counts, low_width, cell)
  }

  spec written = lows
  var bytes = lows.finish()
  proof finishes_lows(written, bytes, counts, low_width)
  bytes.shrink_to_fit()
  bytes
}

inline fn high_parts(counts: [u32], low_width: LowWidth, total: Int) -> List<u8> {
  proved require counts.size <= axis.max_cells, total == running(counts, counts.size)
  proved require total >> low_width <= 2 * counts.size + 2
  claim has_highs(result, counts, low_width)
  claim never panics

  size = (counts.size + (total >> low_width)).ceil_div(8)
  var bytes = List.filled(size + 8, u8(0)), sum = 0, word = u64(0), word_at = 0
  for cell, count in counts {
    spec end = high_start(counts, low_width, cell)

    invariant sum == running(counts, cell) and bytes.size == size + 8
    invariant 0 <= 64 * word_at <= end
    invariant low_bits.word_matches(word, bytes, 64 * word_at, 0, 64)
    invariant every position in end..8 * bytes.size { bit_at(bytes, position) == 0 }
    invariant end <= 64 * word_at + 64
    invariant wrote_highs(bytes, counts, low_width, cell)

    spec before = bytes
    spec old_word = word
    spec old_at = word_at
    sum += count
    position = cell + (sum >> low_width)
    proof high_start_grows(counts, low_width, cell, cell + 1)
    proof high_start_grows(counts, low_width, cell + 1, counts.size)

    // The word is stored for every cell, so that there's no branch for when it's full.
    word = (word & u64.wrap(-Int(position >> 6 == word_at))) | (u64(1) << (position & 63))
    word_at = position >> 6
    bytes.store_le64(8 * word_at, word)
    proof low_bits.stored_word_matches(word, bytes, 8 * word_at)
    proof sets_bit(before, bytes, old_word, old_at, word, position)
    proof writes_high(before, bytes, counts, low_width, cell)
  }

  proof keeps_highs(bytes, bytes[..size], counts, low_width)
  bytes.truncate(size)
  bytes.shrink_to_fit()
  bytes
}

// Whether these dates and so many others make a table that isn't too large.
pub spec fn Events.fits_among(self, ordinary_dates: Int) -> Bool {
  all_dates = ordinary_dates + @dates.size
  all_dates <= axis.max_cells and every date in @dates { date < all_dates }
}

pub fn Events.byte_size(self) -> Int {
  4 * @dates.size + 8 * @totals_before.size + @lows.size + @highs.size
}

// The positions in `@dates` of the events that fall in a span of the table's dates.
pub inline fn Events.positions_in(self, dates: Span) -> Span {
  require dates.is_within(axis.max_cells)
  claim is_split(@dates, result.start, dates.start) and is_split(@dates, result.end, dates.end)

  Span(count_below(@dates, u32(dates.start)), count_below(@dates, u32(dates.end)))
}

// Whether just the first `count` dates are before `limit`.
pub spec fn is_split(dates: [u32], count: Int, limit: Int) -> Bool {
  0 <= count <= dates.size and every at, date in dates { (date < limit) == (at < count) }
}

// A search of a rising list, with no branch that depends on what's in it.
inline fn count_below(dates: [u32], limit: u32) -> Int {
  proved require is_rising(dates)
  claim is_split(dates, result, limit)
  claim never panics
  claim terminates

  spec below = dates.count(date => date < limit)
  proof count_splits(dates, limit)
  if dates.size < 16 { return dates.count(date => date < limit) }
  var start = 0, size = dates.size
  while size > 32 {
    // The answer stays in the part that's left.
    invariant 0 <= start <= below <= start + size <= dates.size and size >= 16

    start += size / 2 * Int(dates[start + size / 2] < limit)
    size -= size / 2
  }

  // These two may overlap.
  (firsts, lasts) = (dates[start..start + 16], dates[start + size - 16..start + size])
  in_firsts = Int(masks.bitmask_x16(k => firsts[k] < limit))
  in_lasts = Int(masks.bitmask_x16(k => lasts[k] < limit))
  proof leading_mask(u16(in_firsts), min(below - start, 16))
  proof leading_mask(u16(in_lasts), max(below - (start + size - 16), 0))
  proof joins_masks(in_firsts, in_lasts, size, below - start)
  start + (in_firsts | (in_lasts << (size - 16))).count_ones()
}

pub inline fn Events.total(self, rows: Span, leads: Span) -> Int {
  proved require rows.is_within(@dates.size), leads.is_within(@leads)
  claim result == total_of(@counts, @leads, rows.start, rows.end, leads)
  claim never panics

  proof totals.whole_rows(@counts, @leads, rows.start, rows.end)
  if (leads.end - leads.start == @leads) | (rows.start == rows.end) {
    @totals_before[rows.end] - @totals_before[rows.start]
  } else {
    @total_in_window(rows, leads)
  }
}

simd fn Events.total_in_window(self, rows: Span, leads: Span) -> Int {
  proved require rows.is_within(@dates.size), leads.is_within(@leads)
  claim result == total_of(@counts, @leads, rows.start, rows.end, leads)
  claim never panics

  var sum = 0
  for row in rows.start..rows.end {
    invariant sum == total_of(@counts, @leads, rows.start, row, leads)

    proof totals.part_of_rows(@counts, @leads, rows.start, row + 1, leads)
    sum += @total_before(row, leads.end) - @total_before(row, leads.start)
  }

  sum
}

// The running total just before a lead time.
inline fn Events.total_before(self, row: Int, lead: Int) -> Int {
  proved require 0 <= row < @dates.size, 0 <= lead <= @leads
  claim result == running(@counts, row * @leads + lead)
  claim never panics

  prove 0 <= row * @leads and (row + 1) * @leads <= @counts.size
  if lead == 0 or lead == @leads { return @totals_before[row + Int(lead > 0)] }
  cell = row * @leads + lead - 1
  row_start = row * @leads + (@totals_before[row] >> @low_width)
  proof finds_high(@highs, @counts, @low_width, row * @leads)
  proof finds_high(@highs, @counts, @low_width, cell)
  high = ones.find(@highs, row_start, lead - 1) - cell
  proof ones.nth_is_unique(@highs, high + cell, high_start(@counts, @low_width, cell + 1) - 1, cell)
  if @low_width == 0 { return high }
  low = low_bits.peek_at(@lows, cell * @low_width)
  proof low_bits.buffer_has_number(
    low,
    @lows,
    cell * @low_width,
    64 - ((cell * @low_width) & 7),
    @low_width,
  )
  proof joins_parts(running(@counts, cell + 1), @low_width)
  (high << @low_width) | Int(low & ((u64(1) << @low_width) - 1))
}

pub fn Events.write(self, edit out: List<u8>) {
  claim out.size <= old out.size + 9 + @byte_size()

  out.put_le32(u32(@dates.size))
  for date in @dates { out.put_le32(date) }
  out.push(u8(@low_width))
  out.extend(@lows)
  out.put_le32(u32(@highs.size))
  out.extend(@highs)
}

// Returns none unless the dates rise and fit among the ordinary ones, and each count fits in a u32.
pub fn Events.read(edit input: Cursor, ordinary_dates: Length, leads: Length) -> Events?
    fails cursor.Error {
  claim if succeeds and result is some(loaded) {
    loaded.leads == leads and loaded.fits_among(ordinary_dates)
  }

  rows = Int(input.le32())
  all_dates = ordinary_dates + rows
  if all_dates * max(leads, 1) > axis.max_cells { return none }

  var dates = List<u32>()
  for _ in 0..rows {
    invariant is_rising(dates) and every earlier in dates { earlier < all_dates }

    date = input.le32()
    if date >= all_dates or (dates.last() is some(previous) and date <= previous) { return none }
    dates.push(date)
  }

  low_width = try LowWidth.of(input.u8())
  lows = input.bytes((rows * leads * low_width).ceil_div(8))
  highs_size = input.le32()
  highs = input.bytes(highs_size)
  Events.pack(dates, leads, try decode(rows * leads, low_width, lows, highs))
}

// Returns none if there are too few cells, or one doesn't fit in a u32.
simd fn decode(cells: Size, low_width: LowWidth, lows: [u8], highs: [u8]) -> List<u32>? {
  claim if result is some(counts) { counts.size == cells }

  if cells > 8 * highs.size { return none }
  var counts = List.filled(cells, u32(0)), cell = 0, running = 0
  for start in 0..highs.size by 8 {
    var word = highs[start..].load_le64_padded()
    while word != 0 and cell < cells {
      high = 8 * start + masks.first_set_bit(word) - cell
      word = masks.clear_first_set_bit(word)
      low = if low_width == 0 { 0 } else { low_bits.peek_at(lows, cell * low_width) }

      // No total of u32s comes near this.
      if high >> (62 - low_width) != 0 { return none }
      total = (high << low_width) | Int(low & ((u64(1) << low_width) - 1))
      counts[cell] = try u32.of(total - running)
      (cell, running) = (cell + 1, total)
    }
  }

  if cell == cells { counts } else { none }
}
