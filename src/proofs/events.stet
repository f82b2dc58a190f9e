// What the two parts of the code hold, and why each running total is read back.

part of events

// The low bits of the running total after a cell.
spec fn low_part(counts: [u32], width: LowWidth, cell: Int) -> Int {
  running(counts, cell + 1) % pow2(width)
}

spec fn has_lows(lows: [u8], counts: [u32], width: LowWidth) -> Bool {
  every cell in 0..counts.size {
    number_at(lows, cell * width, width) == low_part(counts, width, cell)
  }
}

spec fn wrote_lows(lows: low_bits.Writer, counts: [u32], width: LowWidth, cells: Int) -> Bool {
  every cell in 0..cells {
    lows.number_at(cell * width, width) == low_part(counts, width, cell)
  }
}

// Where a cell's run of zeros begins, which is just after the one bit of the cell before it.
spec fn high_start(counts: [u32], width: LowWidth, cell: Int) -> Int {
  cell + (running(counts, cell) >> width)
}

spec fn has_run(highs: [u8], start: Int, end: Int) -> Bool {
  every position in start..end { bit_at(highs, position) == Int(position == end - 1) }
}

spec fn wrote_highs(highs: [u8], counts: [u32], width: LowWidth, cells: Int) -> Bool {
  every cell in 0..cells {
    has_run(highs, high_start(counts, width, cell), high_start(counts, width, cell + 1))
  }
}

spec fn has_highs(highs: [u8], counts: [u32], width: LowWidth) -> Bool {
  wrote_highs(highs, counts, width, counts.size)
}

proof fn writes_low(
  before: low_bits.Writer,
  after: low_bits.Writer,
  counts: [u32],
  width: LowWidth,
  cell: Int,
) {
  require 0 <= cell, before.position() == cell * width, after.extends(before)
  require wrote_lows(before, counts, width, cell)
  require after.number_at(cell * width, width) == low_part(counts, width, cell)
  claim wrote_lows(after, counts, width, cell + 1)

  prove every k in 0..cell {
    after.number_at(k * width, width) == before.number_at(k * width, width)
  } by {
    low_bits.matching_bits_give_same_number(
      after.out,
      after.out.size,
      after.buffer,
      before.out,
      before.out.size,
      before.buffer,
      before.position(),
      k * width,
      width,
    )
  }
}

proof fn finishes_lows(lows: low_bits.Writer, bytes: [u8], counts: [u32], width: LowWidth) {
  require wrote_lows(lows, counts, width, counts.size), lows.position() == counts.size * width
  require low_bits.written_bits_match(
    bytes,
    bytes.size,
    0,
    lows.out,
    lows.out.size,
    lows.buffer,
    8 * lows.out.size + 64,
  )
  claim has_lows(bytes, counts, width)

  prove every k in 0..counts.size {
    number_at(bytes, k * width, width) == lows.number_at(k * width, width)
  } by {
    low_bits.written_number_reads_back(
      bytes,
      lows.out,
      lows.out.size,
      lows.buffer,
      k * width,
      width,
    )
  }
}

proof fn high_start_grows(counts: [u32], width: LowWidth, first: Int, second: Int) {
  require 0 <= first <= second
  claim first
    <= high_start(counts, width, first)
    <= high_start(counts, width, second) - (second - first)
}

proof fn sets_bit(before: [u8], after: [u8], old_word: u64, old_at: Int, word: u64, position: Int) {
  spec at = position >> 6

  require 0 <= old_at <= at, after.size == before.size, 8 * at + 8 <= after.size
  require word == (if at == old_at { old_word } else { u64(0) }) | (u64(1) <<% (position & 63))
  require low_bits.word_matches(old_word, before, 64 * old_at, 0, 64)
  require low_bits.word_matches(word, after, 64 * at, 0, 64)
  require every k in 64 * old_at + 64..8 * before.size { bit_at(before, k) == 0 }
  require every k in 0..after.size { 8 * at <= k < 8 * at + 8 or after[k] == before[k] }

  claim every k in 0..8 * after.size {
    bit_at(after, k) == if k == position { 1 } else { bit_at(before, k) }
  }
}

proof fn writes_high(before: [u8], after: [u8], counts: [u32], width: LowWidth, cell: Int) {
  spec end = high_start(counts, width, cell + 1)

  require 0 <= cell, end <= 8 * after.size, wrote_highs(before, counts, width, cell)
  require every k in high_start(counts, width, cell)..8 * after.size { bit_at(before, k) == 0 }
  require every k in 0..8 * after.size {
    bit_at(after, k) == if k == end - 1 { 1 } else { bit_at(before, k) }
  }

  claim wrote_highs(after, counts, width, cell + 1)

  high_start_grows(counts, width, cell, cell + 1)
  prove every k in 0..cell {
    has_run(after, high_start(counts, width, k), high_start(counts, width, k + 1))
  }
}

proof fn keeps_highs(before: [u8], after: [u8], counts: [u32], width: LowWidth) {
  require has_highs(before, counts, width), after.is_prefix_of(before)
  require high_start(counts, width, counts.size) <= 8 * after.size
  claim has_highs(after, counts, width)

  prove every k in 0..8 * after.size { bit_at(after, k) == bit_at(before, k) }
}

proof fn in_run(highs: [u8], start: Int, end: Int, position: Int) {
  require 0 <= start <= position < end, has_run(highs, start, end)
  decreases position - start
  claim ones.before(highs, position) == ones.before(highs, start)

  if start < position { in_run(highs, start, end, position - 1) }
}

// A cell's run has as many ones before it as there are cells, and ends with the next.
proof fn finds_high(highs: [u8], counts: [u32], width: LowWidth, cell: Int) {
  spec start = high_start(counts, width, cell)
  spec end = high_start(counts, width, cell + 1)

  require has_highs(highs, counts, width), 0 <= cell < counts.size
  decreases cell

  claim 0 <= start < end <= 8 * highs.size
  claim ones.before(highs, start) == cell and ones.is_nth(highs, end - 1, cell)
  claim cell < ones.before(highs, 8 * highs.size)

  if cell > 0 { finds_high(highs, counts, width, cell - 1) }
  in_run(highs, start, end, end - 1)
}

proof fn joins_parts(total: Int, width: LowWidth) {
  require 0 <= total < 1 << 61
  claim ((total >> width) << width) | (total % pow2(width)) == total by { cases width }
  claim low_bits.low_mask(width) == (1 << width) - 1
}

proof fn count_splits(dates: [u32], limit: u32) {
  require is_rising(dates)
  claim is_split(dates, dates.count(date => date < limit), limit)

  if dates.size > 0 { count_splits(dates[..dates.size - 1], limit) }
}

proof fn leading_mask(mask: u16, count: Int) {
  require 0 <= count <= 16, every k in 0..16 { ((u64(mask) >> k) & 1 == 1) == (k < count) }
  claim mask == (1 << count) - 1 by bits
}

proof fn joins_masks(firsts: Int, lasts: Int, size: Int, count: Int) {
  require 16 <= size <= 32, 0 <= count <= size
  require firsts == (1 << min(count, 16)) - 1, lasts == (1 << max(count - (size - 16), 0)) - 1
  claim (firsts | (lasts << (size - 16))).count_ones() == count by bits
}
