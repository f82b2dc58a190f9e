// How the ones before a position are counted in bytes, words and blocks.

part of ones

pub proof fn grows(bits: [u8], first: Int, second: Int) {
  require first <= second
  decreases second - first
  claim before(bits, first) <= before(bits, second)

  if first < second { grows(bits, first, second - 1) }
}

// Only one position has the nth one bit.
pub proof fn nth_is_unique(bits: [u8], first: Int, second: Int, others: Int) {
  require is_nth(bits, first, others), is_nth(bits, second, others)
  claim first == second
}

proof fn in_byte(bits: [u8], at: Int, place: Int) {
  require 0 <= at < bits.size, 0 <= place < 8
  claim before(bits, 8 * at + place)
    == before(bits, 8 * at) + (bits[at] & ((u8(1) <<% place) -% 1)).count_ones()

  if place > 0 {
    in_byte(bits, at, place - 1)
    byte = bits[at]
    prove (byte & ((u8(1) <<% place) -% 1)).count_ones()
      == (byte & ((u8(1) <<% (place - 1)) -% 1)).count_ones() + Int(byte >> (place - 1)) % 2 by bits
  }
}

proof fn in_word(bits: [u8], number: Int, place: Int) {
  require 0 <= number, 4 * number + 4 <= bits.size <= 64, 0 <= place < 32
  decreases 32 - place

  spec word = bits.load_le32(4 * number)
  claim bit_at(bits, 32 * number + place) == (word >> place) & 1
  claim before(bits, 32 * number + 32)
    == before(bits, 32 * number + place) + (word >> place).count_ones()

  prove bit_at(bits, 32 * number + place) == (word >> place) & 1
  if place < 31 {
    in_word(bits, number, place + 1)
    one_more(word, place)
  }
}

proof fn in_block(bits: [u8], at: Int, block: [u8], position: Int) {
  require 0 <= at, block.size == block_bytes, 0 <= position <= 8 * block_bytes
  require every k in 0..block_bytes { block[k] == (bits.get(at + k) else 0) }
  claim before(bits, 8 * at + position) == before(bits, 8 * at) + before(block, position)
  claim position == 8 * block_bytes or bit_at(bits, 8 * at + position) == bit_at(block, position)

  if position > 0 { in_block(bits, at, block, position - 1) }
}

proof fn counts_leading(row: [u32; lanes], most: u32) {
  require every k in 1..lanes { row[k - 1] <= row[k] }

  spec count = masks.bitmask_x16(k => row[k] <= most).count_ones()
  claim 0 <= count <= lanes
  claim count == 0 or row[count - 1] <= most
  claim count == lanes or row[count] > most
}

proof fn counts_reaching(row: [u32; lanes], least: u32) {
  require every k in 1..lanes { row[k - 1] >= row[k] }

  spec count = masks.bitmask_x16(k => row[k] >= least).count_ones()
  claim 0 <= count <= lanes
  claim count == 0 or (row[count - 1] >= least and row[0] >= least)
  claim count == lanes or (row[count] < least and row[lanes - 1] < least)
}

proof fn one_more(word: u32, place: Int) {
  require 0 <= place < 31
  claim (word >> place).count_ones() == (word >> (place + 1)).count_ones() + ((word >> place) & 1)
}
