// Finds the nth one bit of a stream, a vector of words at a time.

part proofs/ones

import masks
import cursor/low_bits { bit_at }

const lanes = 16
const block_bytes = 4 * lanes

// How many of the bits before a position are ones.
pub spec fn before(bits: [u8], position: Int) -> Int {
  claim 0 <= result <= max(position, 0)

  if position <= 0 { 0 } else { before(bits, position - 1) + bit_at(bits, position - 1) }
}

// Whether this is the position of a one bit that has so many others before it.
pub spec fn is_nth(bits: [u8], position: Int, others: Int) -> Bool {
  bit_at(bits, position) == 1 and before(bits, position) == others
}

// The position of the next one bit, after skipping `skipped` of them from `start` on.
pub inline fn find(bits: [u8], start: Int, skipped: Int) -> Int {
  spec others = before(bits, start) + skipped

  proved require 0 <= start < 8 * bits.size, 0 <= skipped < 1 << 31
  proved require others < before(bits, 8 * bits.size)
  claim is_nth(bits, result, others)
  claim never panics
  claim terminates

  var at = start >> 3
  proof in_byte(bits, at, start & 7)
  var left = u32(skipped + (bits[at] & ((u8(1) << (start & 7)) - 1)).count_ones())
  while at + block_bytes <= bits.size {
    invariant 0 <= at <= bits.size and before(bits, 8 * at) + left == others

    found = find_in_block(bits[at..at + block_bytes], edit left)
    proof in_block(bits, at, bits[at..at + block_bytes], found)
    if found < 8 * block_bytes { return 8 * at + found }
    at += block_bytes
  }

  var block = [u8(0); block_bytes]
  block[..bits.size - at].copy_from(bits[at..])
  found = find_in_block(block, edit left)
  proof in_block(bits, at, block, found)
  proof grows(bits, 8 * bits.size, 8 * (at + block_bytes))
  8 * at + found
}

// The same for one block. If that has too few ones, it takes them from `left`, and returns its
// size.
inline fn find_in_block(block: [u8], edit left: u32) -> Int {
  require block.size == block_bytes
  claim 0 <= result <= 8 * block_bytes
  claim if result < 8 * block_bytes {
    is_nth(block, result, old left)
  } else {
    before(block, result) + left == old left
  }

  claim never panics

  through = running_ones(block)
  words = masks.bitmask_x16(k => through[k] <= left).count_ones()

  proof counts_leading(through, left)
  if words == lanes {
    left -= through[lanes - 1]
    return 8 * block_bytes
  }

  word = block.load_le32(4 * words)
  proof in_word(block, words, 0)
  place = find_in_word(word, through[words] - left)
  proof in_word(block, words, place)
  32 * words + place
}

// How many ones there are up to the end of each word.
inline fn running_ones(block: [u8]) -> [u32; lanes] {
  require block.size == block_bytes
  claim every k in 0..lanes { result[k] == before(block, 32 * k + 32) }
  claim never panics

  var counts = [u32(0); lanes]
  for k in 0..lanes { counts[k] = u32(block.load_le32(4 * k).count_ones()) }
  prove every k in 0..lanes {
    counts[k] == before(block, 32 * k + 32) - before(block, 32 * k)
  } by {
    in_word(block, k, 0)
  }

  add_earlier<8>(add_earlier<4>(add_earlier<2>(add_earlier<1>(counts))))
}

// The place of the one bit that has this many from itself up.
inline fn find_in_word(word: u32, above: u32) -> Int {
  proved require 1 <= above <= word.count_ones()
  claim 0 <= result < 32 and (word >> result) & 1 == 1 and (word >> result).count_ones() == above
  claim never panics

  var lower = [u32(0); lanes], upper = [u32(0); lanes]
  for k in 0..lanes { lower[k] = u32((word >> k).count_ones()) }
  for k in 0..lanes { upper[k] = u32((word >> (k + lanes)).count_ones()) }
  in_lower = masks.bitmask_x16(k => lower[k] >= above).count_ones()
  in_upper = masks.bitmask_x16(k => upper[k] >= above).count_ones()
  prove every k in 0..31 {
    (word >> k).count_ones() == (word >> (k + 1)).count_ones() + ((word >> k) & 1)
  } by {
    one_more(word, k)
  }

  proof counts_reaching(lower, above)
  proof counts_reaching(upper, above)
  prove lower[lanes - 1] >= upper[0]
  prove in_upper == 0 or in_lower == lanes
  in_lower + in_upper - 1
}

inline fn add_earlier<distance>(row: [u32; lanes]) -> [u32; lanes] {
  var sums = [u32(0); lanes]
  for k in 0..lanes {
    sums[k] = row[k] + if k >= distance { row[(k + lanes - distance) % lanes] } else { 0 }
  }

  sums
}
