// What keeps the packing of bands in range.

part of bands

// Whether its rows add up to its terms, which are among `count` kept ones, and there's room for
// more.
spec fn Layout.is_valid(self, count: Int) -> Bool {
  @order.size == count + 2 * 32
    and @row_sizes.size == count + 2
    and @row_count <= @term_count <= @order.size
    and @row_count <= @row_sizes.size
    and @row_sizes[..@row_count].sum() == @term_count
    and every at in 0..@term_count { @order[at] < count }
}

spec fn Layout.has_bits(self, terms: Int) -> Bool {
  @child_count <= @bit_count <= 2 * terms and @children.position() == @bit_count
}

spec fn are_links(links: [u32]) -> Bool {
  every link in links { link / 4 + (link % 4 + 1) / 2 <= links.size }
}

spec fn rise_from(starts: [Int], first: Int, count: Int) -> Bool {
  first >= 0 and every at in first..starts.size - 1 { 0 <= starts[at] <= starts[at + 1] <= count }
}

proof fn adds_bit(mask: u32, bit: u32, at: Int) {
  require 0 <= at < 32, u64(mask) < 1 << at, bit <= 1
  claim u64(mask | (bit <<% at)) < 1 << (at + 1) by bits
  claim (mask | (bit <<% at)).count_ones() == mask.count_ones() + bit
}
