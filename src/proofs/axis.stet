part of axis

// A block is inside the padded axis, and those like it don't overlap.
pub proof fn block_is_inside(along: Axis, node: Int) {
  claim along.start_of(node) + along.size_of(node) <= 1 << along.levels
  claim along.size_of(node) * blocks_like(node) <= 1 << along.levels

  if node > 1 { block_is_inside(along, node / 2) }
}

pub proof fn share_is_bounded(along: Axis, node: Int, edge: Int) {
  require 0 <= edge <= along.size
  claim 0 <= along.share(node, edge) <= 1 << along.levels
  claim if edge == 0 < along.size { along.share(node, edge) == 0 }

  block_is_inside(along, node)
  unfold along.share(node, edge)
}

proof fn finds_block(along: Axis, node: Int) {
  spec depth = (node >> 1).bit_width()

  require 0 <= node < 1 << along.levels
  decreases node

  claim depth < along.levels and blocks_like(node) == 1 << depth
  claim along.size_of(node) == 1 << (along.levels - depth)
  claim node == 0 or along.start_of(node) == (node - (1 << depth)) << (along.levels - depth)

  prove depth < along.levels by { cases along.levels }
  if node > 1 {
    finds_block(along, node / 2)
    prove depth == ((node / 2) >> 1).bit_width() + 1 by bits
  }
}

proof fn drops_top_bit(node: Int, levels: Height) {
  spec depth = (node >> 1).bit_width()

  require 0 <= node < 1 << levels, depth < levels

  claim node == 0
    or (node << (levels - depth)) & ((1 << levels) - 1)
      == (node - (1 << depth)) << (levels - depth) by bits
}
