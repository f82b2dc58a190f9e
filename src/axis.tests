import ./plain

test "an axis is padded to a power of two, and always has two halves" {
  expect [0, 1, 2, 3, 4, 5, 365].map(size => Axis(size).padded()) == [2, 2, 2, 4, 4, 8, 512]
  expect Axis(max_cells).padded() == max_cells
}

test "a node's height gives the size of its block" {
  for node in 0..32 { expect 1 << Axis(32).height(node) == plain.block(32, node).1 }
}
