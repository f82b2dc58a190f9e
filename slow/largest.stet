// Tries the most cells that a table may have, in one row, and in one or two columns. It needs 10
// GB.

import synopsis { max_cells }
import /test/large

fn main() {
  for rooms in [none, some(1)] {
    large.try_table(max_cells, 1, 5_000, 12_000, 1_000_000, rooms)
    large.try_table(1, max_cells, 5_000, 12_000, 1_000_000, rooms)
    large.try_table(max_cells / 2, 2, 5_000, 12_000, 1_000_000, rooms)
  }

  large.try_table(1 << 14, 1 << 14, 0, 20_000, 1_000_000, Int.max_value())
  large.try_exported(1 << 14, 1 << 14, 100_000_000, 5_000)
  large.try_exported(max_cells, 1, 100_000_000, 5_000)
  large.try_exported(1, max_cells, 100_000_000, 2 - max_cells)
}
