import ./plain

test "a hopeful scan that ends up short is done again" {
  shape = Shape { dates: Axis(256), leads: Axis(32) }
  counts = plain.make_counts(256, 32, :falling, 1)
  rows = plain.rows_of(shape, counts)
  expect scan<F32>(shape, rows, 2000, :hopeful) is (_, false)
  expect scan<F32>(shape, rows, 2000, :safe) == (plain.shortlist_of(shape, counts, 2000), true)
}

test "a wide table's list has only a small part of its 200,000 terms" {
  shape = Shape { dates: Axis(1), leads: Axis(100_000) }
  counts = plain.make_counts(1, 100_000, :noisy, 1)
  expect plain.shortlist_of(shape, counts, 1000).terms.size < 30_000
}
