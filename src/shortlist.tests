import ./plain

test "a hopeful scan that ends up short is done again" {
  shape = Shape { dates: Axis(256), leads: Axis(32) }
  counts = plain.make_counts(256, 32, :falling, 1)
  rows = plain.rows_of(shape, counts)
  expect scan<F32>(shape, rows, 2000, :hopeful) is some((_, false))
  expect scan<F32>(shape, rows, 2000, :safe) == (Shortlist(shape, rows, 2000), true)
}
