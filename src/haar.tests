import ./plain

test "each term of a row is the signed sum of its block" {
  leads = Axis(each(0, 1, 2, 3, 15, 16, 17, 31, 32, 33, 63, 64, 65, 100, 366))
  counts = plain.make_counts(1, leads.size, :noisy, 1)
  var sums = List.filled(row_size(leads), F32(0)), terms = List.filled(row_size(leads), F32(0))
  transform_row(leads, counts, edit sums, edit terms)
  for node in 0..leads.padded() {
    expect terms[node].whole() == plain.term(Shape { dates: Axis(1), leads }, counts, 0, node)
  }
}
