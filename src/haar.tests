import ./plain { Sample }

test "a transform, worked by hand" {
  shape = Shape { dates: Axis(2), leads: Axis(3) }
  counts: List<u32> = [5, 3, 1, 4, 0, 2]
  expect transform(shape, plain.rows_of(shape, counts)) == [15, 9, 6, 3, 3, 5, -2, -1]
}

test "each term is the signed sum of its block" (sample: Sample) {
  shape = sample.shape()
  counts = sample.counts()
  terms = transform(shape, plain.rows_of(shape, counts))
  for date_node in 0..shape.dates.padded() {
    for lead_node in 0..shape.leads.padded() {
      expected = plain.term(shape, counts, date_node, lead_node)
      expect terms[shape.position(date_node, lead_node)] == expected
    }
  }
}
