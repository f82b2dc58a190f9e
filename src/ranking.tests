import ./plain { Sample }

fn rank(shape: Shape, counts: [u32], budget: Int) -> Ranking {
  Ranking(shape, haar.transform(shape, plain.rows_of(shape, counts)), budget)
}

test "the chosen terms make a tree that fits the budget" (sample: Sample, spare: u8) {
  budget = rank(sample.shape(), sample.counts(), 0).least_size() + spare
  terms = rank(sample.shape(), sample.counts(), budget).best_within(budget)
  expect tree.Tree.pack(terms).byte_size() <= budget
}

test "terms that are called complete give the table exactly" (sample: Sample) {
  shape = sample.shape()
  budget = each(100, 300, 10_000)
  if rank(shape, sample.counts(), budget).all_within(budget) is some(terms) {
    expected = sample.counts().map(count => Int(count) << shape.fraction_bits())
    expect plain.rebuild(shape, terms) == expected
  } else {
    expect budget < 10_000
  }
}

test "a flat table needs only its total" {
  shape = Shape { dates: Axis(16), leads: Axis(16) }
  terms = rank(shape, List.filled(256, u32(3)), 9999).best_within(9999)
  expect terms.map(term => term.value) == [768, 0]
}

test "a large term is found under parents that are zero" {
  shape = Shape { dates: Axis(64), leads: Axis(16) }

  // Only the first half of the dates is noisy. The second is flat, but for four cells that cancel.
  var counts = plain.make_counts(32, 16, :noisy, 1).map(count => count + 1000)
  counts.grow_to(64 * 16, 1000)
  (counts[50 * 16 + 6], counts[50 * 16 + 7]) = (2000, 0)
  (counts[51 * 16 + 6], counts[51 * 16 + 7]) = (0, 2000)
  terms = rank(shape, counts, 200).best_within(200)
  expect terms.has(Term { date_node: 32 + 25, lead_node: 8 + 3, value: 4000 })
}
