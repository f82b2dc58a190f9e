import ./plain { Sample }

test "an estimate is what the table rebuilt from the same terms would give" (sample: Sample) {
  terms = sample.some_terms().sorted_by(order)
  tree = Tree.pack(terms)
  rebuilt = plain.rebuild(sample.shape(), terms)
  for dates in plain.spans(sample.dates) {
    for leads in plain.spans(sample.leads) {
      expected = plain.total(rebuilt, sample.leads, dates, leads)
      expect tree.estimate(sample.shape(), dates, leads) == expected
    }
  }
}

test "a tree's size is known before it's packed" (sample: Sample) {
  terms = sample.some_terms().sorted_by(order)
  expect Tree.pack(terms).byte_size() == packed_size(terms)
  expect terms.sum(least_bits) <= 8 * packed_size(terms)
}

test "the largest and smallest values of every width are read back" {
  half = 1 << each(0..max_width)
  terms = List.filled_by(40, at => Term {
    date_node: u32(at),
    lead_node: 0,
    value: if at % 3 == 0 { -half } else { half - 1 },
  })

  tree = Tree.pack(terms)
  for at, term in terms { expect tree.value(u32(at)) == term.value }
}
