import ./plain { Sample }

test "an estimate is what the table rebuilt from the same terms would give" (sample: Sample) {
  terms = sample.some_terms()
  tree = Tree.pack(plain.kept_of(terms))
  rebuilt = plain.rebuild(sample.shape(), terms)
  for dates in plain.spans(sample.dates) {
    for leads in plain.spans(sample.leads) {
      expected = plain.total(rebuilt, sample.leads, dates, leads)
      expect tree.estimate(sample.shape(), dates, leads) == expected
    }
  }
}

test "a tree's size is known before it's packed" (sample: Sample) {
  terms = plain.kept_of(sample.some_terms())
  size = packed_size(terms.values.map(value => u8(width_of(value))))
  expect Tree.pack(terms).byte_size() == size
  expect terms.values.sum(least_bits) <= 8 * size
}

test "the largest and smallest values of every width are read back" {
  half = 1 << each(0..max_width)
  values = List.filled_by(40, at => Value(if at % 3 == 0 { -half } else { half - 1 }))
  tree = Tree.pack(Kept { spine_size: 1, values, children: List.filled(40, 0) })
  for at, value in values { expect tree.value(u32(at)) == value }
}
