import ./plain { Sample, Term }

// How far each cell is from what the terms give, with the shape's binary places.
fn cell_errors(sample: Sample, kept: [Term]) -> List<Int> {
  counts = sample.counts()
  rebuilt = plain.rebuild(sample.shape(), kept)
  List.filled_by(
    counts.size,
    at => (Int(counts[at]) << sample.shape().fraction_bits()) - rebuilt[at],
  )
}

test "no rectangle is off by more than its margin, whichever terms are kept" (sample: Sample) {
  (shape, counts, kept) = (sample.shape(), sample.counts(), sample.some_terms())
  stripes = stripes_within(shape, sample.seed % 40)
  limits = Limits.measure(shape, plain.rows_of(shape, counts), plain.kept_of(kept), stripes)
  expect limits.byte_size() == size_with(shape, stripes)

  errors = cell_errors(sample, kept)
  for dates in plain.spans(sample.dates) {
    for leads in plain.spans(sample.leads) {
      error = plain.total(errors, sample.leads, dates, leads).abs()
      expect error <= limits.margin(shape, dates, leads) << shape.fraction_bits()
    }
  }
}

test "a zone's limit is no larger than its worst corner's error" (seed: u16) {
  sample = Sample { dates: 9, leads: 11, pattern: :noisy, seed }
  (shape, counts, kept) = (sample.shape(), sample.counts(), sample.some_terms())
  limits = Limits.measure(shape, plain.rows_of(shape, counts), plain.kept_of(kept), 2)

  errors = cell_errors(sample, kept)
  var worst = 0
  for date in 5..=8 {
    for lead in 4..=7 {
      worst = max(worst, plain.total(errors, 11, Span(0, date), Span(0, lead)).abs())
    }
  }

  expect limits.margin(shape, Span(0, 6), Span(0, 5)) == worst.ceil_div(16 * 16)
  expect limits.margin(shape, Span(0, 9), Span(0, 11)) == 0
}

test "floats find the same errors as whole numbers, wherever they're trusted" (
  sample: Sample,
  factor_bits: u8,
) {
  shape = sample.shape()
  shift = if sample.pattern is :extreme | :rising { 0 } else { Int(factor_bits) % 23 }
  counts = sample.counts().map(count => count << shift)
  rows = plain.rows_of(shape, counts)
  terms =
    plain.kept_of(sample.some_terms().map(term => Term { ..term, value: term.value << shift }))
  if terms.fits_in_floats(shape) {
    expect worst_errors<Floats>(shape, rows, terms, 1) == worst_errors<Wide>(shape, rows, terms, 1)
  }
}
