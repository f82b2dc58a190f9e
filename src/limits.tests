import random
import ./plain { Sample, Term }
import ./ranking { Ranking }

fn measure(shape: Shape, counts: [u32], terms: Kept, stripes: u32) -> Limits {
  bookings = counts.sum(count => Int(count))
  rows = plain.rows_of(shape, counts)
  Limits.measure(Source { shape, rows, terms }, bookings, stripes, 0).0
}

fn check_sweeps_agree(shape: Shape, rows: [[u32]], terms: Kept) {
  source = Source { shape, rows, terms }
  if source.is_empty() { return }
  days = u32(diagonal_sweep.day_count(shape, 0))
  expect worst_errors<Int, Narrow>(Narrow(source), source, 1, days)
    == worst_errors<i128, Wide>(Wide(source), source, 1, days)
}

// How far each cell is from what the terms give, with the shape's binary places.
fn cell_errors(sample: Sample, kept: [Term]) -> List<Int> {
  counts = sample.counts()
  rebuilt = plain.rebuild(sample.shape(), kept)
  List.filled_by(
    counts.size,
    at => (Int(counts[at]) << sample.shape().fraction_bits()) - rebuilt[at],
  )
}

test "no rectangle is off by more than its margin, whichever terms are kept" (sample: Sample) {
  (shape, counts, kept) = (sample.shape(), sample.counts(), sample.some_terms())
  stripes = stripes_within(shape, sample.seed % 40)
  limits = measure(shape, counts, plain.kept_of(kept), stripes)
  expect limits.byte_size() == size_with(shape, stripes)

  errors = cell_errors(sample, kept)
  for dates in plain.spans(sample.dates) {
    for leads in plain.spans(sample.leads) {
      error = plain.total(errors, sample.leads, dates, leads).abs()
      expect error <= limits.margin(shape, dates, leads) << shape.fraction_bits()
    }
  }
}

test "a zone's limit is no larger than its worst corner's error" (seed: u16) {
  sample = Sample { dates: 9, leads: 11, pattern: :noisy, seed }
  (shape, counts, kept) = (sample.shape(), sample.counts(), sample.some_terms())
  limits = measure(shape, counts, plain.kept_of(kept), 2)

  errors = cell_errors(sample, kept)
  var worst = 0
  for date in 5..=8 {
    for lead in 4..=7 {
      worst = max(worst, plain.total(errors, 11, Span(0, date), Span(0, lead)).abs())
    }
  }

  expect limits.margin(shape, Span(0, 6), Span(0, 5)) == worst.ceil_div(16 * 16)
  expect limits.margin(shape, Span(0, 9), Span(0, 11)) == 0
}

test "vectors find the same errors as wide numbers, wherever they're trusted" (
  sample: Sample,
  factor_bits: u8,
) {
  shape = sample.shape()
  shift = if sample.pattern is :extreme | :rising { 0 } else { Int(factor_bits) % 23 }
  counts = sample.counts().map(count => count << shift)
  rows = plain.rows_of(shape, counts)
  terms =
    plain.kept_of(sample.some_terms().map(term => Term { ..term, value: term.value << shift }))
  if terms.fits_in_ints(shape) { check_sweeps_agree(shape, rows, terms) }
}

// When the sweep was in floats, the padding's share was rounded for seed 1.
test "a long table with a few huge counts has no error at its far corner" {
  shape = Shape { dates: Axis(40_001), leads: Axis(1) }
  var rng = random.new(each(0..12)), counts = List.filled(shape.dates.size, u32(0))
  for _ in 0..30 { counts[rng.below(counts.size)] = 1 }
  for _ in 0..2 { counts[rng.below(counts.size)] = u32(rng.below(1 << 26)) }
  terms = Ranking(plain.shortlist_of(shape, counts, 400), 400).best_within(310)
  expect measure(shape, counts, terms, 1).margin(shape, Span(0, 40_001), Span(0, 1)) == 0
}

test "vectors find the same errors as wide numbers, for the largest terms that they take" (
  sample: Sample,
  heavy: u8,
) {
  (shape, counts) = (sample.shape(), sample.counts())
  terms = plain.kept_of(
    plain.with_total(sample.some_terms(), (1 << min(59 - shape.fraction_bits(), 55)) - 1, heavy)
  )
  expect terms.fits_in_ints(shape)
  rows = plain.rows_of(shape, counts)
  check_sweeps_agree(shape, rows, terms)
}

test "errors are measured right on both sides of the most bookings that vectors take" {
  shape = Shape { dates: Axis(256), leads: Axis(256) }
  count = (1 << each(29, 30, 31, 32)) - 1
  nothing = Kept { spine_size: 1, values: [0, 0], children: [0, 0] }
  margin = measure(shape, List.filled(1 << 16, u32(count)), nothing, 1)
    .margin(shape, Span(0, 256), Span(0, 256))
  expect count << 16 <= margin <= (count + 1) << 16
}

test "each stripe of booking days gets its diagonals' largest error, wherever the events fall" (
  sample: Sample,
  gaps: List<Bool>,
  pick: u8,
) {
  // An event comes before each ordinary date for as long as `gaps` says so, and then at the end.
  var event_dates = List<u32>(), ordinary = List<Int>(), all_dates = 0
  while all_dates < gaps.size or ordinary.size < sample.dates {
    is_event = gaps.get(all_dates) == true or ordinary.size == sample.dates
    if is_event { event_dates.push(u32(all_dates)) } else { ordinary.push(all_dates) }
    all_dates += 1
  }

  if sample.dates == 0 or sample.leads <= 1 { return }
  (shape, counts, kept) = (sample.shape(), sample.counts(), sample.some_terms())
  (errors, days) = (cell_errors(sample, kept), all_dates + sample.leads - 1)
  var expected = List.filled(1 + pick % days, 0)
  for day in 2 - sample.leads..=all_dates {
    edit most = expected[(all_dates - day) * expected.size / days]
    var error = 0
    for row, date in ordinary {
      edge = date - day + 1
      if not (0 < edge < sample.leads) { continue }
      error += plain.total(errors, sample.leads, Span(row, row + 1), Span(0, edge))
      most = max(most, error.abs().ceil_div(1 << shape.fraction_bits()))
    }
  }

  (rows, terms) = (plain.rows_of(shape, counts), plain.kept_of(kept))
  source = Source { shape, rows, terms, event_dates }
  expect Limits.measure(source, counts.sum(count => Int(count)), 1, u32(expected.size)).1
    == expected
}
