import random
import ./axis { Axis }
import ./plain { Pattern, Sample }
import ./ranking { Ranking }
import ./tree { Tree }

test "an estimate is what the table rebuilt from the same terms would give" (sample: Sample) {
  terms = sample.some_terms()
  packed = Bands.pack(sample.shape(), plain.kept_of(terms)) else {
    expect sample.pattern is :extreme
    return
  }

  expect packed.unpack(sample.shape()) == plain.kept_of(terms)
  rebuilt = plain.rebuild(sample.shape(), terms)
  for dates in plain.spans(sample.dates) {
    for leads in plain.spans(sample.leads) {
      expected = plain.total(rebuilt, sample.leads, dates, leads)
      expect packed.estimate(sample.shape(), dates, leads) == expected
    }
  }
}

fn any_span(edit rng: random.Rng, size: Int) -> Span {
  start = if rng.chance(0.2) { 0 } else { rng.below(size) }
  Span(
    start,
    if rng.chance(0.2) { size } else { min(size, start + 1 + rng.below(2 << rng.below(16))) },
  )
}

test "bands of every depth give their tree's estimates" {
  (dates, leads) = each((40, 32), (33, 33), (70, 100), (64, 512), (9, 1024), (65_536, 1))
  shape = Shape { dates: Axis(dates), leads: Axis(leads) }
  counts = plain.make_counts(dates, leads, each(Pattern.sparse, Pattern.late), 1)
  budget = each(300, 5000, 60_000)
  terms = Ranking(plain.shortlist_of(shape, counts, budget), budget).best_within(budget)
  packed = Bands.pack(shape, terms) else panic("they should fit")
  expect packed.unpack(shape) == terms

  plain_tree = Tree.pack(terms)
  var rng = random.new(budget)
  for _ in 0..300 {
    (by_date, by_lead) = (any_span(edit rng, dates), any_span(edit rng, leads))
    expect packed.estimate(shape, by_date, by_lead) == plain_tree.estimate(shape, by_date, by_lead)
  }
}

test "a full row of the largest and smallest values of every width is read back" {
  half = 1 << each(0..max_width + 1)
  shape = Shape { dates: Axis(2), leads: Axis(32) }
  terms = plain.kept_of(List.filled_by(64, at => plain.Term {
    date_node: u32(at / 32),
    lead_node: u32(at % 32),
    value: if at % 3 == 0 { -half } else { half - 1 },
  }))

  packed = Bands.pack(shape, terms) else {
    expect half == 1 << max_width
    return
  }

  expect packed.unpack(shape) == terms
  for end in 1..=32 {
    (dates, leads) = (Span(0, 1), Span(0, end))
    expect packed.estimate(shape, dates, leads) == Tree.pack(terms).estimate(shape, dates, leads)
  }
}
