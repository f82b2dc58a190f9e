import random
import /support/spans { any_span }
import ./axis { Axis }
import ./plain { Pattern, Sample }
import ./ranking { Ranking }
import ./tree { Tree }

test "an estimate is what the table rebuilt from the same terms would give" (sample: Sample) {
  terms = sample.some_terms()
  packed = Bands.pack(sample.shape(), plain.kept_of(terms)) else {
    expect sample.pattern is :extreme
    return
  }

  expect packed.unpack(sample.shape()) == plain.kept_of(terms)
  rebuilt = plain.rebuild(sample.shape(), terms)
  for dates in plain.spans(sample.dates) {
    for leads in plain.spans(sample.leads) {
      expected = plain.total(rebuilt, sample.leads, dates, leads)
      expect packed.estimate(sample.shape(), dates, leads) == expected
    }
  }
}

test "bands of every depth give their tree's estimates" {
  (dates, leads) = each((40, 32), (33, 33), (70, 100), (64, 512), (9, 1024), (65_536, 1))
  shape = Shape { dates: Axis(dates), leads: Axis(leads) }
  counts = plain.make_counts(dates, leads, each(Pattern.sparse, Pattern.late), 1)
  budget = each(300, 5000, 60_000)
  terms = Ranking(plain.shortlist_of(shape, counts, budget), budget).best_within(budget)
  packed = Bands.pack(shape, terms) else panic("they should fit")
  expect packed.unpack(shape) == terms

  plain_tree = Tree.pack(terms)
  var rng = random.new(budget)
  for _ in 0..300 {
    (by_date, by_lead) = (any_span(edit rng, dates, :short), any_span(edit rng, leads, :short))
    expect packed.estimate(shape, by_date, by_lead) == plain_tree.estimate(shape, by_date, by_lead)
  }
}

test "a full row of the largest and smallest values of every width is read back" {
  half = 1 << each(0..max_width + 1)
  shape = Shape { dates: Axis(2), leads: Axis(32) }
  terms = plain.kept_of(List.filled_by(64, at => plain.Term {
    date_node: u32(at / 32),
    lead_node: u32(at % 32),
    value: if at % 3 == 0 { -half } else { half - 1 },
  }))

  packed = Bands.pack(shape, terms) else {
    expect half == 1 << max_width
    return
  }

  expect packed.unpack(shape) == terms
  for end in 1..=32 {
    (dates, leads) = (Span(0, 1), Span(0, end))
    expect packed.estimate(shape, dates, leads) == Tree.pack(terms).estimate(shape, dates, leads)
  }
}

// Terms with random values. Each lead node has the first so many date nodes, counting node 0.
fn first_terms(sizes: [Int], most: Int) -> Kept {
  var rng = random.new(sizes.size), children = List<Children>()
  for node in 0..sizes.size {
    children.push(u8(0 < 2 * node < sizes.size) + 2 * u8(2 * node + 1 < sizes.size))
  }

  for level in 0..=max_date_levels {
    for size in sizes {
      for node in 1 << level..min(2 << level, size) {
        children.push(u8(2 * node < size) + 2 * u8(2 * node + 1 < size))
      }
    }
  }

  Kept { spine_size: sizes.size, values: children.map(_ => rng.between(-most, most)), children }
}

// Checks that the terms are packed just if they should be, and then act as their tree does.
fn check_packing(shape: Shape, terms: Kept, should_fit: Bool) {
  expect terms.is_tree_of(shape)
  held = Bands.pack(shape, terms)
  expect (held is not none) == should_fit
  packed = held else return
  expect packed.unpack(shape) == terms

  plain_tree = Tree.pack(terms)
  var rng = random.new(1)
  for question in 0..400 {
    var (dates, leads) =
      (any_span(edit rng, shape.dates.size, :short), any_span(edit rng, shape.leads.size, :short))

    // The last terms of all are at the far end of both axes.
    if question % 2 == 0 { dates = mirrored(dates, shape.dates, edit rng) }
    if question % 4 < 2 { leads = mirrored(leads, shape.leads, edit rng) }
    expect packed.estimate(shape, dates, leads) == plain_tree.estimate(shape, dates, leads)
  }
}

fn mirrored(span: Span, along: Axis, edit rng: random.Rng) -> Span {
  end = max(along.size - rng.below(4), 1)
  Span(max(end - (span.end - span.start), 0), end)
}

test "the top band takes 65,535 terms, and no more" {
  // With more dates, even the last rows have bits for their children.
  shape = Shape { dates: Axis(each(2048, 4096)), leads: Axis(32) }
  count = each(65_534, 65_535, 65_536)
  var sizes = List.filled(32, 2048)
  sizes[5] -= 65_536 - count
  check_packing(shape, first_terms(sizes, 1000), count <= 65_535)
}

test "a lower band takes 65,535 terms, and no more, wherever the counts wrap" {
  shape = Shape { dates: Axis(65_536), leads: Axis(64) }
  count = each(65_535, 65_536)
  var sizes = List.filled(64, 2)
  (sizes[0], sizes[63]) = (each(2, 30_000), count)
  check_packing(shape, first_terms(sizes, 1000), count <= 65_535)
}

test "bands take one less than 2^21 terms, and no more" {
  set_time_limit(120s)
  count = (1 << 21) - each(1, 0)
  var sizes = List.filled(1024, 2048)
  sizes[5] -= 1
  sizes[1023] += count + 1 - (1 << 21)
  check_packing(
    Shape { dates: Axis(4096), leads: Axis(1024) },
    first_terms(sizes, 1000),
    count < 1 << 21,
  )
}

test "bands take 65,536 dates and 1,024 lead times, and no more" {
  (dates, leads) = each((65_536, 1024), (65_537, 1024), (65_536, 1025))
  var sizes = List.filled(1024, 5)
  sizes[1000] = 60_000
  check_packing(
    Shape { dates: Axis(dates), leads: Axis(leads) },
    first_terms(sizes, 1000),
    dates + leads == 65_536 + 1024,
  )
}

test "bands take terms up to the most that an Int can add up, and no more" {
  shape = Shape { dates: Axis(65_536), leads: Axis(1024) }
  var terms = first_terms(List.filled(4, 4), 0)
  sign = each(1, -1)
  spare = each(1, 0)
  terms.values = List.filled_by(16, at => sign * ((1 << 29) - spare * Int(at == 15)))
  check_packing(shape, terms, spare == 1)
}

// A tree's estimates are proved, so these tests stand in for the proof that bands don't have.

test "every span of lead times gets its tree's estimate, at every depth of bands" {
  set_time_limit(120s)
  leads = each(1, 2, 3, 4, 7, 8, 15, 16, 31, 32, 33, 64, 100, 128, 255, 256, 366, 512, 1023, 1024)
  shape = Shape { dates: Axis(4), leads: Axis(leads) }

  // With a random value at every node, a weight that's wrong for any of them shows.
  terms = first_terms(List.filled(shape.leads.padded(), 4), 1 << 20)
  packed = Bands.pack(shape, terms) else panic("they should fit")
  (plain_tree, dates) = (Tree.pack(terms), Span(1, 3))
  for span in plain.spans(leads) {
    expect packed.estimate(shape, dates, span) == plain_tree.estimate(shape, dates, span)
  }
}

test "every span of dates gets its tree's estimate" {
  shape = Shape { dates: Axis(each(1, 2, 3, 64, 100, 255)), leads: Axis(3) }
  terms = first_terms(List.filled(4, shape.dates.padded()), 1 << 20)
  packed = Bands.pack(shape, terms) else panic("they should fit")
  plain_tree = Tree.pack(terms)
  for dates in plain.spans(shape.dates.size) {
    for leads in [Span(0, 3), Span(1, 2)] {
      expect packed.estimate(shape, dates, leads) == plain_tree.estimate(shape, dates, leads)
    }
  }
}

// The children's bits of a random tree, a level at a time. A level that's wide has fewer children.
fn any_levels(edit rng: random.Rng, roots: Int, levels: Int) -> List<Children> {
  var children = List<Children>(), size = roots
  (chance, wide) = (0.4 + 0.6 * rng.float(), 1 << rng.between(1, 9))
  for level in 1..=levels {
    odds = if level == levels { 0.0 } else if size > wide { 0.5 } else { chance }
    row = List.filled_by(size, _ => Children(u8(rng.chance(odds)) + 2 * u8(rng.chance(odds))))
    size = row.sum(sides => sides.count_ones())
    children.append(row)
  }

  children
}

test "any tree that could be forged acts the same as bands" (seed: u32) {
  var rng = random.new(seed)
  shape = Shape {
    dates: Axis(1 + rng.below(1 << rng.between(1, 16))),
    leads: Axis(1 + rng.below(1 << rng.between(1, 10))),
  }

  var children: List<Children> = [2]
  children.append(any_levels(edit rng, 1, shape.leads.levels))
  spine_size = children.size
  children.append(any_levels(edit rng, spine_size, shape.dates.levels))

  // Groups get different widths, up to the widest that can be sure to fit.
  most_bits = min(58 - shape.fraction_bits() - children.size.bit_width(), max_width - 1)
  var bits = 0
  values = children.map(_ => {
    if rng.chance(0.02) { bits = rng.between(0, most_bits) }
    Value(rng.below(2 << bits) - (1 << bits))
  })

  check_packing(shape, Kept { spine_size, values, children }, true)
}
